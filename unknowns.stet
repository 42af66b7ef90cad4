// Rewrites a condition between systems that treat missing values differently, so that it selects
// the same records.

pub module

import ./conditions

pub type Condition<Test: Owned> = conditions.Condition<Test>
pub type Comparison<Test: Owned> = conditions.Comparison<Test>
pub type Convention = conditions.Convention
pub type Truth = conditions.Truth

// Makes a comparison from the fields that it reads and a test of your own, which may be just text.
pub fn compare<Test: Owned>(take fields: List<Text>, take test: Test) -> Condition<Test> {
  :compare(Comparison { fields, test })
}
