// What a condition means, as the claims use it. None of this is compiled, and it shares no code
// with what it judges.

import ./conditions { Comparison, Condition, Convention, Truth }

// All that matters about a record: the fields that it has, and the comparisons that its values
// pass.
pub data Record<Test: Owned> { fields: List<Text>, passed: List<Comparison<Test>> }

pub spec fn Record.has_all(self, fields: [Text]) -> Bool {
  every field in fields { @fields.has(field) }
}

pub spec fn Record.has_set(self, fields: Set<Text>) -> Bool {
  every field in fields { @fields.has(field) }
}

pub spec fn Record.passes(self, comparison: Comparison<Test>) -> Bool {
  any passed in @passed { identical(passed, comparison) }
}

// Three-valued logic, as SQL has it. Under `gives_false` no unknown arises, so it's Boolean logic.
pub spec fn truth_of<Test: Owned>(
  condition: Condition<Test>,
  convention: Convention,
  record: Record<Test>,
) -> Truth {
  without_value: Truth = if convention == :gives_unknown { :unknown } else { :no }
  match condition {
    :constant(value) => if value { :yes } else { :no }
    :compare(comparison) => {
      if not record.has_all(comparison.fields) { return without_value }
      if record.passes(comparison) { :yes } else { :no }
    }
    :compare_with_null => without_value
    :present(field) => if record.fields.has(field) { :yes } else { :no }
    :missing(field) => if record.fields.has(field) { :no } else { :yes }
    :negate(inner) => match truth_of(inner, convention, record) {
      :yes => :no
      :no => :yes
      :unknown => :unknown
    }
    :all_of(parts) => {
      if every part in parts { truth_of(part, convention, record) == :yes } { return :yes }
      if any part in parts { truth_of(part, convention, record) == :no } { :no } else { :unknown }
    }
    :any_of(parts) => {
      if any part in parts { truth_of(part, convention, record) == :yes } { return :yes }
      if every part in parts { truth_of(part, convention, record) == :no } { :no } else { :unknown }
    }
  }
}

pub spec fn selects<Test: Owned>(
  condition: Condition<Test>,
  convention: Convention,
  record: Record<Test>,
) -> Bool {
  truth_of(condition, convention, record) == :yes
}

// Whether the condition has a presence check of this field, anywhere in it.
pub spec fn checks<Test: Owned>(condition: Condition<Test>, field: Text) -> Bool {
  match condition {
    :constant(_) | :compare(_) | :compare_with_null => false
    :present(checked) | :missing(checked) => checked == field
    :negate(inner) => checks(inner, field)
    :all_of(parts) | :any_of(parts) => any part in parts { checks(part, field) }
  }
}
