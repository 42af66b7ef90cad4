// What the written-out splits share. In each, the target runs all but `like`.
import unknowns { Condition, Convention, Plan, Split, split }
import ./generators { comparison }

pub const database: Convention = :gives_unknown
pub const program: Convention = :gives_false

pub fn without_like(
  condition: Condition<Text>,
  source: Convention,
  target: Convention,
  always_present: [Text] = [],
  cannot_check: [Text] = [],
) -> Split<Text> {
  split(
    condition,
    source,
    target,
    found => not found.test.contains(" like "),
    always_present,
    cannot_check,
  )
}

// Returns just the text that `without_like` sends for the condition.
pub fn sent(
  condition: Condition<Text>,
  source: Convention = database,
  target: Convention = program,
  cannot_check: [Text] = [],
) -> Text {
  "{without_like(condition, source, target, [], cannot_check).condition.sent}"
}

// Returns what's sent, what's kept and what's fetched.
pub fn shown(plan: Plan<Text>) -> List<Text> {
  ["{plan.sent}", "{plan.kept}", plan.fields_to_fetch.join(", ")]
}

pub fn name_like(pattern: Str) -> Condition<Text> { comparison("name like '{pattern}'") }
pub fn is_minor() -> Condition<Text> { comparison("age < 18") }
pub fn is_roman() -> Condition<Text> { comparison("city = 'Rome'") }
pub fn adults_with_a() -> Condition<Text> { :all_of([name_like("A%"), :negate(is_minor())]) }
