// A generic function is proved for the types that it's called with, so this file calls the package.
import ./unknowns { Comparison, Condition, Convention, Split, Translation, Truth }
import ./meaning { Record, truth_of }

pub fn translate_text(
  condition: Condition<Text>,
  source: Convention,
  target: Convention,
  always_present: [Text],
) -> Translation<Text> {
  unknowns.translate(condition, source, target, always_present)
}

pub fn split_text(
  condition: Condition<Text>,
  source: Convention,
  target: Convention,
  held_back: [Comparison<Text>],
  always_present: [Text],
) -> Split<Text> {
  unknowns.split(condition, source, target, found => not held_back.has(found), always_present)
}

// `evaluate` gives just the value that `truth_of` defines.
pub fn evaluate_record(
  condition: Condition<Text>,
  convention: Convention,
  record: Record<Text>,
) -> Truth {
  claim result == truth_of(condition, convention, record)

  condition.evaluate(
    convention,
    field => record.fields.has(field),
    comparison => record.passed.has(comparison),
  )
}

pub fn text_of(condition: Condition<Text>) -> Text { "{condition}" }
