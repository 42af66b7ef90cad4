// A generic function is proved for the types that it's called with, so this file calls the package.
import ./unknowns { Comparison, Condition, Convention, Split, Translation, Truth }
import ./meaning { Record, checks, comparisons, selects, truth_of }

pub fn translate_text(
  condition: Condition<Text>,
  source: Convention,
  target: Convention,
  always_present: [Text],
) -> Translation<Text> {
  unknowns.translate(condition, source, target, always_present)
}

// On any one condition, a `can_run` that always gives the same answers acts as some such list.
pub fn split_text(
  condition: Condition<Text>,
  source: Convention,
  target: Convention,
  held_back: [Comparison<Text>],
  always_present: [Text],
  cannot_check: [Text],
) -> Split<Text> {
  // Each record gets through the plan for its own value, and an unknown gets through neither.
  claim every record: Record<Text> {
    if record.has_all(always_present) {
      (selects(result.condition.sent, target, record)
            and selects(result.condition.kept, source, record))
          == (truth_of(condition, source, record) == :yes)
        and (selects(result.negation.sent, target, record)
            and selects(result.negation.kept, source, record))
          == (truth_of(condition, source, record) == :no)
    }
  }

  claim every comparison in comparisons(result.condition.sent) { not held_back.has(comparison) }
  claim every comparison in comparisons(result.negation.sent) { not held_back.has(comparison) }

  claim every field in cannot_check {
    not checks(result.condition.sent, field) and not checks(result.negation.sent, field)
  }

  unknowns.split(
    condition,
    source,
    target,
    found => not held_back.has(found),
    always_present,
    cannot_check,
  )
}

// A plan that has no check of a listed field is the same with the list as without it.
pub proof fn list_changes_no_other_plan(
  condition: Condition<Text>,
  source: Convention,
  target: Convention,
  held_back: [Comparison<Text>],
  always_present: [Text],
  cannot_check: [Text],
) {
  spec usual = split_text(condition, source, target, held_back, always_present, [])
  spec listed = split_text(condition, source, target, held_back, always_present, cannot_check)

  claim if every field in cannot_check { not checks(usual.condition.sent, field) } {
    identical(listed.condition, usual.condition)
  }

  claim if every field in cannot_check { not checks(usual.negation.sent, field) } {
    identical(listed.negation, usual.negation)
  }

  claim listed.required_fields == usual.required_fields
}

// `evaluate` gives just the value that `truth_of` defines.
pub fn evaluate_record(
  condition: Condition<Text>,
  convention: Convention,
  record: Record<Text>,
) -> Truth {
  claim result == truth_of(condition, convention, record)

  condition.evaluate(
    convention,
    field => record.fields.has(field),
    comparison => record.passed.has(comparison),
  )
}

pub fn text_of(condition: Condition<Text>) -> Text { "{condition}" }
