// Ties what meaning.stet says of a missing field to real records.

part of meaning

// What `can_be` calls possible really happens, for a record that pushes the condition that way.
pub proof fn can_be_is_real<Test: Owned>(
  condition: Condition<Test>,
  wanted: Bool,
  outcome: Bool,
  convention: Convention,
  absent: Text,
  record: Record<Test>,
) {
  require not record.fields.has(absent), pushes(record, condition, wanted == outcome, absent)

  claim can_be(condition, wanted, outcome, convention, absent)
    == ((truth_of(condition, convention, record) == if wanted { :yes } else { :no }) == outcome)

  if condition is :negate(inner) {
    can_be_is_real(inner, not wanted, outcome, convention, absent, record)
  }

  if condition is :all_of(parts) | :any_of(parts) {
    prove every part in parts {
      can_be(part, wanted, outcome, convention, absent)
        == ((truth_of(part, convention, record) == if wanted { :yes } else { :no }) == outcome)
    } by {
      can_be_is_real(part, wanted, outcome, convention, absent, record)
    }
  }
}

pub proof fn needed_is_not_spare<Test: Owned>(
  condition: Condition<Test>,
  convention: Convention,
  field: Text,
) {
  about has_no_spare_check

  claim if needs_checks(condition, convention, field) {
    has_no_spare_check(condition, convention, field)
  }

  prove every path: List<Int> {
    every record: Record<Test> {
      if needs_checks(condition, convention, field)
          and not record.fields.has(field)
          and singles_out(record, condition, path, field) {
        selects_without(condition, path, convention, record)
          != selects(condition, convention, record)
      }
    }
  } by {
    removal_shows(condition, path, convention, field, record)
  }
}

proof fn removal_shows<Test: Owned>(
  condition: Condition<Test>,
  path: [Int],
  convention: Convention,
  field: Text,
  record: Record<Test>,
) {
  require not record.fields.has(field), singles_out(record, condition, path, field)
  decreases path.size

  claim checks(condition, field)
  claim if needs_checks(condition, convention, field) {
    selects_without(condition, path, convention, record) != selects(condition, convention, record)
  }

  if path.size > 0 and condition is :all_of(parts) | :any_of(parts) {
    chosen = parts[path[0]]
    deciding = condition is :any_of(_)
    removal_shows(chosen, path[1..], convention, field, record)
    if needs_checks(condition, convention, field) {
      prove every at, part in parts {
        if at != path[0] { selects(part, convention, record) != deciding }
      } by {
        can_be_is_real(part, true, not deciding, convention, field, record)
      }
    }
  }
}

pub proof fn checks_are_counted<Test: Owned>(condition: Condition<Test>, field: Text) {
  claim if checks(condition, field) { check_count(condition, field) > 0 }

  if condition is :negate(inner) { checks_are_counted(inner, field) }
  if condition is :all_of(parts) | :any_of(parts) {
    prove every part in parts { not checks(part, field) or check_count(part, field) > 0 } by {
      checks_are_counted(part, field)
    }
  }
}
