// Splits a filter in every way, and checks what holds of every plan, for other tests.
import unknowns { Condition, Convention, Plan, Split, split, translate }
import ./generators { Filter }
import ./model { Row, comparisons, selects }

// A plan, with the value that the filter should have for the records that it finds.
pub data Trial {
  filter: Filter,
  source: Convention,
  target: Convention,
  wanted: Bool,
  plan: Plan<Text>,
}

pub fn split_of(
  filter: Filter,
  source: Convention,
  target: Convention,
  cannot_check: [Text] = [],
) -> Split<Text> {
  split(
    filter.condition,
    source,
    target,
    found => not filter.held_back.has(found.test),
    filter.always_present,
    cannot_check,
  )
}

pub fn trials(filter: Filter, cannot_check: [Text] = []) -> List<Trial> {
  var found = List<Trial>()
  for source in Convention.all {
    for target in Convention.all {
      result = split_of(filter, source, target, cannot_check)
      found.push(Trial { filter, source, target, wanted: true, plan: result.condition })
      found.push(Trial { filter, source, target, wanted: false, plan: result.negation })
    }
  }

  found
}

// Translates what the plan is for, which is the filter or its negation.
pub fn Trial.translated(self, target: Convention) -> Condition<Text> {
  translation = translate(@filter.condition, @source, target, @filter.always_present)
  if @wanted { translation.condition } else { translation.negation }
}

// Translating to the source's own convention only tidies.
pub fn Trial.tidied(self) -> Condition<Text> { @translated(@source) }

pub fn Trial.sends_back(self, row: Row) -> Bool { selects(@plan.sent, @target, row) }

pub fn Trial.expect_just_the_matches(self, rows: [Row]) {
  for row in rows {
    is_found = @sends_back(row) and selects(@plan.kept, @source, row)
    expect is_found == model.has_value(@filter.condition, @wanted, @source, row)
  }
}

// What's sent is tidy, and has only comparisons that the target can run, in order.
pub fn Trial.expect_sendable(self) {
  runnable = comparisons(@filter.condition)
    .filter(leaf => leaf is :compare(found) and not @filter.held_back.has(found.test))
  expect model.is_subsequence(comparisons(@plan.sent), runnable)
  expect model.is_tidy(@plan.sent)
}
