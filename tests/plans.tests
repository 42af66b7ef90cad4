// Splits a filter in every way, for other tests.
import unknowns { Convention, Plan, Split, split }
import ./model { Filter }

// A plan, with the value that the filter should have for the records that it finds.
pub data Trial { source: Convention, target: Convention, wanted: Bool, plan: Plan<Text> }

pub fn split_of(filter: Filter, source: Convention, target: Convention) -> Split<Text> {
  split(
    filter.condition,
    source,
    target,
    found => not filter.held_back.has(found.test),
    filter.always_present,
  )
}

pub fn trials(filter: Filter) -> List<Trial> {
  var found = List<Trial>()
  for source in Convention.all {
    for target in Convention.all {
      result = split_of(filter, source, target)
      found.push(Trial { source, target, wanted: true, plan: result.condition })
      found.push(Trial { source, target, wanted: false, plan: result.negation })
    }
  }

  found
}
