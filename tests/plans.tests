// Splits a filter in every way, for other tests.
import unknowns { Convention, Plan, Split, split }
import ./generators { Filter }

// A plan, with the value that the filter should have for the records that it finds.
pub data Trial { source: Convention, target: Convention, wanted: Bool, plan: Plan<Text> }

pub fn split_of(
  filter: Filter,
  source: Convention,
  target: Convention,
  cannot_check: [Text] = [],
) -> Split<Text> {
  split(
    filter.condition,
    source,
    target,
    found => not filter.held_back.has(found.test),
    filter.always_present,
    cannot_check,
  )
}

pub fn trials(filter: Filter, cannot_check: [Text] = []) -> List<Trial> {
  var found = List<Trial>()
  for source in Convention.all {
    for target in Convention.all {
      result = split_of(filter, source, target, cannot_check)
      found.push(Trial { source, target, wanted: true, plan: result.condition })
      found.push(Trial { source, target, wanted: false, plan: result.negation })
    }
  }

  found
}

// Picks one of the seven lists of fields that aren't empty.
pub fn listed_for(seed: Int) -> List<Text> {
  lists: List<Str> = ["a", "b", "c", "a b", "a c", "b c", "a b c"]
  lists[seed.floor_mod(lists.size)].words().map(word => Text(word))
}
