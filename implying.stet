// Finds the fields that an `and` needs because an `is missing` in it can't be true. In
// `a < 1 and (a is missing or b < 1)` that's b, which may in turn rule out a `b is missing`.

import ./branches { Branch, Join }
import ./conditions { Convention }
import ./meaning { Record }

// What an `or` says: a match that has all the fields in `given` also has those in `needed`.
type Rule { given: List<Text>, needed: List<Text> }

// Returns fields that a record needs for the branch to hold, though no one part says so. It follows
// each `is missing` that's directly in an `or` of the outermost `and`.
pub fn implied_fields<Test: Owned + Copy>(
  branch: Branch<Test>,
  convention: Convention,
) -> Set<Text> {
  claim terminates
  claim every record: Record<Test> {
    if branch.shape.holds(convention, record) { record.has_set(result) }
  }

  var pending = rules_of(branch, convention), implied = Set<Text>()
  if pending.is_empty() { return implied }
  plainly_needed = branch.fields_giving(false, convention)

  // A rule waits for one field at a time, so the order of the parts doesn't add to the work.
  var waiting = Map<Text, List<Rule>>()
  loop {
    decreases steps_through(pending) + waiting.values().sum(rules => steps_through(rules))
    invariant every record: Record<Test> {
      if branch.shape.holds(convention, record) {
        record.has_set(implied)
          and obeys(record, pending)
          and every field, rules in waiting { not record.fields.has(field) or obeys(record, rules) }
      }
    }

    var rule = pending.pop() else return implied
    if rule.given.pop() is some(field) {
      if plainly_needed.has(field) or implied.has(field) {
        pending.push(rule)
      } else {
        waiting.get_or_insert(field, []).push(rule)
      }
    } else if rule.needed.pop() is some(field) {
      pending.push(rule)
      if not plainly_needed.has(field) { implied.add(field) }
      pending.append(waiting.swap_remove(field) else [])
    }
  }
}

fn rules_of<Test: Owned + Copy>(branch: Branch<Test>, convention: Convention) -> List<Rule> {
  claim every record: Record<Test> {
    if branch.shape.holds(convention, record) { obeys(record, result) }
  }

  if branch.shape is not :group(:all_of, _) { return [] }
  var rules = List<Rule>()
  for part in take branch.into_members(:all_of) {
    invariant every record: Record<Test> {
      if branch.shape.holds(convention, record) { obeys(record, rules) }
    }

    if rule_of(part, convention) is some(rule) { rules.push(rule) }
  }

  rules
}

// Returns none unless the part is an `or` that has an `is missing`.
fn rule_of<Test: Owned>(take part: Branch<Test>, convention: Convention) -> Rule? {
  claim every record: Record<Test> {
    if result is some(rule) and (old part).shape.holds(convention, record) { rule.holds(record) }
  }

  if part.shape is not :group(:any_of, _) { return none }
  var members = part.into_members(:any_of)
  given = members.filter_map(member => missing_field(member))
  if given.is_empty() { return none }
  spec all = members
  members.retain(member => member.shape is not :presence(_, false, _))
  spec others = members
  rest = branches.group(:any_of, members)
  prove every record: Record<Test> {
    if (old part).shape.holds(convention, record) and record.has_all(given) {
      rest.shape.holds(convention, record)
    }
  } by {
    other_member_holds(others, all, given, convention, record)
  }

  Rule { given, needed: rest.fields_giving(false, convention).into_list() }
}

fn missing_field<Test: Owned>(branch: Branch<Test>) -> Text? {
  if branch.shape is :presence(field, false, _) { field } else { none }
}

spec fn Rule.holds<Test: Owned>(self, record: Record<Test>) -> Bool {
  not record.has_all(@given) or record.has_all(@needed)
}

spec fn obeys<Test: Owned>(record: Record<Test>, rules: [Rule]) -> Bool {
  every rule in rules { rule.holds(record) }
}

spec fn steps_through(rules: [Rule]) -> Int {
  claim result >= 0

  rules.sum(rule => 1 + rule.given.size + rule.needed.size)
}

proof fn other_member_holds<Test: Owned>(
  others: [Branch<Test>],
  all: [Branch<Test>],
  given: [Text],
  convention: Convention,
  record: Record<Test>,
) {
  require Join.any_of.holds(all, convention, record), record.has_all(given)
  require every member in all {
    if member.shape is :presence(field, false, _) {
      given.has(field)
    } else {
      any other in others { identical(other, member) }
    }
  }

  claim Join.any_of.holds(others, convention, record)
}
