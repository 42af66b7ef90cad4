// Joins conditions into groups without needless nesting, as `a and b and c` is made from `a` and
// `b and c`.

part proofs/joining

import ./branches { Join }
import ./conditions { Condition, Convention }
import ./meaning {
  Record, can_select, check_count, checks, comparisons, deciders, group_needs_checks,
  is_deciding_check, needs_checks, selects,
}
import ./walking { parts_of }

// Makes a group, which has to be `flattened` in the end. Parts of its own kind stay nested until
// then, since merging them at each level of a long chain would take quadratic time.
pub fn joined<Test: Owned>(join: Join, take parts: List<Condition<Test>>) -> Condition<Test> {
  claim acts_as_group(result, join, old parts)

  for at in 0..parts.size {
    if join_of(parts[at]) != join {
      parts[at] = flattened(replace(edit parts[at], :compare_with_null))
    }
  }

  spec members = parts
  group = group_of(join, parts)
  proof alike_parts_act_as_group(group, join, members, old parts)
  group
}

// Merges into a group all the groups of its own kind that are nested directly in it.
pub fn flattened<Test: Owned>(take condition: Condition<Test>) -> Condition<Test> {
  claim terminates
  claim is_alike(result, old condition)

  join = join_of(condition) else return condition
  (:all_of(parts) | :any_of(parts)) = condition else return condition
  if parts.all(part => join_of(part) != join) { return condition }
  var pending: List<Condition<Test>> = [condition], backward = List<Condition<Test>>()
  while not pending.is_empty() {
    decreases pending.sum(part => walking.steps(part))
    invariant acts_as_group(old condition, join, pending + backward.reversed())

    spec before = pending
    proof if join_of(before[before.size - 1]) == join {
      merges(
        old condition,
        join,
        before[..before.size - 1],
        before[before.size - 1],
        backward.reversed(),
      )
    }

    match pending.remove(pending.size - 1) {
      :all_of(inner) if join == :all_of => pending.append(inner)
      :any_of(inner) if join == :any_of => pending.append(inner)
      other => backward.push(other)
    }
  }

  backward.reverse()
  group_of(join, backward)
}

fn join_of<Test: Owned>(condition: Condition<Test>) -> Join? {
  match condition {
    :all_of(_) => :all_of
    :any_of(_) => :any_of
    else => none
  }
}

fn group_of<Test: Owned>(join: Join, take parts: List<Condition<Test>>) -> Condition<Test> {
  match join {
    :all_of => :all_of(parts)
    :any_of => :any_of(parts)
  }
}

// No claim can tell the two apart.
pub spec fn is_alike<Test: Owned>(one: Condition<Test>, other: Condition<Test>) -> Bool {
  (every convention: Convention {
    every record: Record<Test> {
      selects(one, convention, record) == selects(other, convention, record)
    }
  })
    and every field: Text { checks(one, field) == checks(other, field) }
    and identical(comparisons(one), comparisons(other))
    and (every convention: Convention {
      every field: Text { is_alike_without(field, one, other, convention) }
    })
    and every field: Text { check_count(one, field) == check_count(other, field) }
}

pub spec fn acts_as_group<Test: Owned>(
  condition: Condition<Test>,
  join: Join,
  parts: [Condition<Test>],
) -> Bool {
  opaque

  (every convention: Convention {
    every record: Record<Test> {
      selects(condition, convention, record) == group_selects(join, parts, convention, record)
    }
  })
    and every field: Text {
      checks(condition, field) == any part in parts { checks(part, field) }
    }
    and identical(comparisons(condition), parts.flat_map(part => comparisons(part)))
    and (every convention: Convention {
      every field: Text {
        acts_as_group_without(field, condition, join, parts, convention)
      }
    })
    and every field: Text {
      check_count(condition, field) == parts.sum(part => check_count(part, field))
    }
}

pub spec fn is_alike_without<Test: Owned>(
  field: Text,
  one: Condition<Test>,
  other: Condition<Test>,
  convention: Convention,
) -> Bool {
  (every outcome: Bool {
    can_select(one, outcome, convention, field) == can_select(other, outcome, convention, field)
  })
    and needs_checks(one, convention, field) == needs_checks(other, convention, field)
    and every deciding: Bool {
      is_deciding_check(one, deciding) == is_deciding_check(other, deciding)
    }
}

pub spec fn acts_as_group_without<Test: Owned>(
  field: Text,
  condition: Condition<Test>,
  join: Join,
  parts: [Condition<Test>],
  convention: Convention,
) -> Bool {
  join_of(condition) == join
    and can_select(condition, join.deciding, convention, field)
      == (any part in parts { can_select(part, join.deciding, convention, field) })
    and can_select(condition, not join.deciding, convention, field)
      == (every part in parts { can_select(part, not join.deciding, convention, field) })
    and needs_checks(condition, convention, field)
      == group_needs_checks(parts, join.deciding, convention, field)
}

pub spec fn group_selects<Test: Owned>(
  join: Join,
  parts: [Condition<Test>],
  convention: Convention,
  record: Record<Test>,
) -> Bool {
  match join {
    :all_of => every part in parts { selects(part, convention, record) }
    :any_of => any part in parts { selects(part, convention, record) }
  }
}
