// Shows that merging groups changes nothing that's claimed of a condition.

part of joining

// A group of the same kind can be replaced by its members.
proof fn merges<Test: Owned>(
  whole: Condition<Test>,
  join: Join,
  front: [Condition<Test>],
  group: Condition<Test>,
  back: [Condition<Test>],
) {
  require acts_as_group(whole, join, front + [group] + back), join_of(group) == join

  claim acts_as_group(whole, join, front + parts_of(group) + back)

  prove every convention: Convention {
    every record: Record<Test> {
      group_selects(join, front + [group] + back, convention, record)
        == group_selects(join, front + parts_of(group) + back, convention, record)
    }
  } by {
    merging_selects(join, front, group, back, convention, record)
  }

  prove every convention: Convention {
    every field: Text {
      acts_as_group_without(field, whole, join, front + parts_of(group) + back, convention)
    }
  } by {
    merging_keeps_needs(whole, join, front, group, back, convention, field)
  }
}

proof fn merging_selects<Test: Owned>(
  join: Join,
  front: [Condition<Test>],
  group: Condition<Test>,
  back: [Condition<Test>],
  convention: Convention,
  record: Record<Test>,
) {
  require join_of(group) == join

  claim group_selects(join, front + [group] + back, convention, record)
    == group_selects(join, front + parts_of(group) + back, convention, record)
}

proof fn alike_parts_act_as_group<Test: Owned>(
  group: Condition<Test>,
  join: Join,
  parts: [Condition<Test>],
  others: [Condition<Test>],
) {
  require join_of(group) == join, identical(parts_of(group), parts), parts.size == others.size
  require every at, part in parts { is_alike(part, others[at]) }

  claim acts_as_group(group, join, others)

  flat_map_same(parts, part => comparisons(part), others, part => comparisons(part))
  prove every convention: Convention {
    every field: Text {
      acts_as_group_without(field, group, join, others, convention)
    }
  } by {
    alike_parts_keep_needs(group, join, parts, others, convention, field)
  }
}

proof fn alike_parts_keep_needs<Test: Owned>(
  group: Condition<Test>,
  join: Join,
  parts: [Condition<Test>],
  others: [Condition<Test>],
  convention: Convention,
  field: Text,
) {
  require join_of(group) == join, identical(parts_of(group), parts), parts.size == others.size
  require every at, part in parts {
    is_alike_without(field, part, others[at], convention)
      and checks(part, field) == checks(others[at], field)
  }

  claim acts_as_group_without(field, group, join, others, convention)

  deciding = join.deciding
  prove deciders(parts, deciding, convention, field)
    == deciders(others, deciding, convention, field)
  prove every at, part in parts {
    deciders([part], deciding, convention, field)
      == deciders([others[at]], deciding, convention, field)
  }

  prove group_needs_checks(parts, deciding, convention, field)
    == group_needs_checks(others, deciding, convention, field)
}

proof fn merging_keeps_needs<Test: Owned>(
  whole: Condition<Test>,
  join: Join,
  front: [Condition<Test>],
  group: Condition<Test>,
  back: [Condition<Test>],
  convention: Convention,
  field: Text,
) {
  require acts_as_group_without(field, whole, join, front + [group] + back, convention),
    join_of(group) == join

  claim acts_as_group_without(field, whole, join, front + parts_of(group) + back, convention)

  members = parts_of(group)
  deciding = join.deciding
  prove acts_as_group_without(field, group, join, members, convention)
  prove checks(group, field) == any part in members { checks(part, field) }
  prove (deciders([group], deciding, convention, field) == 0)
    == (deciders(members, deciding, convention, field) == 0)
  rest = deciders(front, deciding, convention, field) + deciders(back, deciding, convention, field)
  prove deciders(front + [group] + back, deciding, convention, field)
    == rest + deciders([group], deciding, convention, field)
  prove deciders(front + members + back, deciding, convention, field)
    == rest + deciders(members, deciding, convention, field)
  prove every part in members {
    deciders([part], deciding, convention, field) <= deciders(members, deciding, convention, field)
  }

  prove every part in front + back { deciders([part], deciding, convention, field) <= rest }
}
