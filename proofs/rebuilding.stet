// Shows that a group, or a branch with its added checks, is rebuilt if its parts are.

part of rebuilding

proof fn counts_add_up<Test: Owned>(
  rebuilt: [Condition<Test>],
  parts: [Branch<Test>],
  may_add: Bool,
  field: Text,
) {
  require rebuilt.size == parts.size
  require every at, part in parts {
    check_count(rebuilt[at], field)
      <= part.shape.check_count(field) + if may_add { part.shape.negated_count(field) } else { 0 }
  }

  decreases parts.size

  claim rebuilt.sum(part => check_count(part, field))
    <= parts.sum(part => part.shape.check_count(field))
      + if may_add { parts.sum(part => part.shape.negated_count(field)) } else { 0 }

  if parts.size > 0 {
    counts_add_up(rebuilt[..parts.size - 1], parts[..parts.size - 1], may_add, field)
  }
}

proof fn alike_is_rebuilt<Test: Owned>(
  one: Condition<Test>,
  other: Condition<Test>,
  shape: Shape<Test>,
  source: Convention,
  target: Convention,
  settled: [Text],
) {
  require is_alike(one, other), is_rebuilt(other, shape, source, target, settled)

  claim is_rebuilt(one, shape, source, target, settled)
}

proof fn group_is_rebuilt<Test: Owned>(
  group: Condition<Test>,
  rebuilt: [Condition<Test>],
  shape: Shape<Test>,
  join: Join,
  parts: [Branch<Test>],
  source: Convention,
  target: Convention,
  settled: [Text],
) {
  require shape is :group(its_join, its_parts) and its_join == join and identical(its_parts, parts)
  require acts_as_group(group, join, rebuilt), are_rebuilt(rebuilt, parts, source, target, settled)
  require every field: Text {
    if not settled.has(field) and has_no_checks(shape) {
      shape.can_give(not join.deciding, source, field)
    }
  }

  claim is_rebuilt(group, shape, source, target, settled)

  prove every record: Record<Test> {
    is_faithful(group, shape, source, target, settled, record)
  } by {
    group_is_faithful(group, rebuilt, shape, join, parts, source, target, settled, record)
  }

  prove every at, part in parts { adds_no_check_of(settled, rebuilt[at], part.shape) }

  flat_map_same(rebuilt, part => comparisons(part), parts, part => part.shape.comparisons())

  prove every field: Text {
    rebuilt.sum(part => check_count(part, field))
      <= shape.check_count(field)
        + if source != target and not settled.has(field) { shape.negated_count(field) } else { 0 }
  } by {
    counts_add_up(rebuilt, parts, source != target and not settled.has(field), field)
  }

  prove every field: Text {
    if has_no_checks(shape) {
      is_tight(group, shape, if settled.has(field) { target } else { source }, target, field)
    }
  } by {
    prove every part in parts { has_no_checks(part.shape) }
    group_is_tight(
      group,
      rebuilt,
      shape,
      join,
      parts,
      if settled.has(field) { target } else { source },
      target,
      field,
    )
  }
}

proof fn group_is_faithful<Test: Owned>(
  group: Condition<Test>,
  rebuilt: [Condition<Test>],
  shape: Shape<Test>,
  join: Join,
  parts: [Branch<Test>],
  source: Convention,
  target: Convention,
  settled: [Text],
  record: Record<Test>,
) {
  require shape is :group(its_join, its_parts) and its_join == join and identical(its_parts, parts)
  require rebuilt.size == parts.size,
    selects(group, target, record) == joining.group_selects(join, rebuilt, target, record)
  require every at, part in parts {
    is_faithful(rebuilt[at], part.shape, source, target, settled, record)
  }

  claim is_faithful(group, shape, source, target, settled, record)

  prove every part in parts { part.shape.is_monotonic() } by {
    branches.false_selects_more(part.shape)
  }
}

proof fn group_is_tight<Test: Owned>(
  group: Condition<Test>,
  rebuilt: [Condition<Test>],
  shape: Shape<Test>,
  join: Join,
  parts: [Branch<Test>],
  convention: Convention,
  target: Convention,
  field: Text,
) {
  require shape is :group(its_join, its_parts) and its_join == join and identical(its_parts, parts)
  require rebuilt.size == parts.size, acts_as_group_without(field, group, join, rebuilt, target)
  require every at, part in parts { is_tight(rebuilt[at], part.shape, convention, target, field) }
  require not checks(group, field) or shape.can_give(not join.deciding, convention, field)

  claim is_tight(group, shape, convention, target, field)
}

proof fn checks_guard<Test: Owned>(
  whole: Condition<Test>,
  join: Join,
  fields: [Text],
  added: [Condition<Test>],
  inner: Condition<Test>,
  convention: Convention,
  field: Text,
) {
  require acts_as_group_without(field, whole, join, added + [inner], convention),
    added.size == fields.size
  require every at, check in added {
    meaning.is_deciding_check(check, join.deciding)
      and check is :present(checked) | :missing(checked)
      and checked == fields[at]
  }

  claim is_guarded(whole, join, fields, inner, convention, field)

  deciding = join.deciding
  prove every at, check in added {
    checks(check, field) == (fields[at] == field)
      and can_select(check, deciding, convention, field) == (fields[at] == field)
      and can_select(check, not deciding, convention, field) == (fields[at] != field)
  }

  prove deciders(added + [inner], deciding, convention, field)
    == fields.count_of(field) + deciders([inner], deciding, convention, field)
}

proof fn group_has_checks<Test: Owned>(
  group: Condition<Test>,
  join: Join,
  fields: [Text],
  added: [Condition<Test>],
  inner: Condition<Test>,
) {
  require acts_as_group(group, join, added + [inner]), added.size == fields.size
  require every at, check in added {
    meaning.is_deciding_check(check, join.deciding)
      and check is :present(checked) | :missing(checked)
      and checked == fields[at]
  }

  claim selects_with_checks(group, join, fields, inner)
  claim has_leaves_with_checks(group, fields, inner)
  claim every convention: Convention {
    every field: Text { is_guarded(group, join, fields, inner, convention, field) }
  } by {
    checks_guard(group, join, fields, added, inner, convention, field)
  }

  prove every record: Record<Test> {
    every convention: Convention {
      selects(group, convention, record) == match join {
        :all_of => record.has_all(fields) and selects(inner, convention, record)
        :any_of => not record.has_all(fields) or selects(inner, convention, record)
      }
    }
  } by {
    prove selects(group, convention, record)
      == joining.group_selects(join, added + [inner], convention, record)
    prove every at, field in fields {
      identical((added + [inner])[at], added[at])
        and selects(added[at], convention, record) == (record.fields.has(field) != join.deciding)
    }
  }

  prove added.flat_map(part => comparisons(part)).size == 0

  prove every field: Text {
    added.sum(part => check_count(part, field)) == fields.count_of(field)
  }
}
