// Shows that a group of derived parts is derived too.

part of branches

// Whether the condition has the wanted value when its parts, joined this way, have theirs.
spec fn Join.suits<Test: Owned>(self, condition: Condition<Test>, wanted: Bool) -> Bool {
  match condition {
    :negate(_) => true
    :all_of(_) => (self == :all_of) == wanted
    :any_of(_) => (self == :any_of) == wanted
    else => false
  }
}

spec fn wanted_of_parts<Test: Owned>(condition: Condition<Test>, wanted: Bool) -> Bool {
  wanted != (condition is :negate(_))
}

proof fn group_is_derived<Test: Owned>(
  shape: Shape<Test>,
  join: Join,
  parts: [Branch<Test>],
  condition: Condition<Test>,
  wanted: Bool,
  source: Convention,
  always_present: Set<Text>,
) {
  require join.suits(condition, wanted), parts.size == parts_of(condition).size
  require shape.holds_as_group(join, parts),
    shape.may_hold_as_group(join, parts),
    shape.can_give_as_group(join, parts),
    shape.has_leaves_of(parts)
  require every at, part in parts {
    part.shape.is_derived(
      parts_of(condition)[at],
      wanted_of_parts(condition, wanted),
      source,
      always_present,
    )
  }

  claim shape.is_derived(condition, wanted, source, always_present)

  group_stands_for(shape, join, parts, condition, wanted, source, always_present)
  group_stands_at_best_for(shape, join, parts, condition, wanted, source, always_present)
  group_can_give_as(shape, join, parts, condition, wanted, source, always_present)
  group_has_leaves_of(shape, parts, condition, wanted, always_present)
}

proof fn group_stands_for<Test: Owned>(
  shape: Shape<Test>,
  join: Join,
  parts: [Branch<Test>],
  condition: Condition<Test>,
  wanted: Bool,
  source: Convention,
  always_present: Set<Text>,
) {
  require join.suits(condition, wanted),
    parts.size == parts_of(condition).size,
    shape.holds_as_group(join, parts)
  require every at, part in parts {
    part.shape.stands_for(
      parts_of(condition)[at],
      wanted_of_parts(condition, wanted),
      source,
      always_present,
    )
  }

  claim shape.stands_for(condition, wanted, source, always_present)
}

proof fn group_stands_at_best_for<Test: Owned>(
  shape: Shape<Test>,
  join: Join,
  parts: [Branch<Test>],
  condition: Condition<Test>,
  wanted: Bool,
  source: Convention,
  always_present: Set<Text>,
) {
  require join.suits(condition, wanted),
    parts.size == parts_of(condition).size,
    shape.may_hold_as_group(join, parts)
  require every at, part in parts {
    part.shape.stands_at_best_for(
      parts_of(condition)[at],
      wanted_of_parts(condition, wanted),
      source,
      always_present,
    )
  }

  claim shape.stands_at_best_for(condition, wanted, source, always_present)
}

proof fn group_can_give_as<Test: Owned>(
  shape: Shape<Test>,
  join: Join,
  parts: [Branch<Test>],
  condition: Condition<Test>,
  wanted: Bool,
  source: Convention,
  always_present: Set<Text>,
) {
  require join.suits(condition, wanted),
    parts.size == parts_of(condition).size,
    shape.can_give_as_group(join, parts)
  require every at, part in parts {
    part.shape.can_give_as(
      parts_of(condition)[at],
      wanted_of_parts(condition, wanted),
      source,
      always_present,
    )
  }

  claim shape.can_give_as(condition, wanted, source, always_present)

  prove every field: Text {
    every outcome: Bool {
      if not always_present.has(field) {
        join.can_give(parts, outcome, source, field)
          == can_be(condition, wanted, outcome, source, field)
      }
    }
  }
}

proof fn group_has_leaves_of<Test: Owned>(
  shape: Shape<Test>,
  parts: [Branch<Test>],
  condition: Condition<Test>,
  wanted: Bool,
  always_present: Set<Text>,
) {
  require parts.size == parts_of(condition).size, shape.has_leaves_of(parts)
  require every at, part in parts {
    part.shape.has_checks_of(parts_of(condition)[at], always_present)
      and part.shape.has_counts_within(parts_of(condition)[at], wanted_of_parts(condition, wanted))
      and is_subsequence(part.shape.comparisons(), comparisons(parts_of(condition)[at]))
  }

  claim shape.has_checks_of(condition, always_present)
  claim shape.has_counts_within(condition, wanted)
  claim is_subsequence(shape.comparisons(), comparisons(condition))

  subsequences.flat_maps(
    parts,
    part => part.shape.comparisons(),
    parts_of(condition),
    part => comparisons(part),
  )
  prove every field: Text {
    parts.sum(part => part.shape.check_count(field))
      <= parts_of(condition).sum(part => check_count(part, field))
  }

  prove every field: Text {
    parts.sum(part => part.shape.negated_count(field)) <= parts_of(condition)
      .sum(part => negated_count(part, not wanted_of_parts(condition, wanted), field))
  }
}

proof fn outcomes_are_right<Test: Owned>(shape: Shape<Test>, convention: Convention) {
  require shape.is_folded()

  claim shape.has_right_outcomes(convention)
  claim shape.has_all_outcomes(convention)

  // An importer's proof needs this, to see that `checks_only` fails for every other field.
  if shape is :presence(field, _, _) { prove shape.checks(field) }
  if shape is :group(join, parts) { group_has_all_outcomes(shape, join, parts, convention) }
}

proof fn group_has_all_outcomes<Test: Owned>(
  shape: Shape<Test>,
  join: Join,
  parts: [Branch<Test>],
  convention: Convention,
) {
  require shape is :group(its_join, its_parts) and its_join == join and identical(its_parts, parts)
  require shape.is_folded()

  claim shape.has_all_outcomes(convention)

  prove every field: Text {
    if shape.checks_only(field) {
      (shape.outcome(convention, field) == join.deciding)
          == not shape.can_give(not join.deciding, convention, field)
        and (shape.outcome(convention, field) == not join.deciding)
          == not shape.can_give(join.deciding, convention, field)
    }
  }
}

pub proof fn false_selects_more<Test: Owned>(shape: Shape<Test>) {
  claim shape.is_monotonic()

  if shape is :group(_, parts) {
    prove every part in parts { part.shape.is_monotonic() } by { false_selects_more(part.shape) }
  }
}

// A member that's a group of the same kind can be replaced by its parts.
proof fn members_merge<Test: Owned>(
  shape: Shape<Test>,
  join: Join,
  front: [Branch<Test>],
  member: Branch<Test>,
  parts: [Branch<Test>],
  back: [Branch<Test>],
) {
  require shape.has_members(join, front + [member] + back)
  require member.shape is :group(its_join, its_parts)
    and its_join == join
    and identical(its_parts, parts)

  claim shape.has_members(join, front + parts + back)

  prove identical(
    (front + [member] + back).flat_map(part => part.shape.comparisons()),
    (front + parts + back).flat_map(part => part.shape.comparisons()),
  )
  prove every convention: Convention {
    every record: Record<Test> {
      join.holds(front + [member] + back, convention, record)
        == join.holds(front + parts + back, convention, record)
    }
  } by {
    merging_holds(join, front, member, parts, back, convention, only<Test>([]), record)
  }

  prove every convention: Convention {
    every leeway: Leeway<Test> {
      every record: Record<Test> {
        join.may_hold(front + [member] + back, convention, leeway, record)
          == join.may_hold(front + parts + back, convention, leeway, record)
      }
    }
  } by {
    merging_holds(join, front, member, parts, back, convention, leeway, record)
  }
}

proof fn merging_holds<Test: Owned>(
  join: Join,
  front: [Branch<Test>],
  member: Branch<Test>,
  parts: [Branch<Test>],
  back: [Branch<Test>],
  convention: Convention,
  leeway: Leeway<Test>,
  record: Record<Test>,
) {
  require member.shape is :group(its_join, its_parts)
    and its_join == join
    and identical(its_parts, parts)

  claim join.holds(front + [member] + back, convention, record)
    == join.holds(front + parts + back, convention, record)
  claim join.may_hold(front + [member] + back, convention, leeway, record)
    == join.may_hold(front + parts + back, convention, leeway, record)
}

// Leeway can only help a record, and makes no difference to a branch that's firm.
pub proof fn leeway_helps<Test: Owned>(
  shape: Shape<Test>,
  convention: Convention,
  leeway: Leeway<Test>,
  record: Record<Test>,
) {
  claim if shape.holds(convention, record) { shape.may_hold(convention, leeway, record) }
  claim if shape.is_firm(leeway) and shape.may_hold(convention, leeway, record) {
    shape.holds(convention, record)
  }

  if shape is :group(_, parts) {
    prove every part in parts {
      (not part.shape.holds(convention, record) or part.shape.may_hold(convention, leeway, record))
        and (not part.shape.is_firm(leeway)
          or part.shape.may_hold(convention, leeway, record)
            == part.shape.holds(convention, record))
    } by {
      leeway_helps(part.shape, convention, leeway, record)
    }
  }
}

// A missing field's outcome doesn't depend on how any comparison goes.
pub proof fn outcome_leaves_no_leeway<Test: Owned>(
  shape: Shape<Test>,
  convention: Convention,
  leeway: Leeway<Test>,
  record: Record<Test>,
  field: Text,
) {
  require not record.fields.has(field), not leeway.fields.has(field)

  claim shape.outcome(convention, field) != not shape.may_hold(convention, leeway, record)

  if shape is :group(_, parts) {
    prove every part in parts {
      part.shape.outcome(convention, field) != not part.shape.may_hold(convention, leeway, record)
    } by {
      outcome_leaves_no_leeway(part.shape, convention, leeway, record, field)
    }
  }
}

pub proof fn match_has_field<Test: Owned>(
  shape: Shape<Test>,
  convention: Convention,
  record: Record<Test>,
  field: Text,
) {
  claim if shape.holds(convention, record) and shape.outcome(convention, field) == false {
    record.fields.has(field)
  }
}

// Only a field's own checks and negated comparisons can make a branch hold without it.
pub proof fn doubt_accepts<Test: Owned>(
  shape: Shape<Test>,
  convention: Convention,
  leeway: Leeway<Test>,
  record: Record<Test>,
  field: Text,
) {
  require leeway.fields.has(field), leeway.includes_negations

  claim if shape.outcome(convention, field) == true { shape.may_hold(convention, leeway, record) }

  if shape is :group(_, parts) {
    prove every part in parts {
      part.shape.outcome(convention, field) != true
        or part.shape.may_hold(convention, leeway, record)
    } by {
      doubt_accepts(part.shape, convention, leeway, record, field)
    }
  }
}

pub proof fn doubt_only_weakens<Test: Owned>(shape: Shape<Test>, leeway: Leeway<Test>) {
  claim if shape.is_firm(leeway) { shape.is_firm(only(leeway.held_back)) }

  if shape is :group(_, parts) {
    prove every part in parts {
      not part.shape.is_firm(leeway) or part.shape.is_firm(only(leeway.held_back))
    } by {
      doubt_only_weakens(part.shape, leeway)
    }
  }
}

pub proof fn counted_are_checks<Test: Owned>(shape: Shape<Test>, field: Text) {
  claim shape.checks(field) or shape.check_count(field) == 0

  if shape is :group(_, parts) {
    prove every part in parts {
      part.shape.checks(field) or part.shape.check_count(field) == 0
    } by {
      counted_are_checks(part.shape, field)
    }
  }
}
