// Puts a split's plans together. It's a part of unknowns.stet so that Plan and Split can be
// declared there. If those were aliases, a user couldn't give them a trait.

part of unknowns

// The split for a target that can check every field.
fn split_with_checks<Test: Owned + Copy>(
  condition: Condition<Test>,
  source: Convention,
  target: Convention,
  can_run: fn(Comparison<Test>) -> Bool,
  always_present: [Text],
) -> Split<Test> {
  claim terminates

  claim every held_back: List<Comparison<Test>> {
    every record: Record<Test> {
      if holds_back(can_run, held_back) and record.has_all(always_present) {
        finds(result.condition, source, target, record) == selects(condition, source, record)
          and finds(result.negation, source, target, record)
            == selects(:negate(condition), source, record)
      }
    }
  }

  claim every held_back: List<Comparison<Test>> {
    every record: Record<Test> {
      if holds_back(can_run, held_back) and record.has_all(always_present) {
        selects(result.condition.sent, target, record)
            == at_best(condition, true, source, held_back, record)
          and selects(result.negation.sent, target, record)
            == at_best(condition, false, source, held_back, record)
      }
    }
  }

  claim every held_back: List<Comparison<Test>> {
    if holds_back(can_run, held_back) {
      is_well_formed(result.condition, condition, held_back, always_present)
        and is_well_formed(result.negation, condition, held_back, always_present)
    }
  }

  claim every record: Record<Test> {
    if record.has_all(always_present) and selects(condition, source, record) {
      record.has_all(result.required_fields)
    }
  }

  declared = Set.of(always_present)
  when_true = branches.derive(condition, true, source, declared)
  when_false = branches.derive(condition, false, source, declared)
  required = required_fields(when_true, source, always_present)
  spec if_true = when_true.shape.comparisons()
  spec if_false = when_false.shape.comparisons()
  whole = Split {
    condition: plan_with_checks(when_true, source, target, can_run, always_present),
    negation: plan_with_checks(when_false, source, target, can_run, always_present),
    required_fields: required,
  }

  proof is_transitive(comparisons(whole.condition.sent), if_true, comparisons(condition))
  proof is_transitive(comparisons(whole.negation.sent), if_false, comparisons(condition))
  whole
}

// The plan for a target that can check every field. Only what's held back makes it keep a part.
fn plan_with_checks<Test: Owned + Copy>(
  take branch: Branch<Test>,
  source: Convention,
  target: Convention,
  can_run: fn(Comparison<Test>) -> Bool,
  always_present: [Text],
) -> Plan<Test> {
  claim every held_back: List<Comparison<Test>> {
    every record: Record<Test> {
      if holds_back(can_run, held_back) and record.has_all(always_present) {
        selects(result.sent, target, record)
            == (old branch).shape.may_hold(source, only(held_back), record)
          and finds(result, source, target, record) == (old branch).shape.holds(source, record)
      }
    }
  }

  claim every held_back: List<Comparison<Test>> {
    if holds_back(can_run, held_back) {
      is_subsequence(comparisons(result.sent), (old branch).shape.comparisons())
        and (every comparison in comparisons(result.sent) { not is_listed(comparison, held_back) })
        and every field in always_present {
          (old branch).shape.checks(field)
            or not (checks(result.sent, field) or checks(result.kept, field))
        }
    }
  }

  claim is_ascending(result.fields_to_fetch)
  claim every field: Text {
    result.fields_to_fetch.has(field) == reads(result.kept, field)
  }

  to_send = sending.branch_to_send(branch, source, target, can_run, always_present)
  to_keep = keeping.branch_to_keep(branch.into_members(:all_of), can_run, Doubts {})
  plan_from_branches(to_send, to_keep, source, target)
}

// The plan for a target that can't make some of the checks that `plan_with_checks` sends. Whatever
// it may get wrong without them is kept too.
fn plan_without_listed_checks<Test: Owned + Copy>(
  condition: Condition<Test>,
  wanted: Bool,
  source: Convention,
  target: Convention,
  can_run: fn(Comparison<Test>) -> Bool,
  always_present: [Text],
  cannot_check: [Text],
) -> Plan<Test> {
  claim every held_back: List<Comparison<Test>> {
    every record: Record<Test> {
      if holds_back(can_run, held_back) and record.has_all(always_present) {
        finds(result, source, target, record)
          == (truth_of(condition, source, record) == if wanted { :yes } else { :no })
      }
    }
  }

  claim every held_back: List<Comparison<Test>> {
    if holds_back(can_run, held_back) {
      is_well_formed(result, condition, held_back, always_present)
    }
  }

  claim not has_check_of(cannot_check, result)

  declared = Set.of(always_present)
  listed = Set.of(cannot_check)
  branch = branches.derive(condition, wanted, source, declared)
  ready = loosening.prepared(branch, listed.difference(declared), source)
  checked = sending.branch_to_send(ready, source, target, can_run, always_present)

  // The parts with a held-back comparison are kept anyway, so they can stand in for a check. Which
  // others to keep is only known once the checks are out.
  spec whole = branch.shape
  parts = branch.into_members(:all_of)
  spec members = parts
  assured = keeping.assured_fields(parts, can_run, source)
  var doubts = Doubts { includes_negations: source != target }
  to_send = loosening.without_checks(checked, listed, target, assured, edit doubts.fields)
  to_keep = keeping.branch_to_keep(parts, can_run, doubts)

  proof {
    stages = Stages<Test> { whole, ready, checked, members, assured, doubts, to_send, to_keep }
    stages_find_the_matches(stages, source, target, can_run, always_present)
    stages_can_be_sent(stages, condition, source, target, can_run, always_present)
  }

  plan_from_branches(to_send, to_keep, source, target)
}

// The last step of either plan, which turns its two branches back into conditions.
fn plan_from_branches<Test: Owned + Copy>(
  to_send: Branch<Test>,
  to_keep: Branch<Test>,
  source: Convention,
  target: Convention,
) -> Plan<Test> {
  claim every record: Record<Test> {
    selects(result.sent, target, record) == to_send.shape.holds(target, record)
      and selects(result.kept, source, record) == to_keep.shape.holds(source, record)
  }

  claim every field: Text {
    (not checks(result.sent, field) or to_send.shape.checks(field))
      and (not checks(result.kept, field) or to_keep.shape.checks(field))
  }

  claim identical(comparisons(result.sent), to_send.shape.comparisons())
  claim is_ascending(result.fields_to_fetch)
  claim every field: Text {
    result.fields_to_fetch.has(field) == reads(result.kept, field)
  }

  // Rebuilding a branch under its own convention only tidies it.
  sent = rebuilding.rebuild(to_send, target, target, [])
  kept = rebuilding.rebuild(to_keep, source, source, [])
  fields_to_fetch = conditions.fields_used(kept, :any_use).keys().sorted()
  Plan { sent, kept, fields_to_fetch }
}

fn checks_any<Test: Owned>(condition: Condition<Test>, fields: [Text]) -> Bool {
  claim result == any field in fields { checks(condition, field) }

  if fields.is_empty() { return false }
  checked = conditions.fields_used(condition, :check)
  fields.any(field => checked.has(field))
}
