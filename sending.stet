// Works out what to send to a target that can't run every comparison.

part proofs/sending

import ./branches { Branch, Join, Leeway, Shape, only }
import ./conditions { Comparison, Convention }
import ./meaning { Record, holds_back, is_listed }
import ./settling { Descent, Visit, is_settled, parts_of }
import ./subsequences { is_subsequence }
import ./trimming { is_loosely_checked, is_trimmed, is_trimmed_group, may_pass }

// Returns a branch without the held-back comparisons. It holds at the target just when the root
// would hold at the source if each of them went the record's way.
//
// A held-back comparison's fields are settled by the time that it's reached, so inside the branches
// that settle them it can simply be true.
pub fn branch_to_send<Test: Owned + Copy>(
  root: Branch<Test>,
  source: Convention,
  target: Convention,
  can_run: fn(Comparison<Test>) -> Bool,
  always_present: [Text],
) -> Branch<Test> {
  claim terminates
  claim is_sent(result.shape, root.shape, source, target, can_run, always_present)

  var descent = Descent<Test, Branch<Test>>.new(root, source, always_present, :deciding)
  loop {
    decreases descent.steps_left()
    invariant descent.is_sound(
      root,
      source,
      always_present,
      (branch, around, sent) => is_sent(sent.shape, branch.shape, source, target, can_run, around),
      :deciding,
    )

    if descent.enter_part() { continue }
    parts = descent.take_values()
    sent = finish(descent.current, parts, source, target, can_run)
    prove is_sent(
      sent.shape, descent.current.branch.shape, source, target, can_run, descent.current.around,
    )
    if descent.leave(sent) is some(whole) {
      spec repeating = whole
      complete = trimming.without_repeats(whole)
      proof trimmed_is_sent(
        complete.shape, repeating.shape, root.shape, source, target, can_run, always_present,
      )
      return complete
    }
  }
}

fn finish<Test: Owned + Copy>(
  visit: Visit<Test, Branch<Test>>,
  take parts: List<Branch<Test>>,
  source: Convention,
  target: Convention,
  can_run: fn(Comparison<Test>) -> Bool,
) -> Branch<Test> {
  claim if visit.settles_fields(source, :deciding)
      and are_sent(
        old parts,
        parts_of(visit.branch.shape),
        source,
        target,
        can_run,
        visit.inside(),
      ) {
    is_sent(result.shape, visit.branch.shape, source, target, can_run, visit.around)
  }

  inside: ProofOnly<List<Text>> = proof_only(visit.inside())
  inner = without_held_back(visit.branch, parts, can_run, source, target, inside)
  add_checks(inner, visit, target, source)
}

fn without_held_back<Test: Owned + Copy>(
  branch: Branch<Test>,
  take parts: List<Branch<Test>>,
  can_run: fn(Comparison<Test>) -> Bool,
  _source: Convention,
  _target: Convention,
  _settled: ProofOnly<List<Text>>,
) -> Branch<Test> {
  spec is_ready = is_settled(branch, _source, _settled)
    and are_sent(old parts, parts_of(branch.shape), _source, _target, can_run, _settled)

  claim if is_ready {
    is_sent(result.shape, branch.shape, _source, _target, can_run, _settled)
  }

  if branch.shape is :group(join, _) {
    whole = trimming.group(join, parts)
    proof if is_ready {
      group_is_sent(whole.shape, old parts, branch.shape, join, _source, _target, can_run, _settled)
    }

    return whole
  }

  is_held_back = branch.shape is :compare(comparison, _) and not can_run(comparison)
  leaf = if is_held_back { branches.constant<Test>(true) } else { copy branch }
  proof if is_ready {
    leaf_is_sent(leaf.shape, branch.shape, _source, _target, can_run, _settled)
  }

  leaf
}

// Makes the fields that the visit settles decide `inner` at the target, as they do at the source.
// rebuilding.stet's `add_checks` can't do this, since it goes by the original branch alone, and
// here the held-back comparisons are gone from `inner`.
fn add_checks<Test: Owned>(
  take inner: Branch<Test>,
  visit: Visit<Test, Branch<Test>>,
  target: Convention,
  _source: Convention,
) -> Branch<Test> {
  spec shape = visit.branch.shape
  spec is_ready = visit.settles_fields(_source, :deciding)

  claim every held_back: List<Comparison<Test>> {
    if is_ready
        and is_sendable((old inner).shape, shape, _source, target, held_back, visit.inside()) {
      is_sendable(result.shape, shape, _source, target, held_back, visit.around)
    }
  }

  claim every leeway: Leeway<Test> {
    if is_ready
        and stays_within((old inner).shape, shape, _source, target, leeway, visit.inside()) {
      stays_within(result.shape, shape, _source, target, leeway, visit.around)
    }
  }

  // A field that made the original hold at the target still does, so that can be asked in place of
  // `inner`. Asking `inner` would take quadratic time where an `or` grows as each `and` in it goes.
  to_accept = visit.branch.fields_not_giving(visit.accepting, true, target)

  // A field may have made the original fail only through a comparison that's now gone.
  to_reject = inner.fields_not_giving(visit.rejecting, false, target)
  accepted = trimming.with_checks(:any_of, to_accept, inner)
  spec middle = accepted
  checked = trimming.with_checks(:all_of, to_reject, accepted)
  prove every held_back: List<Comparison<Test>> {
    if is_ready
        and is_sendable((old inner).shape, shape, _source, target, held_back, visit.inside()) {
      is_sendable(checked.shape, shape, _source, target, held_back, visit.around)
    }
  } by {
    prove are_enough(to_accept, visit.accepting, true, shape, shape, _source, target)
    prove are_enough(to_reject, visit.rejecting, false, shape, (old inner).shape, _source, target)
    prove every record: Record<Test> {
      is_faithful(checked.shape, shape, _source, target, held_back, visit.around, record)
    } by {
      prove is_faithful(
        (old inner).shape,
        shape,
        _source,
        target,
        held_back,
        visit.inside(),
        record,
      )

      // An accepting field that isn't checked makes `inner` hold. An importer can't prove this
      // inside the lemma.
      prove every field in visit.accepting {
        to_accept.has(field) or record.fields.has(field) or (old inner).shape.holds(target, record)
      } by {
        prove to_accept.has(field) or shape.outcome(stricter(_source, target), field) == true
      }

      checks_decide(
        checked.shape,
        old inner,
        visit.branch,
        visit.accepting,
        visit.rejecting,
        to_accept,
        to_reject,
        _source,
        target,
        held_back,
        record,
      )
    }

    prove every field: Text {
      not visit.around.has(field) or not checked.shape.checks(field) or shape.checks(field)
    }

    fewer_can_be_sent(middle.shape, (old inner).shape, shape, held_back)
    fewer_can_be_sent(checked.shape, middle.shape, shape, held_back)
  }

  prove every leeway: Leeway<Test> {
    if is_ready
        and stays_within((old inner).shape, shape, _source, target, leeway, visit.inside()) {
      stays_within(checked.shape, shape, _source, target, leeway, visit.around)
    }
  } by {
    checks_stay_within(
      checked.shape,
      middle.shape,
      (old inner).shape,
      visit,
      to_accept,
      to_reject,
      _source,
      target,
      leeway,
    )
  }

  checked
}

pub spec fn is_sent<Test: Owned>(
  sent: Shape<Test>,
  shape: Shape<Test>,
  source: Convention,
  target: Convention,
  can_run: fn(Comparison<Test>) -> Bool,
  settled: [Text],
) -> Bool {
  opaque

  is_narrow(sent, shape, source, target, can_run, settled)
    and every held_back: List<Comparison<Test>> {
      if holds_back(can_run, held_back) {
        is_sendable(sent, shape, source, target, held_back, settled)
      }
    }
}

// All that's claimed of the branch that's sent in place of this shape.
pub spec fn is_sendable<Test: Owned>(
  sent: Shape<Test>,
  shape: Shape<Test>,
  source: Convention,
  target: Convention,
  held_back: [Comparison<Test>],
  settled: [Text],
) -> Bool {
  opaque

  (every record: Record<Test> {
    is_faithful(sent, shape, source, target, held_back, settled, record)
  })
    and (every field: Text {
      not settled.has(field) or not sent.checks(field) or shape.checks(field)
    })
    and sent.avoids(held_back)
    and is_subsequence(sent.comparisons(), shape.comparisons())
}

// It gives the source's best answer if no settled field is missing.
spec fn is_faithful<Test: Owned>(
  sent: Shape<Test>,
  shape: Shape<Test>,
  source: Convention,
  target: Convention,
  held_back: [Comparison<Test>],
  settled: [Text],
  record: Record<Test>,
) -> Bool {
  (not record.has_all(settled)
      or sent.holds(target, record) == shape.may_hold(source, only(held_back), record))
    and still_accepts(sent, shape, source, target, record)
}

// It holds if a missing field makes the shape hold under the stricter of the two conventions.
spec fn still_accepts<Test: Owned>(
  sent: Shape<Test>,
  shape: Shape<Test>,
  source: Convention,
  target: Convention,
  record: Record<Test>,
) -> Bool {
  every field: Text {
    record.fields.has(field)
      or shape.outcome(stricter(source, target), field) != true
      or sent.holds(target, record)
  }
}

spec fn stricter(one: Convention, other: Convention) -> Convention {
  if one == :gives_unknown { one } else { other }
}

spec fn are_sent<Test: Owned>(
  sent: [Branch<Test>],
  parts: [Branch<Test>],
  source: Convention,
  target: Convention,
  can_run: fn(Comparison<Test>) -> Bool,
  settled: [Text],
) -> Bool {
  sent.size == parts.size and every at, part in parts {
    is_sent(sent[at].shape, part.shape, source, target, can_run, settled)
  }
}

// What's sent stays within the shape, whichever fields turn out to be in doubt.
spec fn is_narrow<Test: Owned>(
  sent: Shape<Test>,
  shape: Shape<Test>,
  source: Convention,
  target: Convention,
  can_run: fn(Comparison<Test>) -> Bool,
  settled: [Text],
) -> Bool {
  every leeway: Leeway<Test> {
    if holds_back(can_run, leeway.held_back) {
      stays_within(sent, shape, source, target, leeway, settled)
    }
  }
}

// Waiving the checks of the fields in doubt lets in only records for which the shape may hold.
pub spec fn stays_within<Test: Owned>(
  sent: Shape<Test>,
  shape: Shape<Test>,
  source: Convention,
  target: Convention,
  leeway: Leeway<Test>,
  settled: [Text],
) -> Bool {
  opaque

  every record: Record<Test> {
    if (leeway.includes_negations or source == target)
        and leeway.allows(settled, record)
        and sent.may_hold(target, leeway, record) {
      shape.may_hold(source, leeway, record)
    }
  }
}
