// Shows that the stages of a plan without the listed checks add up to what's claimed of it.

part of unknowns

// What `plan_without_listed_checks` works out on its way, under the names that it uses.
spec data Stages<Test: Owned> {
  whole: Shape<Test>,
  ready: Branch<Test>,
  checked: Branch<Test>,
  members: List<Branch<Test>>,
  assured: List<Text>,
  doubts: Doubts,
  to_send: Branch<Test>,
  to_keep: Branch<Test>,
}

proof fn stages_find_the_matches<Test: Owned>(
  stages: Stages<Test>,
  source: Convention,
  target: Convention,
  can_run: fn(Comparison<Test>) -> Bool,
  always_present: [Text],
) {
  require loosening.is_prepared(stages.ready.shape, stages.whole, source)
  require sending.is_sent(
    stages.checked.shape, stages.ready.shape, source, target, can_run, always_present,
  )
  require stages.whole.has_members(:all_of, stages.members)
  require every held_back: List<Comparison<Test>> {
    if holds_back(can_run, held_back) {
      every field in stages.assured { keeping.is_assured(field, stages.members, held_back, source) }
    }
  }

  require stages.doubts.includes_negations == (source != target)
  require is_looser(stages.to_send.shape, stages.checked.shape, target, stages.assured)
  require loosening.is_explained_by(
    stages.doubts.fields, stages.to_send.shape, stages.checked.shape, target, stages.assured,
  )
  require every leeway: Leeway<Test> {
    if keeping.is_leeway_for(can_run, stages.doubts, leeway) {
      keeping.completes(stages.to_keep.shape, stages.members, leeway)
    }
  }

  claim every held_back: List<Comparison<Test>> {
    every record: Record<Test> {
      if holds_back(can_run, held_back) and record.has_all(always_present) {
        stages.whole.holds(source, record)
          == (stages.to_send.shape.holds(target, record)
            and stages.to_keep.shape.holds(source, record))
      }
    }
  } by {
    Stages { whole, ready, checked, members, assured, doubts, to_send, to_keep } = stages
    leeway = Leeway<Test> {
      held_back,
      fields: doubts.fields.keys(),
      includes_negations: source != target,
    }

    prove keeping.is_leeway_for(can_run, doubts, leeway)
    if to_keep.shape.holds(source, record) {
      keeping.kept_has_assured(to_keep.shape, members, assured, source, leeway, record)
    }

    // A match gets through each step to what's sent.
    prove if whole.holds(source, record) { to_send.shape.holds(target, record) } by {
      branches.leeway_helps(ready.shape, source, only(held_back), record)
    }

    // A record that comes back may match, and what's kept settles that.
    prove if to_send.shape.holds(target, record) and to_keep.shape.holds(source, record) {
      whole.holds(source, record)
    } by {
      prove sending.stays_within(checked.shape, ready.shape, source, target, leeway, always_present)
    }
  }
}

proof fn stages_can_be_sent<Test: Owned>(
  stages: Stages<Test>,
  condition: Condition<Test>,
  source: Convention,
  target: Convention,
  can_run: fn(Comparison<Test>) -> Bool,
  always_present: [Text],
) {
  spec ready = stages.ready.shape
  spec checked = stages.checked.shape
  spec to_send = stages.to_send.shape

  require is_subsequence(stages.whole.comparisons(), comparisons(condition))
  require is_subsequence(ready.comparisons(), stages.whole.comparisons())
  require every field: Text { not always_present.has(field) or not ready.checks(field) }
  require sending.is_sent(checked, ready, source, target, can_run, always_present)
  require is_looser(to_send, checked, target, stages.assured)

  claim every held_back: List<Comparison<Test>> {
    if holds_back(can_run, held_back) {
      to_send.avoids(held_back) and is_subsequence(to_send.comparisons(), comparisons(condition))
    }
  } by {
    sending.fewer_can_be_sent(to_send, checked, ready, held_back)
    is_transitive(to_send.comparisons(), ready.comparisons(), stages.whole.comparisons())
  }

  claim every held_back: List<Comparison<Test>> {
    every field: Text {
      if holds_back(can_run, held_back) and always_present.has(field) { not to_send.checks(field) }
    }
  }
}
