// Works out what's left to apply to the records that come back from the target.

import ./branches { Branch }
import ./conditions { Comparison, Condition }
import ./walking { Walk }

// Returns those parts of the branch's outermost `and` that contain a held-back comparison.
pub fn branch_to_keep<Test: Owned>(
  take branch: Branch<Test>,
  can_run: fn(Comparison<Test>) -> Bool,
) -> Branch<Test> {
  var parts = branch.into_members(:all_of)
  parts.retain(part => not can_run_all(part, can_run))
  branches.group(:all_of, parts)
}

fn can_run_all<Test: Owned>(branch: Branch<Test>, can_run: fn(Comparison<Test>) -> Bool) -> Bool {
  claim terminates

  var next: read Branch<Test> = branch, pending = List<read Branch<Test>>()
  loop {
    decreases branches.steps(next) + pending.sum(part => branches.steps(part))

    match next.shape {
      :constant(_) | :presence(_, _, _) => {}
      :compare(comparison, _) => if not can_run(comparison) { return false }
      :group(_, parts) => for part in parts { pending.push(part) }
    }

    next = pending.pop() else return true
  }
}

// Returns the fields that the condition compares or checks.
pub fn fields_read<Test: Owned>(condition: Condition<Test>) -> Set<Text> {
  claim terminates

  var walk = Walk<Test, ()>.new(condition), found = Set<Text>()
  loop {
    decreases walk.steps_left()

    match walk.current.condition {
      :compare(comparison) => found.extend(comparison.fields)
      :present(field) | :missing(field) => found.add(field)
      :constant(_) | :compare_with_null | :negate(_) | :all_of(_) | :any_of(_) => {}
    }

    if not walk.enter_part() and walk.leave(()) is not none { return found }
  }
}
