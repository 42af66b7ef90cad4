// Works out what's left to apply to the records that come back from the target.

import ./branches { Branch, Shape }
import ./conditions { Comparison, Condition, Convention }
import ./meaning { Record, holds_back, reads }
import ./walking

// Returns those parts of the branch's outermost `and` that contain a held-back comparison.
pub fn branch_to_keep<Test: Owned>(
  take branch: Branch<Test>,
  can_run: fn(Comparison<Test>) -> Bool,
) -> Branch<Test> {
  claim every held_back: List<Comparison<Test>> {
    if holds_back(can_run, held_back) { completes(result.shape, (old branch).shape, held_back) }
  }

  claim every field: Text {
    if result.shape.checks(field) { (old branch).shape.checks(field) }
  }

  var parts = branch.into_members(:all_of)
  spec members = parts
  parts.retain(part => not can_run_all(part, can_run))
  spec left = parts
  kept = branches.group(:all_of, parts)
  prove every held_back: List<Comparison<Test>> {
    if holds_back(can_run, held_back) { completes(kept.shape, (old branch).shape, held_back) }
  } by {
    held_back_parts_complete(kept.shape, left, (old branch).shape, members, held_back)
  }

  kept
}

fn can_run_all<Test: Owned>(branch: Branch<Test>, can_run: fn(Comparison<Test>) -> Bool) -> Bool {
  claim terminates
  claim every held_back: List<Comparison<Test>> {
    if holds_back(can_run, held_back) { result == branch.shape.avoids(held_back) }
  }

  var next: read Branch<Test> = branch, pending = List<read Branch<Test>>()
  loop {
    decreases branches.steps(next) + pending.sum(part => branches.steps(part))
    invariant every held_back: List<Comparison<Test>> {
      if holds_back(can_run, held_back) {
        branch.shape.avoids(held_back)
          == (next.shape.avoids(held_back)
            and every part in pending { part.shape.avoids(held_back) })
      }
    }

    match next.shape {
      :constant(_) | :presence(_, _, _) => {}
      :compare(comparison, _) => if not can_run(comparison) { return false }
      :group(_, parts) => for part in parts { pending.push(part) }
    }

    next = pending.pop() else return true
  }
}

// Returns the fields that the condition compares or checks.
pub fn fields_read<Test: Owned>(condition: Condition<Test>) -> Set<Text> {
  claim terminates
  claim every field: Text { result.has(field) == reads(condition, field) }

  var next: read Condition<Test> = condition, pending = List<read Condition<Test>>()
  var found = Set<Text>()
  loop {
    decreases walking.steps(next) + pending.sum(part => walking.steps(part))
    invariant every field: Text {
      reads(condition, field)
        == (found.has(field) or reads(next, field) or any part in pending { reads(part, field) })
    }

    match next {
      :constant(_) | :compare_with_null => {}
      :compare(comparison) => found.extend(comparison.fields)
      :present(field) | :missing(field) => found.add(field)
      :negate(inner) => pending.push(inner)
      :all_of(parts) | :any_of(parts) => for part in parts { pending.push(part) }
    }

    next = pending.pop() else return found
  }
}

// The whole holds just when it may hold and what's kept does hold.
pub spec fn completes<Test: Owned>(
  kept: Shape<Test>,
  whole: Shape<Test>,
  held_back: [Comparison<Test>],
) -> Bool {
  every convention: Convention {
    every record: Record<Test> {
      whole.holds(convention, record)
        == (whole.may_hold(convention, held_back, record) and kept.holds(convention, record))
    }
  }
}

proof fn held_back_parts_complete<Test: Owned>(
  kept: Shape<Test>,
  left: [Branch<Test>],
  whole: Shape<Test>,
  members: [Branch<Test>],
  held_back: [Comparison<Test>],
) {
  require whole.has_members(:all_of, members), kept.holds_as_group(:all_of, left)
  require every part in left {
    any member in members { identical(member, part) }
  }

  require every member in members {
    member.shape.avoids(held_back) or any part in left { identical(member, part) }
  }

  claim completes(kept, whole, held_back)

  prove every convention: Convention {
    every record: Record<Test> {
      whole.holds(convention, record)
        == (whole.may_hold(convention, held_back, record) and kept.holds(convention, record))
    }
  } by {
    prove every member in members {
      member.shape.holds(convention, record)
        == (member.shape.may_hold(convention, held_back, record)
          and (member.shape.avoids(held_back) or member.shape.holds(convention, record)))
    } by {
      branches.freedom_helps(member.shape, convention, held_back, record)
    }
  }
}
