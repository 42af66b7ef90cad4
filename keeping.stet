// Works out what's left to apply to the records that come back from the target.

import ./branches { Branch, Shape, steps_through }
import ./conditions { Comparison, Condition, Convention }
import ./meaning { Record, holds_back, reads }
import ./walking

// Returns those parts of the branch's outermost `and` that contain a held-back comparison.
pub fn branch_to_keep<Test: Owned>(
  take branch: Branch<Test>,
  can_run: fn(Comparison<Test>) -> Bool,
) -> Branch<Test> {
  claim every held_back: List<Comparison<Test>> {
    if holds_back(can_run, held_back) { completes(result.shape, (old branch).shape, held_back) }
  }

  claim every field: Text {
    if result.shape.checks(field) { (old branch).shape.checks(field) }
  }

  var parts = branch.into_members(:all_of)
  spec members = parts
  parts.retain(part => not can_run_all(part, can_run))
  spec left = parts
  kept = branches.group(:all_of, parts)
  prove every held_back: List<Comparison<Test>> {
    if holds_back(can_run, held_back) { completes(kept.shape, (old branch).shape, held_back) }
  } by {
    held_back_parts_complete(kept.shape, left, (old branch).shape, members, held_back)
  }

  kept
}

fn can_run_all<Test: Owned>(branch: Branch<Test>, can_run: fn(Comparison<Test>) -> Bool) -> Bool {
  claim terminates
  claim every held_back: List<Comparison<Test>> {
    if holds_back(can_run, held_back) { result == branch.shape.avoids(held_back) }
  }

  if is_held_back(branch, can_run) { return false }

  // The parts that are left to search, in the current group and in each one around it. With a list
  // of single parts, an importer that says `must terminate` can't prove that the loop ends.
  var rest = parts_of(branch), outer = List<[Branch<Test>]>()
  loop {
    decreases steps_through(rest) + outer.sum(parts => steps_through(parts))
    invariant every held_back: List<Comparison<Test>> {
      if holds_back(can_run, held_back) {
        branch.shape.avoids(held_back)
          == (all_avoid(rest, held_back) and every parts in outer { all_avoid(parts, held_back) })
      }
    }

    if rest.is_empty() {
      rest = outer.pop() else return true
    } else {
      if is_held_back(rest[0], can_run) { return false }
      outer.push(rest[1..])
      rest = parts_of(rest[0])
    }
  }
}

fn is_held_back<Test: Owned>(branch: Branch<Test>, can_run: fn(Comparison<Test>) -> Bool) -> Bool {
  branch.shape is :compare(comparison, _) and not can_run(comparison)
}

fn parts_of<Test: Owned>(branch: Branch<Test>) -> [Branch<Test>] {
  claim steps_through(result) < branches.steps(branch)

  if branch.shape is :group(_, parts) { parts } else { [] }
}

spec fn all_avoid<Test: Owned>(parts: [Branch<Test>], held_back: [Comparison<Test>]) -> Bool {
  every part in parts { part.shape.avoids(held_back) }
}

// Returns the fields that the condition compares or checks.
pub fn fields_read<Test: Owned>(condition: Condition<Test>) -> Set<Text> {
  claim terminates
  claim every field: Text { result.has(field) == reads(condition, field) }

  var next: read Condition<Test> = condition, pending = List<read Condition<Test>>()
  var found = Set<Text>()
  loop {
    decreases walking.steps(next) + pending.sum(part => walking.steps(part))
    invariant every field: Text {
      reads(condition, field)
        == (found.has(field) or reads(next, field) or any part in pending { reads(part, field) })
    }

    match next {
      :constant(_) | :compare_with_null => {}
      :compare(comparison) => found.extend(comparison.fields)
      :present(field) | :missing(field) => found.add(field)
      :negate(inner) => pending.push(inner)
      :all_of(parts) | :any_of(parts) => for part in parts { pending.push(part) }
    }

    next = pending.pop() else return found
  }
}

// The whole holds just when it may hold and what's kept does hold.
pub spec fn completes<Test: Owned>(
  kept: Shape<Test>,
  whole: Shape<Test>,
  held_back: [Comparison<Test>],
) -> Bool {
  every convention: Convention {
    every record: Record<Test> {
      whole.holds(convention, record)
        == (whole.may_hold(convention, held_back, record) and kept.holds(convention, record))
    }
  }
}

proof fn held_back_parts_complete<Test: Owned>(
  kept: Shape<Test>,
  left: [Branch<Test>],
  whole: Shape<Test>,
  members: [Branch<Test>],
  held_back: [Comparison<Test>],
) {
  require whole.has_members(:all_of, members), kept.holds_as_group(:all_of, left)
  require every part in left {
    any member in members { identical(member, part) }
  }

  require every member in members {
    member.shape.avoids(held_back) or any part in left { identical(member, part) }
  }

  claim completes(kept, whole, held_back)

  prove every convention: Convention {
    every record: Record<Test> {
      whole.holds(convention, record)
        == (whole.may_hold(convention, held_back, record) and kept.holds(convention, record))
    }
  } by {
    prove every member in members {
      member.shape.holds(convention, record)
        == (member.shape.may_hold(convention, held_back, record)
          and (member.shape.avoids(held_back) or member.shape.holds(convention, record)))
    } by {
      branches.freedom_helps(member.shape, convention, held_back, record)
    }
  }
}
