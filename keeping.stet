// Works out what's left to apply to the records that come back from the target.

import ./branches { Branch, Join, Leeway, Shape, only, steps_through }
import ./conditions { Comparison, Convention }
import ./meaning { Record, holds_back }

// The fields that the target may get wrong, since it wasn't sent a check of them.
pub data Doubts {
  fields: Set<Text> = Set(),
  // If the conventions differ, a negated comparison relies on such a check too.
  includes_negations: Bool = false,
}

// Joins those parts of an outermost `and` that contain a held-back comparison, or one in doubt.
pub fn branch_to_keep<Test: Owned>(
  take parts: List<Branch<Test>>,
  can_run: fn(Comparison<Test>) -> Bool,
  doubts: Doubts,
) -> Branch<Test> {
  claim every leeway: Leeway<Test> {
    if is_leeway_for(can_run, doubts, leeway) { completes(result.shape, old parts, leeway) }
  }

  claim every field: Text {
    if result.shape.checks(field) {
      any part in old parts { part.shape.checks(field) }
    }
  }

  parts.retain(part => is_unsure(part, can_run, doubts))
  spec left = parts
  kept = branches.group(:all_of, parts)
  prove every leeway: Leeway<Test> {
    if is_leeway_for(can_run, doubts, leeway) { completes(kept.shape, old parts, leeway) }
  } by {
    unsure_parts_complete(kept.shape, left, old parts, leeway)
  }

  kept
}

// Returns the fields that a record needs in order to pass the parts with a held-back comparison.
pub fn assured_fields<Test: Owned>(
  parts: [Branch<Test>],
  can_run: fn(Comparison<Test>) -> Bool,
  source: Convention,
) -> List<Text> {
  claim every held_back: List<Comparison<Test>> {
    if holds_back(can_run, held_back) {
      every field in result { is_assured(field, parts, held_back, source) }
    }
  }

  var assured = Set<Text>()
  for part in parts {
    invariant every held_back: List<Comparison<Test>> {
      if holds_back(can_run, held_back) {
        every field in assured { is_assured(field, parts, held_back, source) }
      }
    }

    if has_held_back(part, can_run) { assured.add_all(part.fields_giving(false, source)) }
  }

  assured.into_list()
}

fn has_held_back<Test: Owned>(branch: Branch<Test>, can_run: fn(Comparison<Test>) -> Bool) -> Bool {
  claim every held_back: List<Comparison<Test>> {
    if holds_back(can_run, held_back) { result != branch.shape.is_firm(only(held_back)) }
  }

  has_any(branch, leaf => is_held_back(leaf, can_run))
}

// Whether the target's answer may be wrong about the branch.
fn is_unsure<Test: Owned>(
  branch: Branch<Test>,
  can_run: fn(Comparison<Test>) -> Bool,
  doubts: Doubts,
) -> Bool {
  claim every leeway: Leeway<Test> {
    if is_leeway_for(can_run, doubts, leeway) { result != branch.shape.is_firm(leeway) }
  }

  has_any(branch, leaf => is_held_back(leaf, can_run) or is_in_doubt(leaf, doubts))
}

fn is_held_back<Test: Owned>(branch: Branch<Test>, can_run: fn(Comparison<Test>) -> Bool) -> Bool {
  branch.shape is :compare(comparison, _) and not can_run(comparison)
}

fn is_in_doubt<Test: Owned>(branch: Branch<Test>, doubts: Doubts) -> Bool {
  match branch.shape {
    :compare(comparison, wanted) => not wanted
      and doubts.includes_negations
      and comparison.fields.any(field => doubts.fields.has(field))
    :presence(field, _, _) => doubts.fields.has(field)
    :constant(_) | :group(_, _) => false
  }
}

// Whether the branch itself is sought, or any branch inside it. It searches from left to right.
fn has_any<Test: Owned>(branch: Branch<Test>, is_sought: fn(Branch<Test>) -> Bool) -> Bool {
  claim terminates
  claim every leeway: Leeway<Test> {
    if seeks(is_sought, leeway) { result != branch.shape.is_firm(leeway) }
  } by {
    firm_unless_found(branch, is_sought, leeway)
  }

  if is_sought(branch) { return true }

  // The parts that are left to search, in the current group and in each one around it. With a list
  // of single parts, an importer that says `must terminate` can't prove that the loop ends.
  var rest = parts_of(branch), outer = List<[Branch<Test>]>()
  loop {
    decreases steps_through(rest) + outer.sum(parts => steps_through(parts))
    invariant contains(branch, is_sought)
      == (any_contains(rest, is_sought) or any parts in outer { any_contains(parts, is_sought) })

    if rest.is_empty() {
      rest = outer.pop() else return false
    } else {
      if is_sought(rest[0]) { return true }
      outer.push(rest[1..])
      rest = parts_of(rest[0])
    }
  }
}

fn parts_of<Test: Owned>(branch: Branch<Test>) -> [Branch<Test>] {
  claim steps_through(result) < branches.steps(branch)

  if branch.shape is :group(_, parts) { parts } else { [] }
}

// The function picks out just the comparisons and checks that the leeway applies to.
spec fn seeks<Test: Owned>(is_sought: fn(Branch<Test>) -> Bool, leeway: Leeway<Test>) -> Bool {
  every branch: Branch<Test> {
    is_sought(branch) == (branch.shape is not :group(_, _) and not branch.shape.is_firm(leeway))
  }
}

spec fn contains<Test: Owned>(branch: Branch<Test>, is_sought: fn(Branch<Test>) -> Bool) -> Bool {
  is_sought(branch)
    or (branch.shape is :group(_, parts) and any part in parts { contains(part, is_sought) })
}

spec fn any_contains<Test: Owned>(
  parts: [Branch<Test>],
  is_sought: fn(Branch<Test>) -> Bool,
) -> Bool {
  any part in parts { contains(part, is_sought) }
}

pub spec fn is_leeway_for<Test: Owned>(
  can_run: fn(Comparison<Test>) -> Bool,
  doubts: Doubts,
  leeway: Leeway<Test>,
) -> Bool {
  holds_back(can_run, leeway.held_back)
    and leeway.includes_negations == doubts.includes_negations
    and every field: Text { leeway.fields.has(field) == doubts.fields.has(field) }
}

// A part with a held-back comparison rules out a record without the field.
pub spec fn is_assured<Test: Owned>(
  field: Text,
  parts: [Branch<Test>],
  held_back: [Comparison<Test>],
  source: Convention,
) -> Bool {
  any part in parts {
    not part.shape.is_firm(only(held_back)) and part.shape.outcome(source, field) == false
  }
}

// What's kept holds just when the parts that aren't firm do. So all the parts hold just when they
// may hold and what's kept does hold.
pub spec fn completes<Test: Owned>(
  kept: Shape<Test>,
  parts: [Branch<Test>],
  leeway: Leeway<Test>,
) -> Bool {
  every convention: Convention {
    every record: Record<Test> {
      kept.holds(convention, record) == (every part in parts {
        part.shape.is_firm(leeway) or part.shape.holds(convention, record)
      })
        and Join.all_of.holds(parts, convention, record)
          == (Join.all_of.may_hold(parts, convention, leeway, record)
            and kept.holds(convention, record))
    }
  }
}

proof fn firm_unless_found<Test: Owned>(
  branch: Branch<Test>,
  is_sought: fn(Branch<Test>) -> Bool,
  leeway: Leeway<Test>,
) {
  require seeks(is_sought, leeway)

  claim contains(branch, is_sought) != branch.shape.is_firm(leeway)

  if branch.shape is :group(_, parts) {
    prove every part in parts { contains(part, is_sought) != part.shape.is_firm(leeway) } by {
      firm_unless_found(part, is_sought, leeway)
    }
  }
}

proof fn unsure_parts_complete<Test: Owned>(
  kept: Shape<Test>,
  left: [Branch<Test>],
  members: [Branch<Test>],
  leeway: Leeway<Test>,
) {
  require kept.holds_as_group(:all_of, left)
  require every part in left {
    not part.shape.is_firm(leeway) and any member in members { identical(member, part) }
  }

  require every member in members {
    member.shape.is_firm(leeway) or any part in left { identical(member, part) }
  }

  claim completes(kept, members, leeway)

  prove every convention: Convention {
    every record: Record<Test> {
      every member in members {
        member.shape.holds(convention, record)
          == (member.shape.may_hold(convention, leeway, record)
            and (member.shape.is_firm(leeway) or member.shape.holds(convention, record)))
      }
    }
  } by {
    branches.leeway_helps(member.shape, convention, leeway, record)
  }
}

pub proof fn kept_has_assured<Test: Owned>(
  kept: Shape<Test>,
  parts: [Branch<Test>],
  assured: [Text],
  source: Convention,
  leeway: Leeway<Test>,
  record: Record<Test>,
) {
  require completes(kept, parts, leeway), kept.holds(source, record)
  require every field in assured { is_assured(field, parts, leeway.held_back, source) }

  claim record.has_all(assured)

  prove every part in parts {
    part.shape.is_firm(only(leeway.held_back)) or part.shape.holds(source, record)
  } by {
    branches.doubt_only_weakens(part.shape, leeway)
  }

  prove every field in assured {
    every part in parts {
      if part.shape.holds(source, record) and part.shape.outcome(source, field) == false {
        record.fields.has(field)
      }
    }
  } by {
    branches.match_has_field(part.shape, source, record, field)
  }
}
