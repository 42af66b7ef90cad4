// Waives each `is present` that the target can't make, by making it true.

part proofs/waiving

import ./branches { Branch, Leeway, Shape }
import ./conditions { Convention }
import ./looseness { are_looser, is_looser }
import ./meaning { Record }
import ./settling { Descent, Visit, parts_of }
import ./trimming { is_trimmed_group }

// Returns a branch with no `is present` of a listed field. A field is added to `unguarded` if some
// branch no longer rules out a record without it. Only the records that have the `assured` fields
// matter, so those are never added.
pub fn without_present_checks<Test: Owned + Copy>(
  root: Branch<Test>,
  listed: Set<Text>,
  target: Convention,
  assured: [Text],
  edit unguarded: Set<Text>,
) -> Branch<Test> {
  claim terminates
  claim is_looser(result.shape, root.shape, target, assured)
  claim every field in old unguarded { unguarded.has(field) }
  claim every leeway: Leeway<Test> {
    every record: Record<Test> {
      if allows_all(leeway, unguarded, record) {
        is_safely_waived(result.shape, root.shape, listed, target, leeway, assured, record)
      }
    }
  }

  var descent = Descent<Test, Branch<Test>>.new(root, target, assured, :rejecting)
  loop {
    decreases descent.steps_left()
    invariant every field in old unguarded { unguarded.has(field) }
    invariant descent.is_sound(
      root,
      target,
      assured,
      (branch, around, loose) => is_looser(loose.shape, branch.shape, target, around),
      :rejecting,
    )
    invariant every leeway: Leeway<Test> {
      every record: Record<Test> {
        if allows_all(leeway, unguarded, record) {
          descent.is_sound(
            root,
            target,
            assured,
            (branch, around, loose) => is_safely_waived(
              loose.shape, branch.shape, listed, target, leeway, around, record,
            ),
            :rejecting,
          )
        }
      }
    }

    if descent.enter_part() { continue }
    parts = descent.take_values()
    loose = finish(descent.current, parts, listed, target, edit unguarded)
    if descent.leave(loose) is some(whole) {
      spec repeating = whole.shape
      complete = trimming.without_repeats(whole)
      proof looseness.trimmed_is_looser(complete.shape, repeating, root.shape, target, assured)
      return complete
    }
  }
}

fn finish<Test: Owned + Copy>(
  visit: Visit<Test, Branch<Test>>,
  take parts: List<Branch<Test>>,
  listed: Set<Text>,
  target: Convention,
  edit unguarded: Set<Text>,
) -> Branch<Test> {
  claim every field in old unguarded { unguarded.has(field) }
  claim follows_parts(result.shape, old parts, visit, listed, target, unguarded)

  loose = match visit.branch.shape {
    :group(join, _) => trimming.group(join, parts)
    :presence(field, true, _) if listed.has(field) => branches.constant<Test>(true)
    else => copy visit.branch
  }

  // Waiving a check loses nothing if what's left of the branch still rules its field out.
  ruled_out = visit.rejecting.filter(field => listed.has(field))
  unguarded.extend(loose.fields_not_giving(ruled_out, false, target))
  proof visit_follows_parts(loose.shape, old parts, visit, listed, target, unguarded)
  loose
}

// Whether each of the fields is either present or in doubt.
pub spec fn allows_all<Test: Owned>(
  leeway: Leeway<Test>,
  fields: Set<Text>,
  record: Record<Test>,
) -> Bool {
  every field in fields { leeway.fields.has(field) or record.fields.has(field) }
}

// It may hold for the record only if the shape may, unless the record lacks a listed field that's
// settled around it and isn't in doubt. The branch that settles such a field makes up for its
// check.
pub spec fn is_safely_waived<Test: Owned>(
  loose: Shape<Test>,
  shape: Shape<Test>,
  listed: Set<Text>,
  target: Convention,
  leeway: Leeway<Test>,
  settled: [Text],
  record: Record<Test>,
) -> Bool {
  opaque

  not allows_listed(leeway, settled, listed, record)
    or not loose.may_hold(target, leeway, record)
    or shape.may_hold(target, leeway, record)
}

spec fn allows_listed<Test: Owned>(
  leeway: Leeway<Test>,
  settled: [Text],
  listed: Set<Text>,
  record: Record<Test>,
) -> Bool {
  every field in settled {
    not listed.has(field) or record.fields.has(field) or leeway.fields.has(field)
  }
}
