// Derives when each branch of a condition is true, or when it's false.

part proofs/branches

import ./conditions { Comparison, Condition, Convention, Truth }
import ./meaning {
  Record, at_best, can_be, check_count, comparisons, is_listed, negated_count, truth_of,
}
import ./subsequences { is_subsequence }
import ./walking { Walk, parts_of }

// Something that either holds for a record or doesn't. It has no negations above its comparisons,
// so there's no longer any need to tell unknown from false.
pub type Branch<Test: Owned> {
  pub readonly shape: Shape<Test>,
  // The fields whose absence keeps every part of a group from deciding it. Those that give it its
  // deciding value aren't stored, since each level of a chain would repeat all those below it.
  shared_if_unknown: List<Text>,
  shared_if_false: List<Text>,
}
  claim @shape.has_shared(@shared_if_unknown, :gives_unknown)
  claim @shape.has_shared(@shared_if_false, :gives_false)
  claim every convention: Convention { @shape.has_right_outcomes(convention) }
  claim every convention: Convention { @shape.has_all_outcomes(convention) }
  // The conventions only disagree about a field that a negated comparison reads.
  claim every field: Text {
    @shape.outcome(:gives_unknown, field) == @shape.outcome(:gives_false, field)
      or @shape.negated_count(field) > 0
  }

pub type Shape<Test: Owned> =
  | constant(Bool)
  | compare(comparison: Comparison<Test>, wanted: Bool)
  // A check is added if the user didn't write it.
  | presence(field: Text, wanted: Bool, is_added: Bool)
  | group(Join, List<Branch<Test>>)

// A group has its deciding value as soon as one of its parts does.
pub table Join | deciding: Bool {
  all_of       | false
  any_of       | true
}

// Returns the branch that holds just when the condition has the wanted value. If the condition is
// unknown, neither of its two branches holds.
pub fn derive<Test: Owned + Copy>(
  condition: Condition<Test>,
  wanted: Bool,
  source: Convention,
  always_present: Set<Text>,
) -> Branch<Test> {
  claim terminates
  claim result.shape.is_derived(condition, wanted, source, always_present)

  var walk = Walk<Test, Branch<Test>>.new(condition)
  loop {
    decreases walk.steps_left()
    invariant walk.is_sound(
      condition,
      (part, is_negated, branch) => branch.shape.is_derived(
        part,
        wanted != is_negated,
        source,
        always_present,
      ),
    )

    if walk.enter_part() { continue }
    parts = replace(edit walk.current.values, [])
    branch = derive_from_parts(
      walk.current.condition,
      wanted != walk.current.is_negated,
      parts,
      source,
      always_present,
    )
    if walk.leave(branch) is some(whole) { return whole }
  }
}

// The branch of a negation's part is the one for the opposite value.
fn derive_from_parts<Test: Owned + Copy>(
  condition: Condition<Test>,
  wanted: Bool,
  take parts: List<Branch<Test>>,
  source: Convention,
  always_present: Set<Text>,
) -> Branch<Test> {
  proved require parts.size == parts_of(condition).size
  proved require every at, part in parts {
    part.shape.is_derived(
      parts_of(condition)[at],
      wanted != (condition is :negate(_)),
      source,
      always_present,
    )
  }

  claim result.shape.is_derived(condition, wanted, source, always_present)

  join: Join = match condition {
    :constant(value) => return constant(value == wanted)
    :compare(comparison) => return branch_of(:compare(comparison, wanted))
    :compare_with_null => return constant(holds_without_value(wanted, source))
    :present(field) => return presence(field, wanted, always_present)
    :missing(field) => return presence(field, not wanted, always_present)
    :negate(_) => :all_of  // A group of one part is just that part.
    :all_of(_) => if wanted { :all_of } else { :any_of }
    :any_of(_) => if wanted { :any_of } else { :all_of }
  }

  whole = group(join, parts)
  proof group_is_derived(whole.shape, join, old parts, condition, wanted, source, always_present)
  whole
}

// A comparison with a missing value is never true, and only one convention calls it false.
fn holds_without_value(wanted: Bool, convention: Convention) -> Bool {
  not wanted and convention == :gives_false
}

pub fn constant<Test: Owned>(value: Bool) -> Branch<Test> { branch_of(:constant(value)) }

fn presence<Test: Owned>(field: Str, wanted: Bool, always_present: Set<Text>) -> Branch<Test> {
  if always_present.has(field) { return constant(wanted) }
  branch_of(:presence(field, wanted, false))
}

pub fn added_check<Test: Owned>(field: Str, wanted: Bool) -> Branch<Test> {
  branch_of(:presence(field, wanted, true))
}

// Constants are folded away, since one that stayed in a group would hide the group's outcomes.
pub fn group<Test: Owned>(join: Join, take parts: List<Branch<Test>>) -> Branch<Test> {
  claim result.shape.holds_as_group(join, old parts)
  claim result.shape.may_hold_as_group(join, old parts)
  claim result.shape.can_give_as_group(join, old parts)
  claim result.shape.has_leaves_of(old parts)

  proof filter_flat_map(
    parts,
    part => not part.is_constant(not join.deciding),
    part => part.shape.comparisons(),
  )
  if parts.any(part => part.is_constant(join.deciding)) { return constant(join.deciding) }
  parts.retain(part => not part.is_constant(not join.deciding))
  if parts.size <= 1 { return parts.pop() else constant(not join.deciding) }
  branch_of(:group(join, parts))
}

pub fn Branch.is_constant(self, value: Bool) -> Bool { @shape is :constant(held) and held == value }

// Returns the parts that the branch joins this way, including those of the groups of that kind that
// are nested directly in it. Any other branch is its own only member.
pub fn Branch.into_members(take self, join: Join) -> List<Branch<Test>> {
  claim terminates
  claim (old self).shape.has_members(join, result)

  var pending: List<Branch<Test>> = [self], backward = List<Branch<Test>>()
  while pending.pop() is some(next) {
    decreases pending.sum(part => steps(part))
    invariant (old self).shape.has_members(join, pending + backward.reversed())

    spec before = next
    if next.shape is not :group(kind, _) or kind != join {
      backward.push(next)
    } else if take next.shape is :group(_, parts) {
      proof members_merge((old self).shape, join, pending, before, parts, backward.reversed())
      pending.append(parts)
    }
  }

  backward.reverse()
  backward
}

fn branch_of<Test: Owned>(take shape: Shape<Test>) -> Branch<Test> {
  proved require shape.is_folded()

  proof outcomes_are_right(shape, :gives_unknown)
  proof outcomes_are_right(shape, :gives_false)
  shared_if_unknown = shape.find_shared(:gives_unknown)
  shared_if_false = shape.find_shared(:gives_false)
  Branch { shape, shared_if_unknown, shared_if_false }
}

fn Shape.find_shared(self, convention: Convention) -> List<Text> {
  claim if @is_folded() { @has_shared(result, convention) }

  :group(join, parts) = self else return []
  var shared = List<Text>()
  for at, part in parts {
    invariant every field: Text {
      shared.has(field) == (at > 0 and all_give(parts[..at], not join.deciding, convention, field))
    }

    fields = part.fields_giving(not join.deciding, convention)
    if at == 0 { shared = fields.into_list() } else { shared.retain(field => fields.has(field)) }
    if shared.is_empty() { break }
  }

  shared
}

// Returns the fields whose absence gives the branch this outcome by itself, from left to right. For
// a group's deciding value, it has to visit all the groups of that kind that are nested directly.
pub fn Branch.fields_giving(self, outcome: Bool, convention: Convention) -> Set<Text> {
  claim terminates
  claim every field: Text {
    result.has(field) == (@shape.outcome(convention, field) == outcome)
  }

  var found = Set<Text>()

  // The parts that are left to search, in the current group and in each one around it.
  var rest = @add_fields_giving(outcome, convention, edit found), outer = List<[Branch<Test>]>()
  loop {
    decreases steps_through(rest) + outer.sum(parts => steps_through(parts))
    invariant every field: Text {
      (@shape.outcome(convention, field) == outcome)
        == (found.has(field)
          or any_gives(rest, outcome, convention, field)
          or any parts in outer { any_gives(parts, outcome, convention, field) })
    }

    if rest.is_empty() {
      rest = outer.pop() else return found
    } else {
      outer.push(rest[1..])
      rest = rest[0].add_fields_giving(outcome, convention, edit found)
    }
  }
}

// Returns those of the fields whose absence doesn't give the branch this outcome.
pub fn Branch.fields_not_giving(
  self,
  fields: [Text],
  outcome: Bool,
  convention: Convention,
) -> List<Text> {
  claim every field: Text {
    result.has(field) == (fields.has(field) and @shape.outcome(convention, field) != outcome)
  }

  claim every field: Text { result.count_of(field) <= fields.count_of(field) }

  // This keeps the levels of a chain from each searching all those below.
  if fields.is_empty() { return [] }
  giving = @fields_giving(outcome, convention)
  fields.filter(field => not giving.has(field))
}

// Adds the fields that give the branch this outcome, or else returns the parts to search for them.
fn Branch.add_fields_giving(
  self,
  outcome: Bool,
  convention: Convention,
  edit found: Set<Text>,
) -> [Branch<Test>] {
  from self
  claim steps_through(result) < steps(self)
  claim every field: Text {
    ((old found).has(field) or @shape.outcome(convention, field) == outcome)
      == (found.has(field) or any_gives(result, outcome, convention, field))
  }

  match @shape {
    :constant(_) => {}
    :compare(comparison, wanted) => if holds_without_value(wanted, convention) == outcome {
      found.extend(comparison.fields)
    }
    :presence(field, wanted, _) => if wanted != outcome { found.add(field) }
    :group(join, parts) if join.deciding == outcome => return parts
    :group(_, _) => found.extend(@shared(convention))
  }

  []
}

fn Branch.shared(self, convention: Convention) -> [Text] {
  match convention {
    :gives_unknown => @shared_if_unknown
    :gives_false => @shared_if_false
  }
}

// Whether the branch holds, if the field's absence decides that by itself. It decides a group if it
// gives one part the deciding value, or all of them the other.
pub spec fn Shape.outcome(self, convention: Convention, absent: Text) -> Bool? {
  match self {
    :compare(comparison, wanted) if comparison.fields.has(absent) =>
      not wanted and convention == :gives_false
    :presence(field, wanted, _) if field == absent => not wanted
    :group(join, parts) => {
      if any part in parts { part.shape.outcome(convention, absent) == join.deciding } {
        return join.deciding
      }

      if every part in parts { part.shape.outcome(convention, absent) == not join.deciding } {
        not join.deciding
      } else {
        none
      }
    }
    else => none
  }
}

spec fn any_gives<Test: Owned>(
  parts: [Branch<Test>],
  outcome: Bool,
  convention: Convention,
  absent: Text,
) -> Bool {
  any part in parts { part.shape.outcome(convention, absent) == outcome }
}

spec fn all_give<Test: Owned>(
  parts: [Branch<Test>],
  outcome: Bool,
  convention: Convention,
  absent: Text,
) -> Bool {
  every part in parts { part.shape.outcome(convention, absent) == outcome }
}

spec fn Shape.has_shared(self, shared: [Text], convention: Convention) -> Bool {
  :group(join, parts) = self else return true
  every field: Text {
    shared.has(field) == all_give(parts, not join.deciding, convention, field)
  }
}

// Each branch takes one step to enter, and one to leave.
pub spec fn steps<Test: Owned>(branch: Branch<Test>) -> Int {
  claim result >= 2

  if branch.shape is :group(_, parts) { 2 + parts.sum(part => steps(part)) } else { 2 }
}

pub spec fn steps_through<Test: Owned>(parts: [Branch<Test>]) -> Int {
  claim result >= 1

  1 + parts.sum(part => steps(part))
}

// Whether the branch holds for a record, in a system with this convention.
pub spec fn Shape.holds(self, convention: Convention, record: Record<Test>) -> Bool {
  match self {
    :constant(value) => value
    :compare(comparison, wanted) => if record.has_all(comparison.fields) {
      record.passes(comparison) == wanted
    } else {
      not wanted and convention == :gives_false
    }
    :presence(field, wanted, _) => record.fields.has(field) == wanted
    :group(join, parts) => join.holds(parts, convention, record)
  }
}

pub spec fn Join.holds<Test: Owned>(
  self,
  parts: [Branch<Test>],
  convention: Convention,
  record: Record<Test>,
) -> Bool {
  match self {
    :all_of => every part in parts { part.shape.holds(convention, record) }
    :any_of => any part in parts { part.shape.holds(convention, record) }
  }
}

// What the target's answer says nothing about.
pub spec data Leeway<Test: Owned> {
  held_back: List<Comparison<Test>>,
  // The fields that are in doubt. It applies to their checks.
  fields: List<Text>,
  // Whether it applies to their negated comparisons too.
  includes_negations: Bool,
}

pub spec fn only<Test: Owned>(held_back: [Comparison<Test>]) -> Leeway<Test> {
  Leeway { held_back, fields: [], includes_negations: false }
}

// Whether each of the fields is either present or in doubt.
pub spec fn Leeway.allows(self, fields: [Text], record: Record<Test>) -> Bool {
  every field in fields { record.fields.has(field) or @fields.has(field) }
}

pub spec fn Leeway.applies_to(self, comparison: Comparison<Test>, wanted: Bool) -> Bool {
  is_listed(comparison, @held_back)
    or (not wanted
      and @includes_negations
      and any field in comparison.fields { @fields.has(field) })
}

// Whether the branch has no comparison or check that the leeway applies to.
pub spec fn Shape.is_firm(self, leeway: Leeway<Test>) -> Bool {
  match self {
    :constant(_) => true
    :compare(comparison, wanted) => not leeway.applies_to(comparison, wanted)
    :presence(field, _, _) => not leeway.fields.has(field)
    :group(_, parts) => every part in parts { part.shape.is_firm(leeway) }
  }
}

// Whether the branch would hold if each comparison and check that the leeway applies to went the
// record's way.
pub spec fn Shape.may_hold(
  self,
  convention: Convention,
  leeway: Leeway<Test>,
  record: Record<Test>,
) -> Bool {
  match self {
    :compare(comparison, wanted)
      if leeway.applies_to(comparison, wanted) and leeway.allows(comparison.fields, record) => true
    :presence(field, _, _) if leeway.fields.has(field) => true
    :group(join, parts) => join.may_hold(parts, convention, leeway, record)
    else => @holds(convention, record)
  }
}

pub spec fn Join.may_hold<Test: Owned>(
  self,
  parts: [Branch<Test>],
  convention: Convention,
  leeway: Leeway<Test>,
  record: Record<Test>,
) -> Bool {
  match self {
    :all_of => every part in parts { part.shape.may_hold(convention, leeway, record) }
    :any_of => any part in parts { part.shape.may_hold(convention, leeway, record) }
  }
}

// The outcomes are right for every record.
spec fn Shape.has_right_outcomes(self, convention: Convention) -> Bool {
  every record: Record<Test> {
    every field: Text {
      if @outcome(convention, field) is some(outcome) {
        record.fields.has(field) or @holds(convention, record) == outcome
      }
    }
  }
}

// Whether the branch can have this outcome for a record that lacks just this field.
pub spec fn Shape.can_give(self, outcome: Bool, convention: Convention, absent: Text) -> Bool {
  match self {
    :constant(value) => value == outcome
    :compare(comparison, wanted) =>
      not comparison.fields.has(absent) or (not wanted and convention == :gives_false) == outcome
    :presence(field, wanted, _) => ((field != absent) == wanted) == outcome
    :group(join, parts) => join.can_give(parts, outcome, convention, absent)
  }
}

pub spec fn Join.can_give<Test: Owned>(
  self,
  parts: [Branch<Test>],
  outcome: Bool,
  convention: Convention,
  absent: Text,
) -> Bool {
  if (self == :all_of) == outcome {
    every part in parts { part.shape.can_give(outcome, convention, absent) }
  } else {
    any part in parts { part.shape.can_give(outcome, convention, absent) }
  }
}

// A field has an outcome just when its absence rules out the other one. A constant has none, and a
// check of another field may hide one.
spec fn Shape.has_all_outcomes(self, convention: Convention) -> Bool {
  if self is :constant(_) { return true }
  every field: Text {
    every outcome: Bool {
      if @checks_only(field) {
        (@outcome(convention, field) == outcome) == not @can_give(not outcome, convention, field)
      }
    }
  }
}

pub spec fn Shape.checks_only(self, field: Text) -> Bool {
  every other: Text {
    if @checks(other) { other == field }
  }
}

spec fn Shape.is_folded(self) -> Bool {
  if self is :group(_, parts) {
    parts.size > 0 and every part in parts { part.shape is not :constant(_) }
  } else {
    true
  }
}

// All that's claimed of the branch that's derived from a condition.
pub spec fn Shape.is_derived(
  self,
  condition: Condition<Test>,
  wanted: Bool,
  source: Convention,
  always_present: Set<Text>,
) -> Bool {
  opaque

  @stands_for(condition, wanted, source, always_present)
    and @stands_at_best_for(condition, wanted, source, always_present)
    and @has_checks_of(condition, always_present)
    and @has_counts_within(condition, wanted)
    and is_subsequence(@comparisons(), comparisons(condition))
    and @can_give_as(condition, wanted, source, always_present)
}

spec fn Shape.has_checks_of(self, condition: Condition<Test>, always_present: Set<Text>) -> Bool {
  every field: Text {
    if @checks(field) {
      meaning.checks(condition, field) and not always_present.has(field)
    }
  }
}

spec fn Shape.has_counts_within(self, condition: Condition<Test>, wanted: Bool) -> Bool {
  every field: Text {
    @check_count(field) <= check_count(condition, field)
      and @negated_count(field) <= negated_count(condition, not wanted, field)
  }
}

spec fn Shape.can_give_as(
  self,
  condition: Condition<Test>,
  wanted: Bool,
  source: Convention,
  always_present: Set<Text>,
) -> Bool {
  every field: Text {
    every outcome: Bool {
      always_present.has(field)
        or @can_give(outcome, source, field) == can_be(condition, wanted, outcome, source, field)
    }
  }
}

spec fn Shape.stands_for(
  self,
  condition: Condition<Test>,
  wanted: Bool,
  source: Convention,
  always_present: Set<Text>,
) -> Bool {
  every record: Record<Test> {
    if record.has_set(always_present) {
      @holds(source, record) == (truth_of(condition, source, record) == definite(wanted))
    }
  }
}

spec fn Shape.stands_at_best_for(
  self,
  condition: Condition<Test>,
  wanted: Bool,
  source: Convention,
  always_present: Set<Text>,
) -> Bool {
  every held_back: List<Comparison<Test>> {
    every record: Record<Test> {
      if record.has_set(always_present) {
        @may_hold(source, only(held_back), record)
          == at_best(condition, wanted, source, held_back, record)
      }
    }
  }
}

pub spec fn Shape.may_hold_as_group(self, join: Join, parts: [Branch<Test>]) -> Bool {
  every convention: Convention {
    every leeway: Leeway<Test> {
      every record: Record<Test> {
        @may_hold(convention, leeway, record) == join.may_hold(parts, convention, leeway, record)
      }
    }
  }
}

pub spec fn Shape.holds_as_group(self, join: Join, parts: [Branch<Test>]) -> Bool {
  every convention: Convention {
    every record: Record<Test> {
      @holds(convention, record) == join.holds(parts, convention, record)
    }
  }
}

spec fn Shape.can_give_as_group(self, join: Join, parts: [Branch<Test>]) -> Bool {
  every convention: Convention {
    every field: Text {
      every outcome: Bool {
        @can_give(outcome, convention, field) == join.can_give(parts, outcome, convention, field)
      }
    }
  }
}

// It means just what the members do, and has just their checks and comparisons.
pub spec fn Shape.has_members(self, join: Join, members: [Branch<Test>]) -> Bool {
  opaque

  @holds_as_group(join, members)
    and @may_hold_as_group(join, members)
    and identical(@comparisons(), members.flat_map(member => member.shape.comparisons()))
    and every field: Text {
      @checks(field) == any member in members { member.shape.checks(field) }
    }
}

// It has no check or comparison that the parts don't, and its comparisons are in their order.
pub spec fn Shape.has_leaves_of(self, parts: [Branch<Test>]) -> Bool {
  (self is :constant(_)
      or identical(@comparisons(), parts.flat_map(part => part.shape.comparisons())))
    and every field: Text {
      (not @checks(field) or any part in parts { part.shape.checks(field) })
        and @check_count(field) <= parts.sum(part => part.shape.check_count(field))
        and @negated_count(field) <= parts.sum(part => part.shape.negated_count(field))
    }
}

spec fn definite(value: Bool) -> Truth {
  if value { :yes } else { :no }
}

pub spec fn Shape.checks(self, field: Text) -> Bool {
  match self {
    :constant(_) | :compare(_, _) => false
    :presence(checked, _, _) => checked == field
    :group(_, parts) => any part in parts { part.shape.checks(field) }
  }
}

pub spec fn Shape.check_count(self, field: Text) -> Int {
  claim result >= 0

  match self {
    :constant(_) | :compare(_, _) => 0
    :presence(checked, _, _) => if checked == field { 1 } else { 0 }
    :group(_, parts) => parts.sum(part => part.shape.check_count(field))
  }
}

pub spec fn Shape.negated_count(self, field: Text) -> Int {
  claim result >= 0

  match self {
    :constant(_) | :presence(_, _, _) => 0
    :compare(comparison, wanted) => if not wanted and comparison.fields.has(field) { 1 } else { 0 }
    :group(_, parts) => parts.sum(part => part.shape.negated_count(field))
  }
}

pub spec fn Shape.comparisons(self) -> [Comparison<Test>] {
  match self {
    :constant(_) | :presence(_, _, _) => []
    :compare(comparison, _) => [comparison]
    :group(_, parts) => parts.flat_map(part => part.shape.comparisons())
  }
}

pub spec fn Shape.avoids(self, held_back: [Comparison<Test>]) -> Bool {
  every comparison in @comparisons() { not is_listed(comparison, held_back) }
}

// Calling a comparison false where it was unknown can only make more branches hold.
pub spec fn Shape.is_monotonic(self) -> Bool {
  every record: Record<Test> {
    if @holds(:gives_unknown, record) { @holds(:gives_false, record) }
  }
}
