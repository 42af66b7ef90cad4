// Works out a value for a branch from the values of its parts, and settles each field at the
// outermost branch that its absence decides. The path to the current part is kept in a list, and
// not on the stack, so that no branch is too deep.

import ./branches { Branch, Join, Shape, steps }
import ./conditions { Convention }

// A branch that's being worked on, with the values of the parts that are done.
pub data Visit<Test: Owned, Value: Owned> {
  branch: read Branch<Test>,
  // The fields that are settled around this branch.
  around: ProofOnly<List<Text>>,
  // Those that it settles itself, by whether it holds without them.
  accepting: List<Text>,
  rejecting: List<Text>,
  values: List<Value>,
}

// Whether to settle every field whose absence decides a branch, or only those that make it fail.
pub type Scope = deciding | rejecting

pub type Descent<Test: Owned, Value: Owned> {
  convention: Convention,
  scope: Scope,
  pub readonly current: Visit<Test, Value>,
  outer: List<Visit<Test, Value>>,
  pub readonly settled: Set<Text>,
}
  claim @current.settles_fields(@convention, @scope)
  claim every visit in @outer { visit.settles_fields(@convention, @scope) }
  claim every field: Text { @settled.has(field) == @current.inside().has(field) }
  claim every at in 1..@outer.size { @outer[at - 1].leads_to(@outer[at]) }
  claim if @outer.last() is some(parent) { parent.leads_to(@current) }

// The convention says what a missing field does to a branch. No branch settles a field that's
// already settled, such as one that's always present.
pub fn Descent.new(
  root: Branch<Test>,
  convention: Convention,
  already_settled: [Text],
  scope: Scope,
) -> Descent<Test, Value> {
  from root

  var settled = Set.of(already_settled)
  current =
    enter<Test, Value>(root, none, convention, scope, proof_only(already_settled), edit settled)
  Descent { convention, scope, current, outer: [], settled }
}

// Moves into the next part of the current branch. Returns false if they're all done.
pub inline fn Descent.enter_part(edit self) -> Bool {
  claim if result {
    @steps_left() < (old self).steps_left()
      and @convention == old @convention
      and @scope == old @scope
      and identical(@outer, old @outer + [old @current])
      and @current.values.is_empty()
  } else {
    identical(self, old self) and @current.values.size >= parts_of(@current.branch.shape).size
  }

  :group(join, parts) = @current.branch.shape else return false
  part = parts.get(@current.values.size) else return false
  prove steps_after(@current.branch, @current.values.size)
    == steps_after(@current.branch, @current.values.size + 1) + steps_after(part, 0) + 1
  inner = enter<Test, Value>(
    part,
    join,
    @convention,
    @scope,
    proof_only(@current.inside()),
    edit @settled,
  )
  @outer.push(replace(edit @current, inner))
  true
}

// Takes the values of the current branch's parts, so that its own can be made from them.
pub inline fn Descent.take_values(edit self) -> List<Value> { replace(edit @current.values, []) }

// Moves back out of the current branch, which has this value. Returns it if that was the root.
pub inline fn Descent.leave(edit self, take value: Value) -> Value? {
  parent = @outer.pop() else return value
  unsettle(edit @settled, @current.accepting)
  unsettle(edit @settled, @current.rejecting)
  @current = parent
  @current.values.push(value)
  none
}

fn enter<Test: Owned, Value: Owned>(
  branch: Branch<Test>,
  parent: Join?,
  convention: Convention,
  scope: Scope,
  take around: ProofOnly<List<Text>>,
  edit settled: Set<Text>,
) -> Visit<Test, Value> {
  from branch
  claim identical(result.branch, branch)
    and result.around == old around
    and result.values.is_empty()
  claim every field: Text {
    result.accepting.has(field)
      == (scope == :deciding
        and parent != :any_of
        and branch.shape.outcome(convention, field) == true
        and not (old settled).has(field))
  }

  claim every field: Text {
    result.rejecting.has(field)
      == (parent != :all_of
        and branch.shape.outcome(convention, field) == false
        and not (old settled).has(field))
  }

  claim every field: Text {
    result.accepting.count_of(field) <= 1 and result.rejecting.count_of(field) <= 1
  }

  claim every field: Text {
    settled.has(field)
      == ((old settled).has(field) or result.accepting.has(field) or result.rejecting.has(field))
  }

  // A field that decides the parent too is settled already. Finding those again at each level of a
  // chain would take quadratic time.
  var accepting = List<Text>(), rejecting = List<Text>()
  if scope == :deciding and parent != :any_of {
    accepting = settle(edit settled, branch.fields_giving(true, convention))
  }

  if parent != :all_of {
    rejecting = settle(edit settled, branch.fields_giving(false, convention))
  }

  var values = List<Value>()
  if branch.shape is :group(_, parts) { values.reserve(parts.size) }
  Visit { branch, around, accepting, rejecting, values }
}

// Returns the fields that weren't settled yet.
fn settle(edit settled: Set<Text>, fields: Set<Text>) -> List<Text> {
  claim every field: Text {
    result.has(field) == (fields.has(field) and not (old settled).has(field))
  }

  claim every field: Text { result.count_of(field) <= 1 }
  claim every field: Text {
    settled.has(field) == ((old settled).has(field) or result.has(field))
  }

  var added = List<Text>()
  for field in fields {
    invariant every other: Text {
      settled.has(other) == ((old settled).has(other) or added.has(other))
    }

    if settled.add(field) { added.push(field) }
  }

  added
}

fn unsettle(edit settled: Set<Text>, fields: [Text]) {
  claim every field: Text {
    settled.has(field) == ((old settled).has(field) and not fields.has(field))
  }

  for field in fields { settled.swap_remove(field) }
}

// The path starts at the root, and each value so far is right for its part, given the fields
// that are settled around that part.
pub spec fn Descent.is_sound(
  self,
  root: Branch<Test>,
  convention: Convention,
  already_settled: [Text],
  is_right: fn(Branch<Test>, [Text], Value) -> Bool,
  scope: Scope,
) -> Bool {
  top = @outer.first() else @current
  @convention == convention
    and @scope == scope
    and identical(top.branch, root)
    and top.around == already_settled
    and @current.has_values(is_right)
    and every visit in @outer { visit.has_values(is_right) }
}

spec fn Visit.has_values(self, is_right: fn(Branch<Test>, [Text], Value) -> Bool) -> Bool {
  parts = parts_of(@branch.shape)
  @values.size <= parts.size
    and every at, value in @values { is_right(parts[at], @inside(), value) }
}

pub spec fn Descent.steps_left(self) -> Int {
  @outer.sum(visit => steps_after(visit.branch, visit.values.size + 1))
    + steps_after(@current.branch, @current.values.size)
}

// Every field that decides the branch is settled.
pub spec fn is_settled<Test: Owned>(
  branch: Branch<Test>,
  convention: Convention,
  settled: [Text],
) -> Bool {
  every field: Text {
    if branch.shape.outcome(convention, field) is not none { settled.has(field) }
  }
}

// The branch settles, once each, the fields that give it this outcome and aren't settled around it.
pub spec fn settles<Test: Owned>(
  branch: Branch<Test>,
  fields: [Text],
  outcome: Bool,
  convention: Convention,
  around: [Text],
) -> Bool {
  every field: Text {
    fields.count_of(field) <= 1
      and fields.has(field)
        == (branch.shape.outcome(convention, field) == outcome and not around.has(field))
  }
}

pub spec fn Visit.settles_fields(self, convention: Convention, scope: Scope) -> Bool {
  settles(@branch, @rejecting, false, convention, @around) and match scope {
    :deciding => settles(@branch, @accepting, true, convention, @around)
    :rejecting => @accepting.is_empty()
  }
}

pub spec fn Visit.inside(self) -> [Text] { @around + (@accepting + @rejecting) }

spec fn Visit.leads_to(self, inner: Visit<Test, Value>) -> Bool {
  parts = parts_of(@branch.shape)
  @values.size < parts.size
    and identical(inner.branch, parts[@values.size])
    and inner.around == @inside()
}

pub spec fn parts_of<Test: Owned>(shape: Shape<Test>) -> [Branch<Test>] {
  if shape is :group(_, parts) { parts } else { [] }
}

spec fn steps_after<Test: Owned>(branch: Branch<Test>, done: Int) -> Int {
  claim result >= 1

  parts = parts_of(branch.shape)
  if 0 <= done <= parts.size { 1 + parts[done..].sum(part => steps(part)) } else { 1 }
}
