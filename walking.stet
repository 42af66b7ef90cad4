// Works out a value for a condition from the values of its parts. The path to the current part is
// kept in a list, and not on the stack, so that no condition is too deep.

import ./conditions { Condition }

// A condition that's being worked on, with the values of the parts that are done.
pub data Visit<Test: Owned, Value: Owned> {
  condition: read Condition<Test>,
  // Whether it's inside an odd number of negations.
  is_negated: Bool,
  values: List<Value>,
}

pub type Walk<Test: Owned, Value: Owned> {
  pub current: Visit<Test, Value>,
  outer: List<Visit<Test, Value>>,
}

pub fn Walk.new(root: Condition<Test>) -> Walk<Test, Value> {
  Walk { current: Visit { condition: root, is_negated: false, values: [] }, outer: [] }
}

// Moves into the next part of the current condition. Returns false if they're all done.
pub inline fn Walk.enter_part(edit self) -> Bool {
  part = part_at(@current.condition, @current.values.size) else return false
  var values = List<Value>()
  values.reserve(if part is :all_of(parts) | :any_of(parts) { parts.size } else { 0 })
  inner = Visit { condition: part, is_negated: @current.negates_parts(), values }
  @outer.push(replace(edit @current, inner))
  true
}

// Moves back out of the current condition, which has this value. Returns it if that was the root.
pub inline fn Walk.leave(edit self, take value: Value) -> Value? {
  @current = @outer.pop() else return value
  @current.values.push(value)
  none
}

pub fn Visit.negates_parts(self) -> Bool { @is_negated != (@condition is :negate(_)) }

fn part_at<Test: Owned>(condition: Condition<Test>, at: Size) -> read Condition<Test>? {
  match condition {
    :negate(inner) if at == 0 => inner
    :all_of(parts) | :any_of(parts) => parts.get(at)
    else => none
  }
}

pub spec fn parts_of<Test: Owned>(condition: Condition<Test>) -> [Condition<Test>] {
  match condition {
    :negate(inner) => [inner]
    :all_of(parts) | :any_of(parts) => parts
    else => []
  }
}

// The path leads down from the root, and each value so far is right for its part.
pub spec fn Walk.is_sound(
  self,
  root: Condition<Test>,
  is_right: fn(Condition<Test>, Bool, Value) -> Bool,
) -> Bool {
  path = @outer + [@current]
  identical(path[0].condition, root)
    and not path[0].is_negated
    and (every at in 0..@outer.size { path[at].leads_to(path[at + 1]) })
    and every visit in path {
      visit.values.size <= parts_of(visit.condition).size and every at, value in visit.values {
        is_right(parts_of(visit.condition)[at], visit.negates_parts(), value)
      }
    }
}

spec fn Visit.leads_to(self, inner: Visit<Test, Value>) -> Bool {
  @values.size < parts_of(@condition).size
    and identical(inner.condition, parts_of(@condition)[@values.size])
    and inner.is_negated == @negates_parts()
}

pub spec fn Walk.steps_left(self) -> Int {
  @outer.sum(visit => steps_after(visit.condition, visit.values.size + 1))
    + steps_after(@current.condition, @current.values.size)
}

// Each condition takes one step to enter, and one to leave.
pub spec fn steps<Test: Owned>(condition: Condition<Test>) -> Int {
  claim result >= 2

  match condition {
    :negate(inner) => 2 + steps(inner)
    :all_of(parts) | :any_of(parts) => 2 + parts.sum(part => steps(part))
    else => 2
  }
}

spec fn steps_after<Test: Owned>(condition: Condition<Test>, done: Int) -> Int {
  claim result >= 1

  parts = parts_of(condition)
  if 0 <= done <= parts.size { 1 + parts[done..].sum(part => steps(part)) } else { 1 }
}
