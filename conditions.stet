// The condition tree, the fields that it uses, and what it gives for a record under each
// convention.

import ./evaluating
import ./meaning { Record, checks, reads, truth_of }
import ./walking { Walk }

// What a system gives when it compares with a missing value.
pub type Convention = gives_unknown | gives_false

// A record is selected only if its condition is `yes`.
pub type Truth = no | unknown | yes

// A test of the caller's own, such as `age < 18`, with all the fields that it reads. The test has
// to be true or false whenever those fields are present. The package never looks inside it.
pub data Comparison<Test: Owned> { fields: List<Text>, test: Test }

pub type Condition<Test: Owned> =
  | constant(Bool)
  | compare(Comparison<Test>)
  // A comparison with a value that's missing for every record, such as `a = null`.
  | compare_with_null
  | present(Text)
  | missing(Text)
  | negate(Condition<Test>)
  | all_of(List<Condition<Test>>)
  | any_of(List<Condition<Test>>)

// Works out the condition for one record, which the two functions describe. `passes` is only asked
// about a comparison whose fields are all present. A group's parts are taken from left to right,
// and nothing is asked about those after one that decides it. An unknown part decides no group.
pub fn Condition.evaluate(
  self,
  convention: Convention,
  has_field: fn(Str) -> Bool,
  passes: fn(Comparison<Test>) -> Bool,
) -> Truth {
  // This gives the value that the claims about a translation speak of.
  claim every record: Record<Test> {
    if evaluating.describe(has_field, passes, record) {
      result == truth_of(self, convention, record)
    }
  }

  evaluating.evaluate(self, convention, has_field, passes)
}

pub type Use = any_use | check

// Returns the fields that the condition compares or checks, or only those that it checks.
pub fn fields_used<Test: Owned>(condition: Condition<Test>, use: Use) -> Set<Text> {
  claim terminates
  claim every field: Text { result.has(field) == is_used(condition, use, field) }

  var next: read Condition<Test> = condition, pending = List<read Condition<Test>>()
  var found = Set<Text>()
  loop {
    decreases walking.steps(next) + pending.sum(part => walking.steps(part))
    invariant every field: Text {
      is_used(condition, use, field)
        == (found.has(field)
          or is_used(next, use, field)
          or any part in pending { is_used(part, use, field) })
    }

    match next {
      :constant(_) | :compare_with_null => {}
      :compare(comparison) => if use == :any_use { found.extend(comparison.fields) }
      :present(field) | :missing(field) => found.add(field)
      :negate(inner) => pending.push(inner)
      :all_of(parts) | :any_of(parts) => for part in parts { pending.push(part) }
    }

    next = pending.pop() else return found
  }
}

pub spec fn is_used<Test: Owned>(condition: Condition<Test>, use: Use, field: Text) -> Bool {
  if use == :check { checks(condition, field) } else { reads(condition, field) }
}

// This text is for people to read. Nothing in it is escaped, so it isn't a query.
pub Condition<Test: Owned + Shown> is Shown {
  fn text(self) -> Text {
    claim terminates

    var walk = Walk<Test, ()>.new(self), written = ""
    loop {
      decreases walk.steps_left()

      written.add(text_after(walk.current.condition, walk.current.values.size))
      if not walk.enter_part() and walk.leave(()) is not none { return written }
    }
  }
}

// Returns the condition's own text that comes after its first `done` parts, and before the next.
fn text_after<Test: Owned + Shown>(condition: Condition<Test>, done: Size) -> Text {
  match condition {
    :constant(value) => "{value}"
    :compare(comparison) => "{comparison.test}"
    :compare_with_null => "comparison with null"
    :present(field) => "{field} is present"
    :missing(field) => "{field} is missing"
    :negate(_) => if done == 0 { "not (" } else { ")" }
    :all_of([]) => "true"
    :any_of([]) => "false"
    :all_of(parts) => text_between(parts, done, " and ")
    :any_of(parts) => text_between(parts, done, " or ")
  }
}

fn text_between<Test: Owned>(parts: [Condition<Test>], done: Size, separator: Str) -> Text {
  var between = ""
  if parts.get(done - 1) is some(:all_of(_) | :any_of(_)) { between.add(")") }
  if 0 < done < parts.size { between.add(separator) }
  if parts.get(done) is some(:all_of(_) | :any_of(_)) { between.add("(") }
  between
}
