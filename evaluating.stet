// Works out a condition's value for one record. The groups that it's inside are kept in a list, and
// not on the stack, so that no condition is too deep. It doesn't use a Walk, which is slower.

import ./conditions { Comparison, Condition, Convention, Truth }
import ./meaning { Record, truth_of }
import ./walking { steps }

// A group that's being worked out, with the parts that are left and the value of those before them.
type OpenGroup<Test: Owned> {
  rest: [Condition<Test>],
  // One part with this value decides the group, even if others are unknown.
  deciding: Bool,
  so_far: Truth,
  is_negated: Bool,
}

pub fn evaluate<Test: Owned>(
  root: Condition<Test>,
  convention: Convention,
  has_field: fn(Str) -> Bool,
  passes: fn(Comparison<Test>) -> Bool,
) -> Truth {
  claim terminates
  claim every record: Record<Test> {
    if describe(has_field, passes, record) { result == truth_of(root, convention, record) }
  }

  // The root is treated as the one part of an `and`.
  var outer = List<OpenGroup<Test>>(), group = open_group<Test>([], false, false)
  var next: read Condition<Test> = root, is_negated = false
  loop {
    decreases steps(next) + group.steps_left() + outer.sum(open => open.steps_left())
    invariant every record: Record<Test> {
      if describe(has_field, passes, record) {
        truth_of(root, convention, record) == value_of_all(
          outer,
          group.value_with(
            flipped(truth_of(next, convention, record), is_negated),
            convention,
            record,
          ),
          convention,
          record,
        )
      }
    }

    spec before = steps(next) + group.steps_left() + outer.sum(open => open.steps_left())
    match next {
      :constant(value) => group.add(known(value != is_negated))
      :compare(comparison) => group.add(
        if comparison.fields.all(field => has_field(field)) {
          known(passes(comparison) != is_negated)
        } else {
          missing_result(convention, is_negated)
        }
      )
      :compare_with_null => group.add(missing_result(convention, is_negated))
      :present(field) => group.add(known(has_field(field) != is_negated))
      :missing(field) => group.add(known(has_field(field) == is_negated))
      :negate(inner) => {
        next = inner
        is_negated = not is_negated
        continue
      }
      :all_of(parts) => outer.push(replace(edit group, open_group(parts, false, is_negated)))
      :any_of(parts) => outer.push(replace(edit group, open_group(parts, true, is_negated)))
    }

    while group.rest.is_empty() {
      decreases outer.size
      invariant group.steps_left() + outer.sum(open => open.steps_left()) < before
      invariant every record: Record<Test> {
        if describe(has_field, passes, record) {
          truth_of(root, convention, record)
            == value_of_all(outer, group.value(convention, record), convention, record)
        }
      }

      truth = if group.is_negated { opposite(group.so_far) } else { group.so_far }
      group = outer.pop() else return truth
      group.add(truth)
    }

    next = group.rest[0]
    is_negated = false
    group.rest = group.rest[1..]
  }
}

fn open_group<Test: Owned>(
  parts: [Condition<Test>],
  deciding: Bool,
  is_negated: Bool,
) -> OpenGroup<Test> {
  OpenGroup { rest: parts, deciding, so_far: known(not deciding), is_negated }
}

// A part that decides the group skips the rest, which the caller may not be able to run.
fn OpenGroup.add(edit self, part: Truth) {
  if part == known(@deciding) or @so_far == known(not @deciding) { @so_far = part }
  if part == known(@deciding) { @rest = [] }
}

fn missing_result(convention: Convention, is_negated: Bool) -> Truth {
  match convention {
    :gives_unknown => :unknown
    :gives_false => known(is_negated)
  }
}

fn known(value: Bool) -> Truth {
  if value { :yes } else { :no }
}

table opposite(truth: Truth) -> Truth {
  :no      => :yes
  :unknown => :unknown
  :yes     => :no
}

// Whether the two functions give this record's answers.
pub spec fn describe<Test: Owned>(
  has_field: fn(Str) -> Bool,
  passes: fn(Comparison<Test>) -> Bool,
  record: Record<Test>,
) -> Bool {
  (every field: Text { has_field(field) == record.fields.has(field) })
    and every comparison: Comparison<Test> {
      if record.has_all(comparison.fields) { passes(comparison) == record.passes(comparison) }
    }
}

spec fn flipped(truth: Truth, is_negated: Bool) -> Truth {
  if not is_negated or truth == :unknown { truth } else if truth == :yes { :no } else { :yes }
}

// The value that the group will have in the end.
spec fn OpenGroup.value(self, convention: Convention, record: Record<Test>) -> Truth {
  @value_with(@so_far, convention, record)
}

// The same, if it's given one more part, with this value.
spec fn OpenGroup.value_with(
  self,
  extra: Truth,
  convention: Convention,
  record: Record<Test>,
) -> Truth {
  deciding: Truth = if @deciding { :yes } else { :no }
  if @so_far == deciding
      or extra == deciding
      or any part in @rest { truth_of(part, convention, record) == deciding } {
    return flipped(deciding, @is_negated)
  }

  if @so_far == :unknown
      or extra == :unknown
      or any part in @rest { truth_of(part, convention, record) == :unknown } {
    return :unknown
  }

  flipped(deciding, not @is_negated)
}

// The value of the outermost group, if the part that the innermost is waiting for has this value.
spec fn value_of_all<Test: Owned>(
  groups: [OpenGroup<Test>],
  part: Truth,
  convention: Convention,
  record: Record<Test>,
) -> Truth {
  innermost = groups.last() else return part
  value_of_all(
    groups[..groups.size - 1],
    innermost.value_with(part, convention, record),
    convention,
    record,
  )
}

spec fn OpenGroup.steps_left(self) -> Int {
  claim result >= 0

  @rest.sum(part => steps(part))
}
