// The condition tree, and what it gives for a record under each convention.

// What a system gives when it compares with a missing value.
pub type Convention = gives_unknown | gives_false

// A record is selected only if its condition is `yes`.
pub type Truth = no | unknown | yes

// A test of the caller's own, such as `age < 18`, with all the fields that it reads. The test has
// to be true or false whenever those fields are present. The package never looks inside it.
pub data Comparison<Test: Owned> { fields: List<Text>, test: Test }

pub type Condition<Test: Owned> =
  | constant(Bool)
  | compare(Comparison<Test>)
  // A comparison with a value that's missing for every record, such as `a = null`.
  | compare_with_null
  | present(Text)
  | missing(Text)
  | negate(Condition<Test>)
  | all_of(List<Condition<Test>>)
  | any_of(List<Condition<Test>>)

// Works out the condition for one record, which the two functions describe. `passes` is only asked
// about a comparison whose fields are all present.
pub fn Condition.evaluate(
  self,
  convention: Convention,
  has_field: fn(Str) -> Bool,
  passes: fn(Comparison<Test>) -> Bool,
) -> Truth {
  match self {
    :constant(value) => known(value)
    :compare(comparison) => if comparison.fields.all(field => has_field(field)) {
      known(passes(comparison))
    } else {
      convention.missing_result()
    }
    :compare_with_null => convention.missing_result()
    :present(field) => known(has_field(field))
    :missing(field) => known(not has_field(field))
    :negate(inner) => opposite(inner.evaluate(convention, has_field, passes))
    :all_of(parts) => combine(parts.map(part => part.evaluate(convention, has_field, passes)), :no)
    :any_of(parts) => combine(parts.map(part => part.evaluate(convention, has_field, passes)), :yes)
  }
}

fn Convention.missing_result(self) -> Truth {
  match self {
    :gives_unknown => :unknown
    :gives_false => :no
  }
}

fn known(value: Bool) -> Truth {
  if value { :yes } else { :no }
}

table opposite(truth: Truth) -> Truth {
  :no      => :yes
  :unknown => :unknown
  :yes     => :no
}

// One `deciding` part decides a group, even if others are unknown.
fn combine(parts: [Truth], deciding: Truth) -> Truth {
  if parts.has(deciding) { return deciding }
  if parts.has(:unknown) { :unknown } else { opposite(deciding) }
}

// This text is for people to read. Nothing in it is escaped, so it isn't a query.
pub Condition<Test: Owned + Shown> is Shown {
  fn text(self) -> Text {
    match self {
      :constant(value) => "{value}"
      :compare(comparison) => "{comparison.test}"
      :compare_with_null => "comparison with null"
      :present(field) => "{field} is present"
      :missing(field) => "{field} is missing"
      :negate(inner) => "not ({inner})"
      :all_of([]) => "true"
      :any_of([]) => "false"
      :all_of(parts) => parts.map(part => part.operand_text()).join(" and ")
      :any_of(parts) => parts.map(part => part.operand_text()).join(" or ")
    }
  }
}

fn Condition.operand_text<Test: Owned + Shown>(self) -> Text {
  if self is :all_of(_) | :any_of(_) { "({self})" } else { "{self}" }
}
