// Has SQLite run random conditions and their translations, so that the package's idea of unknown,
// which `evaluate` is proved to follow, is checked against a real database. A program's comparison
// is written as `coalesce(test, 0)`.
import exec
import io
import random
import unknowns { Comparison, Condition, Convention, compare, translate }

const rounds = 2000

// Every mix of missing and present values. The field d is always present.
const schema = """
  create table v (n); insert into v values (null), (0), (1), (2);
  create table t as select a.n a, b.n b, c.n c, d.n d from v a, v b, v c, v d where d.n is not null;

  """

// allow(may-not-terminate): each level lowers `depth`, and at 0 only leaves are chosen.
fn random_condition(edit rng: random.Rng, depth: Int) -> Condition<Text> {
  fields = ["a", "b", "c", "d"]
  field = fields[rng.below(4)]
  other = fields[rng.below(4)]
  operators = ["=", "<>", "<", ">=", "like"]
  operator = operators[rng.below(5)]
  match if depth <= 0 { rng.below(12) } else { rng.below(40) } {
    0 => :constant(rng.below(2) == 0)
    1 => :compare_with_null
    2 => :present(field)
    3 => :missing(field)
    4..=5 => compare([field, other], "{field} {operator} {other}")
    6 => compare([field], "{field} not in (0, 2)")
    7..=11 => compare([field], "{field} {operator} {rng.below(3)}")
    12..=21 => :negate(random_condition(edit rng, depth - 1))
    22..=30 => :all_of(random_parts(edit rng, depth - 1))
    else => :any_of(random_parts(edit rng, depth - 1))
  }
}

fn random_parts(edit rng: random.Rng, depth: Int) -> List<Condition<Text>> {
  count = 2 + rng.below(2)
  List.filled_by(count, _ => random_condition(edit rng, depth))
}

fn sql(condition: Condition<Text>, convention: Convention) -> Text {
  match condition {
    :constant(value) => "{value}"
    :compare(comparison) => comparison_sql(comparison.test, convention)
    :compare_with_null => comparison_sql("a = null", convention)
    :present(field) => "{field} is not null"
    :missing(field) => "{field} is null"
    :negate(inner) => "not ({sql(inner, convention)})"
    :all_of(parts) => "({parts.map(part => sql(part, convention)).join(" and ")})"
    :any_of(parts) => "({parts.map(part => sql(part, convention)).join(" or ")})"
  }
}

fn comparison_sql(text: Str, convention: Convention) -> Text {
  match convention {
    :gives_unknown => "({text})"
    :gives_false => "coalesce({text}, 0)"
  }
}

// Returns a query that counts the rows for which the translation breaks a rule.
fn count_of_faults(condition: Condition<Text>, source: Convention, target: Convention) -> Text {
  translation = translate(condition, source, target, ["d"])
  original = sql(condition, source)
  lacks_field = translation.required_fields.map(field => "{field} is null").join(" or ")
  faults = [
    "(({original}) is true) <> (({sql(translation.condition, target)}) is true)",
    "(({original}) is false) <> (({sql(translation.negation, target)}) is true)",
    "(({original}) and ({lacks_field}))",
  ]

  "select count(*) from t where {faults.join(" or ")};"
}

// A row's values, without those that are missing.
type Row = Map<Text, Int>

fn all_rows() -> List<Row> {
  var rows: List<Row> = [Row()]
  for field in ["a", "b", "c", "d"] {
    var longer = List<Row>()
    for row in rows {
      if field != "d" { longer.push(row) }
      for value in 0..3 {
        var extended = row
        extended[field] = value
        longer.push(extended)
      }
    }

    rows = longer
  }

  rows
}

// The package's `must not panic` covers this too. A test that it can't read gives false, which
// would soon show as a disagreement.
fn passes(row: Row, comparison: Comparison<Text>) -> Bool {
  [field, operator, operand, ..] = comparison.test.words().list() else return false
  left = row.get(field) else return false
  if operator == "not" { return left != 0 and left != 2 }
  right = operand.to_int() else row.get(operand) else return false
  match operator {
    "=" | "like" => left == right
    "<>" => left != right
    "<" => left < right
    else => left >= right
  }
}

// Returns a query that counts the rows for which SQLite and `evaluate` disagree. Each row finds
// its expected value by its position, where 0 is false, 1 is unknown and 2 is true.
fn count_of_disagreements(condition: Condition<Text>, convention: Convention, rows: [Row]) -> Text {
  var expected = ""
  for row in rows {
    truth = condition.evaluate(convention, field => row.has(field), found => passes(row, found))
    expected.add_int(Int(truth))
  }

  position = "coalesce(a + 1, 0) * 48 + coalesce(b + 1, 0) * 12 + coalesce(c + 1, 0) * 3 + d + 1"
  actual = "coalesce(2 * ({sql(condition, convention)}), 1)"
  "select count(*) from t where {actual} <> substr('{expected}', {position}, 1) + 0;"
}

fn main() -> u8 {
  if exec.which("sqlite3") is none {
    io.save("{Env.get("SKIP_FILE") else return 1}", "sqlite3 isn't installed")
    return 0
  }

  rows = all_rows()
  var rng = random.new(1), queries = List<Text>()
  for _ in 0..rounds {
    condition = random_condition(edit rng, 4)
    for source in Convention.all {
      queries.push(count_of_disagreements(condition, source, rows))
      for target in Convention.all { queries.push(count_of_faults(condition, source, target)) }
    }
  }

  options = exec.Start { input_permit: exec.any_input() }
  input = schema + queries.join("\n")
  counts = exec.output("sqlite3 -bail", options, timeout: 2m, input: input.bytes)
    .lines()
    .map(line => Text(line))
  if counts.size != queries.size { panic("SQLite didn't answer every query") }
  faulty = counts.find_where(count => count != "0") else return 0
  Log.line("this query found faults: {queries[faulty]}")
  1
}
