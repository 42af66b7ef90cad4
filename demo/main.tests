import system { FakeLog, FakeStdout }

test "Cy, whose age is unknown, matches neither the translation nor its negation" {
  var stdout = FakeStdout.new()
  with Console = edit stdout, Log = FakeLog.new() { main() }
  expect stdout.out.utf8_lossy() == """
    Copied: not (age < 18 or credit < 10)
      selects Ada, Cy
    Translated: age is present and not (age < 18) and not (credit < 10)
      selects Ada
    Negated: age < 18 or credit < 10
      selects Ben, Dot
    A match must have: age, credit

    """
}
