# unknowns

The same filter can select different records in different systems. A database skips a record with
no age when it runs `not (age < 18)`, because the comparison is unknown. A program selects that
record, because the comparison is false.

This Stet package *translates* a condition from one system to the other, adding only the presence
checks that keep the same records selected. If the other system can't run all of the condition, the
package can *split* it into a part to send there and a part to apply to the records that come back.

Add it to your project with `stet add PATH/TO/THIS/FOLDER logic/unknowns`.

## Translating a condition
A condition is written for the *source*, and has to run at the *target*. Each has a *convention* for
comparing with a missing value, which is `:gives_unknown` for a database and `:gives_false` for a
program. This example translates a database's filter for a program.

```stet
import logic/unknowns { Condition, compare, translate }

fn main() {
  filter: Condition<Text> = :negate(:any_of([
    compare(["age"], "age < 18"),
    compare(["id"], "id = 7"),
  ]))

  translation = translate(filter, :gives_unknown, :gives_false, always_present: ["id"])
  Console.print("{translation.condition}")  // age is present and not (age < 18) and not (id = 7)
  Console.print("{translation.negation}")  // age < 18 or id = 7
  Console.print(translation.required_fields.join(", "))  // age, id
}
```

The list `always_present` is optional, and its fields are never checked. **The package trusts that
list,** so a record that lacks one of them can be wrongly selected or skipped.

A translation has three parts.

- `condition` selects at the target what yours does at the source.
- `negation` does the same for the negation of yours. **Use it in place of negating `condition`,**
  even between two databases. `condition` is only right about which records are selected, and not
  about which of the rest are false and which unknown. For the same reason, build the whole
  condition before you translate it.
- `required_fields` lists the fields that a match must have, sorted. It includes all those that are
  always present. **It isn't the negation's list.** To get that, translate `:negate(condition)`.

The result is also *tidied*. That means that negations are moved down to the comparisons, a group
inside another of its own kind is merged into it, and constants are folded away. Your own checks of
a field that's always present count as constants. So `not (a < 1 or (b is missing or false))` is
tidied to `not (a < 1) and b is present`. Unless a constant takes their group away, your comparisons
stay unchanged and in order, and your other checks stay even if they're spare. Between two systems
of one convention, a translation only tidies.

## Writing a condition
| Write | For |
|-|-|
| `compare(fields, test)` | A comparison, with all the fields that it reads |
| `:compare_with_null` | A comparison with a value that's always missing, as in `a = null` |
| `:present(field)`, `:missing(field)` | `is not null` and `is null` |
| `:negate(c)`, `:all_of([…])`, `:any_of([…])` | `not`, `and` and `or` |
| `:constant(true)` | `true` or `false` |

A comparison's test can be text or a type of your own, and the package never looks inside it.
**A test has to be true or false when its fields are all present,** and to follow the convention
when any is missing. `<`, `like` and `in (1, 2)` qualify. Spell out those that don't:
`a between b and c` is two comparisons, and `a in (1, null)` is `a = 1` or `:compare_with_null`.

**Under `:gives_false`, `!=` is false for a missing value too.** If yours gives true, write it as
the negation of `==`.

## Running a condition
To make a query from a condition, `match` on it. **Don't send `"{condition}"` as a query,** since
that text is for people, and nothing in it is escaped.

To apply a condition to one record, call `evaluate`, which gives `:yes`, `:no` or `:unknown`. The
record is selected only if the answer is `:yes`. You pass the convention, a function that says
whether the record has a field, and a function that says whether it passes a comparison.

```stet
import logic/unknowns { Condition, Convention, Truth, compare }

fn is_adult(age: Int?, convention: Convention) -> Truth {
  filter: Condition<Int> = :negate(compare(["age"], 18))  // The test is an upper limit.
  filter.evaluate(
    convention,
    field => field == "age" and age is not none,
    found => age is some(years) and years < found.test,
  )
}

fn main() {
  Console.print("{is_adult(36, :gives_unknown)}")  // yes
  Console.print("{is_adult(none, :gives_unknown)}")  // unknown
  Console.print("{is_adult(none, :gives_false)}")  // yes
}
```

`evaluate` takes a group's parts from left to right, and asks nothing about the rest once a false
part has decided an `and`, or a true part an `or`. So `count != 0 and total / count > 2` never
divides by zero. An unknown part decides neither. demo/main.stet is a longer example, which
translates a filter and applies it to some records.

## Splitting a condition
Use `split` for a target that can't run every comparison. It takes a function `can_run`, and a
comparison for which that's false is *held back*. In this example, the target can't run `like`.

```stet
import logic/unknowns { Condition, compare, split }

fn main() {
  filter: Condition<Text> = :all_of([
    compare(["name"], "name like 'A%'"),
    :negate(compare(["age"], "age < 18")),
  ])

  result = split(filter, :gives_unknown, :gives_false, found => not found.test.contains(" like "))
  plan = result.condition
  Console.print("{plan.sent}")  // name is present and age is present and not (age < 18)
  Console.print("{plan.kept}")  // name like 'A%'
  Console.print(plan.fields_to_fetch.join(", "))  // name
  Console.print("{result.negation.sent}")  // name is present or age < 18
  Console.print("{result.negation.kept}")  // not (name like 'A%') or age < 18
  Console.print(result.required_fields.join(", "))  // age, name
}
```

The result's `condition` is a *plan* with three parts.

- Run `sent` at the target, under the **target's** convention. It selects the records that would
  match if each held-back comparison went their way. One with a missing field follows the source's
  convention, so checks are sent even between two systems of one convention.
- Apply `kept` to the records that come back, under the **source's** convention. It has those parts
  of your tidied condition's outermost `and` that contain a held-back comparison, whole and in
  order. A condition that isn't an `and` counts as one part. If `kept` is `true`, the target's
  answer is final.
- Ask the target for `fields_to_fetch`. They are the fields that `kept` compares or checks, sorted.

The result's `negation` is the plan for the negation of your condition. **Use it in place of
negating `sent`,** which loses matches. Its `required_fields` are the same as a translation's. If
the target can run every comparison and check, it's sent just the translation.

**`can_run` has to give the same answer each time,** since it may be asked about a comparison more
than once. Otherwise a comparison can be neither sent nor kept, and you get wrong records with no
warning.

**A split may send a comparison without the one that protects it.** If `count != 0` is held back,
`count != 0 and total / count > 2` sends the division alone. So hold back any comparison that needs
another to protect it.

### Fields that the target can't check
If the target has no `is present` or `is missing` for some fields, put them in `cannot_check`. This
page calls those the *listed* fields.

```stet
import logic/unknowns { Comparison, Condition, compare, split }

fn can_run(found: Comparison<Text>) -> Bool { not found.test.contains(" like ") }

fn main() {
  filter: Condition<Text> = :all_of([
    compare(["name"], "name like 'A%'"),
    :negate(compare(["age"], "age < 18")),
  ])

  plan = split(filter, :gives_unknown, :gives_false, can_run, cannot_check: ["name"]).condition
  Console.print("{plan.sent}")  // age is present and not (age < 18)
  Console.print("{plan.kept}")  // name like 'A%'

  both = split(filter, :gives_unknown, :gives_false, can_run, cannot_check: ["name", "age"])
  Console.print("{both.condition.sent}")  // not (age < 18)
  Console.print("{both.condition.kept}")  // name like 'A%' and not (age < 18)
  Console.print(both.condition.fields_to_fetch.join(", "))  // age, name
}
```

Neither plan then sends a check of a listed field, so the target may send back more records. The
field's comparisons are still sent, and so are the checks of other fields. A plan that had no such
check stays just as it was.

**Always apply `kept`, even if the target runs every comparison.** It also has the parts that
relied on a check that wasn't sent, and it may check a listed field itself. Above, a program selects
a record with no age by `not (age < 18)`, so that part is kept and age is fetched.

**Pass `always_present` and `cannot_check` by name.** `split` takes both, and a list by itself is
taken as `always_present`. If you meant the other, wrong records can get through, though what's sent
looks the same.

## What's proved
The compiler proves the rules below for every condition and each pair of conventions. Those about
records trust that no record lacks a field that you declared always present.

These are proved of a translation, and of its `negation` too:

- It selects exactly the records that the original does. So if the original is unknown for a record,
  neither selects it.
- No field that's declared always present is checked.
- A field gains at most one check for each negated comparison that reads it, and none if the two
  conventions are the same.
- The comparisons are the original's, unchanged and in the same order, though some may be gone.
- **Each added check is needed,** if the condition has no checks of its own. Take one out, and the
  answer changes for a record that lacks just that field and whose other comparisons leave the
  decision to that check.

These are proved of a split, and of its `negation` too, whatever is held back or listed:

- A record matches exactly when the target selects it by `sent` and the source selects it by `kept`.
  So an unknown gets through neither plan.
- `sent` has no held-back comparison. Its others are the original's, unchanged and in the same
  order.
- `sent` has no check of a field in `cannot_check`. If it would have had none anyway, the list
  changes nothing in that plan.
- With no `cannot_check`, `sent` selects just the records that would match if each held-back
  comparison went their way. One whose field is missing follows the source's convention.
- Neither `sent` nor `kept` checks a field that's declared always present.
- The fields to fetch are just those that `kept` compares or checks, sorted and without repeats.

These are proved of the required fields, which are about the condition and **not its negation**:

- A record that matches has them all, whether a translation or a split lists them.
- `cannot_check` doesn't change them.
- A translation's are sorted, have no repeats, and include those always present.
- **A translation leaves none out,** if the condition can match at all and has no check of some
  other field. Where a field isn't listed, a record that lacks just that field matches whenever the
  other comparisons all go its way.

These are proved of the whole package:

- `evaluate` selects just the records that these rules speak of, and tells false from unknown.
- No condition makes the package panic or run forever, unless memory runs out.

### Where the proofs stop
- "Each added check is needed" and "leaves none out" each describe a record, but don't say that
  there *is* one. If a comparison is repeated or comparisons depend on each other, there may not be,
  and a check can be spare or a field left out. For both rules, your own checks of fields that are
  always present don't count.
- Even if each check is needed, another form of the condition may have fewer.
- The proofs don't say how little a split keeps and fetches. Where a listed check is taken out, they
  don't say how much is still sent, either. Those are only tested.
- Nothing is claimed of what you get by negating a translation yourself.
- meaning.stet defines what a condition means in the claims. It takes a comparison to be true or
  false when its fields are present, which is up to you.
- The claims are checked for tests of type Text, and the code has no way to look inside a test of
  any type. They don't cover a panic or an endless loop in the functions that you give `evaluate`
  or `split`, or in the code that shows your tests.
- A split's claims are checked for a `can_run` that looks each comparison up in a list. On any one
  condition, that covers every function that always gives the same answers.
- `stet add` says that 14 loops may not terminate, since it doesn't run the proofs that they do.
  `stet prove deps` runs them. A program that says `must not panic` and `must terminate` can use
  the package, and test/importer.sh releases one.

Nothing is left to a check at run time.

## What's only tested
- The records for "each added check is needed" and "leaves none out" exist when the comparisons all
  differ. Each is built and tried, on random conditions with up to 40 comparisons and 6 fields.
- An added check is needed when the condition has its own checks of that same field.
- SQLite agrees with `evaluate`, and about the records that are selected, on 2,000 random
  conditions. The script skips itself if sqlite3 isn't installed.
- Time and memory grow in step with the size, on chains of many patterns.
- A condition with no constants keeps all its comparisons, and the result is tidied.
- A split keeps just the parts described above, its `sent` is tidied, and that has no added check in
  the two places named under "Where a sent check can be spare". These are tried on thousands of
  random conditions.
- With `cannot_check`, the target sends back no more than if each listed check were `true`, and the
  list's order and repeats don't matter. Just which parts are kept for want of a check is tried only
  on examples.
- A listed `is missing` is left out where the outermost `and` needs its field, or where what's sent
  for the rest of its `or` takes a record without it. These are tried on hundreds of random
  conditions, and one that a deeper `and` rules out is tried only on examples.
- A split lists the same required fields as a translation. A target that runs every comparison is
  sent just the translation, with nothing kept.
- `evaluate` asks nothing about the rest of a decided group, and doesn't run a comparison with a
  missing field. Its questions are compared with a model's, on hundreds of random conditions.
- A condition's text shows how it's grouped, and an added check comes just before what it guards.

## Size
Time and memory grow in step with the size of the lists and of the condition, however it's nested.
Large conditions are still costly, so limit the size of trees from strangers.

These figures are for a million negated comparisons, each of a different field, going from a
database to a program. The splits hold back every second comparison.

| Shape | Translate | Split | Split with every field listed |
|-|-|-|-|
| One flat `and` | 1.5 s, 0.8 GB | 4 s, 1.0 GB | 11 s, 1.5 GB |
| `and` and `or` in turn, a million levels deep | 2.5 s, 1.3 GB | 7 s, 1.7 GB | 19 s, 2.1 GB |

They were measured with `stet build` in January 2027, and the times varied by about a quarter from
run to run. The memory is the whole program's peak, including the condition itself.

Nothing in the package recurses, but your own `==` on a condition does. test/large.stet translates
four shapes that are 250,000 levels deep, and test/large_split.stet splits eight that are 50,000 to
100,000 deep or wide.

## Finer points
None of these changes which records you end up with. They say when a result is longer, or the
target sends back more, than you might expect.

### Where the result isn't the shortest
Finding the fewest checks, or every required field, is as hard as Boolean satisfiability. So the
package looks at one missing field at a time, and never inside a comparison. It may add a spare
check of a field, or leave the field off the required list, if the condition:

- has its own check of some *other* field. From a database,
  `not (a = b) and (b is missing or a < 1)` gets a spare `a is present`. And
  `(not (b = c) or not (a = 1)) and (b is missing or not (a = 2))` doesn't list `a`, though every
  match has it.
- repeats a comparison, or has comparisons that depend on each other, such as `b < 1` and `b > 9`.
- can never match, in which case the list may have only the fields that are always present.

Even then, each field on the required list really is required.

Parts aren't regrouped to share a check. `not (a = 1) or not (a = 2) or b < 1` gets two checks of
`a` from a database, and only one if you put its first two parts in a group of their own.

### Where a sent check can be spare
What's sent is tidied as a translation is. An `or` that a held-back comparison makes true is gone,
with any comparisons and checks of yours that it had.

Judging one missing field at a time, no check is added anywhere inside an `and` whose other parts
rule out a record without that field, and none to an `or` that already has it. A spare one can still
arise wherever it can in a translation, and also:

- where two parts of a group overlap, since what's sent for a held-back comparison depends only on
  its fields. `a like b or a like 'A%' or c < 1` is sent as
  `(a is present and b is present) or a is present or c < 1`, whose first part adds nothing. Two
  parts that come to the same group of checks are both sent, whether in an `or` or in an `and`.
- where a comparison or check that's sent as `true` hid what a missing field does to its group.
  From a program to a database, `(not (c like 'A%') and not (a = 1)) or (not (a = 2) and b < 1)` is
  sent as `a is missing or not (a = 1) or ((a is missing or not (a = 2)) and b < 1)`.

### What becomes of a listed field's checks
A check that can't be sent is usually taken as `true`, so an `or` that has one goes whole. From a
program to a database that can't check age, `not (age < 18)` is sent as `true`, since no comparison
there selects a record with no age. Which parts are then kept is judged field by field, so a part is
sometimes kept that the target gets right. NOTES.md has that rule.

An `age is missing` is instead taken as `false` in two places, so that the comparisons beside it are
still sent.

- One is anywhere inside an `and` that needs an age anyway.
- The other is directly in an `or` that takes a record with no age anyway, going by what's sent for
  its other parts. So a program that can't check age or zip is sent `not (age < 18)` for
  `age is missing or (not (age < 18) and zip is missing)`.

Anywhere else it's taken as `true`, even where a deeper look would show that the comparisons beside
it could stay.

An `and` also needs a field if that follows from another `is missing` that can't be true, whether or
not that one's field is listed. So
`age < 18 and (age is missing or city = 'Rome') and (city is missing or zip < 200)` needs a city,
and `zip < 200` is sent. This is followed as far as it leads, in any order, but only through an
`is missing` that's directly in an `or` that's a part of your tidied condition's outermost `and`. A
deeper one can still be taken as `false`, but what follows from that isn't used to drop another.

## Inside the package
This section is for those who change the package. NOTES.md has the rules that must always hold.

Users import unknowns.stet, which has the public functions and their claims. conditions.stet
defines the tree, and evaluating.stet runs it for one record.

A translation takes two steps, once for the condition and once for its negation.

1. branches.stet derives a `Branch`, which says when the condition is true, or when it's false. It
   walks the condition with walking.stet.
2. rebuilding.stet turns that into a condition for the target, and adds the checks. It walks the
   branch with settling.stet, which finds where each check belongs, and merges groups with
   joining.stet.

planning.stet runs a split, and takes these steps for each of the two plans.

1. branches.stet derives the branch, as above.
2. sending.stet takes out the held-back comparisons, and adds the checks. It walks with
   settling.stet, and builds its groups with trimming.stet.
3. keeping.stet picks the parts to keep.
4. rebuilding.stet turns what's sent and what's kept into tidied conditions.

If a plan turns out to send a check of a listed field, it's made again with the help of
loosening.stet. Before step 2, that runs dropping.stet, with the fields that implying.stet finds.
After step 2, it runs waiving.stet and then covering.stet. The top of loosening.stet says why.

meaning.stet, looseness.stet and subsequences.stet define words for the claims, and proofs/ has the
longer lemmas. proved.stet calls the package with tests of type Text, so that its generic claims get
proved. The tests are in tests/, where model.tests is the slow model, and generators.tests,
plans.tests and examples.tests are helpers. test/ has the scripts, one of which runs the examples on
this page. Keep the spec functions and the model apart from the code that they check, even where
they look like copies of it.
