# Reviews

## 2027-01-08, of be9b7ef
One small bug. No wrong records, panic or slow case was found.

### Tried
From programs that add the package, as a user's would:

- 200,000 random conditions of up to 9 leaves, with random conventions, held-back comparisons and
  lists, against a separate model over every record. That covered the records selected, tidiness,
  spare checks, the parts kept without a list, and whether a narrower condition could be sent.
- About 27,000 patterns of nesting, with wide comparisons and long lists, timing the slower ones at
  larger sizes. None grew faster than its size.
- A chain 500,000 deep and 2 million negations: translated, split, shown, evaluated and copied.
- A million comparisons. They took about 2 s to translate, 4 to 8 s to split and 12 to 19 s with a
  list, in up to 2.5 GB with the caller's own data.
- `stet prove deps`, and releasing strict programs whose tests are Text or a variant.

### Bug: a second `is missing` loses a comparison that would narrow the target's answer
- **Input:** split `age < 18 and (age is missing or city = 'Rome') and (city is missing or zip < 200)`
  with `cannot_check: ["age", "city"]`, nothing held back, and any two conventions.
- **Right answer:** send `age < 18 and city = 'Rome' and zip < 200`. The first two parts rule out a
  record with no city. NOTES.md says that an `is missing` is dropped as `false` "anywhere inside an
  `and` whose other parts rule out a record without that field", and README.md says the same. The
  ticket has comparisons "still sent wherever they still narrow the target's answer".
- **What it did:** sent `age < 18 and city = 'Rome'`, which itself needs a city, kept
  `city is missing or zip < 200`, and fetched city and zip. With just `city = 'Rome'` as the second
  part, it sends all three and keeps nothing.
- **Harm:** the right records are found, but the target sends back every zip.

### For the owner to decide
1. **Should a listed field ever turn a filter into `true` when a comparison could still narrow it?**
   README.md and NOTES.md allow it, but the ticket's words above don't, and the target then sends
   back all that it has. With age listed and `like` held back, each of these is sent as `true`:

   | Condition | From, to | Could be sent |
   |-|-|-|
   | `age is missing or (not (age < 18) and city = 'Rome')` | database, program | `not (age < 18)` |
   | `age is missing and (age is present or city = 'Rome')` | database, database | `city = 'Rome'` |
   | `zip like '1%' or ((age like '1%' or zip like '2%') and not (age < 18))` | program, database | `zip is present or not (age < 18)` |

   The last has no check of the user's own. That's rare: 6 of the random cases lost something
   without one, and about 1,700 with one.
2. **Should the negation have required fields of its own?** `required_fields` sits beside
   `negation`, but is only about the condition. From a program, `age < 18` requires age, while its
   negation matches every record with no age. A user who applies the list to both loses those.
3. **NOTES.md's open question can hurt.** From a database to a program, with age listed,
   `not (age < 18)` is both sent and kept. A caller who skips `kept` because nothing was held back
   gets the records with no age. README.md warns of this in bold.

## 2027-01-08, of 76d9203
A second review of the same code, looking where the first didn't. No new bug was found. The one
above is still there.

### Tried
From programs that add the package:

- 20,000 random conditions of 10 to 60 leaves, with both plans of each split run by SQLite on every
  mix of values, and `kept` given only the fields to fetch. They had empty, non-ASCII and look-alike
  field names, and comparisons that read no field, or one field twice.
- Translating those back and forth eight times. One round trip selected the same records, and their
  total size never grew after the first translation.
- 400,000 random splits of up to 12 leaves, for what a list does: a part kept with no field in
  doubt, a check that's new or spare, or a required field that could be checked and isn't ruled out.
- JavaScript and Wasm builds, on five shapes of 100,000 levels, parts or fields. None overflowed the
  stack, the slowest split took 9 s, and odd names were sorted as in a native build.
- Growth on balanced trees whose comparisons share 30 fields, on long names that barely differ, and
  with up to 57,000 fields always present. Time grew in step with size.
- Four deep splits in tasks at once, and a test that's NaN.

### For the owner to decide
4. **Should one comparison be able to protect another?** In `count != 0 and total / count > 2`, a
   program never divides by zero. But `evaluate` asks about every comparison whose fields are there,
   even once the group is decided, so with a count of 0 the caller's division panicked. And a split
   that holds back `count != 0` sends `total / count > 2` alone. README.md rules such a test out,
   since it isn't always true or false, but doesn't say that `evaluate` never stops early.
5. **Should `can_run` be asked just once about each comparison?** README.md says that it has to give
   the same answer each time. If it doesn't, records can be wrong with no warning. Between two
   databases, with one that says no only the first time that it's called,
   `age < 18 and city = 'Rome'` sends `age is present and city = 'Rome'` and keeps `true`, so nothing
   applies `age < 18`.
6. **Should the two lists be harder to mix up?** `split(filter, source, target, can_run, ["age"])`
   declares age always present, though the caller may have meant `cannot_check`. From a database to
   a program, `not (age < 18)` is sent the same either way, so the slip doesn't show at the target.
   But nothing is kept, and the records with no age get through.

Question 1 has another case. For a program as the target, with age and zip listed,
`age is missing or (not (age < 18) and zip is missing)` is sent as `true`, where `not (age < 18)`
could be. With `zip is present` in its place, that's what is sent.
