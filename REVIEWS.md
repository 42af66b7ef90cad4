# Reviews

## 2027-01-08, of be9b7ef
One small bug. No wrong records, panic or slow case was found.

### Tried
From programs that add the package, as a user's would:

- 200,000 random conditions of up to 9 leaves, with random conventions, held-back comparisons and
  lists, against a separate model over every record. That covered the records selected, tidiness,
  spare checks, the parts kept without a list, and whether a narrower condition could be sent.
- About 27,000 patterns of nesting, with wide comparisons and long lists, timing the slower ones at
  larger sizes. None grew faster than its size.
- A chain 500,000 deep and 2 million negations: translated, split, shown, evaluated and copied.
- A million comparisons. They took about 2 s to translate, 4 to 8 s to split and 12 to 19 s with a
  list, in up to 2.5 GB with the caller's own data.
- `stet prove deps`, and releasing strict programs whose tests are Text or a variant.

### Bug: a second `is missing` loses a comparison that would narrow the target's answer
- **Input:** split `age < 18 and (age is missing or city = 'Rome') and (city is missing or zip < 200)`
  with `cannot_check: ["age", "city"]`, nothing held back, and any two conventions.
- **Right answer:** send `age < 18 and city = 'Rome' and zip < 200`. The first two parts rule out a
  record with no city. NOTES.md says that an `is missing` is dropped as `false` "anywhere inside an
  `and` whose other parts rule out a record without that field", and README.md says the same. The
  ticket has comparisons "still sent wherever they still narrow the target's answer".
- **What it did:** sent `age < 18 and city = 'Rome'`, which itself needs a city, kept
  `city is missing or zip < 200`, and fetched city and zip. With just `city = 'Rome'` as the second
  part, it sends all three and keeps nothing.
- **Harm:** the right records are found, but the target sends back every zip.

### For the owner to decide
1. **Should a listed field ever turn a filter into `true` when a comparison could still narrow it?**
   README.md and NOTES.md allow it, but the ticket's words above don't, and the target then sends
   back all that it has. With age listed and `like` held back, each of these is sent as `true`:

   | Condition | From, to | Could be sent |
   |-|-|-|
   | `age is missing or (not (age < 18) and city = 'Rome')` | database, program | `not (age < 18)` |
   | `age is missing and (age is present or city = 'Rome')` | database, database | `city = 'Rome'` |
   | `zip like '1%' or ((age like '1%' or zip like '2%') and not (age < 18))` | program, database | `zip is present or not (age < 18)` |

   The last has no check of the user's own. That's rare: 6 of the random cases lost something
   without one, and about 1,700 with one.
2. **Should the negation have required fields of its own?** `required_fields` sits beside
   `negation`, but is only about the condition. From a program, `age < 18` requires age, while its
   negation matches every record with no age. A user who applies the list to both loses those.
3. **NOTES.md's open question can hurt.** From a database to a program, with age listed,
   `not (age < 18)` is both sent and kept. A caller who skips `kept` because nothing was held back
   gets the records with no age. README.md warns of this in bold.
