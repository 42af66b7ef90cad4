# Notes

## Rules that must always hold
1. A translation selects exactly the records that my condition did, whichever fields are missing.
   The same goes for its negation, so a record for which my condition is unknown matches neither.
2. A record matches my condition exactly when the target selects it by a split's sent condition and
   the source selects it by the kept one, whichever fields are missing. The same goes for the
   negation, so a record for which my condition is unknown gets through neither plan.
3. I never get a presence check for a field that I declared always present, whether in a translation
   or in a sent or kept condition.
4. A translation adds no presence check that could simply be removed, within the limits that
   README.md gives under "Where the result isn't the shortest".
5. No record that matches lacks a field that's listed as required. If anything matches, a field that
   every match has is listed, within the same limits.
6. The target is never sent a comparison that it can't run, or a presence check of a field that I
   said it can't check.
7. Listing a field in `cannot_check` changes a plan only if that plan would otherwise send a check
   of a listed field.
8. `evaluate` selects the records that these rules speak of, and never asks me about a comparison in
   a group that its earlier parts have decided.
9. No condition makes the package panic or run forever, however deep it is. A program that says
   `must not panic` and `must terminate` can use it.
10. The time and memory of a translation or a split grow in step with the size of the condition,
    however it's nested, and of the lists of fields.

## Other rules
- An empty `all_of` is true, and an empty `any_of` is false.
- Fields are told apart by their exact names, so `Age` isn't `age`.
- An added check comes just before the branch that it guards.
- A condition that folds to `false` requires only the fields that are always present.
- What's sent lets each occurrence of a held-back comparison go the record's way on its own.

### Fields that the target can't check
- A check of a listed field is sent as `true`, unless it's an `is missing` that README.md says is
  taken as `false`.
- A field is *in doubt* if a check of it was sent as `true`. An `is present` doesn't count if the
  rest of what's sent around it, or a kept part with a held-back comparison, rules out a record
  without that field. What's sent can do that by way of an `is missing` that can't be true.
- A part of the tidied condition's outermost `and` is also kept if it checks a field that's in
  doubt. Between two different conventions, so is one that has a negated comparison of such a field.
