# Notes

## Rules that must always hold
1. The translated condition selects exactly the records that mine did, whichever fields are missing.
2. I never get a presence check for a field that I declared always present, whether in a translation
   or in a sent or kept condition.
3. A record for which my condition is unknown matches neither its translation nor the translation of
   its negation.
4. No record that matches lacks a field that's listed as required.
5. A translation adds no presence check that could simply be removed, within the limits of "One
   field at a time" below.
6. If anything matches, a field that every match has is listed, within the same limits.
7. `evaluate` selects the records that these rules speak of.
8. No condition makes the package panic or run forever, however deep it is.
9. The time and memory of a translation or a split grow in step with the size of the condition,
   however it's nested, and of the lists of fields.
10. A record matches my condition exactly when the target selects it by the sent condition and the
    source selects it by the kept one, whichever fields are missing. The same goes for the negation,
    so a record for which my condition is unknown gets through neither.
11. The target is never sent a comparison that it can't run.
12. The target is never sent a presence check of a field that I said it can't check.
13. Where what's sent without that list has no check of a listed field, I get the same sent
    condition, kept condition and fields to fetch with it.
14. Evaluating never asks me about a comparison in a group that its earlier parts have decided.

## Other rules
- **One field at a time.** Finding the fewest checks, or every required field, is as hard as Boolean
  satisfiability. So the package works out what each missing field does to each branch, one field at
  a time. A translation then has no added check that could be removed, and leaves out no required
  field, unless the condition repeats a comparison, has presence checks of its own on some other
  field, or has comparisons that depend on each other.
- Parts aren't regrouped to share a check, since in general that changes the comparisons' order.
- It isn't safe to negate a translation or a sent condition by hand, even between two databases, so
  each comes with its `negation`.
- The user's own checks are kept, even if they're spare, unless their whole group is folded away.
- A comparison is never rewritten. Turning `not (a < 5)` into `a >= 5` would be wrong for NaN.
- In a program, `a != 5` is false when `a` is missing, like any other comparison.
- The fields that are always present are listed as required, even those that the condition doesn't
  mention. A condition that folds to `false` lists only those.
- An empty `all_of` is true, and an empty `any_of` is false.
- Fields are told apart by their exact names, so `Age` isn't `age`.
- Comparisons keep their order, and an added check comes just before the branch that it guards.
- Between two systems of one convention a translation adds no check, but is still tidied.

### Splitting
- The sent condition selects exactly the records that would match at the source if each held-back
  comparison went the record's way, each occurrence on its own. One with a missing field follows the
  source's convention, so checks are sent even between two systems of one convention.
- Judging one missing field at a time, no check is added anywhere inside an `and` whose other parts
  rule out a record without that field. None is added to an `or` that already has it.
- The kept condition is those parts of the tidied original's outermost `and` that contain a
  held-back comparison, whole and in order, or `true` if there are none.
- The fields to fetch are those that the kept condition compares or checks, sorted, without repeats.
- If the target runs every comparison, the sent conditions are exactly the translation and its
  negation.

### Fields that the target can't check
These apply where a check of a listed field would be sent. They come before the rules above on which
records are sent back, which parts are kept, and which of the user's own checks stay.
- Such a check is sent as `true`, so an `or` that has one goes whole. The rest is sent as usual.
- An `is missing` is instead dropped as `false` in two places, so that the comparisons beside it are
  still sent: anywhere inside an `and` whose other parts rule out a record without that field, and
  directly in an `or` whose other parts take such a record at the target. That goes by what's sent
  for those parts, once their own listed checks are out.
- Here the tidied condition's outermost `and` also rules a field out if that follows from an
  `is missing` that can't be true, whether or not that one's field is listed. This is followed as
  far as it leads, in any order, through each `is missing` that's directly in an `or` that's a part
  of that `and`.
- A deeper `is missing` is dropped in the same two places, but nothing that follows from it is used
  to drop another.
- A field is *in doubt* if a check of it was sent as `true`. An `is present` doesn't count if the
  rest of what's sent around it, or a kept part with a held-back comparison, rules out a record
  without that field. What's sent can do that by way of an `is missing` too, as above.
- A part of the outermost `and` is also kept if it checks a field that's in doubt. Between two
  different conventions, so is one that has a negated comparison of such a field.
- Listing a field may make the kept condition longer, and that may check a listed field. The list
  doesn't change the required fields.
- Beyond these rules, a filter may be sent as `true` where a deeper look would narrow it.
