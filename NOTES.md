# Notes

## Open questions about the spec
- **How few checks are "only the checks needed", and how full is the list of required fields?** The
  exact answer to either is as hard as Boolean satisfiability. The package works out what each
  missing field does to each branch, one field at a time. That adds no check that could be removed,
  and leaves out no required field, unless the condition repeats a comparison, has presence checks
  of its own on some other field, or has comparisons that depend on each other.
- **Should parts be regrouped to share a check?** They aren't, so from a database
  `not (a = 1) or not (a = 2) or b < 1` gets two checks of `a`, and neither can be removed. One
  would do, but in general that means changing the comparisons' order.
- **Must it be safe to negate a translation by hand?** It isn't, so each comes with its `negation`.
  Even between two databases, `a in (1, null)` becomes `a = 1`, whose negation selects records that
  were unknown. A program has no unknown to keep. A database could keep it, but only by checks and
  null comparisons that the selection doesn't need.
- **Should the user's own spare checks be removed?** The spec only speaks of those that are added,
  so they're kept. `not (a = b or (a is missing and b is missing))` from a database keeps
  `(a is present or b is present)`, though the two added checks make it spare.
- **May a comparison be rewritten?** Turning `not (a < 5)` into `a >= 5` would save a check, but
  it's wrong for NaN, and `like` has no such opposite. Comparisons are left as the user wrote them.
- **What does `a != 5` give in a program when `a` is missing?** The spec says that comparing with a
  missing value gives false, so that goes for `!=` too. Where it gives true, as in JavaScript, the
  user has to write it as `not (a == 5)`.
- **Must a match have the fields that are always present?** It does have them, so they're listed,
  even those that the condition doesn't mention.

## Rules that must always hold
1. The translated condition selects exactly the records that mine did, whichever fields are missing.
2. I never get a presence check for a field that I declared always present.
3. A record for which my condition is unknown matches neither its translation nor the translation of
   its negation.
4. No record that matches lacks a field that's listed as required.
5. No presence check is added that could simply be removed, within the limits of the first question.
6. If anything matches, a field that every match has is listed, within the same limits.
7. `evaluate` selects the records that these rules speak of.
8. No condition makes the package panic or run forever, however deep it is.
9. A translation's time and memory grow in step with the condition's size, however it's nested.

## Other rules
- An empty `all_of` is true, and an empty `any_of` is false.
- Fields are told apart by their exact names, so `Age` isn't `age`.
- Comparisons keep their order, and an added check comes just before the branch that it guards.
- Between two systems of one convention no check is added, but the result is still tidied.
- A condition that folds to `false` lists only the always-present fields as required.
