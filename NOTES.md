# Notes

## Open questions about the spec
- The spec fixes no notation, vocabulary format or naming convention. They are modeled on Lean's
  Mathlib. Does the group's exporter need another notation?
- Is a short name that says nothing false, such as `add` for `a + 0 = a`, misleading? Here it isn't.
- When two lemmas have each other's names, the natural mend is to exchange them. But a suggestion may
  never collide with an existing name, so each is offered a free name.
- Are `a > b` and `b < a`, or `a = b` and `b = a`, the same statement? Here they aren't, since no
  renaming makes them match.

## Rules that must always hold
1. Renaming a statement's variables never changes its verdict.
2. Two lemmas are called duplicates only if a one-to-one renaming makes them match.
3. A lemma that repeats an earlier one, with variables renamed or assumptions reordered, is reported.
4. A suggested name passes the convention.
5. A suggested name never collides with an existing name, or with another suggestion.
6. A name passes exactly if the convention allows it, and nothing unread or unjudged counts as passed.
