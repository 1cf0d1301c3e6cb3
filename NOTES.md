# Notes

## Open questions about the spec
None.

## Rules that must always hold
1. Renaming a statement's variables, those that name assumptions included, never changes its verdict.
   Giving one a constant's name, or a part of it before a dot, as `Nat` in `Nat.succ`, isn't a renaming.
2. Two lemmas are called duplicates only if a one-to-one renaming makes them match.
3. Of lemmas that repeat one another, with variables renamed or assumptions reordered, each but the
   original is a duplicate, and is reported unless that's accepted.
4. A suggested name passes the convention.
5. A suggested name never collides with an existing name, or with another suggestion.
6. A name passes exactly if the convention allows it, and nothing unread or unjudged counts as passed.
7. The name, renaming and order of assumptions that the report prints are the ones that were checked.
8. Writing an assumption as `(h : …)` or before `->`, in the same order, never changes a verdict, a
   suggestion or which lemmas are duplicates.
9. A run that checked no lemma never exits with 0. `--help` isn't a check, and exits with 0.
10. A finding is hidden only by an entry with its kind and with its lemma's name and statement. A reused
    name is never hidden.
11. Once what `--record` prints is added to the accepted file, only reused names and unused entries are
    left to report.
12. Renaming variables, in a lemma or an entry, or reordering the lemmas, never changes the exit code.
13. Suggesting a type as a namespace changes only suggested names. The findings, their other lines, the
    summary, what `--record` prints and the exit code don't depend on it.
14. A lemma whose name has a namespace is offered a name in that namespace.
15. Patterns and laws aside, a description reads symbols in the order that they're written.
16. Giving a library file again, later among the arguments, changes neither the output nor the exit code.

## Other rules
- A line may end in LF, CR LF or CR.
- A slash at a path's end isn't dropped, so `l/` is refused as no folder even after `l`.
- If any entry can't be read, all such entries are listed and there is no report. The accepted file's
  come last.
- A vocabulary line that's refused for its indented keyword ends the entry above, which is read without
  it. The indented lines below belong to the refused one. A comment ends a first word as a space does.
- The first entry of a file may be indented, since it continues nothing.
- A statement with a symbol that isn't in the vocabulary is reported as unjudged, and gets no
  suggestion. So is one with nothing to name, such as `p -> p`. Both can still be duplicates.
- A pattern isn't enough to give a symbol a word. It needs a `symbol` entry too.
- Numbers and types need no words. A number that has none is never mentioned in a name.
- A short name that says nothing false passes, such as `add` for `a + 0 = a`.
- A law also names a lemma that has further assumptions.
- If a conclusion has nothing to name, the name begins with `of`, as in `of_not_not`, or with a law's
  name. Adding a law never makes a name fail.
- A name is a swapped variant if it would pass with any of its `left`s and `right`s changed to the
  other, with some operands read the other way round, or with two neighboring assumptions exchanged.
  There, an `of` in a symbol's words, as in `of_nat`, doesn't begin an assumption.
- A name that an earlier lemma already has is reported, and gets a suggestion if it was judged.
- Two lemmas that have each other's names are each offered a free name. They're still said to have
  each other's names when one's finding is accepted.
- A lemma whose name's finding is accepted is offered no name, unless its name is also reused. Its own
  name is still taken.
- If the best name is taken, it's tried with the lemma's type as its namespace, where that rule applies.
  Then another name that's at least as long is tried, and then the best one with a tag. Earlier lemmas
  choose first. A name with assumptions is preferred if the old one has the word `of`.
- The type is tried as a namespace if the name has none, the lemma is about a type, and the earliest
  lemma that has the best name isn't about the same type. That lemma may come later, or be misnamed.
- `Prop` is a named constant like any other, so a lemma can be about it. A type variable isn't one.
- Duplicates have to agree in their variables' types, in their unused variables, and in how often an
  assumption is repeated. Their namespaces don't matter. Each is reported against the earliest that
  isn't an alias.
- `a > b` isn't the same statement as `b < a`, and `a = b` isn't `b = a`.
- `forall n, Fin(n) -> Prop` ends in `-> Prop`, and `forall n, Prop` doesn't. A variable that's called
  `Prop`, or has a predicate's name, is just a variable.
- A group's variables aren't in scope in its own type, so `a.T` is a constant in `(a b : a.T)`. A variable
  that names an assumption is in scope like any other, so `h.le` is refused after `(h : a < b)`.
- In `(a b c : T)`, each variable after the first gets a copy of the type. A group whose copies have
  more than 10,000 symbols, variables and declarations in all can't be read.
- Patterns and laws can't have types, and a law can't have inner quantifiers. Only laws can have
  assumptions, which are written before `->`.
- Only an infix operator or a named constant can be `implied`.
- Parentheses around a function's name change nothing, so `(abs)(x)` is `abs(x)`.
- The report numbers a variable that shares its name with a constant or an earlier variable, as in
  `x#2`. It does so in every duplicate, and elsewhere if the statement could be misread.
- `--accepted` given twice is refused with exit code 2, so that no file is ignored.
- The accepted file's statements are read as a library's are, with the vocabulary's predicates.
- The summary counts accepted findings, and not entries. The copies of a repeated entry are all used, or
  are each reported as unused.
- A recorded line never begins with a space, even if its lemma did, since it would then continue the
  entry above it. Lemmas that are exactly alike each get their lines.
