# Notes

## Open questions about the spec
None.

## Rules that must always hold
1. Renaming a statement's variables, those that name assumptions included, never changes its verdict.
   Giving one a constant's name, or a part of it before a dot, as `Nat` in `Nat.succ`, isn't a renaming.
2. Renaming variables, in a lemma or an entry, or reordering the lemmas, never changes the exit code.
3. Writing an assumption as `(h : …)` or before `->`, in the same order, never changes a verdict, a
   suggestion or which lemmas are duplicates.
4. A name passes exactly if the convention allows it, and nothing unread or unjudged counts as passed.
   Patterns and laws aside, a description reads symbols in the order that they're written.
5. Two lemmas are called duplicates only if a one-to-one renaming makes them match. Of lemmas that repeat
   one another, with variables renamed or assumptions reordered, each but the original is a duplicate,
   and is reported unless that's accepted.
6. A suggested name passes the convention, and never collides with another suggestion or with a lemma's
   name, accepted or not.
7. A lemma whose name has a namespace is offered a name in that namespace. One that has none may be
   offered its type as a namespace, which changes nothing in the output but suggested names.
8. The name, renaming and order of assumptions that the report prints are the ones that were checked.
9. A finding is hidden only by an entry with its kind and with its lemma's name and statement. A reused
   name is never hidden.
10. Once what `--record` prints is added to the accepted file, only reused names and unused entries are
    left to report.
11. A run that checked no lemma never exits with 0, unless it only asked for `--help`.
12. Giving a library file again, later among the arguments, changes neither the output nor the exit code.

## Other rules

### Files
- A line may end in LF, CR LF or CR, and a file may begin with a byte-order mark.
- If any entry can't be read, all such entries are listed and there is no report. The accepted file's
  come last.
- The first entry of a file may be indented, since it continues nothing.
- `--accepted` given twice is refused with exit code 2, so that no file is ignored.
- The accepted file's statements are read with the vocabulary's predicates, as a library's are.

### Statements
- Parentheses around a function's name change nothing, so `(abs)(x)` is `abs(x)`.
- `forall n, Fin(n) -> Prop` ends in `-> Prop`, and `forall n, Prop` doesn't. A variable that's called
  `Prop`, or has a predicate's name, is just a variable.
- A group's variables aren't in scope in its own type, so `a.T` is a constant in `(a b : a.T)`. A variable
  that names an assumption is in scope like any other, so `h.le` is refused after `(h : a < b)`.

### The vocabulary
- A line that's refused for its indented keyword ends the entry above, which is read without it. The
  indented lines below belong to the refused one. A comment ends a first word as a space does.
- Patterns and laws can't have types. Only laws can have assumptions, which are written before `->`.
- A pattern isn't enough to give a symbol a word. It needs a `symbol` entry too.
- Only an infix operator or a named constant can be `implied`.

### Verdicts
- A number that has no word is never mentioned in a name.
- A short name that says nothing false passes, such as `add` for `a + 0 = a`.
- A law also names a lemma that has further assumptions.
- If a conclusion has nothing to name, the name begins with `of`, as in `of_not_not`, or with a law's
  name. Adding a law never makes a name fail.
- When a name's assumptions are tried in another order, an `of` in a symbol's words, as in `of_nat`,
  doesn't begin one.

### Suggestions
- Earlier lemmas choose first. Each is offered the first of these that's free: its best name, that name
  with its type in front where README.md's four conditions are met, another name that's at least as long,
  and the best name with a tag. A name with assumptions ranks higher if the old one has the word `of`.
- In those conditions, the lemma that has the best name may come later, or be misnamed. `Prop` is a named
  constant, so a lemma can be about it, but a type variable isn't one.
- Two lemmas that have each other's names are said to, even if one's finding is accepted. Neither is
  offered the other's name.

### Duplicates
- Duplicates have to agree in their variables' types, in their unused variables, and in how often an
  assumption is repeated. Their namespaces don't matter.
- `a > b` isn't the same statement as `b < a`, and `a = b` isn't `b = a`.

### The report and the record
- The report numbers a variable that shares its name with a constant or an earlier variable, as in
  `x#2`. It does so in every duplicate, and elsewhere if the statement could be misread.
- The summary counts accepted findings, and not entries. The copies of a repeated entry are all used, or
  are each reported as unused.
- A recorded line never begins with a space, even if its lemma did, since it would then continue the
  entry above it. Lemmas that are exactly alike each get their lines.
