# lemma-names

Checks that the names in a proof library describe their statements. It reports misleading names,
swapped left and right variants, and lemmas that repeat one another with variables renamed or
assumptions reordered. It shows the part that disagrees, and suggests a free name.

    stet build
    tmp/main examples/mathlib.vocabulary examples/algebra.lemmas

The first file is the vocabulary, and any number of library files may follow. The report begins:

    examples/algebra.lemmas:11: misleading name: mul_zero
        a * 1 = a
        after `mul` the name says `zero`, but the statement has
          `one` for: 1
          `eq` for: a * 1 = a
        suggested name: mul_one

The exit code is 0 if there's nothing to report, 1 if there is, 2 if the input can't be read, and 3
if the report can't be written. A pipe that's closed early, as by `head`, ends it quietly with 141.
If the library files have no lemma between them, and nothing else is wrong, it prints no report, says
`no lemmas` on standard error and exits with 2. An empty file beside one that has lemmas is fine.

## Adopting it on an existing library

A library usually has traditional names and deliberate aliases. Record today's findings once, and
from then on only new ones are reported:

    tmp/main --record examples/mathlib.vocabulary examples/algebra.lemmas > accepted
    tmp/main --accepted accepted examples/mathlib.vocabulary examples/algebra.lemmas

The second command prints `Checked 10 lemmas: nothing to report (4 accepted).` Keep the file with the
library. Delete the entries that you mean to mend, and say in a comment why the others stay:

    misleading le_total (a b) : a <= b \/ b <= a  # traditional
    duplicate pow_two_nonneg (a) : 0 <= a ^ 2

To accept later findings, append the missing entries. The file has to end with a line break first.

    tmp/main --record --accepted accepted examples/mathlib.vocabulary examples/algebra.lemmas >> accepted

`--record` prints a line for each finding that can be accepted, in place of the report, and writes no
file. Its exit code and its errors are the report's, so it exits with 1 whenever it prints anything.

The file is laid out like a library, with `misleading`, `swapped`, `unjudged` or `duplicate` in place of
`lemma`. It may be empty, and may repeat an entry. A reused name can't be accepted, so rename one of
its lemmas.

- An entry covers each lemma that has exactly its name, with namespace and tag, and its statement,
  perhaps with variables renamed or assumptions reordered. It accepts only the finding of its own kind.
- A lemma whose name's finding is accepted is offered no other name, unless its name is also reused.
- A lemma that a `duplicate` entry covers is an alias. Among lemmas that repeat one another, the original
  is the earliest that isn't an alias, or the earliest if all are. So if the wrong one was recorded as
  the alias, change the entry's name.
- An entry that accepts nothing is reported last, as an `unused entry`, with the reason. Delete it.

## Statements

    lemma mul_pos (a b : Int) : 0 < a -> 0 < b -> 0 < a * b

An entry begins with `lemma` or `theorem`, and may go on over indented lines. `#` begins a comment.
Variables are declared in parentheses, with or without a type, and any other identifier is a constant.
Assumptions are written before `->`, or are named as below. A call is `max(a, b)`. There are also
`forall x, …`, `exists x : T, …` and `fun x => …`, and these operators, loosest first:

    <->   ->   \/   /\   ~   = != < <= > >= | ∈ ⊆   + - ++ ∪   * / % ∩   -a   ^   ∘

`∀ ∃ λ ↔ → ∨ ∧ ¬ ≠ ≤ ≥ ∣ −` work too. A statement may be nested 2,000 levels deep.

### Named assumptions

    lemma le_of_lt (a b : Int) (h : a < b) : a <= b

This is exactly the lemma `(a b : Int) : a < b -> a <= b`. The report shows it that way, without `h`,
and the assumption's symbols need words. Assumptions count in the order that they're written, however
each is spelled, and `(h k : a < b)` is two.

A lemma's own variables are those in its parentheses, or in a `forall` at its start or after an
assumption. One is an assumption if it's used nowhere in the statement, types included, and its type
is a proposition. What it's called plays no part. A proposition is one of these:

- An expression whose outermost symbol is one of `= != < <= > >= | ∈ ⊆ ~ /\ \/ <-> exists`.
- An `->` or a `forall` whose last part is a proposition.
- A variable, called or not, whose own type is `Prop` or ends in `-> Prop`.
- A named constant, called or not, that the vocabulary lists as a `predicate`.

Every other declaration is a variable with a type, which no name can mention and the report doesn't
show as an assumption. So these aren't assumptions:

- `(h : Even(n))`, unless the vocabulary lists `Even`. The text alone can't tell it from `Fin(n)`.
- `(h : p)`, if `p` was declared with no type, or with another name for `Prop`.
- `(h : i < n)`, if the statement uses `h`, as in `get(i, h)`.
- An inner quantifier's variable, as in `exists h : a < b, …` or `~(forall h : a < b, …)`.

## The vocabulary

[examples/mathlib.vocabulary](examples/mathlib.vocabulary) is one to start from. It has five kinds of entry:

| Entry | Meaning |
|-|-|
| `symbol max max sup` | The words for a symbol. `unary-` is negation, and `()` is a call of a variable. |
| `implied = <->` | Relations whose left side is enough to name a conclusion. |
| `predicate Prime Even False` | Named constants that make propositions. It gives them no words. |
| `pattern {a}_pos (a) : 0 < a` | Another description for any part of a statement. |
| `law {r}_symm (r a b) : r(a, b) -> r(b, a)` | A name for a whole statement, with its assumptions in any order. |

## The convention

A name describes the conclusion. Then it may describe some of the assumptions, in their order and
each after `of`, as in `lt_of_le_of_lt`.

- A description reads the symbols in the order that they're written. Variables are silent.
- It may leave out a whole operand, but can't skip a symbol and mention what's inside it. So
  `a * (b + 1) <= c` may be `mul_add_one_le` or `mul_le`, but not `mul_one_le`.
- In a pattern's or a law's name, `{a}` is the description of what `a` matched.
- A namespace, as in `Nat.add_zero`, and a tag, as in `add_zero'` or `add_zero'2`, aren't judged.

### One fact for several types

    lemma mul_one (a : Int) : a * 1 = a
    lemma mul_one (a : Nat) : a * 1 = a
    lemma mul_one (a : Real) : a * 1 = a

The last two are offered `Nat.mul_one` and `Real.mul_one`. A misleading, swapped or reused name is
offered the type, a dot and the best name if all of these are true:

- The name has no namespace. One that has is always offered a name in that namespace.
- The lemma is *about* a type: it has at least one variable of its own, they're all declared with that
  type, and the type is just a named constant, such as `Nat` or `Data.Word`, but not `List(Nat)`. Named
  assumptions and inner quantifiers' variables don't count.
- Its best name, the one that it would be offered if every name were free, is already a lemma's name.
- The earliest lemma with that name isn't about the same type.

A suggestion never collides, though. If `Nat.mul_one` is a lemma's name too, or was offered to an earlier
lemma, a name without the type is chosen as usual, such as `mul_one_eq`.

## What's proved, and what's tested

The proofs cover runs that finish. They don't show that the program never stops with a panic.

**Renaming variables**
- Proved: a verdict depends only on the lemma's name, the vocabulary, and the statement with numbers
  in place of its variables. Reading gives each declaration a number of its own, which is used only
  in its scope. Looking up a word gives the innermost variable of that name, or else a constant, and
  gives the same after a one-to-one renaming that captures no constant.
- Only tested: that a whole statement is read as it was meant, whatever its variables are called.

**Named assumptions**
- Proved: when the variables that name assumptions are dropped, each one's type takes its place. No
  premise is lost, added or moved, and the other variables keep their names and their order.
- Checked on every run: a variable that's dropped is used nowhere.
- Only tested: which variables name assumptions, and that the report is the same as with `->`.

**Verdicts**
- Proved: a name is judged exactly if each symbol, other than numbers and types, has a word, and the
  grammar derived from the statement has a name. Then it passes exactly if it fits that grammar.
  When sides are called swapped, the mended name differs only in `left` and `right`. Each reused name
  is noticed.
- Checked on every run: when sides or assumptions are called swapped, the mended name fits.
- Only tested: that deriving the grammar and fitting a name to it follow the convention, telling a
  swapped variant from a misleading name, and finding the part that disagrees.

**Suggestions**
- Proved: a lemma is offered a name exactly if its own was judged, and is wrong and not accepted, or
  is an earlier lemma's. That name is never the name of a lemma that was read, and is never offered
  twice. It begins with the lemma's namespace, and is the best name if that's free. A lemma that meets
  the four conditions above is offered its type and its best name, unless that's taken too.
- Checked on every run: each suggestion passes the same judgment as any other name.
- Only tested: which name is the best, and which is chosen in any other case, so also that no other
  lemma gets a new or longer namespace. So is that suggesting a type changes nothing else in the output.

**Duplicates**
- Proved: the check of a duplicate accepts exactly the one-to-one renamings and reorderings that make
  two statements equal. A lemma is a duplicate whenever its statement, with numbers for variables,
  equals that of a lemma that goes before it, in the library's order with the aliases moved last. Its
  original goes before it too, and is no duplicate. The fingerprints that save comparing every pair
  never hide a match.
- Checked on every run: each duplicate passes that check.
- Only tested: that the search finds the match when assumptions or declarations are reordered.

**Accepted findings**
- Proved: a finding is left out only if an entry has its kind, its lemma's name, and a statement that
  passed the check of a duplicate. A reused name is never left out. An entry always covers a lemma
  that differs from it only in its variables' names, and then its finding of that kind isn't listed.
  An unused entry keeps a run from ending as clean. With `--record`, a line is printed for each lemma's
  finding that can be accepted, and whether the run ends as clean is decided in the same way.
- Only tested: that an entry is found when assumptions or declarations are reordered, the unused
  entries that are printed and their reasons, and the count in the summary. So are the two rules about
  whole runs: that adding the record leaves only reused names and unused entries, and that renaming
  variables or reordering lemmas never changes the exit code.

**The report**
- Proved: the reader runs as many times as there are library files, and there is no report if a
  reader found a mistake. Files that could be opened are refused only for that, or for having no
  lemma. Apart from what's accepted, a report has a finding for each name that doesn't pass or is
  reused, and for just the duplicates that were checked, each naming its original. Each suggestion is
  printed letter for letter in its lemma's finding. A run ends as clean only if it checked some lemma
  and has no findings left.
  Given a checked match and the two lemmas' variables, the renaming that's worked out is that match's,
  and is one to one. The order that's worked out pairs each assumption with its renamed copy.
- Only tested: that every entry of every file reaches the checks, that a renaming is shown the right
  way round, the label of a name's finding, the wording of statements, renamings, orders and all other
  lines, and the exit codes' numbers.

The checks on every run are proved never to be skipped. If one failed, the program would stop.

The tests draw libraries with quantifiers, types, named functions, called variables, shadowed names
and assumptions written either way, and accepted files for them. They compare verdicts, suggestions,
duplicates, the printed report and the record with a plain model, which lists every name that the
example vocabulary allows, for statements of about nine symbols at most. Which term is shown beside an
expected word, or as swapped, is tested only on examples.

200,000 lemmas that all need new names take up to about 20 seconds and 1.2 GB. An entry for each of
them adds about a second and 300 MB. Some contrived input is much slower:
- Finding duplicates is as hard as matching graphs, so two lemmas with many hundreds of nearly
  symmetric assumptions can take minutes or more. Lemmas that differ only in how such assumptions are
  linked are compared pair by pair.
- Matching a chain of thousands of variables, each the type of the next, takes quadratic time and
  memory.
- Named assumptions in a lemma's parentheses add no depth, so it can have more than 2,000. With tens
  of thousands, it can take minutes and gigabytes.
- A name that repeats one word hundreds of times, for a statement that does too, can take gigabytes.
