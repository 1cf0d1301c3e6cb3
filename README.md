# lemma-names

Checks that the names in a proof library describe their statements. It reports misleading names,
swapped left and right variants, and lemmas that repeat one another with variables renamed or
assumptions reordered. It shows the part that disagrees, and suggests a free name.

    stet build
    tmp/main examples/mathlib.vocabulary examples/algebra.lemmas

The first file is the vocabulary, and any number of library files may follow. The report begins:

    examples/algebra.lemmas:11: misleading name: mul_zero
        a * 1 = a
        after `mul` the name says `zero`, but the statement has
          `one` for: 1
          `eq` for: a * 1 = a
        suggested name: mul_one

The exit code is 0 if there's nothing to report, 1 if there is, 2 if the input can't be read, and 3
if the report can't be written. A pipe that's closed early, as by `head`, ends it quietly with 141.
If the library files have no lemma between them, and nothing else is wrong, it prints no report, says
`no lemmas` on standard error and exits with 2. An empty file beside one that has lemmas is fine.

A library file that's given twice, as when two wildcards overlap, is read once, where it's first given
and under that spelling. Two paths are the same if they're alike once `.` parts and repeated slashes are
dropped. Links, copies and paths that differ by `..` are still separate files, and so are an absolute path
and a relative one, so their lemmas are reported as repeats.

## Adopting it on an existing library

A library usually has traditional names and deliberate aliases. Record today's findings once, and
from then on only new ones are reported:

    tmp/main --record examples/mathlib.vocabulary examples/algebra.lemmas > accepted
    tmp/main --accepted accepted examples/mathlib.vocabulary examples/algebra.lemmas

The second command prints `Checked 10 lemmas: nothing to report (4 accepted).` Keep the file with the
library. Delete the entries that you mean to mend, and say in a comment why the others stay:

    misleading le_total (a b) : a <= b \/ b <= a  # traditional
    duplicate pow_two_nonneg (a) : 0 <= a ^ 2

To accept later findings, append the missing entries. The file has to end with a line break first.

    tmp/main --record --accepted accepted examples/mathlib.vocabulary examples/algebra.lemmas >> accepted

`--record` prints a line for each finding that can be accepted, in place of the report, and writes no
file. Its exit code and its errors are the report's, so it exits with 1 whenever it prints anything.

The file is laid out like a library, with `misleading`, `swapped`, `unjudged` or `duplicate` in place of
`lemma`. It may be empty, and may repeat an entry. A reused name can't be accepted, so rename one of
its lemmas.

- An entry covers each lemma that has exactly its name, with namespace and tag, and its statement,
  perhaps with variables renamed or assumptions reordered. It accepts only the finding of its own kind.
- A lemma whose name's finding is accepted is offered no other name, unless its name is also reused.
- A lemma that a `duplicate` entry covers is an alias. Among lemmas that repeat one another, the original
  is the earliest that isn't an alias, or the earliest if all are. So if the wrong one was recorded as
  the alias, change the entry's name.
- An entry that accepts nothing is reported last, as an `unused entry`, with the reason. Delete it.

## Statements

    lemma mul_pos (a b : Int) : 0 < a -> 0 < b -> 0 < a * b

An entry begins with `lemma` or `theorem`, and may go on over indented lines. `#` begins a comment.
Variables are declared in parentheses, with or without a type, and any other identifier is a constant.
Assumptions are written before `->`, or are named as below. A call is `max(a, b)`. There are also
`forall x, …`, `exists x : T, …` and `fun x => …`, and these operators, loosest first:

    <->   ->   \/   /\   ~   = != < <= > >= | ∈ ⊆   + - ++ ∪   * / % ∩   -a   ^   ∘

`∀ ∃ λ ↔ → ∨ ∧ ¬ ≠ ≤ ≥ ∣ −` work too. A statement may be nested 2,000 levels deep.

A constant can't begin with the name of a variable in scope and a dot, as `a.pred` and `p.1` do. Write a
call, such as `pred(a)`. That goes for types, accepted entries, patterns and laws too. `Nat.succ` is an
ordinary constant unless a variable `Nat` is in scope, and a variable may have a dot in its own name.

### Named assumptions

    lemma le_of_lt (a b : Int) (h : a < b) : a <= b

This is exactly the lemma `(a b : Int) : a < b -> a <= b`. The report shows it that way, without `h`,
and the assumption's symbols need words. Assumptions count in the order that they're written, however
each is spelled, and `(h k : a < b)` is two.

A lemma's own variables are those in its parentheses, or in a `forall` at its start or after an
assumption. One is an assumption if it's used nowhere in the statement, types included, and its type
is a proposition. What it's called plays no part. A proposition is one of these:

- An expression whose outermost symbol is one of `= != < <= > >= | ∈ ⊆ ~ /\ \/ <-> exists`.
- An `->` or a `forall` whose last part is a proposition.
- A variable, called or not, whose own type is `Prop` or ends in `-> Prop`.
- A named constant, called or not, that the vocabulary lists as a `predicate`.

Every other declaration is a variable with a type, which no name can mention and the report doesn't
show as an assumption. So these aren't assumptions:

- `(h : Even(n))`, unless the vocabulary lists `Even`. The text alone can't tell it from `Fin(n)`.
- `(h : p)`, if `p` was declared with no type, or with another name for `Prop`.
- `(h : i < n)`, if the statement uses `h`, as in `get(i, h)`.
- An inner quantifier's variable, as in `exists h : a < b, …` or `~(forall h : a < b, …)`.

## The vocabulary

[examples/mathlib.vocabulary](examples/mathlib.vocabulary) is one to start from. It has five kinds of entry:

| Entry | Meaning |
|-|-|
| `symbol max max sup` | The words for a symbol. `unary-` is negation, and `()` is a call of anything but a named constant. |
| `implied = <->` | Relations whose left side is enough to name a conclusion. |
| `predicate Prime Even False` | Named constants that make propositions. It gives them no words. |
| `pattern {a}_pos (a) : 0 < a` | Another description for any part of a statement. |
| `law {r}_symm (r a b) : r(a, b) -> r(b, a)` | A name for a whole statement, with its assumptions in any order. |

A pattern can't have a quantifier anywhere. A law may have `forall` where a lemma declares its own
variables, which is at its start or after an assumption.

An entry may go on over indented lines. Such a line is refused if its first word, up to a space or the
line's end, is `symbol`, `implied`, `predicate`, `pattern` or `law`. Those words are allowed elsewhere.

## The convention

A name describes the conclusion. Then it may describe some of the assumptions, in their order and
each after `of`, as in `lt_of_le_of_lt`.

- A description reads the symbols in the order that they're written. Variables are silent.
- A call reads as what's called, then the call's word, then the arguments. So `(f ∘ g)(x)` is
  `comp_apply`, `f(a + b)` is `map_add`, and `f(0)(1)` is `apply_zero_apply_one`. A function and its
  argument aren't operands that could be swapped.
- A description may leave out a whole operand, but can't skip a symbol and mention what's inside it. So
  `a * (b + 1) <= c` may be `mul_add_one_le` or `mul_le`, but not `mul_one_le`.
- In a pattern's or a law's name, `{a}` is the description of what `a` matched.
- A namespace, as in `Nat.add_zero`, and a tag, as in `add_zero'` or `add_zero'2`, aren't judged.

### One fact for several types

    lemma mul_one (a : Int) : a * 1 = a
    lemma mul_one (a : Nat) : a * 1 = a
    lemma mul_one (a : Real) : a * 1 = a

The last two are offered `Nat.mul_one` and `Real.mul_one`. A misleading, swapped or reused name is
offered the type, a dot and the best name if all of these are true:

- The name has no namespace. One that has is always offered a name in that namespace.
- The lemma is *about* a type: it has at least one variable of its own, they're all declared with that
  type, and the type is just a named constant, such as `Nat` or `Data.Word`, but not `List(Nat)`. Named
  assumptions and inner quantifiers' variables don't count.
- Its best name, the one that it would be offered if every name were free, is already a lemma's name.
- The earliest lemma with that name isn't about the same type.

A suggestion never collides, though. If `Nat.mul_one` is a lemma's name too, or was offered to an earlier
lemma, a name without the type is chosen as usual, such as `mul_one_eq`.

## What's proved, and what's tested

The proofs cover runs that finish. They don't show that the program never stops with a panic. A rule
that's *checked on every run* is one that the program tests on its own answer, stopping if it fails.
It's proved that those checks are never skipped.

Two jobs are only tested, and the rules below rely on them:
- Reading: that every entry of every file reaches the checks as it was meant, whatever its variables
  are called, and that a name is split rightly into its namespace, words and tag.
- Printing: each finding's heading (its place, label and lemma), the wording of statements and other
  lines, that a renaming is shown the right way round, the summary, that nothing extra is printed, and
  the exit codes' numbers.

**Renaming variables**
- Proved: once a statement is read, its verdict can't depend on what its variables were called. Each
  declaration makes a separate variable, which is used only in its scope.
- Proved: a word means the innermost variable of that name. Any other word is a constant, unless it
  begins with the name of a variable in scope and a dot. A one-to-one renaming keeps that meaning, unless
  it gives a variable the constant's name, or a part of it before a dot, such as `Nat` in `Nat.succ`.

**Named assumptions**
- Proved: turning `(h : a < b)` into the assumption `a < b` loses, adds and moves no other assumption.
  The other variables keep their names and their order.
- Checked on every run: the `h` that's dropped is used nowhere.
- Only tested: which variables name assumptions, and that the report is the same as with `->`.

**Verdicts**
- Proved: a name is judged exactly if each symbol, other than numbers and types, has a word, and the
  program finds something to name. It then passes exactly if the program's test of the convention
  accepts it. Every reused name is noticed.
- Proved: when a name is said to mix up the words `left` and `right`, its correction changes no other
  word.
- Checked on every run: that correction passes, and so does the one for assumptions out of order.
- Only tested: that the program's test follows [the convention](#the-convention), telling a swapped
  variant from a misleading name, and finding the part that disagrees.

**Suggestions**
- Proved: a lemma is offered a name exactly if its own was judged, and is either reused, or wrong and
  not accepted.
- Proved: a suggestion is never a lemma's name, is never offered twice, and begins with its lemma's
  namespace.
- Proved: the name that the program ranks best is offered if it's free. A lemma that meets
  [the four conditions](#one-fact-for-several-types) is offered that name with its type in front, unless
  that's taken too.
- Checked on every run: each suggestion passes, as any other name would have to.
- Only tested: which name ranks best, what's offered in every other case, that no other lemma gets a
  new or longer namespace, and that suggesting a type changes nothing else in the output.

**Duplicates**
- Checked on every run: each duplicate comes with a one-to-one renaming, and a reordering, that turn it
  into its original. It's proved that this check accepts all such matches and no others, and that the
  renaming and the order worked out for the report are the ones that were checked.
- Proved: a lemma is always found to be a duplicate if it repeats an earlier one with only its
  variables renamed. Its original is earlier too, and is no duplicate itself. Here, aliases count as
  coming after all other lemmas.
- Only tested: that a duplicate is found when its assumptions or declarations are reordered.

**Accepted findings**
- Proved: a finding is hidden only by an entry with its kind, its lemma's name, and a statement that
  passed the check for duplicates. A reused name is never hidden.
- Proved: an entry that differs from a lemma only in its variables' names always hides the lemma's
  finding of that kind.
- Proved: `--record` prints a line for each finding that's left and can be accepted. It's only tested
  that adding those lines leaves just reused names and unused entries.
- Only tested: that an entry is found when assumptions or declarations are reordered, which entries are
  listed as unused and why, and that renaming variables or reordering lemmas never changes the exit code.

**Files that are given twice**
- Proved: the list of library files to read has each path that was given, exactly once, and nothing else.
- Only tested: which paths count as the same, that the first place and spelling are kept, and that giving
  a file again changes neither the output nor the exit code.

**The report**
- Proved: there is no report if a mistake was found in any file. Files that can be read as UTF-8 text
  are refused only for that, or for having no lemma between them.
- Proved: unless it's accepted, there is a finding for each name that doesn't pass or is reused, and for
  each duplicate that was found. A duplicate's finding names its original, and a suggestion is printed
  letter for letter.
- Proved: with or without `--record`, a run ends as clean only if it checked some lemma, and no finding
  or unused entry is left.

The tests draw libraries with quantifiers, types, named functions, calls of variables and of compound
functions, shadowed names and assumptions written either way, and accepted files for them. They compare
verdicts, suggestions, duplicates, the printed report and the record with a plain model, which lists
every name that the example vocabulary allows, for statements of about nine symbols at most. They also
compare the order of a name's words with the text of drawn statements. Which term is shown beside an
expected word, or as swapped, is tested only on examples.

With the example vocabulary, 200,000 lemmas that all need new names take up to about 20 seconds and
1.2 GB. An entry for each of them adds about a second and 300 MB. With 600 more patterns and laws, they
take about a minute. Some contrived input is much slower:
- Finding duplicates is as hard as matching graphs, so two lemmas with 200 or more nearly
  symmetric assumptions can take minutes or more. Lemmas that differ only in how such assumptions are
  linked are compared pair by pair.
- Matching a chain of thousands of variables, each the type of the next, takes quadratic time and
  memory.
- Named assumptions in a lemma's parentheses add no depth, so it can have more than 2,000. With tens
  of thousands, it can take minutes and gigabytes.
- A name that repeats one word hundreds of times, for a statement that does too, can take gigabytes.
