# lemma-names

A proof library names each lemma after the symbols in its statement, so that a colleague can guess the
name. The lemma that says `a * 1 = a` is called `mul_one`. This command checks that a library's names
keep that promise. It shows where a name disagrees with its statement, and suggests a free name. It also
finds lemmas that repeat one another with variables renamed or assumptions reordered.

## Checking a library

Build the program, and give it a vocabulary, which has the word for each symbol, and then one or more
files of lemmas:

    stet build
    tmp/main examples/mathlib.vocabulary examples/algebra.lemmas

The last four lemmas of [that library](examples/algebra.lemmas) each have something wrong, so it prints:

    examples/algebra.lemmas:11: misleading name: mul_zero
        a * 1 = a
        after `mul` the name says `zero`, but the statement has
          `one` for: 1
          `eq` for: a * 1 = a
        suggested name: mul_one

    examples/algebra.lemmas:12: swapped variant: zero_add
        a + 0 = a
        the name has the operands the other way round in: a + 0
        suggested name: add_zero

    examples/algebra.lemmas:13: swapped variant: add_le_add_left
        a <= b -> a + c <= b + c
        after `add_le_add` the name says `left`, but the statement has
          `right` for: a + c <= b + c
          `of` for: a <= b
        suggested name: add_le_add_right

    examples/algebra.lemmas:14: duplicate: lt_of_lt_of_le
        y < z -> x <= y -> x < z
        repeats lt_of_le_of_lt at examples/algebra.lemmas:6
        a <= b -> b < c -> a < c
        after renaming x to a, y to b, z to c
        with its assumptions in the order 2, 1

    Checked 10 lemmas: 1 misleading name, 2 swapped variants, 1 duplicate.

It exits with 1 because it has something to report, and would exit with 0 for a clean library.

## How a lemma is written

    lemma mul_pos (a b : Int) : 0 < a -> 0 < b -> 0 < a * b

A lemma begins with `lemma` or `theorem`, and may go on over indented lines. `#` begins a comment.
Variables are declared in parentheses, with or without a type, and any other identifier is a constant.
The statement follows the colon. Each assumption comes before a `->`, or is [named](#named-assumptions),
and the last part is the conclusion.

A call is written `max(a, b)`. There are also `forall x, …`, `exists x : T, …` and `fun x => …`, and
these operators, loosest first:

    <->   ->   \/   /\   ~   = != < <= > >= | ∈ ⊆   + - ++ ∪   * / % ∩   -a   ^   ∘

The signs `∀ ∃ λ ↔ → ∨ ∧ ¬ ≠ ≤ ≥ ∣ −` work too.

A constant can't begin with the name of a variable in scope and a dot, as `a.pred` and `p.1` do. Write a
call, such as `pred(a)`. That goes for types, accepted entries, patterns and laws too. `Nat.succ` is an
ordinary constant unless a variable `Nat` is in scope, and a variable may have a dot in its own name.

## What makes a name good

A name describes the conclusion, in words that are joined by underscores. Then it may describe some of
the assumptions, in their order and each after `of`. So `a <= b -> b < c -> a < c` is `lt_of_le_of_lt`.

- A description reads the symbols in the order that they're written. Variables are silent.
- A description may leave out a whole operand, but can't skip a symbol and mention what's inside it. So
  `a * (b + 1) <= c` may be `mul_add_one_le` or `mul_le`, but not `mul_one_le`.
- A call reads as what's called, then the call's word, then the arguments. So `(f ∘ g)(x)` is
  `comp_apply`, `f(a + b)` is `map_add`, and `f(0)(1)` is `apply_zero_apply_one`. A function and its
  argument aren't operands that could be swapped.
- The vocabulary can allow more names, such as `pos` for `0 < a` and `add_comm` for `a + b = b + a`. It
  can also let a name stop at the left side of `=`, as `mul_one` does.
- A namespace, as in `Nat.add_zero`, and a tag, as in `add_zero'` or `add_zero'2`, aren't judged.

## What it reports

- A **swapped variant** is a name that would pass with any of its `left`s and `right`s changed to the
  other, with some operands read the other way round, or with two neighboring assumptions exchanged.
- A **misleading name** is one that's wrong in any other way.
- A **reused name** is one that an earlier lemma already has.
- An **unjudged name** belongs to a statement that has nothing to name, such as `p -> p`, or that has
  a symbol with no word in the vocabulary. Numbers and types need no words.
- A **duplicate** is a lemma that repeats an earlier one, perhaps with its variables renamed or its
  assumptions reordered. Its name plays no part, so it can have one of the other findings too.

A swapped, misleading or reused name comes with a suggestion, but an unjudged lemma never gets one. The
program ranks a lemma's good names, and the first is its *best name*. It suggests that one if no lemma has
it or was offered it before, and otherwise another that is free.

## The vocabulary

[examples/mathlib.vocabulary](examples/mathlib.vocabulary) is a good one to start from. A vocabulary has
five kinds of entry:

| Entry | Meaning |
|-|-|
| `symbol max max sup` | The words for a symbol. `unary-` is negation, and `()` is a call of anything but a named constant. |
| `implied = <->` | Relations whose left side is enough to name a conclusion. |
| `predicate Prime Even False` | Named constants that make propositions. It gives them no words. |
| `pattern {a}_pos (a) : 0 < a` | Another description for any part of a statement. |
| `law {r}_symm (r a b) : r(a, b) -> r(b, a)` | A name for a whole statement, with its assumptions in any order. |

In a pattern's or a law's name, `{a}` is the description of what `a` matched. A pattern can't have a
quantifier anywhere. A law can have only a `forall`, and only where a lemma declares its own variables,
which is at its start or after an assumption.

An entry may go on over indented lines. Such a line is refused if its first word, up to a space or the
line's end, is `symbol`, `implied`, `predicate`, `pattern` or `law`. Those words are allowed elsewhere.

## Accepting findings in an existing library

A library usually has traditional names and deliberate aliases. Record today's findings once, and
from then on only new ones are reported:

    tmp/main --record examples/mathlib.vocabulary examples/algebra.lemmas > accepted
    tmp/main --accepted accepted examples/mathlib.vocabulary examples/algebra.lemmas

The second command prints `Checked 10 lemmas: nothing to report (4 accepted).` Keep the file with the
library. Delete the entries that you mean to mend, and say in a comment why the others stay:

    misleading le_total (a b) : a <= b \/ b <= a  # traditional
    duplicate pow_two_nonneg (a) : 0 <= a ^ 2

To accept later findings, append the missing entries. The file has to end with a line break first.

    tmp/main --record --accepted accepted examples/mathlib.vocabulary examples/algebra.lemmas >> accepted

`--record` prints a line for each finding that can be accepted, in place of the report, and writes no
file. Its exit code and its errors are the report's, so it exits with 1 whenever it prints anything.

The file is laid out like a library, with `misleading`, `swapped`, `unjudged` or `duplicate` in place of
`lemma`. It may be empty, and may repeat an entry. A reused name can't be accepted, so rename one of
its lemmas.

- An entry covers each lemma that has exactly its name, with namespace and tag, and its statement,
  perhaps with variables renamed or assumptions reordered. It accepts only the finding of its own kind.
- A lemma whose name's finding is accepted is offered no other name, unless its name is also reused.
- A lemma that a `duplicate` entry covers is an alias. Among lemmas that repeat one another, the original
  is the earliest that isn't an alias, or the earliest if all are. So if the wrong one was recorded as
  the alias, change the entry's name.
- An entry that accepts nothing is reported last, as an `unused entry`, with the reason. Delete it.

## The finer points

### Named assumptions

    lemma le_of_lt (a b : Int) (h : a < b) : a <= b

This is exactly the lemma `(a b : Int) : a < b -> a <= b`. The report shows it that way, without `h`,
and the assumption's symbols need words. Assumptions count in the order that they're written, however
each is spelled, and `(h k : a < b)` is two.

A lemma's own variables are those in its parentheses, or in a `forall` at its start or after an
assumption. One is an assumption if it's used nowhere in the statement, types included, and its type
is a proposition. What it's called plays no part. A proposition is one of these:

- An expression whose outermost symbol is one of `= != < <= > >= | ∈ ⊆ ~ /\ \/ <-> exists`.
- An `->` or a `forall` whose last part is a proposition.
- A variable, called or not, whose own type is `Prop` or ends in `-> Prop`.
- A named constant, called or not, that the vocabulary lists as a `predicate`.

Every other declaration is a variable with a type, which no name can mention and the report doesn't
show as an assumption. So these aren't assumptions:

- `(h : Even(n))`, unless the vocabulary lists `Even`. The text alone can't tell it from `Fin(n)`.
- `(h : p)`, if `p` was declared with no type, or with another name for `Prop`.
- `(h : i < n)`, if the statement uses `h`, as in `get(i, h)`.
- An inner quantifier's variable, as in `exists h : a < b, …` or `~(forall h : a < b, …)`.

### One fact for several types

    lemma mul_one (a : Int) : a * 1 = a
    lemma mul_one (a : Nat) : a * 1 = a
    lemma mul_one (a : Real) : a * 1 = a

The last two are offered `Nat.mul_one` and `Real.mul_one`. A misleading, swapped or reused name is
offered the type, a dot and the best name if all of these are true:

- The name has no namespace. One that has is always offered a name in that namespace.
- The lemma is *about* a type: it has at least one variable of its own, they're all declared with that
  type, and the type is just a named constant, such as `Nat` or `Data.Word`, but not `List(Nat)`. Named
  assumptions and inner quantifiers' variables don't count.
- Its best name is already a lemma's name.
- The earliest lemma with that name isn't about the same type.

A suggestion never collides, though. If `Nat.mul_one` is a lemma's name too, or was offered to an earlier
lemma, a name without the type is chosen as usual, such as `mul_one_eq`.

### Files and exit codes

The exit code is 0 if there's nothing to report, 1 if there is, 2 if the input can't be read, and 3
if the report can't be written. A pipe that's closed early, as by `head`, ends it quietly with 141.
If the library files have no lemma between them, and nothing else is wrong, it prints no report, says
`no lemmas` on standard error and exits with 2. An empty file beside one that has lemmas is fine.

A library file that's given twice, as when two wildcards overlap, is read once, where it's first given
and under that spelling. Two paths are the same if they're alike once `.` parts and repeated slashes are
dropped. Links, copies and paths that differ by `..` are still separate files, and so are an absolute path
and a relative one, so their lemmas are reported as repeats.

## Limits

The report can be less helpful than you'd expect in these cases:
- One fact for several types gets no namespaces if no lemma has the best name yet. Three misnamed lemmas
  that say `a * 1 = a`, for `Int`, `Nat` and `Real`, are offered `mul_one`, `mul_one_eq` and `mul_one'`.
- A name whose assumptions are out of order by more than one exchange of neighbors is called misleading,
  with no word about their order.

Some input is refused:
- A variable with an underscore can't be used in a pattern's or a law's name. Write `{myop}_idem`, and
  not `{my_op}_idem`.
- A statement can't be nested more than 2,000 levels deep.
- In `(a b c : T)`, each variable after the first gets a copy of the type. A group whose copies have
  more than 10,000 symbols, variables and declarations in all can't be read.

With the example vocabulary, 200,000 lemmas that all need new names take up to about 20 seconds and
1.2 GB. An entry for each of them adds about a second and 300 MB. With 600 more patterns and laws, they
take about a minute. Some contrived input is much slower:
- Finding duplicates is as hard as matching graphs, so two lemmas with 200 or more nearly
  symmetric assumptions can take minutes or more. Lemmas that differ only in how such assumptions are
  linked are compared pair by pair.
- Matching a chain of thousands of variables, each the type of the next, takes quadratic time and
  memory.
- Named assumptions in a lemma's parentheses add no depth, so it can have more than 2,000. With tens
  of thousands, it can take minutes and gigabytes.
- A name that repeats one word hundreds of times, for a statement that does too, can take gigabytes.

## What's proved, and what's tested

The proofs cover runs that finish. They don't show that the program never stops with a panic. A rule
that's *checked on every run* is one that the program tests on its own answer, stopping if it fails.
It's proved that those checks are never skipped.

The rules below rely on reading and printing, which are only tested. Tests check that every entry of
every file is read as it was meant, whatever its variables are called, and that a name is split rightly
into its namespace, words and tag. They also check each finding's heading, the wording of its other
lines, that a renaming is shown the right way round, the summary, that nothing extra is printed, and the
exit codes' numbers.

**Renaming variables**
- Proved: once a statement is read, its verdict can't depend on what its variables were called. Each
  declaration makes a separate variable, which is used only in its scope.
- Proved: a word means the innermost variable of that name. Any other word is a constant, unless it
  begins with the name of a variable in scope and a dot. A one-to-one renaming keeps that meaning, unless
  it gives a variable the constant's name, or a part of it before a dot, such as `Nat` in `Nat.succ`.

**Named assumptions**
- Proved: turning `(h : a < b)` into the assumption `a < b` loses, adds and moves no other assumption.
  The other variables keep their names and their order.
- Checked on every run: the `h` that's dropped is used nowhere.
- Only tested: the right variables are taken for assumptions, and the report is the same as with `->`.

**Verdicts**
- Proved: a name is judged exactly if each symbol, other than numbers and types, has a word, and the
  program finds something to name. It then passes exactly if the program's test of the convention
  accepts it. Every reused name is noticed.
- Proved: when a name is said to mix up the words `left` and `right`, its correction changes no other
  word.
- Checked on every run: that correction passes, and so does the one for assumptions out of order.
- Only tested: the program's test follows [the convention](#what-makes-a-name-good), a swapped variant
  is told from a misleading name, and the right part is shown as the one that disagrees.

**Suggestions**
- Proved: a lemma is offered a name exactly if its own was judged, and is either reused, or wrong and
  not accepted.
- Proved: a suggestion is never a lemma's name, is never offered twice, and begins with its lemma's
  namespace.
- Proved: the name that the program ranks best is offered if it's free. A lemma that meets
  [the four conditions](#one-fact-for-several-types) is offered that name with its type in front, unless
  that's taken too.
- Checked on every run: each suggestion passes, as any other name would have to.
- Only tested: the right name ranks best, and the right one is offered in every other case. No other
  lemma gets a new or longer namespace, and suggesting a type changes nothing else in the output.

**Duplicates**
- Checked on every run: each duplicate comes with a one-to-one renaming, and a reordering, that turn it
  into its original. It's proved that this check accepts all such matches and no others, and that the
  renaming and the order worked out for the report are the ones that were checked.
- Proved: a lemma is always found to be a duplicate if it repeats an earlier one with only its
  variables renamed. Its original is earlier too, and is no duplicate itself. Here, aliases count as
  coming after all other lemmas.
- Only tested: a duplicate is found when its assumptions or declarations are reordered.

**Accepted findings**
- Proved: a finding is hidden only by an entry with its kind, its lemma's name, and a statement that
  passed the check for duplicates. A reused name is never hidden.
- Proved: an entry that differs from a lemma only in its variables' names always hides the lemma's
  finding of that kind.
- Proved: `--record` prints a line for each finding that's left and can be accepted. It's only tested
  that adding those lines leaves just reused names and unused entries.
- Only tested: an entry is found when assumptions or declarations are reordered, and the right entries
  are listed as unused, for the right reasons. Renaming variables or reordering lemmas never changes the
  exit code.

**Files that are given twice**
- Proved: the list of library files to read has each path that was given, exactly once, and nothing else.
- Only tested: the right paths count as the same, the first place and spelling are kept, and giving a
  file again changes neither the output nor the exit code.

**The report**
- Proved: there is no report if a mistake was found in any file. Files that can be read as UTF-8 text
  are refused only for that, or for having no lemma between them.
- Proved: unless it's accepted, there is a finding for each name that doesn't pass or is reused, and for
  each duplicate that was found. A duplicate's finding names its original, and a suggestion is printed
  letter for letter.
- Proved: with or without `--record`, a run ends as clean only if it checked some lemma, and no finding
  or unused entry is left.

The tests draw libraries with quantifiers, types, named functions, calls of variables and of compound
functions, shadowed names and assumptions written either way, and accepted files for them. They compare
verdicts, suggestions, duplicates, the printed report and the record with a plain model, which lists
every name that the example vocabulary allows, for statements of about nine symbols at most. They also
compare the order of a name's words with the text of drawn statements. Which term is shown beside an
expected word, or as swapped, is tested only on examples.

## Finding your way in the code

A run begins in `src/main.stet`, and goes through three stages:
1. `vocabulary`, `library` and `accepted` read the three kinds of file.
2. `findings` decides what there is to report. It has `checking` judge the names, `suggesting` choose new
   ones, `duplicates` find the repeats, and `covering` match the accepted entries to lemmas.
3. `report` or `record` writes the answer.

A module's tests are beside it. Those in `src/command` run the whole program, `src/models` has the plain
models that it's compared with, and `src/drawing` draws their random input. The scripts in `test` run the
built program on large files. Run `stet prove` for the proofs, and `stet test --scripts` for all the tests.
[NOTES.md](NOTES.md) has the rules that must always hold, and the small ones that this page leaves out.
