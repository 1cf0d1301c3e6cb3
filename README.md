# lemma-names

Checks that the names in a proof library describe their statements. It reports misleading names,
swapped left and right variants, and lemmas that repeat one another with variables renamed or
assumptions reordered. It shows the part that disagrees, and suggests a free name.

    stet build
    tmp/main examples/mathlib.vocabulary examples/algebra.lemmas

The first file is the vocabulary, and any number of library files may follow. The report begins:

    examples/algebra.lemmas:11: misleading name: mul_zero
        a * 1 = a
        after `mul` the name says `zero`, but the statement has
          `one` for: 1
          `eq` for: a * 1 = a
        suggested name: mul_one

The exit code is 0 if there's nothing to report, 1 if there is, 2 if the input can't be read, and 3
if the report can't be written.

## Statements

    lemma mul_pos (a b : Int) : 0 < a -> 0 < b -> 0 < a * b

An entry begins with `lemma` or `theorem`, and may go on over indented lines. `#` begins a comment.
Variables are declared in parentheses, with or without a type, and any other identifier is a constant.
Assumptions are written before `->`, and not among the variables. A call is `max(a, b)`. There are
also `forall x, …`, `exists x : T, …` and `fun x => …`, and these operators, loosest first:

    <->   ->   \/   /\   ~   = != < <= > >= | ∈ ⊆   + - ++ ∪   * / % ∩   -a   ^   ∘

`∀ ∃ λ ↔ → ∨ ∧ ¬ ≠ ≤ ≥ ∣ −` work too. A statement may be nested 2,000 levels deep.

## The vocabulary

[examples/mathlib.vocabulary](examples/mathlib.vocabulary) is one to start from. It has four kinds of entry:

| Entry | Meaning |
|-|-|
| `symbol max max sup` | The words for a symbol. `unary-` is negation, and `()` is a call of a variable. |
| `implied = <->` | Relations whose left side is enough to name a conclusion. |
| `pattern {a}_pos (a) : 0 < a` | Another description for any part of a statement. |
| `law {r}_symm (r a b) : r(a, b) -> r(b, a)` | A name for a whole statement, with its assumptions in any order. |

## The convention

A name describes the conclusion. Then it may describe some of the assumptions, in their order and
each after `of`, as in `lt_of_le_of_lt`.

- A description reads the symbols in the order that they're written. Variables are silent.
- It may leave out a whole operand, but can't skip a symbol and mention what's inside it. So
  `a * (b + 1) <= c` may be `mul_add_one_le` or `mul_le`, but not `mul_one_le`.
- In a pattern's or a law's name, `{a}` is the description of what `a` matched.
- A namespace, as in `Nat.add_zero`, and a tag, as in `add_zero'` or `add_zero'2`, aren't judged.

## What's proved, and what's tested

**Proved:** a suggested name is never the name of a lemma that was read, and is never suggested for
two lemmas. The check of a duplicate accepts exactly the one-to-one renamings and reorderings that
make two statements equal.

**Checked on every run,** and proved never to be skipped: each duplicate passes that check, and each
suggestion passes the same judgment as any other name. If one didn't, the program would stop.

**Only tested:** that the judgment follows the convention, that every duplicate is found, and that
renaming variables changes no verdict. These are tried on random libraries, the first two against
plain models. The code that judges and compares never sees a variable's name. Reading the files,
telling a swap from a misleading name, deciding who needs a suggestion, and wording the report are
only tested too.

200,000 lemmas that all need new names take about 20 seconds and 1.2 GB. Finding duplicates is as hard
as matching graphs, so two lemmas with hundreds of nearly symmetric assumptions can take minutes or more.
