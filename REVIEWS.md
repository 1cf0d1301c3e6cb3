# Reviews

## 2027-01-09, at b0a6dcd

**No bug found.**

### What was tried, on the built program
- About 310,000 drawn lemmas, against a separate brute-force check of duplicates and of the rule for a
  type as a namespace. Renaming variables and naming assumptions changed no finding or suggestion. No
  suggestion collided, applying them all left only duplicates, and a record accepted all that it can.
- About 525,000 lemmas under drawn vocabularies, with `of`, `left` and `right` inside symbols' words,
  and 33,000 runs on damaged files. Nothing panicked.
- By hand: types with dots, primes and non-ASCII letters, tagged and exchanged names, a file given twice,
  cut short, linked or slowly piped, a record piped back in, bad UTF-8, and a full or closed output.
- Statements 100,000 or more levels deep, which are refused at once, and a call with 50,000 arguments.
  200,000 misnamed lemmas (29 MB) took 10 seconds and 1.1 GB, or 61 seconds with 300 more patterns and
  300 more laws.

### For the owner to decide
Each of these follows the ticket, README.md or NOTES.md, but could hurt a user. The worst is first. The
vocabulary is the example one, with any line that's shown added.

1. **An assumption that isn't listed as a `predicate` vanishes without a warning.** With
   `symbol Even even`, the good name in `lemma two_dvd_of_even (n : Nat) (h : Even(n)) : 2 | n` is called
   misleading. The statement is shown as just `2 | n`, and the suggestion drops `of_even`. Its copy with
   `Even(n) -> 2 | n` isn't called a duplicate. Should the report point out an unused variable whose
   type is a symbol with words?
2. **A pattern that begins with `forall` is accepted, and its quantifier is ignored.** With
   `pattern all_{p} (p) : forall x, p(x)`, the name in `lemma all_abs_nonneg (a) : 0 <= abs(a)` passes. And
   `lemma not_all (p) : ~(forall x, p(x))` is called misleading and offered `all_not`, which says something
   else. A pattern with `exists` is refused. Should this one be too?
3. **One fact for several types gets no namespaces if no lemma has the best name yet.** Take `a * 1 = a`
   for `Int`, `Nat` and `Real`, named `mul_zero`, `one_mul` and `mul_two`. They're offered `mul_one`,
   `mul_one_eq` and `mul_one'`, the names that the ticket says no colleague could guess. Should an earlier
   suggestion count as having the best name?
4. **Some repeats aren't reported.** `(a b) (h : forall (c) (hc : c < a), c < b) : a <= b` isn't a duplicate
   of `(a b) (h : forall c, c < a -> c < b) : a <= b`, since only a lemma's own variables can name
   assumptions. Nor is `b > a -> b >= a` a duplicate of `a < b -> a <= b`.
5. **Two contrived lemmas with 208 assumptions each can take 90 seconds.** Each has 16 variables, and
   assumes `x != y`, both ways round, for all that aren't neighbors on a ring. One lemma has a ring of 16
   and the other two of 8. Three shuffles of the assumptions took 11, 51 and 91 seconds, and rightly found
   no duplicate. Two shuffled copies of Sudoku's 1,620 such assumptions were stopped after a minute.

## 2027-01-09, second review, at 4cb8d77

**One bug found.** The vocabulary is the example one, with any change that's shown.

### Bug: a call of a compound function isn't read in the order that it's written
    lemma comp_apply (f g x) : (f ∘ g)(x) = f(g(x))
    lemma add_apply (f g x) : (f + g)(x) = f(x) + g(x)

- **The right answer:** nothing to report. README.md says that "a description reads the symbols in the
  order that they're written". The `∘` and the `+` are written before the call, whose words are `map` and
  `apply`. These are also Mathlib's own names for the two lemmas.
- **What the program did:** it called `comp_apply` misleading and offered `map_comp`. It called `add_apply`
  a swapped variant, with the operands of `=` "the other way round", and offered `map_add`. That is the name
  of another fact, `f(a + b) = f(a) + f(b)`. `neg_apply`, for `(-f)(x) = -f(x)`, is called swapped too.
- **It also passes the wrong name.** `lemma map_add (f g x) : (f + g)(x) = f(x) + g(x)` gives "nothing to
  report" and exit code 0, though the left side has its symbols in the other order.

The test "a function and its argument aren't operands that could be swapped" expects today's order, in
`map_comp_add`. Neither README.md nor NOTES.md gives that exception.

### What was tried, on the built program
The first review concentrated on duplicates, namespaces and panics, so this one looked at verdicts.
- About 60 lemmas written by hand in Mathlib's style, with good, swapped and wrong names.
- 300,000 drawn lemmas under 2,000 drawn vocabularies with patterns, laws and `implied` entries, against a
  separate model that lists every allowed name. Each verdict agreed, as did the first wrong word and the
  words expected there, and each suggestion was allowed. These had no quantifiers or compound functions.
- Sixteen kinds of space and control character in 17 places each. Every record was read back and accepted
  its findings. Also odd options, a folder as a library, and 100,000 lemmas in 10,000 files (under a second).
- Shuffled copies of large generated lemmas, which were all found: 200 pairs with 430 clauses each took
  5 seconds, a pigeonhole lemma with 949 assumptions under one, and a chain of 8,000 assumptions 24.

### For the owner to decide
The worst is first. The first review's five points aren't repeated.

1. **`a.pred` is a constant, even where `a` is a variable.** So `(a b) : a.pred <= max(b, a)` is called a
   duplicate of `(a b) : a.pred <= max(a, b)`, "after renaming a to b, b to a", while the real copy
   `(x y) : x.pred <= max(x, y)` isn't. This follows README.md, and the names are reported as unjudged, but
   Lean is often written this way. Should a dotted name that begins with a variable be refused?
2. **An indented vocabulary entry can become words of the one above, without a warning.** Put a space before
   `symbol min min inf`, and `symbol`, `min` and `inf` are words for `max`. Then
   `lemma min_comm (a b) : max(a, b) = max(b, a)` passes. Only a lemma that uses `min` shows the slip.
3. **Assumptions that are more than one exchange out of order get a confusing explanation.** For
   `lemma lt_of_le_of_pos_of_lt (a b c) : 0 < a -> a < b -> b <= c -> a < c`, the report says that after
   `lt_of_le` "the statement has nothing more", and never mentions order. The suggestion is right.
4. **A variable with an underscore can't be used in a pattern's or a law's name.**
   `law {my_op}_idem (my_op a) : my_op(a, a) = a` is refused with "expected words, and the statement's
   variables in braces", which is what it has. With `myop` it works.
5. **Appending a record to a file with no final line break can lose an entry,** as README.md warns. If the
   last line ends in a comment, the first new entry joins the comment. Its finding is then reported again.
