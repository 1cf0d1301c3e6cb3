# Reviews

## 2027-01-09, at b0a6dcd

**No bug found.**

### What was tried, on the built program
- About 310,000 drawn lemmas, against a separate brute-force check of duplicates and of the rule for a
  type as a namespace. Renaming variables and naming assumptions changed no finding or suggestion. No
  suggestion collided, applying them all left only duplicates, and a record accepted all that it can.
- About 525,000 lemmas under drawn vocabularies, with `of`, `left` and `right` inside symbols' words,
  and 33,000 runs on damaged files. Nothing panicked.
- By hand: types with dots, primes and non-ASCII letters, tagged and exchanged names, a file given twice,
  cut short, linked or slowly piped, a record piped back in, bad UTF-8, and a full or closed output.
- Statements 100,000 or more levels deep, which are refused at once, and a call with 50,000 arguments.
  200,000 misnamed lemmas (29 MB) took 10 seconds and 1.1 GB, or 61 seconds with 300 more patterns and
  300 more laws.

### For the owner to decide
Each of these follows the ticket, README.md or NOTES.md, but could hurt a user. The worst is first. The
vocabulary is the example one, with any line that's shown added.

1. **An assumption that isn't listed as a `predicate` vanishes without a warning.** With
   `symbol Even even`, the good name in `lemma two_dvd_of_even (n : Nat) (h : Even(n)) : 2 | n` is called
   misleading. The statement is shown as just `2 | n`, and the suggestion drops `of_even`. Its copy with
   `Even(n) -> 2 | n` isn't called a duplicate. Should the report point out an unused variable whose
   type is a symbol with words?
2. **A pattern that begins with `forall` is accepted, and its quantifier is ignored.** With
   `pattern all_{p} (p) : forall x, p(x)`, the name in `lemma all_abs_nonneg (a) : 0 <= abs(a)` passes. And
   `lemma not_all (p) : ~(forall x, p(x))` is called misleading and offered `all_not`, which says something
   else. A pattern with `exists` is refused. Should this one be too?
3. **One fact for several types gets no namespaces if no lemma has the best name yet.** Take `a * 1 = a`
   for `Int`, `Nat` and `Real`, named `mul_zero`, `one_mul` and `mul_two`. They're offered `mul_one`,
   `mul_one_eq` and `mul_one'`, the names that the ticket says no colleague could guess. Should an earlier
   suggestion count as having the best name?
4. **Some repeats aren't reported.** `(a b) (h : forall (c) (hc : c < a), c < b) : a <= b` isn't a duplicate
   of `(a b) (h : forall c, c < a -> c < b) : a <= b`, since only a lemma's own variables can name
   assumptions. Nor is `b > a -> b >= a` a duplicate of `a < b -> a <= b`.
5. **Two contrived lemmas with 208 assumptions each can take 90 seconds.** Each has 16 variables, and
   assumes `x != y`, both ways round, for all that aren't neighbors on a ring. One lemma has a ring of 16
   and the other two of 8. Three shuffles of the assumptions took 11, 51 and 91 seconds, and rightly found
   no duplicate. Two shuffled copies of Sudoku's 1,620 such assumptions were stopped after a minute.
