// Statements and vocabulary entries that the command refuses, and the like ones that it reads.
import server/scenarios
import ../models/facts { quantifiers }
import ./harness { clean, expect_run, refused, small_vocabulary }

test "a constant that begins with a variable and a dot gives exit code 2" with scenarios {
  expect_run(
    """
      lemma pred_le_max_right (a b) : a.pred <= max(b, a)
      lemma pred_le_max_left (a b) : a.pred <= max(a, b)
      """,
    refused("""
      l:1:33: `a.pred` begins with the variable `a`, so write a call, as in `f(a)`
      l:2:32: `a.pred` begins with the variable `a`, so write a call, as in `f(a)`
      """),
  )
}

test "such a constant is refused in a pattern, a law, a type or an entry" with scenarios {
  errors = ["v:1:19", "v:3:8", "l:1:19", "ok:1:25"].map(
    place => "{place}: `p.1` begins with the variable `p`, so write a call, as in `f(p)`"
  )
  expect_run(
    "lemma le (p) (a : p.1) : a <= a",
    refused(errors.join("\n")),
    accepted: "unjudged le : exists p, p.1",
    vocabulary: "pattern fst (p) : p.1\nlaw fst (p) :\n  0 <= p.1",
  )
}

test "any other constant may have a dot, and so may a variable" with scenarios {
  expect_run(
    """
      lemma le_succ (N : Data.Word) : N <= Nat.succ(N)
      lemma le_add (a a.b) : a <= a + a.b
      lemma exists_and_le_top (a) : (exists x, a <= x) /\\ a <= x.top
      """,
    clean("Checked 3 lemmas: nothing to report."),
    vocabulary: """
      {small_vocabulary}
      symbol Nat.succ succ
      symbol x.top top
      """,
  )
}

test "a predicate that isn't a named constant gives exit code 2" with scenarios {
  expect_run(
    "lemma lt (a b) : a < b\n",
    refused("v:2:17: expected a named constant"),
    vocabulary: "symbol < lt\npredicate Prime +\n",
  )
}

test "an indented vocabulary entry gives exit code 2" with scenarios {
  expect_run(
    "lemma min_comm (a b) : max(a, b) = max(b, a)",
    refused("v:3:2: `symbol` begins an entry, so it can't be indented"),
    vocabulary: """
      symbol = eq
      symbol max max sup
       symbol min min inf
      law \{op}_comm (op a b) : op(a, b) = op(b, a)
      """,
  )
}

test "any other indented line continues its entry, and a keyword may be a word" with scenarios {
  expect_run(
    """
      lemma sup_comm (a b) : max(a, b) = max(b, a)
      lemma law_symbolic (a b) : Law(max(a, b)) = a
      """,
    clean("Checked 2 lemmas: nothing to report."),
    vocabulary: """
      symbol = eq
      symbol max max
          sup
          symbolic
      symbol Law law
      law \{op}_comm (op) :
          forall a b, op(a, b) = op(b, a)
      implied =
      """,
  )
}

test "a pattern that begins with `forall` gives exit code 2" with scenarios {
  error = "v:5:1: a pattern or a law can't have types or inner quantifiers, "
    + "and only a law can begin with `forall`"
  expect_run("lemma all_abs_nonneg (a) : 0 <= abs(a)", refused(error), vocabulary: """
    symbol <= le
    symbol 0 zero
    symbol abs abs
    pattern \{a}_nonneg (a) : 0 <= a
    pattern all_\{p} (p) : forall x, p(x)
    """)
}

test "a pattern with an assumption gives exit code 2" with scenarios {
  expect_run(
    "lemma add_zero (a) : a + 0 = a",
    refused("v:1:1: only a law can have assumptions"),
    vocabulary: "pattern weak (a) : 0 < a -> 0 <= a",
  )
}

test "a variable with an underscore can't be used in a law's name" with scenarios {
  expect_run(
    "lemma add_zero (a) : a + 0 = a",
    refused("v:1:5: expected words, and the statement's variables in braces"),
    vocabulary: `law {my_op}_idem (my_op a) : my_op(a, a) = a`,
  )
}
