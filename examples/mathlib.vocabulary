# A naming vocabulary in the style of Lean's Mathlib.

# symbol SYMBOL WORD...: the words that stand for a symbol. The first is the one that's suggested.
symbol <->     iff
symbol ->      imp
symbol \/      or
symbol /\      and
symbol ~       not
symbol forall  forall
symbol exists  exists
symbol fun     fun
symbol ()      map apply  # a call, as in f(x) for a variable f, or (f ∘ g)(x)
symbol =       eq
symbol !=      ne
symbol <       lt
symbol <=      le
symbol >       gt
symbol >=      ge
symbol |       dvd
symbol ∈       mem
symbol ⊆       subset
symbol +       add
symbol -       sub
symbol unary-  neg
symbol *       mul
symbol /       div
symbol %       mod
symbol ^       pow
symbol ++      append
symbol ∪       union
symbol ∩       inter
symbol ∘       comp
symbol 0       zero
symbol 1       one
symbol 2       two
symbol abs     abs
symbol gcd     gcd
symbol max     max sup
symbol min     min inf
symbol succ    succ
symbol Prime   prime

# implied SYMBOL...: if a conclusion has one of these relations, its left side is enough of a name.
implied = <->

# predicate CONSTANT...: these make propositions, so `(h : Prime(p))` is an assumption.
predicate Prime

# pattern NAME (VARIABLES) : EXPRESSION: another way to describe any part of a statement.
# In the name, {a} stands for the description of what the variable a matched.
pattern {a}_pos         (a)    : 0 < a
pattern {a}_neg         (a)    : a < 0
pattern {a}_nonneg      (a)    : 0 <= a
pattern {a}_nonpos      (a)    : a <= 0
pattern {a}_sq          (a)    : a ^ 2
pattern {op}_self       (op a) : op(a, a)
pattern gcd_zero_left   (a)    : gcd(0, a)
pattern gcd_zero_right  (a)    : gcd(a, 0)

# law NAME (VARIABLES) : STATEMENT: a name for a whole statement, which may have assumptions.
law {r}_refl              (r a)        : r(a, a)
law {r}_irrefl            (r a)        : ~r(a, a)
law {r}_symm              (r a b)      : r(a, b) -> r(b, a)
law {r}_antisymm          (r a b)      : r(a, b) -> r(b, a) -> a = b
law {r}_trans             (r a b c)    : r(a, b) -> r(b, c) -> r(a, c)
law {op}_comm             (op a b)     : op(a, b) = op(b, a)
law {op}_comm             (op a b)     : op(a, b) <-> op(b, a)
law {op}_assoc            (op a b c)   : op(op(a, b), c) = op(a, op(b, c))
law {op}_left_comm        (op a b c)   : op(a, op(b, c)) = op(b, op(a, c))
law {op}_right_comm       (op a b c)   : op(op(a, b), c) = op(op(a, c), b)
law {op}_left_cancel      (op a b c)   : op(a, b) = op(a, c) -> b = c
law {op}_right_cancel     (op a b c)   : op(b, a) = op(c, a) -> b = c
law left_distrib          (a b c)      : a * (b + c) = a * b + a * c
law right_distrib         (a b c)      : (a + b) * c = a * c + b * c
law {op}_{r}_{op}_left    (op r a b c) : r(op(a, b), op(a, c))
law {op}_{r}_{op}_right   (op r a b c) : r(op(b, a), op(c, a))
law le_{op}_left          (op a b)     : a <= op(a, b)
law le_{op}_right         (op a b)     : b <= op(a, b)
law {op}_le_left          (op a b)     : op(a, b) <= a
law {op}_le_right         (op a b)     : op(a, b) <= b
