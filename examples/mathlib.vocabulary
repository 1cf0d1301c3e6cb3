# A naming vocabulary in the style of Lean's Mathlib.

# symbol SYMBOL WORD...: the words that stand for a symbol. The first is the one that's suggested.
symbol <->     iff
symbol ->      imp
symbol \/      or
symbol /\      and
symbol ~       not
symbol forall  forall
symbol exists  exists
symbol fun     fun
symbol ()      map apply  # a variable that's called, as in f(x)
symbol =       eq
symbol !=      ne
symbol <       lt
symbol <=      le
symbol >       gt
symbol >=      ge
symbol |       dvd
symbol ∈       mem
symbol ⊆       subset
symbol +       add
symbol -       sub
symbol unary-  neg
symbol *       mul
symbol /       div
symbol %       mod
symbol ^       pow
symbol ++      append
symbol ∪       union
symbol ∩       inter
symbol ∘       comp
symbol 0       zero
symbol 1       one
symbol 2       two
symbol abs     abs
symbol gcd     gcd
symbol max     max sup
symbol min     min inf
symbol succ    succ
symbol Prime   prime

# implied SYMBOL...: if a conclusion has one of these relations, its left side is enough of a name.
implied = <->
