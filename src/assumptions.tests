import random
import ./drawing/statements
import ./drawing/writing
import ./helpers { lemmas_of }
import ./models/facts
import ./models/propositions

test "a variable is an assumption just when the model says, whatever it's called" (seed: u32) {
  var rng = random.new(seed)
  for _ in 0..50 {
    fact = statements.random_declarations(edit rng)
    line = "x {writing.written(edit rng, fact)}"
    expect (line, facts.fact_of(lemmas_of([line])[0].statement))
      == (line, propositions.as_meant(fact))
  }
}
