import random
import ./helpers { accepts, mathlib, parsed, pick, vocabulary_of, words_of }
import ./printing
import ./spelling
import ./terms { Binder, Operator }

test "a name reads the conclusion from left to right, and may leave out any operand" {
  text = "(a b c) : a * (b + 1) <= abs(-c)"
  expect accepts(each("mul_add_one_le_abs_neg", "mul_add_le", "mul_le_abs", "le"), text)
  expect not accepts(each("add_mul_le", "mul_one_le", "le_neg", "mul_add", "le_le", ""), text)
}

test "only the conclusion's own relation can be implied" {
  expect accepts(each("add_zero", "add_zero_eq", "add"), "(a) : a + 0 = a")
  expect not accepts("add_zero", "(a) : a = a + 0")
  expect accepts("mul_eq_zero", "(a b) : a * b = 0 <-> a = 0")
  expect not accepts("mul", "(a b) : a * b = 0 <-> a = 0")
}

test "assumptions follow `of`, in their order, and any may be left out" {
  text = "(a b c) : a <= b -> b < c -> a < c"
  expect accepts(each("lt_of_le_of_lt", "lt_of_lt", "lt_of_le"), text)
  expect not accepts(each("lt_of_lt_of_le", "lt_of_le_of_le", "lt_of", "of_le"), text)
  expect accepts("of_not_not", "(p) : ~~p -> p")
}

test "a mismatch says how far the name agrees, and what could come next" {
  statement = parsed("(a) : a * 1 = a")
  mismatch =
    find_mismatch(words_of("mul_zero"), grammar.derive(statement, mathlib())) else panic("fits")
  expect mismatch.agreed == 1
  expect mismatch.expected.map(each => "{each.word}: {printing.term_text(each.term, ["a"])}")
    == ["one: 1", "eq: a * 1 = a"]
}

test "the operands that a name reads backwards are found" {
  statement = parsed("(a) : (a + 0) * a = a")
  names = grammar.derive(statement, mathlib())
  expect find_swaps(words_of("zero_add_mul"), names) == [parsed("(a) : a + 0").conclusion]
  expect find_swaps(words_of("mul_zero_add"), names)?.size == 2
  expect find_swaps(words_of("one_add_mul"), names) is none
}

// The rest of this file checks the order of a name's words against the text itself, and not against
// a tree. There is a space between any two tokens, and each symbol's word is its name.

// The fancy spelling tells a negation from a subtraction.
fn token_of(operator: Operator) -> Str {
  if operator.fixity is :prefix { operator.fancy } else { operator.plain }
}

fn random_text(edit rng: random.Rng, depth: Int) -> Text {
  if depth == 0 { return pick(edit rng, ["a", "0", "1"]) }
  (first, second) = (random_text(edit rng, depth - 1), random_text(edit rng, rng.below(depth)))
  (operator, binder) = (pick(edit rng, Operator.all), pick(edit rng, Binder.all))
  match rng.below(6) {
    0 => "max ( {first} , {second} )"
    1 => "{first} ( {second} )"
    2 => "{second} ( {first} , 1 )"
    3 => "( {binder.plain} a {binder.separator} {first} )"
    _ if operator.fixity is :prefix => "( {token_of(operator)} {first} )"
    else => "( {first} {token_of(operator)} {second} )"
  }
}

// A parenthesis is a call if it comes straight after an operand.
fn written_words(text: Str) -> List<Text> {
  var words = List<Text>(), previous = ""
  for token in text.words() {
    if Operator.all.first_where(operator => token_of(operator) == token) is some(operator) {
      words += words_of(operator.name)
    } else if token == "(" and previous is "a" | "0" | "1" | ")" {
      words.push("call")
    } else if token is "0" | "1" | "max" | "forall" | "exists" | "fun" {
      words.push(token)
    }

    previous = token
  }

  words
}

fn is_in_order(words: [Text], written: [Text]) -> Bool {
  var found = 0
  for word in written {
    if words.get(found) == word { found += 1 }
  }

  found == words.size
}

test "with no patterns or laws, a name has its words in the order that they're written" (
  seed: u32,
) {
  var rng = random.new(seed), entries = "symbol () call\nimplied =\n"
  for word in ["0", "1", "max", "forall", "exists", "fun"] { entries.add("symbol {word} {word}\n") }
  for operator in Operator.all {
    entries.add("symbol {terms.Symbol.operator(operator).spelling()} {operator.name}\n")
  }

  vocabulary = vocabulary_of(entries)
  for depth in 1..=4 {
    text = "{random_text(edit rng, depth)} = {random_text(edit rng, 1)}"
    (statement, written) = (parsed("(a) : {text}"), written_words(text))
    acceptable = grammar.derive(statement, vocabulary)
    expect (text, fits(written, acceptable)) == (text, true)
    for words in spelling.ranked_names(acceptable, false) { expect is_in_order(words, written) }
    for _ in 0..10 {
      var words = written.filter(_ => rng.chance(0.9))
      if words.is_empty() { continue }
      words.swap(rng.below(words.size), rng.below(words.size))
      if fits(words, acceptable) { expect (text, is_in_order(words, written)) == (text, true) }
    }
  }
}
