fn mistakes_in(text: Str) -> List<Text> {
  var vocabulary = Vocabulary {}
  read_vocabulary("v", text, edit vocabulary).map(mistake => mistake.text())
}

test "a symbol may have several phrases, in either spelling" {
  var vocabulary = Vocabulary {}
  text = "symbol != ne\nsymbol ≠ not_eq ne\nsymbol - sub\nsymbol unary- neg\nimplied = ↔"
  expect read_vocabulary("v", text, edit vocabulary).is_empty()
  expect vocabulary.phrases[:operator(:unequal)] == [["ne"], ["not", "eq"]]
  expect vocabulary.phrases[:operator(:minus)] == [["sub"]]
  expect vocabulary.phrases[:operator(:negative)] == [["neg"]]
  expect vocabulary.implied.keys() == [:operator(:equal), :operator(:iff)]
}

test "every symbol can be written in a vocabulary" {
  symbol = each(
    Symbol.operator(each(terms.Operator.all)),
    Symbol.binder(each(terms.Binder.all)),
    Symbol.constant("Nat.succ"),
    Symbol.numeral("10"),
    Symbol.call,
  )
  expect notation.read_symbol(symbol.spelling()) == symbol
}

test "a mistake in a symbol's entry is reported" {
  expect mistakes_in("symbol\nsymbol +\nsymbol ?? a\nsymbol + a'\nsymbol + a__b\nimplied") == [
    "v:1:7: expected a symbol",
    "v:2:9: expected a word",
    "v:3:8: expected a symbol",
    "v:4:10: expected a word",
    "v:5:10: expected a word",
    "v:6:8: expected a symbol",
  ]
  expect mistakes_in("+ add")[0].starts_with("v:1:1: expected `symbol`")
}

test "a quantifier can't be implied" {
  expect mistakes_in("implied = Coprime exists") == ["v:1:19: `exists` has no left side"]
}

test "a symbol can be implied exactly if it can be written with two sides" {
  symbol = each(
    Symbol.operator(each(terms.Operator.all)),
    Symbol.binder(each(terms.Binder.all)),
    Symbol.constant("Coprime"),
    Symbol.numeral("10"),
    Symbol.call,
  )
  spelling = symbol.spelling()
  has_sides = [": a {spelling} b", ": {spelling}(a, b)"].any(text => {
    written = notation.read_statement(scan.new(text)) catch _ { return false }
    written.statement.conclusion is not :apply(:call, _)
  })

  expect (spelling, mistakes_in("implied {spelling}").is_empty()) == (spelling, has_sides)
}

test "predicates may be listed in several entries, which give no words" {
  var vocabulary = Vocabulary {}
  text = "predicate Prime Nat.Even\n  False\npredicate Odd Prime"
  expect read_vocabulary("v", text, edit vocabulary).is_empty()
  expect vocabulary.predicates.keys() == ["Prime", "Nat.Even", "False", "Odd"]
  expect vocabulary.phrases.is_empty()
}

test "only a named constant can be a predicate" {
  field = each(
    Symbol.operator(each(terms.Operator.all)).spelling(),
    Symbol.binder(each(terms.Binder.all)).spelling(),
    each("≤", "λ", "10", "()", "Even(n)", "Even,"),
  )
  expect mistakes_in("predicate Prime {field} Odd") == ["v:1:17: expected a named constant"]
}

test "a list of predicates can't be empty" {
  expect mistakes_in("predicate # none") == ["v:1:10: expected a named constant"]
}

// Each of these can be read, with or without a line from `Continuation` below it.
table Opening | code: Str {
  symbol      | "symbol max law"
  implied     | "implied Coprime symbol"
  predicate   | "predicate Prime"
}

table Continuation | code: Str {
  longer_word      | "symbolic"
  later_word       | "sup pattern"
  comment          | "# law"
}

type Line = opening(Opening) | continuation(Continuation) | indented(Keyword, After)
type Keyword = symbol | implied | predicate | pattern | law

table After | code: Str {
  nothing   | ""
  words     | " min min"
  tab       | "\tmin"
  comment   | "# why"
}

table Indent | code: Str {
  space      | " "
  tab        | "\t"
  wide       | "    "
}

test "just the indented lines that begin with a keyword are refused" (lines: List<(Line, Indent)>) {
  var text = "symbol + add", expected = List<Text>()
  for at, (line, indent) in lines {
    text.add(match line {
      :opening(opening) => "\n{opening.code}"
      :continuation(continuation) => "\n{indent.code}{continuation.code}"
      :indented(keyword, after) => "\n{indent.code}{keyword.name}{after.code}"
    })

    if line is :indented(keyword, _) {
      place = "v:{at + 2}:{indent.code.size + 1}"
      expected.push("{place}: `{keyword.name}` begins an entry, so it can't be indented")
    }
  }

  expect mistakes_in(text) == expected
}

test "the entry above an indented one is read without it" {
  expect mistakes_in("symbol ?? a\n  pattern x (a) :\n    0 < a")
    == ["v:1:8: expected a symbol", "v:2:3: `pattern` begins an entry, so it can't be indented"]
}

test "an indented keyword is fine if it continues nothing, or has no space after it" {
  text = each("# Sums\n\n  symbol + add", "law x (law a) :\n  law(a) = a", "predicate\n  law.Valid")
  expect mistakes_in(text).is_empty()
}

test "a mistake in a pattern or a law is reported" {
  lines = [
    `pattern {b}_pos (a b) : 0 < a`,
    `pattern {a} (a) : 0 < a`,
    `pattern {a}_x (a) : a`,
    `pattern x (a) : 0 < a -> 0 <= a`,
    `law x (a : Nat) : 0 <= a`,
    `law x (a) : exists b, a < b`,
    `law x (a) (h : 0 < a) : 0 <= a`,
  ]
  expect mistakes_in(lines.join("\n")) == [
    "v:1:9: expected words, and the statement's variables in braces",
    "v:2:9: expected a word",
    "v:3:1: this pattern matches anything",
    "v:4:1: only a law can have assumptions",
    "v:5:1: a pattern or a law can't have types or inner quantifiers",
    "v:6:1: a pattern or a law can't have types or inner quantifiers",
    "v:7:1: a pattern or a law can't have types or inner quantifiers",
  ]
}

test "a pattern with several mistakes is refused for its quantifier, then its name, then its shape" {
  lines = [
    `pattern {b} (a) : 0 < a -> forall x : Nat, a`,
    `pattern {b} (a) : 0 < a -> forall x, a`,
    `pattern {b} (a) : 0 < a -> a`,
    `pattern x (a) : 0 < a -> a`,
  ]
  expect mistakes_in(lines.join("\n")) == [
    "v:1:1: a pattern or a law can't have types or inner quantifiers",
    "v:2:1: a pattern or a law can't have types or inner quantifiers, "
      + "and only a law can begin with `forall`",
    "v:3:9: expected words, and the statement's variables in braces",
    "v:4:1: only a law can have assumptions",
  ]
}

// Each of these goes around an expression, in place of its `?`. A lemma declares its own variables
// where `is_own` is true of all the layers down to and including the quantifier.
table Layer   | code: Str        | is_own: Bool | is_quantifier: Bool {
  parentheses | "(?)"            | true         | false
  concluded   | "0 < a -> ?"     | true         | false
  assumed     | "(?) -> 0 < a"   | false        | false
  negated     | "~(?)"           | false        | false
  argument    | "g(a, ?)"        | false        | false
  called      | "(?)(a)"         | false        | false
  universal   | "forall x, ?"    | true         | true
  grouped     | "∀ (x y) (z), ?" | true         | true
  existential | "exists x, ?"    | false        | true
  function    | "fun x => ?"     | false        | true
}

test "a pattern has no quantifier, and a law only one that declares its own variables" {
  layers = [each(Layer.all), each(Layer.all), each(Layer.all)]
  var statement = ": ?"
  for layer in layers { statement = statement.replace("?", layer.code) }
  statement = each("(a) ", "") + statement.replace("?", "a < 1")
  last = layers.find_last_where(layer => layer.is_quantifier)
  is_law = last is not some(at) or layers[..at + 1].all(layer => layer.is_own)
  expect (statement, mistakes_in("law x {statement}").is_empty()) == (statement, is_law)

  outermost = layers.first_where(layer => layer is not :parentheses)
  is_pattern = last is none and outermost is not some(:concluded | :assumed)
  expect (statement, mistakes_in("pattern x {statement}").is_empty()) == (statement, is_pattern)
}
