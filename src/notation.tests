import random
import ./drawing/statements
import ./drawing/writing
import ./helpers { pick }
import ./models/facts
import ./printing

fn parsed(text: Str) -> Statement { read_statement(scan.new(text)).statement }

fn reprinted(text: Str) -> Text {
  written = read_statement(scan.new(text))
  printing.statement_text(written.statement, written.variable_names)
}

fn refusal(text: Str) -> Text {
  _ = parsed(text) catch e { return "{e.column}: {e.message}" }
  "accepted"
}

test "operators bind and group as in Lean" {
  expect parsed(": a + b * c ^ d ^ e = f") == parsed(": (a + (b * (c ^ (d ^ e)))) = f")
  expect parsed(": a - b - c") == parsed(": (a - b) - c")
  expect parsed(": a - b - c") != parsed(": a - (b - c)")
  expect parsed(": -a * -b ^ 2") == parsed(": (-a) * (-(b ^ 2))")
  expect parsed(`: ~a = b /\ c \/ d -> e <-> f`)
    == parsed(`: ((((~(a = b)) /\ c) \/ d) -> e) <-> f`)
  expect parsed(": a<-b++c") == parsed(": a < ((-b) ++ c)")
}

test "an operator, a quantifier or a number may be spelled in more than one way" {
  expect reprinted("(α x₁) : ¬α ≤ x₁ ∧ α ≠ 007 → ∃ y, g(λ z => z, y) ∣ 00")
    == `~α <= x₁ /\ α != 7 -> (exists y, g(fun z => z, y) | 0)`
}

test "leading quantifiers and assumptions become premises" {
  statement = parsed("(a : Nat) : p(a) -> (forall b, q(b) -> r(a, b))")
  expect statement.variable_count == 2 and statement.premises.size == 4
  expect statement.assumptions()
    == [:apply(:constant("p"), [:variable(0)]), :apply(:constant("q"), [:variable(1)])]
  expect statement.conclusion == :apply(:constant("r"), [:variable(0), :variable(1)])
  expect parsed(": forall a b : Nat, a = b") == parsed("(x : Nat) (y : Nat) : x = y")
  expect parsed(": (p -> q) -> r").assumptions().size == 1
}

test "a name means its innermost declaration, or else a constant" {
  expect parsed("(x) : (exists x, p(x)) -> p(x)") == parsed("(a) : (exists b, p(b)) -> p(a)")
  expect parsed(": (exists x, p(x)) -> x").conclusion == :apply(:constant("x"), [])
  expect parsed("(abs x) : abs(x)").conclusion == :apply(:call, [:variable(0), :variable(1)])
  expect parsed("(T) (T a : T) : a") == parsed("(U) (b : U) (c : U) : c")
}

test "parentheses around a function's name make no difference" {
  expect parsed("(x) : (abs)(x)") == parsed("(x) : abs(x)")
  expect parsed("(f x) : (f)(x)") == parsed("(f x) : f(x)")
  expect parsed("(x) : max(x)(x)").conclusion is :apply(:call, [:apply(:constant("max"), [_]), _])
}

test "a mistake is reported where it is" {
  expect refusal("(a) : a +") == "10: expected an expression"
  expect refusal("(a) : a a") == "9: expected an operator or the end of the statement"
  expect refusal("(a) : a < a ≤ a") == "13: `≤` can't follow `<` without parentheses"
  expect refusal("() : 1") == "2: expected a variable's name"
  expect refusal("(a fun) : a") == "4: `fun` can't be a variable's name"
  expect refusal("(a) a = a").starts_with("5: expected")
  expect refusal(": f(1, 2").starts_with("9: expected")
}

test "a statement that's too deep for the stack is refused, however it is nested" {
  text = each(
    ": {"(".repeat(50_000)}",
    ": {"-".repeat(50_000)}1",
    ": 1{" + 1".repeat(200_000)}",
    "(f) : f{"(1)".repeat(50_000)}",
    "(a : 1{" + 1".repeat(5_000)}) : a",
    "(a b : 1{" + 1".repeat(200_000)}) : a",
  )
  expect refusal(text) == "1: the statement is nested more than 2000 levels deep"
}

test "a statement at the limit is read" {
  expect refusal(": 1{" + 1".repeat(max_height - 1)}") == "accepted"
  expect refusal(": {"-".repeat(max_height - 1)}1") == "accepted"
}

test "a short statement can't double in size at each level of its types" {
  text = ": {"exists (a b : ".repeat(17)}1{"), 1".repeat(17)}"
  expect refusal(text).ends_with("this type is too large for 2 variables to share")
}

fn part_count(term: Term) -> Int {
  :apply(_, operands) = term else return 1
  1 + operands.sum(operand => part_count(operand))
}

test "nested groups are read until one's copies of its type pass 10,000 parts" (seed: u32) {
  var rng = random.new(seed), type_text = "1"
  loop {
    count = 1 + rng.below(6)
    copied = (count - 1) * part_count(parsed(": {type_text}").conclusion)
    group = "{"{"x".repeat(1 + rng.below(9))} ".repeat(count)}: {type_text}"
    type_text = pick(edit rng, ["exists ({group}), 1", "g(fun {group} => 1)"])
    expect (refusal(": {type_text}") == "accepted") == (copied <= 10_000)
    if copied > 10_000 { break }
  }
}

test "thousands of variables can share an ordinary type" {
  names = List.filled_by(2_000, number => "v{number}").join(" ")
  expect refusal("(n) ({names} : Fin(n) -> Nat) : 1") == "accepted"
}

// Builds a term on a stack, as a calculator does.
type Step = push_variable | push_numeral | operate(Operator) | call_constant | call_top

test "a printed term reads back the same" (steps: List<Step>) {
  var stack: List<Term> = [:variable(0)]
  for step in steps {
    (symbol, arity): (Symbol, Int) = match step {
      :push_variable => {
        stack.push(:variable(0))
        continue
      }
      :push_numeral => (:numeral("1"), 0)
      :operate(operator) => (:operator(operator), if operator.fixity is :prefix { 1 } else { 2 })
      :call_constant => (:constant("g"), 1)
      :call_top => (:call, 2)
    }

    if stack.size < arity { continue }
    operands = stack.split_off(stack.size - arity)
    stack.push(:apply(symbol, operands))
  }

  term = Term.apply(:constant("all"), stack)
  expect parsed("(a) : {printing.term_text(term, ["a"])}").conclusion == term
}

test "a statement is shown so that it reads back the same" (seed: u32) {
  var rng = random.new(seed)
  for _ in 0..10 {
    fact = statements.random_fact(edit rng)
    Written { statement, variable_names } =
      read_statement(scan.new(writing.written(edit rng, fact)))
    names = printing.unambiguous_names(statement, variable_names)
    own = statement.premises.filter(term => term.is_declaration()).map(term => {
      names[declared_numbers(term).min() else panic("it's a declaration")]
    })

    text = "({own.join(" ")}) : {printing.statement_text(statement, names)}"
    expect facts.fact_of(parsed(text.replace("#", "_"))).trees() == fact.trees()
  }
}

fn shown(text: Str) -> Text {
  Written { statement, variable_names } = read_statement(scan.new(text))
  printing.statement_text(statement, printing.unambiguous_names(statement, variable_names))
}

test "a quantifier's variable isn't shown hiding a name in the type that it shares" {
  expect shown("(T) : exists (T a : T), a") == "exists T#2 : T, exists a : T, a"
  expect shown(": exists N n : N, n") == "exists N#2 : N, exists n : N, n"
  expect shown("(T) : exists (a T : T), a") == "exists a : T, exists T : T, a"
}

// Uses a few words as variables and as constants, with no care for which hides which.
fn careless_text(edit rng: random.Rng, depth: Int) -> Text {
  var words: List<Text> = ["a", "b", "c"]
  rng.shuffle(edit words)
  if depth == 0 { return words[0] }
  first = careless_text(edit rng, rng.below(depth))
  second = careless_text(edit rng, depth - 1)
  match rng.below(5) {
    0 => "({first} + {second})"
    1 => "{words[0]}({second})"
    2 => "(fun {words[0]} {words[1]} => {second})"
    3 => "(exists ({words[0]}) ({words[1]} : {first}), {second})"
    else => "(exists {words[0]} {words[1]} : {first}, {second})"
  }
}

test "a statement reads back the same, however its names hide one another" (seed: u32) {
  var rng = random.new(seed)
  for depth in 1..=4 {
    text = "(a) : {careless_text(edit rng, depth)}"
    expect (text, parsed("(a) : {shown(text).replace("#", "_")}")) == (text, parsed(text))
  }
}

const dotted_names: List<Text> = ["a", "ab", "a.b", "α", "Nat"]

// Returns an expression that has the word in it once, and adds the names that are in scope there.
fn around(edit rng: random.Rng, word: Str, depth: Int, edit visible: List<Text>) -> Text {
  if depth == 0 { return pick(edit rng, ["{word}", "{word}(1)"]) }
  (x, y) = (pick(edit rng, dotted_names), pick(edit rng, dotted_names))
  inner = around(edit rng, word, depth - 1, edit visible)
  (text, declared): (Text, List<Text>) = match rng.below(5) {
    0 => ("g(1, -{inner})", [])
    1 => ("((exists {x}, 1) + {inner})", [])
    2 => ("(exists {x} {y} : {inner}, 1)", [])
    3 => ("(forall ({x}) ({y} : {inner}), 1)", [x])
    else => ("(fun {x} {y} => {inner})", [x, y])
  }

  visible += declared
  text
}

test "a word is refused just if it's no variable, but is one up to a dot" (seed: u32) {
  var rng = random.new(seed)
  for _ in 0..20 {
    (own, start) = (pick(edit rng, dotted_names), pick(edit rng, dotted_names))
    word = start + pick(edit rng, ["", ".", ".b", ".1", ".b.pred", "'.b"])
    var visible: List<Text> = [own]
    inner = around(edit rng, word, rng.below(4), edit visible)
    text = pick(edit rng, ["({own}) : {inner}", "({own}) (Nat : {inner}) : 1"])
    parts = word.split('.').list()
    starts = List.filled_by(parts.size, last => parts[..last + 1].join("."))
    if not visible.has(word) and starts.any(name => visible.has(name)) {
      expect (text, refusal(text).contains("`{word}` begins with the variable")) == (text, true)
    } else {
      expect (text, refusal(text)) == (text, "accepted")
    }
  }
}

fn declared_numbers(term: Term) -> List<Size> {
  :apply(symbol, operands) = term else return []
  inside = operands.flat_map(operand => declared_numbers(operand))
  if symbol is :declaration and operands[0] is :variable(number) {
    inside + [number]
  } else {
    inside
  }
}

test "a statement is read as it was meant, whatever its variables are called" (seed: u32) {
  var rng = random.new(seed)
  for _ in 0..10 {
    fact = statements.random_fact(edit rng)
    statement = parsed(writing.written(edit rng, fact))
    expect facts.fact_of(statement) == fact

    // Each declaration has a number of its own.
    numbers = (statement.premises + [statement.conclusion]).flat_map(term => declared_numbers(term))
    expect numbers.sorted() == List.filled_by(statement.variable_count, number => number)
  }
}
