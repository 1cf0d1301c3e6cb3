// Reads a statement, such as `(a b : Nat) : a <= b -> a < b + 1`.
import scan
import unicode
import ./terms { Binder, Operator, Statement, Symbol, Term }

// Every pass over a term recurses, so a term has to be shallow enough for the stack.
pub const max_height = 2_000

// Each variable of a group gets a copy of its type, so groups inside types multiply. This bounds
// the parts that one group adds. It doesn't count bytes, which a renaming would change.
const max_copied_parts = 10_000

// A statement, and the name that each of its variables was given.
pub data Written { statement: Statement, variable_names: List<Text> }

pub spec fn Written.is_well_formed(self) -> Bool {
  @statement.has_own_numbers()
    and @statement.is_closed()
    and @variable_names.size == @statement.variable_count
}

// A statement as its text has it, with what's declared before the colon apart from what follows.
pub type Parsed { declarations: List<Term>, pub readonly body: Term, variable_names: List<Text> }
  claim terms.declare_once(@declarations + [@body], 0, @variable_names.size)
  claim terms.are_scoped(@declarations + [@body], [])

type Parser {
  input: scan.Scanner,
  variable_names: List<Text> = [],
  scope: List<Size> = [],  // The variables that are visible here, with the innermost last.
}
  claim every number in @scope { number < @variable_names.size }

// The terms declare just the variables that the parser has added since it was `before`.
spec fn Parser.has_declared(self, before: Parser, read: [Term]) -> Bool {
  terms.declare_once(read, before.variable_names.size, @variable_names.size)
}

// The terms are expressions, which use only what's in scope, and leave the scope as it was.
spec fn Parser.has_read(self, before: Parser, read: [Term]) -> Bool {
  @has_declared(before, read) and @scope == before.scope and every term in read {
    every number: Size {
      if term.is_free(number) { @scope.has(number) }
    }
  }
}

// The terms are declarations, whose variables have been added to the scope.
spec fn Parser.has_opened(self, before: Parser, read: [Term]) -> Bool {
  @has_declared(before, read)
    and terms.are_scoped(read, before.scope)
    and before.scope.is_prefix_of(@scope)
    and every number: Size {
      @scope.has(number)
        == (before.scope.has(number) or any term in read { term.introduces(number) })
    }
}

pub fn read_statement(input: scan.Scanner) -> Written fails scan.ParseError {
  claim if succeeds { result.is_well_formed() }

  parse(input).into_written()
}

// Reads the declarations, the colon and the statement, to the end of the input.
pub fn parse(input: scan.Scanner) -> Parsed fails scan.ParseError {
  var parser = Parser { input }
  declarations = parser.declaration_groups() catch TooDeep { fail too_deep(input) }
  parser.input.expect_token(":")
  body = parser.expression(0) catch TooDeep { fail too_deep(input) }
  if parser.input.skip_to_token() is not none {
    fail parser.input.error("expected an operator or the end of the statement")
  }

  // A chain such as a + b + c makes a tall term without any recursion in the parser.
  if not (is_within(body, max_height) and declarations.all(term => is_within(term, max_height))) {
    fail too_deep(input)
  }

  Parsed { declarations, body, variable_names: parser.variable_names }
}

pub fn Parsed.into_written(take self) -> Written {
  claim result.is_well_formed()

  statement = split_premises(@variable_names.size, @declarations, @body)
  Written { statement, variable_names: @variable_names }
}

// The inverse of `Symbol.spelling`, which takes the fancy spellings too.
pub fn read_symbol(text: Str) -> Symbol? {
  for symbol in [Symbol.operator(:negative), Symbol.call] {
    if text == symbol.spelling() { return symbol }
  }

  if Operator.all.first_where(each => text == each.plain or text == each.fancy) is some(operator) {
    return :operator(operator)
  }

  if Binder.all.first_where(each => text == each.plain or text == each.fancy) is some(binder) {
    return :binder(binder)
  }

  chars = text.char_list()
  first = try chars.first()
  if chars.all(c => c.is_digit()) { return numeral(text) }
  if starts_identifier(first) and chars.all(continues_identifier) { :constant(text) } else { none }
}

fn too_deep(input: scan.Scanner) -> scan.ParseError {
  input.error("the statement is nested more than {max_height} levels deep")
}

fn is_within(term: Term, height: Int) -> Bool {
  :apply(_, operands) = term else return height > 0
  height > 0 and operands.all(operand => is_within(operand, height - 1))
}

fn check_sharing(type_term: Term, count: Size, start: scan.Scanner)
    fails scan.ParseError | TooDeep {
  if count <= 1 { return }
  if not is_within(type_term, max_height) { fail TooDeep {} }  // Counting its parts recurses.
  if count_parts(type_term) > max_copied_parts / (count - 1) {
    fail start.error("this type is too large for {count} variables to share")
  }
}

fn count_parts(term: Term) -> Int {
  :apply(_, operands) = term else return 1
  1 + operands.sum(operand => count_parts(operand))
}

// Moves each leading `forall` and each assumption from the body to the premises.
fn split_premises(variable_count: Size, take premises: List<Term>, body: Term) -> Statement {
  proved require terms.declare_once(premises + [body], 0, variable_count)
  proved require terms.are_scoped(premises + [body], [])
  claim result.has_own_numbers() and result.is_closed() and result.variable_count == variable_count

  if body is :apply(:operator(:implies) | :binder(:universal), [premise, rest]) {
    premises.push(premise)
    return split_premises(variable_count, premises, rest)
  }

  Statement { variable_count, premises, conclusion: body }
}

// Reads operands for as long as the operators between them have at least this power.
// allow(deep-input): a native stack holds this many levels, and long statements need them.
fn Parser.expression(edit self, least_power: Int) -> Term fails scan.ParseError | TooDeep {
  max_depth max_height
  claim if succeeds { @has_read(old self, [result]) }

  var left = @operand(), previous: Operator? = none
  while @next_infix() is some((operator, spelling)) and operator.power >= least_power {
    invariant @has_read(old self, [left])

    if previous is some(before) and before.power < operator.left_power() {
      fail @input.error("`{spelling}` can't follow `{before.plain}` without parentheses")
    }

    @input.expect_token(spelling)
    right = @expression(operator.right_power())
    left = :apply(:operator(operator), [left, right])
    previous = operator
  }

  left
}

// Returns the infix operator that comes next, and how it is spelled, without consuming it.
fn Parser.next_infix(edit self) -> (Operator, Text)? {
  _ = try @input.skip_to_token()
  if @input.rest.starts_with(Binder.function.separator) { return none }
  var longest: (Operator, Text)? = none
  for operator in Operator.all {
    if operator.fixity is :prefix { continue }
    for spelling in [operator.plain, operator.fancy] {
      if not @input.rest.starts_with(spelling) { continue }
      if longest is some((_, other)) and other.size >= spelling.size { continue }
      longest = (operator, spelling)
    }
  }

  longest
}

fn Parser.operand(edit self) -> Term fails scan.ParseError | TooDeep {
  claim if succeeds { @has_read(old self, [result]) }

  for operator in Operator.all {
    if operator.fixity is not :prefix { continue }
    if @input.eat_token(operator.plain) or @input.eat_token(operator.fancy) {
      return :apply(:operator(operator), [@expression(operator.right_power())])
    }
  }

  var term = @atom()
  while @input.eat_token("(") {
    invariant @has_read(old self, [term])

    arguments = @arguments()
    term = if term is :apply(:constant(name), []) {
      :apply(:constant(name), arguments)
    } else {
      :apply(:call, [term] + arguments)
    }
  }

  term
}

fn Parser.atom(edit self) -> Term fails scan.ParseError | TooDeep {
  claim if succeeds { @has_read(old self, [result]) }

  if @input.eat_token("(") {
    inner = @expression(0)
    @input.expect_token(")")
    return inner
  }

  digits = @input.eat_chars_while(c => c.is_digit())
  if not digits.is_empty() { return :apply(numeral(digits), []) }

  word = @word()
  for binder in Binder.all {
    if word == binder.plain or word.is_empty() and @input.eat_token(binder.fancy) {
      return @bound_term(binder)
    }
  }

  if word.is_empty() { fail @input.error("expected an expression") }
  match meaning_of(word, @scope, @variable_names) {
    :term(term) => term
    :field_of(number) => {
      name = @variable_names[number]
      message = "`{word}` begins with the variable `{name}`, so write a call, as in `f({name})`"
      fail @input.error_at(@input.offset() - word.size, message)
    }
  }
}

// A field, such as `a.pred`, can't be read as a constant, since renaming `a` wouldn't change it.
type Meaning = term(Term) | field_of(Size)

// The word is this name, or begins with it and a dot, so a reader takes it to be about that
// variable.
spec fn refers_to(word: Str, name: Str) -> Bool { word == name or word.starts_with("{name}.") }

// A word means the innermost variable that has it as its name. Failing that, it's a field if it
// refers to a variable, or else a constant.
fn meaning_of(word: Str, scope: [Size], names: [Text]) -> Meaning {
  proved require every number in scope { number < names.size }
  claim match result {
    :term(:variable(number)) => any at in 0..scope.size {
      scope[at] == number
        and names[number] == word
        and every later in at + 1..scope.size { names[scope[later]] != word }
    }
    :term(:apply(symbol, operands)) => symbol is :constant(name)
      and name == word
      and operands.is_empty()
      and every number in scope { not refers_to(word, names[number]) }
    :field_of(number) => scope.has(number)
      and refers_to(word, names[number])
      and every other in scope { names[other] != word }
  }

  if scope.last_where(number => names[number] == word) is some(number) {
    return :term(:variable(number))
  }

  if word.has('.') and scope.last_where(number => is_field(word, names[number])) is some(number) {
    return :field_of(number)
  }

  :term(:apply(:constant(word), []))
}

fn is_field(word: Str, name: Str) -> Bool { word.get(name.size) == '.' and word.starts_with(name) }

// A word keeps its meaning when the variables in scope are renamed one to one. If it's a variable's
// name, it's renamed with that variable. If it's a constant, no variable may be renamed to it, or
// to a part of it that ends before a dot.
pub proof fn renaming_keeps_meaning(
  scope: [Size],
  word: Str,
  names: [Text],
  new_word: Str,
  new_names: [Text],
) {
  require every number in scope { number < names.size and number < new_names.size }
  require every number in scope { (names[number] == word) == (new_names[number] == new_word) }
  require (any number in scope { names[number] == word })
    or new_word == word and every number in scope {
      refers_to(word, names[number]) == refers_to(word, new_names[number])
    }

  claim meaning_of(word, scope, names) == meaning_of(new_word, scope, new_names)
}

// Reads what follows the opening parenthesis of a call.
fn Parser.arguments(edit self) -> List<Term> fails scan.ParseError | TooDeep {
  claim if succeeds { @has_read(old self, result) }

  var arguments: List<Term> = [@expression(0)]
  while @input.eat_token(",") {
    invariant @has_read(old self, arguments)

    arguments.push(@expression(0))
  }

  @input.expect_token(")")
  arguments
}

// Reads what follows a quantifier. `forall x y, p` is read as `forall x, forall y, p`.
fn Parser.bound_term(edit self, binder: Binder) -> Term fails scan.ParseError | TooDeep {
  claim if succeeds { @has_read(old self, [result]) }

  outer_size = @scope.size
  var declarations = @declaration_groups()
  if declarations.is_empty() { declarations = @declarations() }
  @input.expect_token(binder.separator)
  var term = @expression(0)
  @scope.truncate(outer_size)
  while declarations.pop() is some(declaration) {
    invariant @has_declared(old self, declarations + [term])
    invariant terms.are_scoped(declarations + [term], @scope)

    term = :apply(:binder(binder), [declaration, term])
  }

  term
}

// Reads any number of groups, as in `(a b : Nat) (f)`.
fn Parser.declaration_groups(edit self) -> List<Term> fails scan.ParseError | TooDeep {
  claim if succeeds { @has_opened(old self, result) }

  var declarations = List<Term>()
  while @input.eat_token("(") {
    invariant @has_opened(old self, declarations)

    declarations += @declarations()
    @input.expect_token(")")
  }

  declarations
}

// Reads `a b` or `a b : Nat`, and brings the variables into scope.
fn Parser.declarations(edit self) -> List<Term> fails scan.ParseError | TooDeep {
  claim if succeeds { @has_opened(old self, result) }

  names = @new_names()
  has_type = @input.eat_token(":")
  type_start = @input
  var declarations = List<Term>(), numbers = List<Size>()
  for name in names {
    numbers.push(@variable_names.size)
    var operands: List<Term> = [:variable(@variable_names.size)]
    @variable_names.push(name)

    // The type is read again for each name, so that its quantifiers get variables of their own.
    if has_type {
      @input = type_start
      type_term = @expression(0)
      check_sharing(type_term, names.size, type_start)
      operands.push(type_term)
    }

    declarations.push(:apply(:declaration, operands))
  }

  @scope += numbers
  declarations
}

fn Parser.new_names(edit self) -> List<Text> fails scan.ParseError {
  var names = List<Text>()
  loop {
    name = @word()
    if name.is_empty() { break }
    if Binder.all.any(binder => binder.plain == name) {
      fail @input.error_at(@input.offset() - name.size, "`{name}` can't be a variable's name")
    }

    names.push(name)
  }

  if names.is_empty() { fail @input.error("expected a variable's name") }
  names
}

// Consumes the identifier that comes next. Returns "" if there is none.
fn Parser.word(edit self) -> Text {
  _ = @input.skip_to_token()
  if not (@input.peek() is some(first) and starts_identifier(first)) { return "" }
  @input.eat_chars_while(continues_identifier)
}

// λ is a letter, but it's reserved for functions.
fn starts_identifier(c: Char) -> Bool { c == '_' or c != 'λ' and unicode.is_letter(c) }

pub fn continues_identifier(c: Char) -> Bool {
  starts_identifier(c) or c is '0'..='9' | '₀'..='₉' | '\'' | '.'
}

// Leading zeros make no difference.
fn numeral(digits: Str) -> Symbol {
  :numeral(digits[min(digits.skip(0, "0"), digits.size - 1)..])
}
