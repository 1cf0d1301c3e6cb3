// Reads the group's naming vocabulary.
import scan
import ./entries { Mistake }
import ./notation { Written }
import ./terms { Statement, Symbol, Term }

// The words that stand for one symbol, as `not_mem` has two.
pub type Phrase = List<Text>

// A slot stands for the description of whatever one of a pattern's variables matched.
pub type Part = word(Text) | slot(Size)

// A shape that has a name of its own, as `{op}_comm` is the name of `op(a, b) = op(b, a)`.
pub data Pattern {
  name: List<Part>,
  variable_count: Size,
  assumptions: List<Term>,
  conclusion: Term,
}

pub data Vocabulary {
  phrases: Map<Symbol, List<Phrase>> = Map(),  // The preferred one comes first.
  implied: Set<Symbol> = Set(),                // Relations that a name may leave unsaid.
  predicates: Set<Text> = Set(),               // Named constants that make propositions.
  patterns: List<Pattern> = [],                // These name any part of a statement.
  laws: List<Pattern> = [],                    // These name only a whole statement.
}

pub fn Vocabulary.phrases_for(self, symbol: Symbol) -> [Phrase] { @phrases.get(symbol) else [] }

// An entry begins with the name of its kind.
type EntryKind = symbol | implied | predicate | pattern | law

// Adds the file's entries to `vocabulary`, and returns a mistake for each that can't be read.
pub fn read_vocabulary(file: Str, text: Str, edit vocabulary: Vocabulary) -> List<Mistake> {
  // An entry that was indented by mistake would otherwise be read as words of the one above.
  keywords = EntryKind.all.map(kind => kind.name)
  var entry_count = 0
  entries.each_entry(file, text, (_, input) => {
    entry_count += 1
    if entry_count > 1 { refuse_indent(input) }  // The first has no entry above it.
    vocabulary.add_entry(input)
  }, keywords)
}

fn refuse_indent(input: scan.Scanner) {
  indent = input.text.size - input.text.trim_start().size
  if indent > 0 and input.text.words().first() is some(keyword) {
    fail input.error_at(indent, "`{keyword}` begins an entry, so it can't be indented")
  }
}

fn Vocabulary.add_entry(edit self, take input: scan.Scanner) {
  kind = EntryKind.from_name(entries.eat_name(edit input))
    else fail input.error_at(0, "expected `symbol`, `implied`, `predicate`, `pattern` or `law`")
  match kind {
    :symbol => @add_symbol(input)
    :implied => @add_implied(input)
    :predicate => @add_predicates(input)
    :pattern => @patterns.push(read_pattern(input))
    :law => @laws.push(read_law(input))
  }
}

fn Vocabulary.add_symbol(edit self, take input: scan.Scanner) {
  symbol = read_symbol(edit input)
  loop {
    field = next_field(edit input)
    phrase: Phrase = field.split('_').map(word => "{word}")
    if not phrase.all(word => is_word(word)) { fail error_in(input, field, "expected a word") }
    @phrases.get_or_insert(symbol, []).push_unique(phrase)
    if input.is_at_end() { break }
  }
}

fn Vocabulary.add_implied(edit self, take input: scan.Scanner) {
  loop {
    _ = input.skip_to_token()
    start = input.offset()
    symbol = read_symbol(edit input)
    if not symbol.has_sides() {
      fail input.error_at(start, "`{symbol.spelling()}` has no left side")
    }

    @implied.add(symbol)
    if input.is_at_end() { break }
  }
}

fn Vocabulary.add_predicates(edit self, take input: scan.Scanner) {
  loop {
    field = next_field(edit input)
    if notation.read_symbol(field) is not some(:constant(_)) {
      fail error_in(input, field, "expected a named constant")
    }

    @predicates.add(field)
    if input.is_at_end() { break }
  }
}

fn read_law(take input: scan.Scanner) -> Pattern {
  template = entries.eat_name(edit input)
  written = notation.read_statement(input)
  refuse_types_and_binders(written.statement, input)
  pattern_of(template, written, input)
}

// A pattern names a part of a statement, so it can't have all that a law can.
fn read_pattern(take input: scan.Scanner) -> Pattern {
  template = entries.eat_name(edit input)
  parsed = notation.parse(input)

  // This has to look at the text's own tree, since a leading `forall` becomes a mere declaration.
  has_quantifier = has_type_or_binder(parsed.body)
  written = parsed.into_written()
  refuse_types_and_binders(written.statement, input)
  if has_quantifier {
    fail input.error_at(0, "{no_types_or_binders}, and only a law can begin with `forall`")
  }

  pattern = pattern_of(template, written, input)
  if not pattern.assumptions.is_empty() {
    fail input.error_at(0, "only a law can have assumptions")
  }

  if pattern.conclusion is :variable(_) { fail input.error_at(0, "this pattern matches anything") }
  pattern
}

const no_types_or_binders: Str = "a pattern or a law can't have types or inner quantifiers"

fn refuse_types_and_binders(statement: Statement, input: scan.Scanner) {
  if (statement.premises + [statement.conclusion]).any(term => has_type_or_binder(term)) {
    fail input.error_at(0, no_types_or_binders)
  }
}

// `template` is the name as it's written, such as `{a}_pos`, and `input` has just read it.
fn pattern_of(template: Str, written: Written, input: scan.Scanner) -> Pattern {
  statement = written.statement
  var used = List<Size>()
  for term in statement.assumptions() + [statement.conclusion] { term.add_variables(edit used) }
  var name = List<Part>()
  for piece in template.split('_') {
    if is_word(piece) {
      name.push(:word(piece))
    } else if used.first_where(n => piece == "\{{written.variable_names[n]}}") is some(number) {
      name.push(:slot(number))
    } else {
      fail error_in(input, template, "expected words, and the statement's variables in braces")
    }
  }

  if name.all(part => part is :slot(_)) { fail error_in(input, template, "expected a word") }
  Pattern {
    name,
    variable_count: statement.variable_count,
    assumptions: statement.assumptions(),
    conclusion: statement.conclusion,
  }
}

fn has_type_or_binder(term: Term) -> Bool {
  match term {
    :variable(_) => false
    :apply(:binder(_), _) | :apply(:declaration, [_, _]) => true
    :apply(_, operands) => operands.any(operand => has_type_or_binder(operand))
  }
}

fn read_symbol(edit input: scan.Scanner) -> Symbol {
  field = next_field(edit input)
  notation.read_symbol(field) else fail error_in(input, field, "expected a symbol")
}

fn next_field(edit input: scan.Scanner) -> Text {
  _ = input.skip_to_token()
  input.eat_chars_while(c => not c.is_space())
}

// Returns an error at the start of the field that was just read.
fn error_in(input: scan.Scanner, field: Str, message: Str) -> scan.ParseError {
  input.error_at(input.offset() - field.size, message)
}

// A dot or a prime would be taken for the end of a namespace or the start of a tag.
fn is_word(text: Str) -> Bool {
  not text.is_empty()
    and text.char_list().all(c => notation.continues_identifier(c) and c is not '.' | '\'')
}
