// Reads the group's naming vocabulary.
import scan
import ./entries { Mistake }
import ./notation
import ./terms { Symbol }

// The words that stand for one symbol, as `not_mem` has two.
pub type Phrase = List<Text>

pub data Vocabulary {
  phrases: Map<Symbol, List<Phrase>> = Map(),  // The preferred one comes first.
  implied: Set<Symbol> = Set(),                // Relations that a name may leave unsaid.
}

pub fn Vocabulary.phrases_for(self, symbol: Symbol) -> [Phrase] { @phrases.get(symbol) else [] }

// Adds the file's entries to `vocabulary`, and returns a mistake for each that can't be read.
pub fn read_vocabulary(file: Str, text: Str, edit vocabulary: Vocabulary) -> List<Mistake> {
  entries.each_entry(file, text, (_, input) => vocabulary.add_entry(input))
}

fn Vocabulary.add_entry(edit self, take input: scan.Scanner) {
  match entries.eat_name(edit input) {
    "symbol" => @add_symbol(input)
    "implied" => @add_implied(input)
    else => fail input.error_at(0, "expected `symbol` or `implied`")
  }
}

fn Vocabulary.add_symbol(edit self, take input: scan.Scanner) {
  symbol = read_symbol(edit input)
  loop {
    field = next_field(edit input)
    phrase: Phrase = field.split('_').map(word => "{word}")
    if not phrase.all(word => is_word(word)) { fail error_in(input, field, "expected a word") }
    @phrases.get_or_insert(symbol, []).push_unique(phrase)
    if input.is_at_end() { break }
  }
}

fn Vocabulary.add_implied(edit self, take input: scan.Scanner) {
  loop {
    @implied.add(read_symbol(edit input))
    if input.is_at_end() { break }
  }
}

fn read_symbol(edit input: scan.Scanner) -> Symbol {
  field = next_field(edit input)
  notation.read_symbol(field) else fail error_in(input, field, "expected a symbol")
}

fn next_field(edit input: scan.Scanner) -> Text {
  _ = input.skip_to_token()
  input.eat_chars_while(c => not c.is_space())
}

// Returns an error at the start of the field that was just read.
fn error_in(input: scan.Scanner, field: Str, message: Str) -> scan.ParseError {
  input.error_at(input.offset() - field.size, message)
}

// A dot or a prime would be taken for the end of a namespace or the start of a tag.
fn is_word(text: Str) -> Bool {
  not text.is_empty()
    and text.char_list().all(c => notation.continues_identifier(c) and c is not '.' | '\'')
}
