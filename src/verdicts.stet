// Judges a name against its statement.
import ./grammar { Grammar }
import ./kinds { Kind }
import ./names
import ./reading { Mismatch }
import ./terms { Statement, Symbol, Term }
import ./vocabulary { Vocabulary }

pub type Verdict =
  | passes
  | misleading(Mismatch)
  | wrong_side(Mismatch, mended: List<Text>)  // It says left for right, or right for left.
  | swapped_operands(List<Term>)  // It reads these terms from right to left.
  | swapped_assumptions(mended: List<Text>, start: Size)  // They begin at the word `start`.
  | unknown_symbols(List<Symbol>)  // It can't be judged without words for these.
  | nothing_to_name

pub spec fn Verdict.is_judged(self) -> Bool { self is not :unknown_symbols(_) | :nothing_to_name }

// The kind of finding that the verdict is, unless the name passes.
pub fn Verdict.kind(self) -> Kind? {
  claim (result is none) == (self is :passes)

  match self {
    :passes => none
    :misleading(_) => :misleading
    :wrong_side(_, _) | :swapped_operands(_) | :swapped_assumptions(_, _) => :swapped
    :unknown_symbols(_) | :nothing_to_name => :unjudged
  }
}

// The symbol occurs in the term, and not just in a type.
pub spec fn mentions(term: Term, symbol: Symbol) -> Bool {
  term is :apply(own, operands)
    and own is not :declaration
    and (own == symbol or any operand in operands { mentions(operand, symbol) })
}

pub spec fn has_words(statement: Statement, vocabulary: Vocabulary) -> Bool {
  every symbol: Symbol {
    if mentions(statement.conclusion, symbol)
        or any premise in statement.premises { mentions(premise, symbol) } {
      symbol is :numeral(_) or vocabulary.phrases.has(symbol)
    }
  }
}

pub fn judge(name: Str, statement: Statement, vocabulary: Vocabulary) -> Verdict {
  // A name is judged exactly if every symbol has a word, and there is something to name.
  claim result.is_judged()
    == (has_words(statement, vocabulary) and grammar.derive(statement, vocabulary).has_name())

  // Then it passes exactly if its words fit. One that fits is never called misleading or swapped.
  claim if result.is_judged() {
    (result is :passes)
      == reading.fits(names.split(name).words, grammar.derive(statement, vocabulary))
  }

  claim if result is :wrong_side(_, mended) | :swapped_assumptions(mended, _) {
    reading.fits(mended, grammar.derive(statement, vocabulary))
  }

  // A name is said to have the wrong side only if nothing else has to change.
  claim if result is :wrong_side(_, mended) {
    reading.differ_only_in_sides(names.split(name).words, mended)
  }

  unknown = unknown_symbols(statement, vocabulary)
  if not unknown.is_empty() { return :unknown_symbols(unknown) }
  acceptable = grammar.derive(statement, vocabulary)
  if acceptable.name_pieces().is_empty() { return :nothing_to_name }
  words = names.split(name).words
  mismatch = reading.find_mismatch(words, acceptable) else return :passes
  if reading.with_other_sides(words, acceptable) is some(mended) {
    return :wrong_side(mismatch, mended)
  }

  if with_assumption_moved(words, acceptable) is some((mended, start)) {
    return :swapped_assumptions(mended, start)
  }

  if reading.find_swaps(words, acceptable) is some(swapped) { return :swapped_operands(swapped) }
  :misleading(mismatch)
}

fn unknown_symbols(statement: Statement, vocabulary: Vocabulary) -> List<Symbol> {
  claim result.is_empty() == has_words(statement, vocabulary)

  var symbols = Set<Symbol>()
  for at, premise in statement.premises {
    invariant every symbol: Symbol {
      symbols.has(symbol) == any done in 0..at { mentions(statement.premises[done], symbol) }
    }

    add_symbols(edit symbols, premise)
  }

  add_symbols(edit symbols, statement.conclusion)

  // No vocabulary could list every number, so one that has no word is just never mentioned.
  symbols.keys().filter(symbol => symbol is not :numeral(_) and not vocabulary.phrases.has(symbol))
}

// Types are never named, so they need no words.
fn add_symbols(edit symbols: Set<Symbol>, term: Term) {
  claim every other: Symbol {
    symbols.has(other) == ((old symbols).has(other) or mentions(term, other))
  }

  :apply(symbol, operands) = term else return
  if symbol is :declaration { return }
  symbols.add(symbol)
  for operand in operands { add_symbols(edit symbols, operand) }
}

// Tries each assumption that the name mentions ahead of the one before it. Returns the words that
// fit, and where their assumptions begin.
fn with_assumption_moved(words: [Text], acceptable: Grammar) -> (List<Text>, Size)? {
  spans = reading.find_assumptions(words, acceptable)
  for first in spans {
    for second in spans.filter(span => span.start == first.end) {
      exchanged = words[second.start..second.end] + words[first.start..first.end]
      changed = words[..first.start] + exchanged + words[second.end..]
      if reading.fits(changed, acceptable) { return (changed, spans[0].start) }
    }
  }

  none
}
