// Reads a name's words against a statement's grammar, and finds where they part ways.
import ./grammar { Grammar, Piece, RuleId }
import ./terms { Term }

// The first `agreed` words could begin an acceptable name, and `expected` has what could follow.
pub data Mismatch { agreed: Size, expected: List<Expected> }

// A word, and the part of the statement that it would describe.
pub data Expected { word: Text, term: Term }

pub fn fits(words: [Text], grammar: Grammar) -> Bool {
  var reader = Reader { words, grammar, allows_swaps: false }
  reader.read_name() is not none
}

// Returns none if the words fit.
pub fn find_mismatch(words: [Text], grammar: Grammar) -> Mismatch? {
  claim (result is none) == fits(words, grammar)

  var reader = Reader { words, grammar, allows_swaps: false }
  if reader.read_name() is not none { return none }
  var expected = List<Expected>()
  for word, id in reader.expected {
    expected.push(Expected { word, term: grammar.rules[id].term })
  }

  Mismatch { agreed: reader.furthest, expected }
}

// Returns the fewest terms whose operands would have to change places for the words to fit.
pub fn find_swaps(words: [Text], grammar: Grammar) -> List<Term>? {
  var reader = Reader { words, grammar, allows_swaps: true }
  reach = try reader.read_name()
  var swapped = List<Term>()
  for id in reach.swaps { swapped.push(grammar.rules[id].term) }
  swapped
}

// Some of a name's words, from `start` up to `end`.
pub data Span { start: Size, end: Size }

// Returns the parts of the name that describe an assumption, whatever their order. It can't just be
// cut at each connective, since a phrase such as `of_nat` may have that word too.
pub fn find_assumptions(words: [Text], grammar: Grammar) -> List<Span> {
  var reader = Reader { words, grammar, allows_swaps: false }, spans = Set<Span>()
  reaches = reader.read_pieces(grammar.conclusion_pieces(), grammar.conclusion, Reach { end: 0 })
  var starts = Set.of(reaches.map(reach => reach.end))
  for start in 0..words.size {
    if not starts.has(start) { continue }
    for id in grammar.assumptions {
      for reach in reader.read_rule(id, start) {
        spans.add(Span { start, end: reach.end })
        starts.add(reach.end)
      }
    }
  }

  // A span only counts if the rest of the name describes assumptions too.
  var ends = Set<Size>()
  ends.add(words.size)
  for span in reverse spans.keys() {
    if ends.has(span.end) { ends.add(span.start) }
  }

  spans.keys().filter(span => ends.has(span.end))
}

// A way to read the words before `end`, and the rules that it read mirrored.
type Reach { end: Size, swaps: List<RuleId> = [] }

type Reader {
  words: [Text],
  grammar: read Grammar,
  allows_swaps: Bool,
  known: Map<(RuleId, Size), List<Reach>> = Map(),  // Without this, the time is exponential.
  furthest: Size = 0,
  expected: Map<Text, RuleId> = Map(),  // The words that were looked for at `furthest`.
}

fn Reader.read_name(edit self) -> Reach? {
  reaches = @read_pieces(@grammar.name_pieces(), @grammar.conclusion, Reach { end: 0 })
  reaches.first_where(reach => reach.end == @words.size)
}

fn Reader.read_rule(edit self, id: RuleId, start: Size) -> List<Reach> {
  if @known.get((id, start)) is some(reaches) { return reaches }
  var reaches = List<Reach>()
  for form in @grammar.rules[id].forms {
    is_swap = form.kind is :mirrored
    if is_swap and not @allows_swaps { continue }
    from = Reach { end: start, swaps: if is_swap { [id] } else { [] } }
    for reach in @read_pieces(form.pieces, id, from) { keep_best(edit reaches, reach) }
  }

  @known[(id, start)] = reaches
  reaches
}

fn Reader.read_pieces(edit self, pieces: [Piece], owner: RuleId, take from: Reach) -> List<Reach> {
  var reaches: List<Reach> = [from]
  for piece in pieces {
    var next = if piece is :may(_) { copy reaches } else { List<Reach>() }
    for reach in reaches {
      match piece {
        :word(word) => if @read_word(word, owner, reach.end) {
          keep_best(edit next, Reach { end: reach.end + 1, swaps: reach.swaps })
        }
        :must(id) | :may(id) => for inner in @read_rule(id, reach.end) {
          keep_best(edit next, Reach { end: inner.end, swaps: reach.swaps + inner.swaps })
        }
      }
    }

    reaches = next
  }

  reaches
}

fn Reader.read_word(edit self, word: Str, owner: RuleId, at: Size) -> Bool {
  is_next = at < @words.size and @words[at] == word
  if at == @furthest {
    if is_next {
      @furthest += 1
      @expected.clear()
    } else if not @expected.has(word) {
      @expected[word] = owner
    }
  }

  is_next
}

// Keeps one reach for each end, which is one with the fewest swaps.
fn keep_best(edit reaches: List<Reach>, take reach: Reach) {
  at = reaches.find_where(other => other.end == reach.end) else return reaches.push(reach)
  if reach.swaps.size < reaches[at].swaps.size { reaches[at] = reach }
}
