// Reads a name's words against a statement's grammar, and finds where they part ways.
import ./grammar { Grammar, Piece, RuleId }
import ./terms { Term }

// The first `agreed` words could begin an acceptable name, and `expected` has what could follow.
pub data Mismatch { agreed: Size, expected: List<Expected> }

// A word, and the part of the statement that it would describe.
pub data Expected { word: Text, term: Term }

pub fn fits(words: [Text], grammar: Grammar) -> Bool {
  var reader = Reader { words, grammar }
  reader.read_name() is not none
}

// Returns none if the words fit.
pub fn find_mismatch(words: [Text], grammar: Grammar) -> Mismatch? {
  claim (result is none) == fits(words, grammar)

  var reader = Reader { words, grammar }
  if reader.read_name() is not none { return none }
  var expected = List<Expected>()
  for word, id in reader.expected {
    expected.push(Expected { word, term: grammar.rules[id].term })
  }

  Mismatch { agreed: reader.furthest, expected }
}

// Returns the fewest terms whose operands would have to change places for the words to fit.
pub fn find_swaps(words: [Text], grammar: Grammar) -> List<Term>? {
  var reader = Reader { words, grammar, leeway: :operands }
  reach = try reader.read_name()
  var swapped = List<Term>()
  for id in reach.swaps { swapped.push(grammar.rules[id].term) }
  swapped
}

table other_side(word: Str) -> Str {
  "left"  => "right"
  "right" => "left"
  else    => word
}

// Returns the words as they'd fit, with the fewest of `left` and `right` changed to the other.
// Returns none if they have neither, or if no such change is enough.
pub fn with_other_sides(words: [Text], grammar: Grammar) -> List<Text>? {
  claim if result is some(mended) {
    fits(mended, grammar) and differ_only_in_sides(words, mended)
  }

  if words.all(word => other_side(word) == word) { return none }
  var reader = Reader { words, grammar, leeway: :sides }
  reach = try reader.read_name()
  mended: List<Text> = List.filled_by(words.size, at => {
    if reach.sides.has(at) { other_side(words[at]) } else { words[at] }
  })

  if not fits(mended, grammar) { panic("a name with its sides mended doesn't fit") }
  mended
}

pub spec fn differ_only_in_sides(words: [Text], others: [Text]) -> Bool {
  words.size == others.size and every at, word in words {
    word == others[at] or word is "left" | "right" and others[at] is "left" | "right"
  }
}

// Some of a name's words, from `start` up to `end`.
pub data Span { start: Size, end: Size }

// Returns the parts of the name that describe an assumption, whatever their order. It can't just be
// cut at each connective, since a phrase such as `of_nat` may have that word too.
pub fn find_assumptions(words: [Text], grammar: Grammar) -> List<Span> {
  var reader = Reader { words, grammar }, spans = Set<Span>()
  reaches = reader.read_pieces(grammar.conclusion_pieces(), grammar.conclusion, Reach { end: 0 })
  var starts = Set.of(reaches.map(reach => reach.end))
  for start in 0..words.size {
    if not starts.has(start) { continue }
    for id in grammar.assumptions {
      for reach in reader.read_rule(id, start) {
        spans.add(Span { start, end: reach.end })
        starts.add(reach.end)
      }
    }
  }

  // A span only counts if the rest of the name describes assumptions too.
  var ends = Set<Size>()
  ends.add(words.size)
  for span in reverse spans.keys() {
    if ends.has(span.end) { ends.add(span.start) }
  }

  spans.keys().filter(span => ends.has(span.end))
}

// What a reader lets a name have the wrong way round.
type Leeway = exact | operands | sides

// A way to read the words before `end`.
type Reach {
  end: Size,
  swaps: List<RuleId> = [],  // The rules that it read mirrored.
  sides: List<Size> = [],    // Where it read `left` for `right`, or `right` for `left`.
}

fn Reach.followed_by(self, next: Reach) -> Reach {
  Reach { end: next.end, swaps: @swaps + next.swaps, sides: @sides + next.sides }
}

// Fewer changes are better, and then earlier ones.
fn Reach.is_better(self, other: Reach) -> Bool {
  (@swaps.size, @sides.size, @sides[..]) < (other.swaps.size, other.sides.size, other.sides[..])
}

type Reader {
  words: [Text],
  grammar: read Grammar,
  leeway: Leeway = :exact,
  known: Map<(RuleId, Size), List<Reach>> = Map(),  // Without this, the time is exponential.
  furthest: Size = 0,
  expected: Map<Text, RuleId> = Map(),  // The words that were looked for at `furthest`.
}

fn Reader.read_name(edit self) -> Reach? {
  reaches = @read_pieces(@grammar.name_pieces(), @grammar.conclusion, Reach { end: 0 })
  reaches.first_where(reach => reach.end == @words.size)
}

fn Reader.read_rule(edit self, id: RuleId, start: Size) -> List<Reach> {
  if @known.get((id, start)) is some(reaches) { return reaches }
  var reaches = List<Reach>()
  for form in @grammar.rules[id].forms {
    is_swap = form.kind is :mirrored
    if is_swap and @leeway is not :operands { continue }
    from = Reach { end: start, swaps: if is_swap { [id] } else { [] } }
    for reach in @read_pieces(form.pieces, id, from) { keep_best(edit reaches, reach) }
  }

  @known[(id, start)] = reaches
  reaches
}

fn Reader.read_pieces(edit self, pieces: [Piece], owner: RuleId, take from: Reach) -> List<Reach> {
  var reaches: List<Reach> = [from]
  for piece in pieces {
    var next = if piece is :may(_) { copy reaches } else { List<Reach>() }
    for reach in reaches {
      match piece {
        :word(word) => if @read_word(word, owner, reach.end) {
          keep_best(edit next, Reach { ..reach, end: reach.end + 1 })
        } else if @leeway is :sides
            and @words.get(reach.end) is some(said)
            and other_side(said) == word {
          keep_best(edit next, reach.followed_by(Reach { end: reach.end + 1, sides: [reach.end] }))
        }
        :must(id) | :may(id) => for inner in @read_rule(id, reach.end) {
          keep_best(edit next, reach.followed_by(inner))
        }
      }
    }

    reaches = next
  }

  reaches
}

fn Reader.read_word(edit self, word: Str, owner: RuleId, at: Size) -> Bool {
  is_next = at < @words.size and @words[at] == word
  if at == @furthest {
    if is_next {
      @furthest += 1
      @expected.clear()
    } else if not @expected.has(word) {
      @expected[word] = owner
    }
  }

  is_next
}

// Keeps the best reach for each end.
fn keep_best(edit reaches: List<Reach>, take reach: Reach) {
  at = reaches.find_where(other => other.end == reach.end) else return reaches.push(reach)
  if reach.is_better(reaches[at]) { reaches[at] = reach }
}
