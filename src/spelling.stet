// Writes out the best few of a statement's acceptable names. Nothing relies on these being right,
// since each is judged before it's suggested.
import ./grammar { Form, Grammar, Piece, RuleId }

// These only keep a suggestion short. A longer name is just as acceptable.
const most_levels = 4
const most_conclusion_words = 6
const most_assumption_words = 3
const most_assumptions = 3

// Returns the words of some names, with the best first. There are none if nothing can be named.
pub fn ranked_names(acceptable: Grammar, prefers_assumptions: Bool) -> List<List<Text>> {
  claim (not result.is_empty()) == acceptable.has_name()

  var assumed = List<Text>()
  for id in acceptable.assumptions.first_items(most_assumptions) {
    assumed += spell_briefly([:must(id)], most_assumption_words + 1, acceptable)
  }

  var names = List<List<Text>>()
  forms = acceptable.rules[acceptable.conclusion].forms
  for at, form in forms {
    invariant names.is_empty() == every done in 0..at { forms[done].kind is :mirrored }

    if form.kind is :mirrored { continue }
    words = spell_briefly(form.pieces, most_conclusion_words, acceptable)
    is_enough = form.kind is :law or not prefers_assumptions
    longer = words + copy assumed
    names += if is_enough { [words, longer] } else { [longer, words] }
  }

  if names.is_empty() and not acceptable.assumptions.is_empty() { names.push(assumed) }

  // One word alone, such as `le`, is too little to guess a lemma by.
  names.sorted_by(words => words.size == 1)
}

// Goes as many levels down as the words allow, but always says the top one.
fn spell_briefly(pieces: [Piece], most_words: Int, acceptable: Grammar) -> List<Text> {
  for levels in reverse 1..most_levels {
    words = spell(pieces, levels, acceptable)
    if words.size <= most_words { return words }
  }

  spell(pieces, 0, acceptable)
}

fn spell(pieces: [Piece], levels: Int, acceptable: Grammar) -> List<Text> {
  var words = List<Text>()
  for piece in pieces {
    match piece {
      :word(word) => words.push(word)
      :must(id) => words += spell_rule(id, levels, acceptable)
      :may(id) => if levels > 0 { words += spell_rule(id, levels - 1, acceptable) }
    }
  }

  words
}

fn spell_rule(id: RuleId, levels: Int, acceptable: Grammar) -> List<Text> {
  form = acceptable.rules[id].forms.first_where(each => each.kind is not :mirrored) else return []
  spell(form.pieces, levels, acceptable)
}
