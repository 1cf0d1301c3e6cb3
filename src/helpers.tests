import random
import scan
import ./accepted { Entry }
import ./checking
import ./covering { Coverage }
import ./grammar
import ./library { Lemma }
import ./notation
import ./reading
import ./suggesting { Proposal }
import ./terms { Statement }
import ./vocabulary { Vocabulary }

pub const mathlib_text: Str = embed "../examples/mathlib.vocabulary"

pub fn pick<T: Copy>(edit rng: random.Rng, items: [T]) -> T {
  rng.choice(items) else panic("there is something to pick")
}

pub fn parsed(text: Str) -> Statement { notation.read_statement(scan.new(text)).statement }

pub fn vocabulary_of(text: Str) -> Vocabulary {
  var read = Vocabulary {}
  expect vocabulary.read_vocabulary("v", text, edit read).is_empty()
  read
}

pub fn mathlib() -> Vocabulary { vocabulary_of(mathlib_text) }

pub fn words_of(name: Str) -> List<Text> { name.split('_').map(word => "{word}") }

pub fn accepts(name: Str, text: Str, extra: Str = "") -> Bool {
  statement = parsed(text)
  reading.fits(words_of(name), grammar.derive(statement, vocabulary_of(mathlib_text + extra)))
}

pub fn lemmas_of(lines: [Text]) -> List<Lemma> {
  var lemmas = List<Lemma>()
  text = lines.map(line => "lemma {line}\n").join("")
  expect library.read_lemmas("f", text, Set.of(["Prime"]), edit lemmas).is_empty()
  lemmas
}

pub fn entries_of(lines: [Text]) -> List<Entry> {
  var entries = List<Entry>()
  expect accepted.read_entries("ok", lines.join("\n"), Set.of(["Prime"]), edit entries).is_empty()
  entries
}

pub fn no_coverage() -> Coverage { covering.find_coverage([], []) }

pub fn proposals_for(lemmas: [Lemma], words: Vocabulary) -> List<Proposal> {
  suggesting.suggest_names(lemmas, checking.review_names(lemmas, words), words, no_coverage())
}
