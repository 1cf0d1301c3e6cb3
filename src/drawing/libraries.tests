// Draws names, libraries and accepted entries. The names are right or nearly so, by the model of
// the convention.
import random
import ../helpers { lemmas_of, pick, proposals_for, vocabulary_of, words_of }
import ../models/acceptance { Accepted, acceptable_kinds }
import ../models/convention { Convention, Names }
import ../models/facts { Fact, Named, Tree }
import ../models/propositions { as_meant }
import ./statements
import ./writing

const stray_words: List<Text> = [
  "add", "mul", "lt", "le", "eq", "neg", "zero", "pos", "comm", "trans", "of", "left", "right",
]

// Returns an acceptable name, after a few slips or none. `names` are the fact's.
pub fn random_name(edit rng: random.Rng, model: Convention, fact: Fact, names: Names) -> Text {
  most_swaps = if rng.chance(0.2) { 9 } else { 0 }
  all = names.filter_map((name, swaps) => if swaps <= most_swaps { name } else { none })
  laws = model.law_names(fact).keys()
  favored = match rng.below(4) {
    0 => all.filter(name => laws.any(law => "_{name}".starts_with(law)))
    1 => all.filter(name => name.contains("_left") or name.contains("_right"))
    2 => all.filter(name => name.count("of_") >= 2)
    else => all
  }

  var name: Text = rng.choice(if favored.is_empty() { all } else { favored }) else "add"
  for _ in 0..rng.below(3) {
    others = convention.other_sides(name) + convention.other_orders(name)
    name = if rng.chance(0.6) and rng.choice(others) is some(other) {
      other
    } else {
      misspelled(edit rng, name)
    }
  }

  name
}

fn misspelled(edit rng: random.Rng, name: Str) -> Text {
  var words = words_of(name)
  at = rng.below(words.size)
  word = pick(edit rng, stray_words)
  match rng.below(4) {
    0 => words[at] = word
    1 => words.insert(at, word)
    2 => if words.size > 1 { _ = words.remove(at) }
    else => words.swap(at, rng.below(words.size))
  }

  words.join("_")
}

// Many of the lemmas repeat an earlier one's statement, or nearly do, and some its name.
pub fn random_library(edit rng: random.Rng, model: Convention) -> List<Named> {
  var library = List<Named>()
  for _ in 0..6 {
    var fact = statements.random_statement(edit rng, model)
    earlier = rng.choice(library)
    if earlier is some(original) and rng.chance(0.5) {
      fact = pick(edit rng, original.fact.redeclared())
      rng.shuffle(edit fact.assumptions)
      if rng.chance(0.3) { fact = as_meant(statements.with_slip(edit rng, fact)) }
    }

    var name = random_name(edit rng, model, fact, model.names(fact))
    if rng.chance(0.1) { name = "Nat.{name}" }
    if rng.chance(0.1) { name.add(pick(edit rng, ["'", "'2"])) }
    if earlier is some(namesake) and rng.chance(0.2) { name = namesake.name }
    library.push(Named { name, fact })
  }

  library
}

// Each lemma states one of two facts, mostly for a single type. Many have the name that's suggested
// for one of the facts, so that the best name is often taken.
pub fn random_typed_library(edit rng: random.Rng, model: Convention) -> List<Named> {
  facts = List.filled_by(2, _ => statements.random_statement(edit rng, model))
  lemmas = lemmas_of(facts.map(fact => "x {writing.written(edit rng, fact)}"))
  best_names = proposals_for(lemmas, vocabulary_of(convention.vocabulary_text))
    .map(proposal => proposal.best_name else "add")
  var library = List<Named>()
  for _ in 0..6 {
    var fact = pick(edit rng, facts)
    type_names: List<Text> = ["Nat", "Nat", "Int", "Data.Word"]
    (type_name, is_mixed) = (pick(edit rng, type_names), rng.chance(0.25))
    for edit declared in fact.types {
      if is_mixed and rng.chance(0.5) { continue }
      declared = Tree.node(if is_mixed { pick(edit rng, type_names) } else { type_name }, [])
    }

    fact = as_meant(fact)
    var name = if rng.chance(0.7) {
      pick(edit rng, best_names)
    } else {
      random_name(edit rng, model, fact, model.names(fact))
    }

    if rng.chance(0.3) { name = "Nat.{name}" }
    if rng.chance(0.1) { name.add("'") }
    library.push(Named { name, fact })
  }

  library
}

// Most of the entries are about one of the library's lemmas, and the rest nearly are.
pub fn random_entries(edit rng: random.Rng, library: [Named]) -> List<Accepted> {
  var entries = List<Accepted>()
  for _ in 0..rng.below(16) {
    var named = pick(edit rng, library)
    named.fact = pick(edit rng, named.fact.redeclared())
    rng.shuffle(edit named.fact.assumptions)
    match rng.below(12) {
      0 => named.fact = as_meant(statements.with_slip(edit rng, named.fact))
      1 => named.name = pick(edit rng, library).name
      2 => named.name = if rng.chance(0.5) { "Nat.{named.name}" } else { "{named.name}'" }
      else => {}
    }

    entries.push(Accepted { kind: pick(edit rng, acceptable_kinds + ["duplicate"]), named })
  }

  entries
}
