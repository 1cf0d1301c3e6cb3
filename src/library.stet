// Reads a file of exported lemmas, such as `lemma add_zero (a) : a + 0 = a`.
import scan
import ./assumptions
import ./entries { Location, Mistake }
import ./notation
import ./terms { Statement }

pub type Lemma {
  pub readonly name: Text,
  pub readonly location: Location,
  pub readonly statement: Statement,
  pub readonly variable_names: List<Text>,
  pub readonly exported: Text,  // All that follows its keyword, without comments.
}
  claim @variable_names.size == @statement.variable_count

  // These are what make a match of variable numbers a renaming that captures nothing.
  claim @statement.has_own_numbers() and @statement.is_closed()

// The map has just the lemmas' names, each with the earliest lemma that has it.
pub spec fn are_firsts(firsts: Map<Text, Size>, lemmas: [Lemma]) -> Bool {
  (every lemma in lemmas { firsts.has(lemma.name) }) and every name, first in firsts {
    first < lemmas.size
      and lemmas[first].name == name
      and every earlier in 0..first { lemmas[earlier].name != name }
  }
}

pub fn first_with_each_name(lemmas: [Lemma]) -> Map<Text, Size> {
  claim are_firsts(result, lemmas)

  var firsts = Map<Text, Size>()
  for at, lemma in lemmas {
    if not firsts.has(lemma.name) { firsts[lemma.name] = at }
  }

  firsts
}

// Adds the file's lemmas to `lemmas`, and returns a mistake for each entry that isn't one.
// `predicates` are the vocabulary's.
pub fn read_lemmas(
  file: Str,
  text: Str,
  predicates: Set<Text>,
  edit lemmas: List<Lemma>,
) -> List<Mistake> {
  entries.each_entry(
    file,
    text,
    (location, input) => lemmas.push(read_lemma(location, input, predicates)),
  )
}

fn read_lemma(location: Location, take input: scan.Scanner, predicates: Set<Text>) -> Lemma {
  if entries.eat_name(edit input) is not "lemma" | "theorem" {
    fail input.error_at(0, "expected `lemma` or `theorem`")
  }

  read_after_keyword(location, input, predicates)
}

// Reads a lemma's name and statement, to the end of the input.
pub fn read_after_keyword(
  location: Location,
  take input: scan.Scanner,
  predicates: Set<Text>,
) -> Lemma {
  exported: Text = input.rest
  name = entries.eat_name(edit input)
  if name.is_empty() or not name.char_list().all(notation.continues_identifier) {
    fail input.error_at(input.offset() - name.size, "expected the lemma's name")
  }

  written = assumptions.drop_names(notation.read_statement(input), predicates)
  Lemma {
    name,
    location,
    statement: written.statement,
    variable_names: written.variable_names,
    exported,
  }
}
