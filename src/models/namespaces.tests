// A plain model of when a lemma is offered its type as a namespace.
import ./convention
import ./facts { Fact, Named }

// The type that a lemma is about.
fn subject_of(fact: Fact) -> Text? {
  first = try fact.types.first()
  some(:node(type_name, [])) = first else return none
  if type_name[0].is_digit() or fact.types.any(other => other != first) { none } else { type_name }
}

// The name that a lemma's type would give it.
pub fn typed_name(lemma: Named, best_name: Str, library: [Named]) -> Text? {
  if not convention.namespace_of(lemma.name).is_empty() { return none }
  type_name = try subject_of(lemma.fact)
  owner = try library.first_where(other => other.name == best_name)
  if subject_of(owner.fact) == type_name { none } else { "{type_name}.{best_name}" }
}
