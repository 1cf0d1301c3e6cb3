// Matches the vocabulary's patterns and laws against the parts of a statement.
import ./grammar { Rule, RuleId }
import ./terms { Symbol, Term }
import ./vocabulary { Pattern }

// A variable that the pattern calls, as in `op(a, b)`, can match a symbol as well as a term.
pub type Binding = term(RuleId) | head(Symbol)

// What each of a pattern's variables has matched so far.
pub type Bindings = List<Binding?>

// Returns the ways that the pattern matches the subject and some of the assumptions, in any order.
pub fn find_matches(
  pattern: Pattern,
  subject: RuleId,
  assumptions: [RuleId],
  rules: [Rule],
) -> List<Bindings> {
  var bindings: Bindings = List.filled(pattern.variable_count, none)
  if not bind(pattern.conclusion, subject, rules, edit bindings) { return [] }
  match_assumptions(pattern, 0, assumptions, rules, bindings)
}

fn match_assumptions(
  pattern: Pattern,
  matched: Size,
  unused: [RuleId],
  rules: [Rule],
  bindings: Bindings,
) -> List<Bindings> {
  wanted = pattern.assumptions.get(matched) else return [bindings]

  // Once every slot is filled, further matches would only give the same name again.
  is_name_settled = pattern.name.all(part => part is not :slot(n) or bindings[n] is not none)
  var found = List<Bindings>()
  for at, assumption in unused {
    var extended = copy bindings
    if not bind(wanted, assumption, rules, edit extended) { continue }
    found += match_assumptions(
      pattern,
      matched + 1,
      unused[..at] + unused[at + 1..],
      rules,
      extended,
    )
    if is_name_settled and not found.is_empty() { break }
  }

  found
}

fn bind(shape: Term, id: RuleId, rules: [Rule], edit bindings: Bindings) -> Bool {
  match shape {
    :variable(number) => bind_variable(edit bindings[number], :term(id), rules)
    :apply(wanted, shapes) => {
      :apply(symbol, _) = rules[id].term else return false
      if symbol == wanted {
        return bind_all(shapes, rules[id].operands, rules, edit bindings)
      }

      wanted is :call
        and shapes[0] is :variable(number)
        and symbol is :operator(_) | :constant(_)
        and bind_variable(edit bindings[number], :head(symbol), rules)
        and bind_all(shapes[1..], rules[id].operands, rules, edit bindings)
    }
  }
}

fn bind_all(shapes: [Term], ids: [RuleId], rules: [Rule], edit bindings: Bindings) -> Bool {
  if shapes.size != ids.size { return false }
  for i, shape in shapes {
    if not bind(shape, ids[i], rules, edit bindings) { return false }
  }

  true
}

fn bind_variable(edit slot: Binding?, binding: Binding, rules: [Rule]) -> Bool {
  earlier = slot else {
    slot = binding
    return true
  }

  match (earlier, binding) {
    (:head(a), :head(b)) => a == b
    (:head(symbol), :term(id)) | (:term(id), :head(symbol)) => rules[id].term == :apply(symbol, [])
    (:term(a), :term(b)) => {
      var bound = Map<Size, Size>()
      is_same_term(rules[a].term, rules[b].term, edit bound)
    }
  }
}

// Compares two parts of one statement. Their quantifiers have different variables, which `bound`
// pairs.
fn is_same_term(a: Term, b: Term, edit bound: Map<Size, Size>) -> Bool {
  match (a, b) {
    (:variable(x), :variable(y)) => (bound.get(x) else x) == y
    (:apply(symbol, operands), :apply(other, others)) => {
      if symbol != other or operands.size != others.size { return false }
      if symbol is :declaration and operands[0] is :variable(x) and others[0] is :variable(y) {
        bound[x] = y
      }

      for i, operand in operands {
        if not is_same_term(operand, others[i], edit bound) { return false }
      }

      true
    }
    else => false
  }
}
