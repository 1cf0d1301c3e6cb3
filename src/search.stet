// Looks for a renaming and a reordering that turn one statement into another.
//
// This is as hard as matching two graphs, so it backtracks. But premises that share no unpaired
// variable can't affect one another. So they're split into groups, each group is matched by itself,
// and a group that has found its match is never tried again.
import ./coloring
import ./matching { Match }
import ./terms { Statement, Term }

pub spec fn finds(from: Statement, to: Statement) -> Bool {
  find_match(from, to) returns _ and find_match(from, to) is not none
}

pub fn find_match(from: Statement, to: Statement) -> Match? {
  claim if result is some(found) { matching.makes_equal(found, from, to) }

  // Renaming variables, and nothing else, leaves a statement as it was.
  claim if from == to { result is not none }

  found = try propose_match(from, to)
  if not found.holds(from, to) { panic("the search proposed a match that doesn't hold") }
  found
}

fn propose_match(from: Statement, to: Statement) -> Match? {
  if from == to {
    variables: List<Size> = List.filled_by(from.variable_count, number => number)
    return Match { variables, premises: indexes(from.premises) }
  }

  if from.variable_count != to.variable_count { return none }
  var search = Search {
    from: Side(from),
    to: Side(to),
    premises: List.filled(from.premises.size, none),
  }

  if not search.unify(from.conclusion, to.conclusion) { return none }
  if not search.match_premises(indexes(from.premises), indexes(to.premises)) { return none }
  Match {
    variables: search.from.partners.map(partner => partner else panic("a variable is undeclared")),
    premises: search.premises.map(partner => partner else panic("a premise was skipped")),
  }
}

fn indexes(premises: [Term]) -> List<Size> { List.filled_by(premises.size, i => i) }

type Search {
  from: Side,
  to: Side,
  premises: List<Size?>,  // The counterpart of each of `from`'s premises.
  trail: List<Pairing> = [],
}

// Two variables that were paired, and the color that they both had.
type Pairing { from: Size, to: Size, color: u64 }

// If this fails, the caller has to undo the pairings that it made.
fn Search.match_premises(edit self, from: [Size], to: [Size]) -> Bool {
  groups = @from.groups(from)
  var others = @to.groups(to)
  if groups.map(group => group.key) != others.map(group => group.key) { return false }
  for i, group in groups {
    var j = i
    while not @match_group(group.premises, others[j].premises) {
      j += 1
      if j == others.size or others[j].key != group.key { return false }
    }

    others.swap(i, j)
  }

  true
}

// Tries each counterpart for the premise that has the fewest. A failure leaves no pairings behind.
fn Search.match_group(edit self, from: [Size], to: [Size]) -> Bool {
  chosen = @from.rarest(from)
  key = @from.key(chosen)
  trail_size = @trail.size
  for candidate in to {
    if @to.key(candidate) != key { continue }
    if @unify(@from.premises[chosen], @to.premises[candidate])
        and @match_premises(from.filter(i => i != chosen), to.filter(i => i != candidate)) {
      @premises[chosen] = candidate
      return true
    }

    @undo(trail_size)
  }

  false
}

// Pairs variables as needed to make the terms equal.
fn Search.unify(edit self, from: Term, to: Term) -> Bool {
  match from {
    :variable(a) => to is :variable(b) and @pair(a, b)
    :apply(symbol, operands) => {
      :apply(other, others) = to else return false
      if symbol != other or operands.size != others.size { return false }
      for i, operand in operands {
        if not @unify(operand, others[i]) { return false }
      }

      true
    }
  }
}

fn Search.pair(edit self, from: Size, to: Size) -> Bool {
  if @from.partners[from] is some(partner) { return partner == to }
  color = @from.colors[from]
  if @to.partners[to] is not none or @to.colors[to] != color { return false }
  @trail.push(Pairing { from, to, color })

  // A color of their own sets the pair's premises apart from others of the same shape.
  own_color = coloring.mix(color, u64(from))
  @from.set(from, to, own_color)
  @to.set(to, from, own_color)
  true
}

fn Search.undo(edit self, trail_size: Size) {
  for pairing in @trail.split_off(trail_size) {
    @from.set(pairing.from, none, pairing.color)
    @to.set(pairing.to, none, pairing.color)
  }
}

// One of the two statements, and what's known of its variables.
type Side { premises: [Term], colors: List<u64>, partners: List<Size?> }

// Premises that are linked by unpaired variables. Groups can only match if their keys are equal.
type Group { premises: List<Size>, key: (Size, u64) }

fn Side.new(statement: Statement) -> Side {
  Side {
    premises: statement.premises,
    colors: coloring.variable_colors(statement),
    partners: List.filled(statement.variable_count, none),
  }
}

fn Side.set(edit self, variable: Size, partner: Size?, color: u64) {
  @partners[variable] = partner
  @colors[variable] = color
}

fn Side.key(self, premise: Size) -> u64 { coloring.hash(@premises[premise], @colors) }

fn Side.rarest(self, premises: [Size]) -> Size {
  var counts = Map<u64, Int>()
  for premise in premises { counts.increment(@key(premise)) }
  premises.min_by(premise => counts[@key(premise)]) else panic("a group is never empty")
}

// The smallest groups come first, since they're the quickest to rule out.
fn Side.groups(self, premises: [Size]) -> List<Group> {
  var users = Map<Size, List<Size>>()
  for premise in premises {
    for variable in @unpaired_variables(premise) { users.get_or_insert(variable, []).push(premise) }
  }

  var groups = List<Group>(), placed = Set<Size>()
  for first in premises {
    var members = List<Size>(), waiting: List<Size> = [first], total: u64 = 0
    while waiting.pop() is some(premise) {
      if placed.has(premise) { continue }
      placed.add(premise)
      members.push(premise)
      total = total +% @key(premise)
      for variable in @unpaired_variables(premise) {
        if users.swap_remove(variable) is some(linked) { waiting += linked }
      }
    }

    // Sorting lets premises that are interchangeable keep their order.
    if not members.is_empty() {
      groups.push(Group { key: (members.size, total), premises: members.sorted() })
    }
  }

  groups.sort_by(group => group.key)
  groups
}

fn Side.unpaired_variables(self, premise: Size) -> List<Size> {
  var variables = List<Size>()
  @premises[premise].add_variables(edit variables)
  variables.retain(variable => @partners[variable] is none)
  variables
}
