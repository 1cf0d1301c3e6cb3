// Turns the match that was checked for a duplicate into what a reader can follow: which variable is
// renamed to which, and how the assumptions are reordered.
import ./matching { Match }
import ./terms { Statement, Term, assumed }

// Pairs the name of each variable with its counterpart's, unless they're the same.
pub fn renamings(names: [Text], others: [Text], found: Match) -> List<(Text, Text)> {
  proved require matching.is_one_to_one(found.variables, others.size) and names.size == others.size
  proved require names.all_distinct(name => name) and others.all_distinct(name => name)
  claim every number, other in found.variables {
    names[number] == others[other] or result.has((names[number], others[other]))
  }

  claim every pair in result {
    any number, other in found.variables { pair == (names[number], others[other]) }
  }

  // No name is renamed twice, and no two are renamed to one.
  claim result.all_distinct(pair => pair.0) and result.all_distinct(pair => pair.1)

  var pairs = List<(Text, Text)>()
  for number, name in names {
    invariant every pair in pairs {
      any done in 0..number { pair == (names[done], others[found.variables[done]]) }
    }

    other = others[found.variables[number]]
    if name != other { pairs.push((name, other)) }
  }

  pairs
}

// Renaming each of `from` gives the one of `to` that has its number, and no number is used twice.
pub spec fn is_order_of(order: [Int], from: [Term], to: [Term], found: Match) -> Bool {
  order.size == from.size and order.all_distinct(number => number) and every at, number in order {
    1 <= number <= to.size and matching.renames_to(from[at], to[number - 1], found.variables)
  }
}

// Returns which of the original's assumptions each of the lemma's is, counting from 1.
pub fn assumption_order(statement: Statement, original: Statement, found: Match) -> List<Int> {
  proved require matching.makes_equal(found, statement, original)
  claim is_order_of(result, assumed(statement.premises), assumed(original.premises), found)

  var numbers = Map<Size, Int>()
  for at, premise in original.premises {
    invariant numbers.size == assumed(original.premises[..at]).size
    invariant every place: Size {
      numbers.has(place) == (place < at and not original.premises[place].is_declaration())
    }

    invariant every place, number in numbers {
      1 <= number <= numbers.size
        and assumed(original.premises[..at])[number - 1] == original.premises[place]
    }

    invariant every a, m in numbers {
      every b, n in numbers { a == b or m != n }
    }

    if not premise.is_declaration() { numbers.put(at, numbers.size + 1) }
  }

  var order = List<Int>()
  for at, counterpart in found.premises {
    invariant is_order_of(
      order,
      assumed(statement.premises[..at]),
      assumed(original.premises),
      found,
    )
    invariant every number in order {
      any done in 0..at { numbers.get(found.premises[done]) == number }
    }

    prove statement.premises[at].is_declaration() == original.premises[counterpart].is_declaration()
    if numbers.get(counterpart) is some(number) { order.push(number) }
  }

  order
}
