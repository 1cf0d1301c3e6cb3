// Dropping variables and renumbering the rest leaves each declared once, and used only in its
// scope.
part of assumptions

spec fn is_rising(numbers: [Size]) -> Bool {
  every i in 0..numbers.size {
    every j in 0..i { numbers[j] < numbers[i] }
  }
}

proof fn same_declarations(new: Term, was: Term, kept: [Size], number: Size) {
  require is_rising(kept), renames_to(new, was, kept)
  claim new.introduces(number) == (number < kept.size and was.introduces(kept[number]))
  claim new.times_declared(number)
    == if number < kept.size { was.times_declared(kept[number]) } else { 0 }

  if new is :apply(_, operands) and was is :apply(_, others) {
    prove every i in 0..operands.size {
      operands[i].times_declared(number)
        == if number < kept.size { others[i].times_declared(kept[number]) } else { 0 }
    } by {
      same_declarations(operands[i], others[i], kept, number)
    }
  }
}

// What declaring and scoping need to know about one term and one variable.
spec fn agrees(new: Term, was: Term, kept: [Size], number: Size) -> Bool {
  if number >= kept.size {
    return new.times_declared(number) == 0 and not new.is_free(number)
  }

  new.times_declared(number) == was.times_declared(kept[number])
    and (if new.is_free(number) { was.is_free(kept[number]) })
    and (if was.introduces(kept[number]) { new.introduces(number) })
}

proof fn term_agrees(new: Term, was: Term, kept: [Size], number: Size) {
  require is_rising(kept), renames_to(new, was, kept) or stands_for(new, was, kept)
  claim agrees(new, was, kept, number)

  source = if not renames_to(new, was, kept) and was is :apply(_, [_, type_term]) {
    type_term
  } else {
    was
  }

  same_declarations(new, source, kept, number)
}

proof fn same_total(new: [Term], was: [Term], kept: [Size], number: Size) {
  require new.size == was.size, every at in 0..new.size { agrees(new[at], was[at], kept, number) }
  claim new.sum(term => term.times_declared(number))
    == if number < kept.size { was.sum(term => term.times_declared(kept[number])) } else { 0 }

  if new.size > 0 {
    same_total(new[..new.size - 1], was[..was.size - 1], kept, number)
  }
}

proof fn stays_scoped(new: [Term], was: [Term], kept: [Size], at: Size, number: Size) {
  require new.size == was.size, every i in 0..new.size { agrees(new[i], was[i], kept, number) }
  require terms.are_scoped(was, []), at < new.size, new[at].is_free(number)
  claim any earlier in 0..at { new[earlier].introduces(number) }
}

proof fn stays_well_formed(new: Statement, was: Statement, kept: [Size]) {
  require was.has_own_numbers(), was.is_closed(), is_rewritten(new, was, kept)
  require is_rising(kept), every number in kept { number < was.variable_count }
  claim new.has_own_numbers() and new.is_closed()

  after = new.premises + [new.conclusion]
  before = was.premises + [was.conclusion]
  prove every number: Size {
    every at in 0..after.size { agrees(after[at], before[at], kept, number) }
  } by {
    term_agrees(after[at], before[at], kept, number)
  }

  prove every number: Size {
    after.sum(term => term.times_declared(number)) == if number < kept.size { 1 } else { 0 }
  } by {
    same_total(after, before, kept, number)
  }

  prove every at in 0..after.size {
    every number: Size {
      if after[at].is_free(number) {
        any earlier in 0..at { after[earlier].introduces(number) }
      }
    }
  } by {
    stays_scoped(after, before, kept, at, number)
  }
}
