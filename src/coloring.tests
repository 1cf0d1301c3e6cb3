import ./helpers { parsed }

test "renaming and reordering keep the fingerprint" {
  expect fingerprint(parsed("(a b c) : a <= b -> b < c -> a < c"))
    == fingerprint(parsed("(z y x) : y < z -> x <= y -> x < z"))
}

test "statements of one shape are told apart by where their variables occur" {
  statements = [
    "(a b c) : a <= b -> b < c -> a < c",
    "(a b c) : a < b -> b <= c -> a < c",
    "(a b c) : a <= b -> b < c -> c < a",
    "(a b c) : a <= b -> b < b -> a < c",
    "(a b c) : a <= b -> b < c -> a < a",
    "(a b c : Nat) : a <= b -> b < c -> a < c",
  ]
  expect Set.of(statements.map(text => fingerprint(parsed(text)))).size == statements.size
}
