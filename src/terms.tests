import ./helpers { lemmas_of }

fn subject_of(statement: Str) -> Text? {
  lemmas_of(["x {statement}"])[0].statement.subject_type().map(type_name => "{type_name}")
}

test "a lemma is about the named constant that all its own variables have as their type" {
  expect subject_of("(a : Nat) : a = a") == "Nat"
  expect subject_of("(a b : Data.Word) (unused : (Data.Word)) : a = b") == "Data.Word"
  expect subject_of("(a : Nat) : 0 < a -> forall b : Nat, a < b") == "Nat"
  expect subject_of("(p q : Prop) : p -> q") == "Prop"
}

test "an assumption's name and an inner quantifier's variable don't count" {
  expect subject_of("(a : Nat) (h : 0 < a) (k : Prime(a)) : a != 0") == "Nat"
  expect subject_of("(a : Nat) : (forall x, x < a) -> exists y : Real, a < y") == "Nat"
  expect subject_of("(h : 0 < 1) : exists n : Nat, 0 < n") is none
}

test "any other lemma is about no type" {
  statement = each(
    ": 1 = 1",
    "(a) : a = a",
    "(a : Nat) (b) : a = b",
    "(a) (b : Nat) : a = b",
    "(a : Nat) (b : Int) (c : Nat) : a = c",
    "(a : Nat) : 0 < a -> forall b : Int, a < b",
    "(a : Nat) (h : Even(a)) : a = a",
    "(s : List(Nat)) : s = s",
    "(f : Nat -> Nat) : f = f",
    "(a : 2) : a = a",
    "(Nat : Nat) (a : Nat) : a = a",
  )
  expect subject_of(statement) is none
}
