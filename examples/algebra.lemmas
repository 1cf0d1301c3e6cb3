# A small library. The names in this first part are all good.
lemma add_comm (a b : Int) : a + b = b + a
lemma mul_add (a b c : Int) : a * (b + c) = a * b + a * c
lemma sub_self (a : Int) : a - a = 0
lemma mul_pos (a b : Int) : 0 < a → 0 < b → 0 < a * b
lemma lt_of_le_of_lt (a b c : Int) : a ≤ b → b < c → a < c
lemma exists_prime_and_dvd (n : Nat) :
  n ≠ 1 → ∃ p, Prime(p) ∧ p ∣ n

# Each of these has something wrong.
lemma mul_zero (a : Int) : a * 1 = a
lemma zero_add (a : Int) : a + 0 = a
lemma add_le_add_left (a b c : Int) : a ≤ b → a + c ≤ b + c
lemma lt_of_lt_of_le (x y z : Int) : y < z → x ≤ y → x < z
