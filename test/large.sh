#!/bin/sh
# Runs the built program on a large library, and on statements as deep as it accepts.
set -eu
vocabulary=$(dirname "$0")/../examples/mathlib.vocabulary

expect_summary() {
  code=0
  "$PROGRAM" "$vocabulary" "$1" > out || code=$?
  if [ "$code: $(tail -n 1 out)" != "1: $2" ]; then
    echo "$1: expected '1: $2', but got '$code: $(tail -n 1 out)'"
    exit 1
  fi
}

repeat() { awk -v text="$1" -v count="$2" 'BEGIN { for (i = 0; i < count; i++) printf "%s", text }'; }

# Each statement appears twice, and every lemma wants the same name.
awk 'BEGIN {
  for (i = 3; i < 50003; i++) {
    print "lemma first" i " (a b) : a < b -> 0 < a -> a + " i " < b"
    print "lemma second" i " (y x) : 0 < x -> x < y -> x + " i " < y"
  }
}' > many
expect_summary many 'Checked 100,000 lemmas: 100,000 misleading names, 50,000 duplicates.'
suggested=$(grep 'suggested name: ' out | sort -u | wc -l)
[ "$suggested" -eq 100000 ] || { echo "only $suggested different names were suggested"; exit 1; }

# One fact for 100,000 types. The first lemma has many variables, which mustn't be gone through again
# for each of the others.
awk 'BEGIN {
  printf "lemma mul_one (a"
  for (i = 0; i < 5000; i++) printf " v%d", i
  print " : T0) : a * 1 = a"
  for (i = 1; i < 100000; i++) print "lemma mul_one (a : T" i ") : a * 1 = a"
}' > typed
expect_summary typed 'Checked 100,000 lemmas: 99,999 reused names.'
suggested=$(grep 'suggested name: T[0-9]*\.mul_one$' out | sort -u | wc -l)
[ "$suggested" -eq 99999 ] || { echo "only $suggested types were suggested"; exit 1; }

# A chain of 1,990 assumptions, forwards and then backwards.
awk 'BEGIN {
  for (way = 0; way < 2; way++) {
    printf "lemma chain%d (", way
    for (i = 0; i <= 1990; i++) printf " v%d", i
    printf ") : "
    for (i = 0; i < 1990; i++) { n = way ? 1989 - i : i; printf "v%d < v%d -> ", n, n + 1 }
    print "0 < 1"
  }
}' > chain
expect_summary chain 'Checked 2 lemmas: 2 misleading names, 1 duplicate.'

# Naming those assumptions changes nothing in the report.
mv out with_arrows
sed -e 's/) : /) /' -e 's/\(v[0-9]* < v[0-9]*\) -> /(h : \1) /g' -e 's/0 < 1$/: &/' chain > named
mv named chain
expect_summary chain 'Checked 2 lemmas: 2 misleading names, 1 duplicate.'
cmp out with_arrows

for name in x y; do
  echo "lemma sum_$name (a) : a$(repeat ' + a' 1999)"
  echo "lemma calls_$name (a) : $(repeat 'abs(' 1999)a$(repeat ')' 1999)"
  echo "lemma types_$name : $(repeat 'exists (a : ' 999)1$(repeat '), 1' 999)"
  echo "lemma named_$name (p : Prop) (h : $(repeat 'p -> ' 1998)p) : ~p"
done > deep
expect_summary deep 'Checked 8 lemmas: 8 misleading names, 4 duplicates.'
