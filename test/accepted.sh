#!/bin/sh
# Adopts the checker on libraries of 200,000 lemmas, each of which needs an entry.
set -eu
vocabulary=$(dirname "$0")/../examples/mathlib.vocabulary

# Records a library's findings, and compares the exit code and the last line of the next report.
# Comparing entries and lemmas pair by pair would take hours.
expect_after_recording() {
  code=0
  timeout 120 "$PROGRAM" --record "$vocabulary" "$1" > ok || code=$?
  [ "$code" = 1 ] || { echo "$1: expected exit code 1 from --record, but got $code"; exit 1; }
  code=0
  timeout 120 "$PROGRAM" --accepted ok "$vocabulary" "$1" > out || code=$?
  if [ "$code: $(tail -n 1 out)" != "$2" ]; then
    echo "$1: expected '$2', but got '$code: $(tail -n 1 out)'"
    exit 1
  fi
}

# Every name is misleading, and each statement appears twice.
awk 'BEGIN {
  for (i = 3; i < 100003; i++) {
    print "lemma first" i " (a b) : a < b -> 0 < a -> a + " i " < b"
    print "lemma second" i " (y x) : 0 < x -> x < y -> x + " i " < y"
  }
}' > many
expect_after_recording many '0: Checked 200,000 lemmas: nothing to report (300,000 accepted).'

# All have one name, and half of them have one statement too, so their entries are repeated.
awk 'BEGIN {
  for (i = 3; i < 100003; i++) {
    print "lemma same (a) : a < " i
    print "lemma same (a) : a < a"
  }
}' > alike
expect_after_recording alike '1: Checked 200,000 lemmas: 199,999 reused names (299,999 accepted).'
