#!/bin/sh
# Runs the built program on the example library, and then again with its suggestions applied, and
# with its findings accepted.
set -eu
examples=$(dirname "$0")/../examples

# Checks a library, saves the report in the file out, and compares the exit code and the last line.
# A third argument has options.
expect_report() {
  code=0
  "$PROGRAM" ${3-} "$examples/mathlib.vocabulary" "$1" > out || code=$?
  if [ "$code: $(tail -n 1 out)" != "$2" ]; then
    echo "expected '$2', but got '$code: $(tail -n 1 out)'"
    exit 1
  fi
}

expect_report "$examples/algebra.lemmas" \
  '1: Checked 10 lemmas: 1 misleading name, 2 swapped variants, 1 duplicate.'

awk '/: (misleading name|swapped variant): / { name = $NF }
  /suggested name: / { print "s/^lemma " name " /lemma " $NF " /" }
  /: duplicate: / { print "/^lemma " $NF " /d" }' out > mend.sed
sed -f mend.sed "$examples/algebra.lemmas" > mended
expect_report mended '0: Checked 9 lemmas: nothing to report.'

: > accepted
"$PROGRAM" --record --accepted accepted "$examples/mathlib.vocabulary" "$examples/algebra.lemmas" \
  >> accepted || [ $? = 1 ]
expect_report "$examples/algebra.lemmas" '0: Checked 10 lemmas: nothing to report (4 accepted).' \
  '--accepted accepted'

code=0
"$PROGRAM" "$examples/mathlib.vocabulary" mended > /dev/full 2> err || code=$?
[ "$code" = 3 ] || { echo "expected exit code 3 for a lost report, but got $code"; exit 1; }
