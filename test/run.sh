#!/bin/sh
# Runs the built program on the example library, and then again with its suggestions applied, and
# with its findings accepted. Then it tries what only a real disk has.
set -eu
examples=$(dirname "$0")/../examples

# Checks a library, saves the report in the file out, and compares the exit code and the last line.
# A third argument has options.
expect_report() {
  code=0
  "$PROGRAM" ${3-} "$examples/mathlib.vocabulary" "$1" > out || code=$?
  if [ "$code: $(tail -n 1 out)" != "$2" ]; then
    echo "expected '$2', but got '$code: $(tail -n 1 out)'"
    exit 1
  fi
}

expect_report "$examples/algebra.lemmas" \
  '1: Checked 10 lemmas: 1 misleading name, 2 swapped variants, 1 duplicate.'

awk '/: (misleading name|swapped variant): / { name = $NF }
  /suggested name: / { print "s/^lemma " name " /lemma " $NF " /" }
  /: duplicate: / { print "/^lemma " $NF " /d" }' out > mend.sed
sed -f mend.sed "$examples/algebra.lemmas" > mended
expect_report mended '0: Checked 9 lemmas: nothing to report.'

: > accepted
"$PROGRAM" --record --accepted accepted "$examples/mathlib.vocabulary" "$examples/algebra.lemmas" \
  >> accepted || [ $? = 1 ]
expect_report "$examples/algebra.lemmas" '0: Checked 10 lemmas: nothing to report (4 accepted).' \
  '--accepted accepted'

# A file that's given again is read once. A link is another file, and so is one whose name differs
# only in a byte that isn't UTF-8.
echo 'lemma mul_one (a) : a * 1 = a' > one
ln -s one link
first=$(printf 'one\376') second=$(printf 'one\377')
cp one "$first" && cp one "$second"
"$PROGRAM" "$examples/mathlib.vocabulary" one link "$first" "$second" ./one ".//$first" > out \
  || [ $? = 1 ]
[ "$(tail -n 1 out)" = 'Checked 4 lemmas: 3 reused names, 3 duplicates.' ] \
  || { echo "expected four files to be read, but got '$(tail -n 1 out)'"; exit 1; }

code=0
"$PROGRAM" "$examples/mathlib.vocabulary" mended > /dev/full 2> err || code=$?
[ "$code" = 3 ] || { echo "expected exit code 3 for a lost report, but got $code"; exit 1; }
