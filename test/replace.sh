#!/bin/sh
# Replaces teams in full-size draws, with the built program, $PROGRAM. It starts in an empty folder.
set -eu
examples=$(dirname "$0")/../examples

# Naming the play-offs' winners adds two lines, and changes two names in the table.
cat "$examples/world-cup-2026.txt" - > winners <<'END'
replace FIFA play-off 1: DR Congo (CAF)
replace FIFA play-off 2: Iraq (AFC)
END
for seed in $(seq 30); do
  "$PROGRAM" "$examples/world-cup-2026.txt" --seed "$seed" > out
  {
    sed '/^$/,$d' out
    sed -n 's/^\(.\) .*\(FIFA play-off 1\)$/DR Congo (pot 4, CAF) replaces \2 in group \1./p' out
    sed -n 's/^\(.\) .*\(FIFA play-off 2\)$/Iraq (pot 4, AFC) replaces \2 in group \1./p' out
    tail -n 14 out | sed 's/FIFA play-off 1/DR Congo/; s/FIFA play-off 2/Iraq/'
  } > expected
  "$PROGRAM" winners --seed "$seed" > out
  diff expected out
done

# Every one of 192 teams is replaced. Each newcomer is from the next region, so they only fit together.
awk -f "$(dirname "$0")/large.awk" | awk '
  { print }
  /^T/ { print "replace " $1 ": N" substr($1, 2) " (R" (substr($2, 3, 1) + 1) % 6 ")" > "lines" }
' > large
cat lines >> large
"$PROGRAM" large --seed 1 > out
[ "$(grep -c ' replaces ' out)" = 192 ]

# The table has each newcomer in the group that its old team was drawn into.
sed -n 's/^T\([^ ]*\) .* goes to group \(.*\)\.$/N\1 \2/p' out | sort > expected
tail -n 32 out | awk '{ for (at = 2; at <= NF; at++) print $at, $1 }' | sort | diff expected -
