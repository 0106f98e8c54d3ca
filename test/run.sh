#!/bin/sh
# Runs the built program, $PROGRAM, on a real clock and with real pipes. It starts in an empty folder.
set -eu
examples=$(dirname "$0")/../examples

# Runs a command, saves what it prints in the files out and err, and checks its exit code.
expect_exit() {
  expected_code=$1
  shift
  code=0
  "$@" > out 2> err || code=$?
  if [ "$code" != "$expected_code" ]; then
    echo "$*: expected exit code $expected_code, but got $code: $(cat err)"
    exit 1
  fi
}

expect_text() {
  grep -qF -- "$2" "$1" || { echo "expected '$2' in $1, but got: $(cat "$1")"; exit 1; }
}

expect_exit 0 "$PROGRAM" "$examples/small.txt" --order "$examples/small-order.txt"
expect_text out 'Iran would have no group left.'

# README.md shows that draw's two files and its output, each of them whole.
for shown in "$examples/small.txt" "$examples/small-order.txt" out; do
  case $(cat "$examples/../README.md") in
    *"$(sed 's/^./    &/' "$shown")"*) ;;
    *) echo "README.md doesn't show $shown as it is"; exit 1 ;;
  esac
done

# Replaying a seeded draw's order as a live draw gives the same output.
expect_exit 0 "$PROGRAM" "$examples/world-cup-2026.txt" --seed 2026
mv out seeded
sed -n 's/ (pot .*) goes to group .*//p' seeded > order
expect_exit 0 "$PROGRAM" "$examples/world-cup-2026.txt" --order - < order
diff seeded out

# A seed that has been published has to give the same groups in every later version. This one
# is from before the example had quarters.
grep -v quarter "$examples/world-cup-2026.txt" > no-quarters
expect_exit 0 "$PROGRAM" no-quarters --seed 2026
tail -n 13 out > groups
diff - groups <<'END'
Group  Pot 1          Pot 2        Pot 3         Pot 4
A      Mexico         Iran         Algeria       UEFA play-off A
B      Canada         Morocco      Paraguay      UEFA play-off D
C      Spain          Switzerland  Qatar         Ghana
D      United States  Croatia      Ivory Coast   Jordan
E      Argentina      South Korea  South Africa  UEFA play-off C
F      Belgium        Uruguay      Saudi Arabia  Haiti
G      England        Japan        Panama        Cape Verde
H      Brazil         Senegal      Uzbekistan    UEFA play-off B
I      Netherlands    Australia    Tunisia       Curaçao
J      Germany        Ecuador      Norway        FIFA play-off 1
K      France         Colombia     Scotland      New Zealand
L      Portugal       Austria      Egypt         FIFA play-off 2
END

# The World Cup's top four seeds are each in a quarter of their own.
for seed in $(seq 30); do
  expect_exit 0 "$PROGRAM" "$examples/world-cup-2026.txt" --seed "$seed"
  for quarter in EFI DGH ACL BJK; do
    [ "$(grep -cE "^[$quarter] +(Spain|Argentina|France|England) " out)" = 1 ]
  done
done

# No qualifying group has a clash, a finalist out of place, three winter venues or two trips to
# Kazakhstan.
winter='Belarus|Estonia|Faroe|Finland|Iceland|Latvia|Lithuania|Norway|Ukraine'
far='England|France|Iceland|Portugal|Spain|Wales|Ireland|Scotland'
for seed in $(seq 30); do
  expect_exit 0 "$PROGRAM" "$examples/european-qualifying.txt" --seed "$seed"
  if tail -n 10 out | grep -E \
    -e 'Armenia.*Azerbaijan|Spain.*Gibraltar|Ukraine.*Belarus|(Serbia|Bosnia).*Kosovo' \
    -e '^[F-J] +(Switzerland|Portugal|Netherlands|England)' \
    -e "(($winter).*){3}" -e "(($far).*){2}Kazakhstan"
  then
    echo "seed $seed breaks a condition"
    exit 1
  fi
done

# A team that comes down a pipe is answered while the pipe is still open.
mkfifo balls answers
"$PROGRAM" "$examples/small.txt" --order - < balls > answers 2> err &
exec 3> balls 4< answers
echo Brazil >&3
timeout 20 head -n 2 <&4 > out
expect_text out 'Brazil (pot 1, America) goes to group B.'
exec 3>&-
code=0
wait $! || code=$?
[ "$code" = 4 ]

# A draw of 192 teams finishes, unless it has too little time.
awk -f "$(dirname "$0")/large.awk" > large
expect_exit 0 "$PROGRAM" large --seed 1
[ "$(grep -c 'goes to group' out)" = 192 ]

expect_exit 3 "$PROGRAM" large --seed 1 --time-limit 100us
expect_text err 'ran out of time'

# The same teams, with every kind of special condition.
awk 'function list(prefix, from, to,   text) {
  for (text = prefix from; ++from < to;) text = text ", " prefix from
  return text
}
BEGIN {
  for (n = 0; n < 4; n++) {
    print "quarter Q" n ": " list("G", 8 * n, 8 * n + 8)
    print "only T1-" n ": " list("G", 0, 8)
    print "different groups: T2-" n ", T5-" n
    print "long trip T4-" n ": " list("T0-", 0, 12) ", " list("T3-", 0, 12)
  }
  print "different quarters: " list("T0-", 0, 4)
  print "set Winter: " list("T2-", 0, 14) ", " list("T3-", 10, 24)
  print "limit Winter per group: at most 1\nlimit Winter per quarter: exactly 7"
}' >> large
expect_exit 0 "$PROGRAM" large --seed 1
[ "$(grep -c 'goes to group' out)" = 192 ]
