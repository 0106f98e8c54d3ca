#!/bin/sh
# Draws the World Cup with long trips between two regions, on a real clock. It takes a minute or
# two, so the gate leaves it out. After `stet build`, run `slow/long_trips.sh tmp/main`.
set -eu
program=$1
cup=$(dirname "$0")/../examples/world-cup-2026.txt
work=$(mktemp -d)
trap 'rm -r "$work"' EXIT

teams() { sed -n "s/^  \(.*\) ($1)\$/\1/p" "$cup"; }

far_from_europe() {
  cat "$cup"
  teams "$1" | sed "s/.*/long trip &: $(teams UEFA | paste -sd,)/"
}

# Checks that a draw ends with this exit code within five seconds.
expect_exit() {
  code=0
  timeout 5 "$program" "$work/cup" --seed "$2" > "$work/out" 2>&1 || code=$?
  [ "$code" = "$1" ] || { echo "seed $2: expected exit code $1, but got $code"; exit 1; }
}

far_from_europe AFC > "$work/cup"
for seed in $(seq 500); do expect_exit 0 "$seed"; done

far_from_europe CAF > "$work/cup"
expect_exit 1 1
