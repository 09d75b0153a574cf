#!/bin/sh
# Runs the whole trial on the processor's real vector instructions and cores, with and without AVX-512.
# The counts and sums are those that the package gave before it packed its batches.
set -e
folder=$(mktemp -d)
trap 'rm -r "$folder"' EXIT

expect() {
  wanted="$1 customers changed, and the answers add up to $2 "
  shift 2
  "$@" > "$folder/out"
  grep -q "^$wanted" "$folder/out" || { echo "$* didn't give: $wanted"; cat "$folder/out"; exit 1; }
}

stet build bench/trial.stet -o "$folder/widest"
stet build bench/trial.stet --no-avx512 -o "$folder/avx2"
for program in "$folder/widest" "$folder/avx2"; do
  expect 319921 26898512246 "$program"
  expect 0 240434 "$program" 100
  expect 32987 2745381330 "$program" 1000000 huge_values
  expect 32987 1617806213973 "$program" 1000000 huge_points
done
