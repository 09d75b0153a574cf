#!/bin/sh
# Runs the trial of days on ten million signups. It fails if plain counts disagree with its answers.
set -e
folder=$(mktemp -d)
trap 'rm -r "$folder"' EXIT

stet build bench/days.stet -o "$folder/days"
"$folder/days"
"$folder/days" 10000000 365 shuffled

# Everyone on one day, and then a day for each signup.
"$folder/days" 10000000 1
"$folder/days" 10000000 10000000 shuffled
