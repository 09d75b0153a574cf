#!/bin/sh
# A development build may skip the checks on a large card's edits. README.md says to make the card or the
# fact whole instead, so this checks that such a build still stops at a mistake there, after 3,000 others.
set -e
mkdir -p tmp
folder=$(mktemp -d tmp/dev_build_XXXXXX)
trap 'rm -r "$folder"' EXIT

cat > "$folder/main.stet" <<'END'
import scorecard { Band, Card, Fact, Range }

fn main() {
  var text = "f0\n0 or less 0\n"
  for number in 1..3000 { text.add("{number} 20\n") }
  var large = scorecard.parse(text + "3000 or more 0\nmissing 0").facts[0]
  small = scorecard.parse("f0\nany 20\nmissing 0").facts[0]

  var facts = List<Fact>(), bands = copy large.bands
  for turn in 0..=3000 {
    Console.print("turn {turn}")
    if "{Env.args()[0]}" == "Card" {
      facts.push(Fact { ..small, name: "f{turn % 3000}" })
      Console.print("{Card { facts }.facts.size} facts")
    } else {
      bands[1] = Band { range: Range { low: 1, high: 1 + turn / 3000 }, points: turn }
      large = Fact { ..large, bands }
    }
  }
}
END

stet build "$folder/main.stet" --dev -o "$folder/program"
for type in Card Fact; do
  if "$folder/program" $type > "$folder/out" 2> "$folder/log"; then
    echo "a $type with a mistake was accepted"
    exit 1
  fi

  grep -F "not a valid $type" "$folder/log"
  tail -n 1 "$folder/out" | grep -Fx "turn 3000"
done
