#!/bin/sh
# Runs README.md's two programs on its card, and expects each to print just what's shown below it.
set -e
mkdir -p tmp
folder=$(mktemp -d tmp/readme_XXXXXX)
trap 'rm -r "$folder"' EXIT

# Prints one of README.md's blocks, given its language and which of those it is.
readme_block() {
  awk -v start="\`\`\`$1" -v wanted="$2" \
    '/^```$/ { on = 0 } on; $0 == start { on = ++seen == wanted }' README.md
}

readme_block text 1 > "$folder/signups.card"
for example in 1 2; do
  readme_block stet $example | sed 's|risk/scorecard|scorecard|' > "$folder/main.stet"
  stet build "$folder/main.stet" --dev -o "$folder/program"
  "$folder/program" > "$folder/out"
  readme_block text $((example + 1)) | diff - "$folder/out"
done
