#!/bin/sh
# Runs README.md's two whole programs as they're written, and compares what they print with what it
# says that they do.
set -e
mkdir -p tmp
folder=$(mktemp -d tmp/readme_programs.XXXXXX)
trap 'rm -r "$folder"' EXIT

# Prints the first block in this language after this heading.
block() {
  sed -n "/^## $1/,\$p" README.md |
    awk -v start="\`\`\`$2" '$0 == start { is_inside = 1; next } is_inside && /^```/ { exit } is_inside'
}

for heading in "A first picture" "Painting by turn number"; do
  block "$heading" stet | sed 's|harbor/radar/|../../|; s|harbor/radar|radar|' > "$folder/example.stet"
  stet build "$folder/example.stet" -o "$folder/example"
  "$folder/example" > "$folder/printed"
  block "$heading" text | diff - "$folder/printed"
done
