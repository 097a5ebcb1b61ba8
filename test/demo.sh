#!/bin/sh
# Builds the demo as the README says, and looks at a few pixels of the picture that it saves.
set -e
folder=$(mktemp -d)
trap 'rm -r "$folder"' EXIT
stet build demo/main.stet -o "$folder/demo"
"$folder/demo" "$folder/harbor.bmp"

# Fails unless the pixel at x and y has this blue, green and red.
expect_pixel() {
  found=$(od -An -tu1 -j $((54 + 4 * (800 * (799 - $2) + $1))) -N 3 "$folder/harbor.bmp")
  [ "$(echo $found)" = "$3" ] || { echo "pixel $1, $2 is $found and not $3"; exit 1; }
}

[ "$(wc -c < "$folder/harbor.bmp")" -eq $((54 + 4 * 800 * 800)) ]
expect_pixel 799 0 "0 0 0"      # Beyond range.
expect_pixel 400 150 "48 22 6"  # Open water.
expect_pixel 700 400 "84 40 72" # The sector whose spokes were dropped.
expect_pixel 503 289 "40 231 245" # The ferry, whose 235 has 10 of noise added.
expect_pixel 399 569 "120 120 120" # The first ring, 150 pixels east of the antenna.
expect_pixel 400 569 "48 22 6"     # The water just beyond it.
