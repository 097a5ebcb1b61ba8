#!/bin/sh
# Checks that a user can't call the package's helpers, which trust their arguments.
set -e
mkdir -p tmp
folder=$(mktemp -d tmp/interface.XXXXXX)
trap 'rm -r "$folder"' EXIT

cat > "$folder/misuse.stet" <<'END'
import radar { Format }

fn main() {
  format = Format { bearings: 8, bins: 8 }
  Console.print("{format.nearest_bearing(F64.infinity() * 0.0, 1.0)}")
}
END

stet run "$folder/misuse.stet" > "$folder/said" 2>&1 || true
grep -q "error: .*nearest_bearing" "$folder/said" || { cat "$folder/said"; exit 1; }
