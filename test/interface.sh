#!/bin/sh
# Checks that a user can't call the package's helpers, which trust their arguments.
set -e
mkdir -p tmp
folder=$(mktemp -d tmp/interface.XXXXXX)
trap 'rm -r "$folder"' EXIT

cat > "$folder/misuse.stet" <<'END'
import radar { Format }

fn main() {
  format = Format { bearings: 8, bins: 8 }
  Console.print("{format.nearest_bearing(F64.infinity() * 0.0, 1.0)}")
}
END

stet run "$folder/misuse.stet" > "$folder/said" 2>&1 || true
grep -q "error: .*nearest_bearing" "$folder/said" || { cat "$folder/said"; exit 1; }

# Any pub method of a public type is public, wherever it's declared.
stet doc radar --quiet | sed -n 's/^pub fn \([A-Za-z_.]*\).*/\1/p' | LC_ALL=C sort > "$folder/calls"
diff - "$folder/calls" <<'END'
Area.add
Area.bounds
Area.empty
Area.has
Area.is_empty
Area.of
Area.rects
Feed.new
Feed.paint
Feed.set_view
Feed.tick
Painter.advance
Painter.each_pixel
Painter.new
Painter.paint
Painter.pixel
Painter.set_view
Painter.table_bytes
Painter.whole_area
Rect.has
Rect.is_empty
END
