#!/bin/sh
# Runs the largest drawer, outline and quantity, with the smallest margins and with the largest.
set -eu
. "$(dirname "$0")/expect.sh"

for margins in '"clearance": 0, "wall": 0.1, "finger": 0.1' \
  '"clearance": 1000, "wall": 1000, "finger": 1000'; do
  cat > job.json <<END
{$margins,
 "drawers": [{"name": "Hangar", "width": 10000, "length": 10000, "layers": [10000]}],
 "items": [
  {"name": "Wing", "thickness": 1, "outline": "M -10000,-10000 H 10000 V 10000"},
  {"name": "Door", "thickness": 10000, "quantity": 1000000, "outline": "M 0,0 H 4000 V 4000 H 0"}]}
END
  expect_exit 1 "$PROGRAM" job.json sheets
  pockets=$(grep -c '<polygon' sheets/drawer-1-layer-1.svg)
  expect_text out "  $((1000000 - pockets)) × Door: no room left"
  expect_text out '  1 × Wing: too large'

  # With the doors plugged, there's no room for another kind.
  sed 's/Door/Hatch/' job.json > changed.json
  expect_exit 1 "$PROGRAM" changed.json changed --keep sheets
  expect_text out " $pockets × Door (1 layer, 10000 mm): plugged"
  expect_text out '  1000000 × Hatch: no room left'
  cmp sheets/drawer-1-layer-1.svg changed/drawer-1-layer-1.svg
done

# The largest item whose notch has to move, with sharp edges that leave it just one end.
cat > job.json <<END
{"drawers": [{"name": "Hangar", "width": 10000, "length": 9955, "layers": [10]}],
 "items": [{"name": "Blade", "thickness": 1, "quantity": 2, "outline": "M 0,0 H 9960 V 9940 H 0",
   "sharp": "M 0,0 A 1e8,1e8 0 0 1 0,9940"}]}
END
expect_exit 1 "$PROGRAM" job.json sheets
expect_text out '  1 × Blade: no room left'
expect_exit 1 "$PROGRAM" job.json changed --keep sheets
cmp sheets/drawer-1-check.svg changed/drawer-1-check.svg

# The largest circle. It holds one dish, and the door would only fit if its corners were square.
cat > job.json <<END
{"drawers": [{"name": "Silo", "width": 10000, "length": 10000, "corner": 5000, "layers": [10]}],
 "items": [{"name": "Door", "thickness": 1, "outline": "M 0,0 H 7062 V 7062 H 0"},
  {"name": "Dish", "thickness": 1, "quantity": 1000000,
   "outline": "M 0,0 A 4984,4984 0 0 1 9968,0 A 4984,4984 0 0 1 0,0"}]}
END
for arguments in sheets 'changed --keep sheets'; do
  expect_exit 1 "$PROGRAM" job.json $arguments
  expect_text out '  1 × Door: too large'
  expect_text out '  999999 × Dish: no room left'
done
cmp sheets/drawer-1-layer-1.svg changed/drawer-1-layer-1.svg
