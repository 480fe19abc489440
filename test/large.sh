#!/bin/sh
# Runs the built program on the largest repeat, the largest scale and a great many models.
set -e

echo 'material a #101010 #606060 #b0b0b0' > shades
echo 'shadow #202020' >> shades

printf 'model mast\nlayer x1000\na\n' > mast
"$PROGRAM" shades mast --out mast.out --scale 2
# A thousand sides of two pixels, a top of one, and the outline.
grep -q '"height": 2003' mast.out/sheet.json

head -n 1 shades > no_shadow
"$PROGRAM" no_shadow mast --out mast.out --scale 32
grep -q '"height": 28018' mast.out/sheet.json

"$PROGRAM" "$(dirname "$0")/../examples/warehouse.txt" --out warehouse.out --scale 32
test "$(grep -c '"facing"' warehouse.out/sheet.json)" = 32

for n in $(seq 1000); do
  printf 'model m%d\nlayer x%d\naaa\na..\nlayer x%d\n.a.\n...\n' "$n" $((n % 20 + 1)) $((n / 50 + 1))
done > many
"$PROGRAM" shades many --out many.out --scale 2
test "$(grep -c '"facing"' many.out/sheet.json)" = 8000
