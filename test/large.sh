#!/bin/sh
# Runs the built program on the largest repeat, scale and range, and a great many models and parts.
set -e

echo 'material a #101010 #606060 #b0b0b0' > shades
echo 'shadow #202020' >> shades

printf 'model mast\nlayer x1000\na\n' > mast
"$PROGRAM" shades mast --out mast.out --scale 2
# A thousand sides of two pixels, a top of one, and the outline.
grep -q '"height": 2003' mast.out/sheet.json
"$PROGRAM" shades mast --out mast.out --scale 2 --split-shadows
# The shadow is the footprint's two pixels, drawn out by 5/9 of an edge for each cube.
grep -q '"width": 1113' mast.out/sheet.json

head -n 1 shades > no_shadow
"$PROGRAM" no_shadow mast --out mast.out --scale 32
grep -q '"height": 28018' mast.out/sheet.json

"$PROGRAM" "$(dirname "$0")/../examples/warehouse.txt" --out warehouse.out --scale 32
test "$(grep -c '"facing"' warehouse.out/sheet.json)" = 32

for n in $(seq 1000); do
  printf 'model m%d\nlayer x%d\naaa\na..\nlayer x%d\n.a.\n...\n' "$n" $((n % 20 + 1)) $((n / 50 + 1))
done > many
"$PROGRAM" shades many --out many.out --scale 2
test "$(grep -c '"facing"' many.out/sheet.json)" = 8000
"$PROGRAM" shades many --out many.out --scale 2 --split-shadows
test "$(grep -c '"shadow"' many.out/sheet.json)" = 8000

printf 'part p0\nlayer\na\n' > dot
printf 'model slide\nlayer\naa\nput p0 at -127..128 0 127\n' > slide
"$PROGRAM" no_shadow dot slide --out slide.out --scale 1
test "$(grep -c '"frame"' slide.out/sheet.json)" = 2048

printf 'model corner\nlayer\naa\naa\nput p0 at 128 128 127\n' > corner
"$PROGRAM" shades dot corner --show corner > corner.txt
test "$(grep -c '^[.a]\{256\}$' corner.txt)" = $((256 * 128))

# Each part has the last one twice, so expanding the puts one by one would never end.
for n in $(seq 100); do
  printf 'part p%d\nput p%d\nput p%d at 0 0 1\n' "$n" $((n - 1)) $((n - 1))
done > doubling
"$PROGRAM" shades dot doubling --show p100 > doubling.txt
test "$(grep -c '^a$' doubling.txt)" = 101
