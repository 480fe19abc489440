#!/bin/sh
# Tests the output and exit codes of the built program, $PROGRAM. It runs in an empty folder.
set -e

# Runs a command, saves what it prints in the files out and err, and checks its exit code.
expect_exit() {
  expected_code=$1
  shift
  code=0
  "$@" > out 2> err || code=$?
  if [ "$code" != "$expected_code" ]; then
    echo "$*: expected exit code $expected_code, but got $code: $(cat err)"
    exit 1
  fi
}

expect_text() {
  grep -qF -- "$2" "$1" || { echo "expected '$2' in $1, but got: $(cat "$1")"; exit 1; }
}

printf 'material a #102030 #405060\nmodel cube\nlayer\na\n' > cube.txt
expect_exit 0 "$PROGRAM" cube.txt --out made/here
expect_text made/here/sheet.svg '#405060'
expect_text made/here/sheet.json '"facing": "south_west"'
test "$(head -n 1 made/here/sheet.ppm)" = P6

expect_exit 0 "$PROGRAM" "$(dirname "$0")/../examples/warehouse.txt" --out made/here
expect_text made/here/sheet.json '"model": "forklift"'
# A new checksum means that users' sheets change. If that wasn't meant, mend the code. If it was,
# compare the old and new sheet.svg by eye, put the new sum here, and say in the commit what changed.
(cd made/here && cat sheet.svg sheet.ppm sheet.json) | cksum > sum
expect_text sum '870748348 502123'

expect_exit 0 "$PROGRAM" "$(dirname "$0")/../examples/lift.txt" --out made/here
expect_text made/here/sheet.json '"frame": 5'

printf 'model cube\nlayer\na\n' > typo.txt
expect_exit 1 "$PROGRAM" typo.txt --out made/here
expect_text err 'typo.txt:3:1: no material'

expect_exit 2 "$PROGRAM" missing --out made/here
expect_text err 'no such file or folder'

expect_exit 0 "$PROGRAM" --help
expect_text out usage

# Saving through links mustn't leave their folder with new sheets and an old index.
expect_exit 0 "$PROGRAM" cube.txt --out linked/assets
cp -R linked/assets before
for name in sheet.svg sheet.ppm sheet.json; do ln -s "assets/$name" "linked/$name"; done
expect_exit 3 "$PROGRAM" cube.txt --out linked --scale 8
diff -r before linked/assets
expect_text err 'linked/sheet.svg is a link'

ln -s linked/assets shortcut
expect_exit 0 "$PROGRAM" cube.txt --out shortcut --scale 8
expect_text linked/assets/sheet.json '"scale": 8'

expect_exit 0 "$PROGRAM" cube.txt --out shortcut/. --scale 7
expect_text linked/assets/sheet.json '"scale": 7'
expect_exit 0 "$PROGRAM" cube.txt --out "$PWD/dotted/here/./."
expect_text dotted/here/sheet.json '"scale": 4'

ln -s assets/sheet.ppm linked/sheet-shadows.ppm
rm linked/sheet.*
echo 'shadow #202020' > shadow.txt
expect_exit 3 "$PROGRAM" cube.txt shadow.txt --out linked --split-shadows
expect_text err 'linked/sheet-shadows.ppm is a link'
test ! -e linked/sheet.svg

# A link or a folder with a shadow sheet's name doesn't stop a save without shadows, and is kept.
mkdir linked/sheet-shadows.svg
expect_exit 0 "$PROGRAM" cube.txt --out linked
test -d linked/sheet-shadows.svg
test -L linked/sheet-shadows.ppm
test -s linked/assets/sheet.ppm
