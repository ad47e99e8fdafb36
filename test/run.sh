#!/bin/sh
# Runs the built program on the demo, and checks its help and its exit codes.
set -eu
project=$(dirname "$0")/..

expect_exit() {
  expected=$1
  shift
  code=0
  "$PROGRAM" "$@" > out 2> err || code=$?
  test "$code" = "$expected" || { echo "$*: exited with $code: $(cat err)"; exit 1; }
}

expect_exit 0 --help
grep -q usage out

expect_exit 2 missing
grep -q 'audit.json: no such file or folder' err

expect_exit 1 "$project/demo" --out marked
grep -q 'Proposed: put #0000006a' out
test -s marked/1-sunset-marked.png

# The proposal passes as a top layer, and one step fainter fails.
cp -R "$project/demo" fixed
sed 's/70%)"/&, "#0000006a"/' "$project/demo/audit.json" > fixed/audit.json
expect_exit 0 fixed
sed 's/70%)"/&, "#00000069"/' "$project/demo/audit.json" > fixed/audit.json
expect_exit 1 fixed

# In steps, it passes as it's pasted, and the step below fails.
sed 's/"size"/"step": 5, &/' "$project/demo/audit.json" > fixed/audit.json
expect_exit 1 fixed
grep -qx 'In steps of 5%: rgb(0 0 0 / 45%).' out
sed 's|70%)"|&, "rgb(0 0 0 / 45%)"|' "$project/demo/audit.json" > fixed/audit.json
expect_exit 0 fixed
sed 's|70%)"|&, "rgb(0 0 0 / 40%)"|' "$project/demo/audit.json" > fixed/audit.json
expect_exit 1 fixed

# The demo's desktop screen is the plain demo, so it gets the same lines.
expect_exit 1 "$project/demo"
sed '/^$/,$d' out > plain
expect_exit 1 "$project/demo/screens" --out screens
sed -n '/ on desktop:/,/^$/p' out | sed '/^$/d; s/ on desktop:/:/' | diff plain -
grep -q '^desktop alone needs #0000006a (41.6%), set by "light" on sunset.jpg.$' out
grep -q '^phone alone needs #00000065 ' out
test -s screens/phone-1-sunset-marked.png

# A link with a color's name counts as what it leads to. One that leaves the folder can't be followed,
# so it may be a picture.
sed 's/"snow.jpg"/"snow"/' "$project/demo/audit.json" > fixed/audit.json
ln -s masks fixed/snow
expect_exit 1 fixed
for target in snow.jpg ../plain; do
  rm fixed/snow
  ln -s "$target" fixed/snow
  expect_exit 2 fixed
  grep -qF ./snow err
done
