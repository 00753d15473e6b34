#!/bin/sh
# Runs each of README.md's examples as it's shown, and checks that it prints what README.md says.
set -e
rm -rf tmp/readme
mkdir -p tmp/readme
awk '
  /^```stet$/ { name = "tmp/readme/example_" ++count; part = "code"; next }
  /^```$/ || /^#/ { part = "" }
  /^This prints:$/ { part = "output" }
  part == "code" { print > (name ".stet") }
  part == "output" && sub(/^    /, "") { print > (name ".txt") }
' README.md

for example in tmp/readme/*.stet; do
  sed 's|^import pantry/fefo|import fefo|' "$example" > tmp/readme/local
  mv tmp/readme/local "$example"
  stet run "$example" > tmp/readme/printed
  diff "${example%.stet}.txt" tmp/readme/printed
done

# The tests in demo/ are of the code that README.md shows.
tail -n +2 demo/promise.stet | diff - tmp/readme/example_2.stet
tail -n +2 demo/recall.stet | diff - tmp/readme/example_3.stet
