#!/bin/sh
# What README.md says that an example prints is what the program prints.
set -eu

. "$(dirname "$0")/helpers.sh"

readme="$(dirname "$0")/../README.md"
sed -n 's/^    //p' "$readme" > shown.txt
grep -v '^    ' "$readme" > sentences.txt

"$PROGRAM" "$examples/study.txt" study > moss.txt
grep '^glaze ' shown.txt > glaze.txt
cat "$evening" glaze.txt > glazed.txt
"$PROGRAM" glazed.txt glazed > weeds.txt

# These are all of its indented lines, so a new example fails here until it's run too.
{
  cat "$examples/study.txt"
  echo 'stet build'
  echo 'tmp/main examples/study.txt tmp/study'
  cat moss.txt glaze.txt
  sed -n '/^weeds /,$p' weeds.txt
  sed -n '\|^// glaze |,$p' glazed/plan.txt
  echo 'stet prove --thorough'
  echo 'stet test --thorough --scripts'
} | diff shown.txt - ||
  { echo "README.md (<) doesn't show what its examples hold and print (>)" >&2; exit 1; }

# Lists each paint and the number that soon follows it, so "weld over it at 62" is "weld 62".
strengths() {
  paints=$(awk '$1 == "paint" { print $2 }' "$examples"/*.txt | paste -sd '|')
  grep -Eo "($paints)( [a-z]+){0,3} [0-9]+" | awk '{ print $1, $NF }'
}

# The only strengths that its sentences give are those of the first recipe, which they explain.
strengths < sentences.txt > said.txt
sed -n 2p moss.txt | strengths | diff said.txt - ||
  { echo "README.md's sentences (<) don't give its first recipe's strengths (>)" >&2; exit 1; }
