#!/bin/sh
# Forty glazes on the example take seconds, and the largest paper can be glazed all over.
set -eu

. "$(dirname "$0")/helpers.sh"

# This is README.md's glaze.
{ cat "$evening"; echo 'glaze weeds #7a8f45 soft 20 ellipse 420,670 130 30'; } > weeds.txt
"$PROGRAM" weeds.txt out | tail -n 5 > recipes.txt
diff - recipes.txt <<END
weeds #7a8f45 over #9aa3ca
  weld 53, then malachite 12: #7d8c48 misses by 1.2 (close)
  lapis 6, then weld 60: #8a8741 misses by 3.0 (close)
  weld 62, then indigo 4: #8d883d misses by 3.1 (close)
  recipe 1 as painted: #818e54 misses by 2.3 (close)
END

# Each covers the whole painting, and is a little darker than the last.
{
  cat "$evening"
  for level in $(seq 140 -3 23); do
    echo "glaze gray$level rgb($level,$level,$level) soft 20 rectangle 0,0 1100,760"
  done
} > forty.txt
timeout 90 "$PROGRAM" forty.txt out > recipes.txt ||
  { echo "forty glazes weren't painted in time" >&2; exit 1; }
for file in recipes.txt out/swatches.svg; do
  [ "$(grep -c 'recipe 1 as painted' $file)" -eq 40 ]
done

# Adding up 36 million pixels mustn't shift their average. The glaze hides the white, whatever its
# grain, so the painting comes out as the recipe says.
cat > largest.txt <<END
paper 6000 6000 white
$ink
glaze night #101010 rectangle -1000000,-1000000 1000000,1000000
END
"$PROGRAM" largest.txt out > recipes.txt
grep -qx 'night #101010 over #ffffff' recipes.txt
grep -qx '  recipe 1 as painted: #101010 misses by 0.0 (exact)' recipes.txt
grep -q '^wash ink [0-9]* rectangle -1000000,-1000000 1000000,1000000$' out/plan.txt
