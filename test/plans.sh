#!/bin/sh
# A plan gives the same painting at the example's size, and a very long sheet has one in seconds.
set -eu

. "$(dirname "$0")/helpers.sh"

# Paints a sheet and then its plan, which has to be its own plan: replay SHEET
replay() {
  timeout 45 "$PROGRAM" "$1" out > /dev/null
  timeout 45 "$PROGRAM" out/plan.txt again > /dev/null
  cmp out/painting.ppm again/painting.ppm
  cmp out/plan.txt again/plan.txt
}

# This is README.md's plan.
{ cat "$evening"; echo 'glaze weeds #7a8f45 soft 20 ellipse 420,670 130 30'; } > weeds.txt
replay weeds.txt
cat "$evening" - <<END | diff - out/plan.txt
// glaze weeds #7a8f45 soft 20 ellipse 420,670 130 30
wash weld 53 soft 20 ellipse 420,670 130 30
wash malachite 12 soft 20 ellipse 420,670 130 30
END

# Each of the glazes has its own pixel, and their paint is listed after half a million other lines.
awk -v ink="$ink" 'BEGIN {
  print "paper 200 1 white"
  for (x = 0; x < 200; x++) print "glaze dot #909090 rectangle " x ",0 " x + 1 ",1"
  for (n = 0; n < 500000; n++) print "// note " n
  print ink
}' > long.txt
replay long.txt
[ "$(sed -n 2p out/plan.txt)" = "$ink" ]
grep -v '^wash' out/plan.txt | sed 's|^// glaze|glaze|; 2d' > kept.txt
echo "$ink" | cat kept.txt - | cmp - long.txt
