#!/bin/sh
# Covers the largest paper with a wash at full strength, which gives settling its largest totals,
# and matches many targets from a large palette.
set -eu

{
  echo 'paper 6000 6000 #414243'
  for n in $(seq 10 39); do
    echo "paint p$n over-white #${n}c0$((99 - n)) over-black #000000 granulation 100"
    echo "target purple$n #80${n}80"
    echo "target green$n #${n}3820"
  done
  echo 'wash p10 100 rectangle -1000000,-1000000 1000000,1000000'
  echo 'reserve rectangle 0,5999 6000,6000'
} > large.txt
"$PROGRAM" large.txt out > recipes.txt

header_bytes=17
[ "$(wc -c < out/painting.ppm)" -eq $((header_bytes + 6000 * 6000 * 3)) ]

# The last row is reserved, and the paper's color spells ABC. The row above it is painted.
[ "$(tail -c 18000 out/painting.ppm | grep -ao ABC | wc -l)" -eq 6000 ]
[ "$(tail -c 36000 out/painting.ppm | grep -ao ABC | wc -l)" -eq 6000 ]

# The paints are all green. So each green target gets three recipes, and each purple one bare paper.
for file in recipes.txt out/swatches.svg; do
  [ "$(grep -c 'misses by' $file)" -eq 120 ]
  [ "$(grep -c 'bare paper' $file)" -eq 30 ]
done
