#!/bin/sh
# Detail in a shape mustn't cost time at every pixel. Each sheet takes a few seconds, and would take
# minutes if every pixel were measured against every piece.
set -eu

. "$(dirname "$0")/helpers.sh"

# Prints COUNT points around a wavy outline that fills most of a paper: outline WIDTH HEIGHT COUNT
outline() {
  awk -v width="$1" -v height="$2" -v count="$3" 'BEGIN {
    for (at = 0; at < count; at++) {
      angle = 6.2832 * at / count
      reach = 0.45 + 0.03 * sin(9 * angle)
      printf " %d,%d", width * (0.5 + reach * cos(angle)), height * (0.5 + reach * sin(angle))
    }
  }'
}

sky='wash lapis 40 circle 0,0 9999'

printf '%s\n' "$sky" "reserve blob $(outline 4961 3508 400)" |
  paint_in_time 'a traced cloud on A3' 4961 3508

for shape in polygon blob 'stroke 9'; do
  for use in 'wash lapis 40' 'wash lapis 40 soft 60' reserve; do
    echo "$use $shape $(outline 3000 2000 10000)" | paint_in_time "a long $use $shape" 3000 2000
  done
done

{
  echo "$sky"
  awk 'BEGIN { for (n = 0; n < 20000; n++) print "reserve circle " n * 37 % 3000 "," n % 2000, 2 }'
} | paint_in_time 'falling snow' 3000 2000
