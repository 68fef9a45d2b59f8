#!/bin/sh
# A shape takes about as long whichever way it leans. Each sheet takes a few seconds, and would take
# minutes if its time went by the upright rectangles around its parts.
set -eu

top=$(cd "$(dirname "$0")/.." && pwd)
. "$top/test/helpers.sh"

# stet test doesn't run this script, so it finds the built program and an empty folder for itself.
PROGRAM="$top/tmp/main"
folder=$(mktemp -d)
trap 'rm -rf "$folder"' EXIT
cd "$folder"

# Prints the points of a reed at every fifth X: reeds FIRST_X LAST_X ROOT_Y TIP_Y LEAN
reeds() {
  seq "$1" 5 "$2" |
    awk -v root="$3" -v tip="$4" -v lean="$5" '{ printf " %d,%d %d,%d", $1, root, $1 + lean, tip }'
}

paint_in_time 'a bed of reeds' 2400 1200 <<END
wash lapis 40 blob 0,1200 $(reeds 0 2395 1150 400 2) 2400,1200
target tops #6482cf over rectangle 100,420 400,520
target roots #6482cf over rectangle 2000,1000 2300,1100
END
diff - recipes.txt <<END
tops #6482cf over #e3e8f6
  lapis 42: #6682ce misses by 0.3 (hard to tell apart)
roots #6482cf over #9baee0
  lapis 21: #6782cd misses by 0.5 (hard to tell apart)
END

echo "wash lapis 40 blob 0,3508 $(reeds 0 4955 3400 1700 2) 4960,3508" |
  paint_in_time 'a bed of reeds on A3' 4961 3508

# These beds run far off the paper, so that they have many reeds and few pixels.
for lean in 2 900 -900 9000; do
  bed="-10000,600 $(reeds -10000 20000 550 20 $lean) 20000,600"
  for shape in polygon blob 'stroke 2'; do
    paint_in_time "a $shape of reeds that lean by $lean" 800 600 <<END
wash lapis 40 $shape $bed
wash lapis 40 soft 30 $shape $bed
target bed navy over $shape $bed
END
    echo "reserve $shape $bed" | paint_in_time "a reserved $shape that leans by $lean" 800 600
  done
done

# Prints an entry for each streak of rain: rain ENTRY STEP LAST_X HEIGHT LEAN
rain() { for x in $(seq 0 "$2" "$3"); do echo "$1 $x,0 $((x + $5)),$4"; done; }

{
  rain 'wash lapis 30 stroke 3' 4 1196 1700 1200
  echo 'target rain #6482cf over rectangle 1000,700 1300,900'
} | paint_in_time 'a shower' 2400 1700
diff - recipes.txt <<END
rain #6482cf over #aabbe6
  lapis 27: #6581cd misses by 0.4 (hard to tell apart)
END

rain 'wash lapis 30 stroke 3' 7 2793 3508 2000 | paint_in_time 'rain on A3' 4961 3508
rain 'reserve stroke 3' 7 2793 3508 2000 | paint_in_time 'reserved rain on A3' 4961 3508

# Any thin shape has little of its rectangle, whether it's steep, shallow, bent or an outline.
for use in 'wash lapis 30' 'wash lapis 30 soft 2' reserve; do
  for n in $(seq 0 14 1400); do
    echo "$use stroke 3 $((n + 3000)),0 $n,3508"
    echo "$use stroke 3 0,$n 4961,$((n + 2000))"
    echo "$use stroke 3 0,3508 2400,$n 4961,3508"
    echo "$use polygon $n,0 $((n + 3000)),3508 $((n + 3004)),3508"
  done | paint_in_time "a tangle of thin shapes, each a $use," 4961 3508
done
