# What the scripts share. It has no #! line, so it isn't run as one of them.

examples="$(dirname "$0")/../examples"
evening="$examples/evening.txt"
lapis='paint lapis over-white #2440a8 over-black #0a1238'
ink='paint ink over-white #101010 over-black #101010'

# Paints the entries on standard input, and saves what's printed: paint_in_time WHAT WIDTH HEIGHT
paint_in_time() {
  {
    echo "paper $2 $3 white"
    echo "$lapis"
    cat
  } > study.txt
  timeout 45 "$PROGRAM" study.txt out > recipes.txt ||
    { echo "$1 wasn't painted in time" >&2; exit 1; }
}
