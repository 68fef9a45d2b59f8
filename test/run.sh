#!/bin/sh
# Runs the built program, $PROGRAM, on real files.
set -eu

. "$(dirname "$0")/helpers.sh"

cat > study.txt <<END
paper 2 1 #414243
paint slate over-white #646566 over-black #646566
wash slate 100 rectangle -99,-99 99,99
reserve rectangle -9,-9 9,9
END
"$PROGRAM" study.txt out
printf 'P6\n2 1\n255\nABCABC' | cmp - out/painting.ppm

# A link from a picture's name to the sheet mustn't lead the program to overwrite the sheet.
for picture in painting.ppm swatches.svg; do
  for link in 'ln -s' ln; do
    rm -rf linked
    mkdir linked
    cp study.txt linked/study.txt
    (cd linked && $link study.txt $picture)
    code=0
    "$PROGRAM" linked/study.txt linked 2> err || code=$?
    [ "$code" = 2 ]
    grep -q 'a picture would overwrite the sheet' err
    cmp study.txt linked/study.txt
  done
done

# Nor may a link from the plan's name. This sheet's plan would differ from it, by its line ending.
for link in 'ln -s' ln; do
  rm -rf linked
  mkdir linked
  printf 'paper 2 1 white\r\n' > linked/study.txt
  (cd linked && $link study.txt plan.txt)
  code=0
  "$PROGRAM" linked/study.txt linked 2> err || code=$?
  [ "$code" = 2 ]
  grep -q 'the plan would overwrite the sheet' err
  printf 'paper 2 1 white\r\n' | cmp - linked/study.txt
done

# Another sheet of hers is kept too, whether it's named plan.txt or plan.txt is a link to it.
for link in cp 'ln -s' ln; do
  rm -rf linked
  mkdir linked
  echo 'paper 2 1 white' > linked/final.txt
  (cd linked && $link final.txt plan.txt)
  code=0
  "$PROGRAM" study.txt linked 2> err || code=$?
  [ "$code" = 2 ]
  grep -q 'plan.txt.*move it, or give another folder' err
  echo 'paper 2 1 white' | cmp - linked/plan.txt
  [ "$(ls -A linked | wc -l)" -eq 2 ]
done

# Two outputs are one file by a hard link, a full path or a chain of links, even to a missing file.
for links in 'touch painting.ppm; ln painting.ppm swatches.svg' \
    'ln -s "$PWD/painting.ppm" swatches.svg' \
    'ln -s . here; ln -s here/spare swatches.svg; ln -s plan.txt spare'; do
  rm -rf linked
  mkdir linked
  (cd linked && eval "$links")
  ls -lA linked > before
  code=0
  "$PROGRAM" study.txt linked 2> err || code=$?
  [ "$code" = 2 ]
  grep -q 'are one file' err
  ls -lA linked | cmp - before
done

# The work is spread over the cores, and the same sheet still has to give the same pictures.
cat > twice.txt <<END
paper 400 300 ivory
$lapis granulation 60
paint weld over-white #f7cf27 over-black #3a3008
wash weld 60 soft 20 circle 150,150 120
wash lapis 50 to 5 blob 180,40 380,90 300,280
reserve stroke 12 100,250 200,130 320,90
target moss #7a8f45
END
for run in first second; do
  "$PROGRAM" twice.txt $run > $run.txt
done
cmp first.txt second.txt
cmp first/painting.ppm second/painting.ppm
cmp first/swatches.svg second/swatches.svg

# This is README.md's first painting.
"$PROGRAM" "$examples/study.txt" study > recipes.txt
diff - recipes.txt <<END
moss #7a8f45
  lapis 34, then weld 62: #868b41 misses by 1.9 (close)
  lapis 39: #7891c8 misses by 18.6 (clearly different)
  weld 99, then weld 100: #eca409 misses by 19.1 (clearly different)
END

# The evening's painting is pinned, byte for byte. It has sharp and thin reserves, with whole rims.
"$PROGRAM" "$evening" evening > /dev/null
[ "$(cksum < evening/painting.ppm)" = '3226026372 2508016' ]
