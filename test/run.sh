#!/bin/sh
# Runs the built program, $PROGRAM, on real files.
set -eu

cat > study.txt <<END
paper 2 1 #414243
paint slate over-white #646566 over-black #646566
wash slate 100 rectangle -99,-99 99,99
reserve rectangle -9,-9 9,9
END
"$PROGRAM" study.txt out
printf 'P6\n2 1\n255\nABCABC' | cmp - out/painting.ppm

# A link from a picture's name to the sheet mustn't lead the program to overwrite the sheet.
for picture in painting.ppm swatches.svg; do
  for link in 'ln -s' ln; do
    rm -rf linked
    mkdir linked
    cp study.txt linked/study.txt
    (cd linked && $link study.txt $picture)
    code=0
    "$PROGRAM" linked/study.txt linked 2> err || code=$?
    [ "$code" = 2 ]
    grep -q 'a picture would overwrite the sheet' err
    cmp study.txt linked/study.txt
  done
done
