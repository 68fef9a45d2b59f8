#!/bin/sh
# Runs the built program, $PROGRAM, on real files.
set -eu

cat > study.txt <<END
paper 2 1 #414243
paint slate over-white #646566 over-black #646566
wash slate 100 rectangle -99,-99 99,99
reserve rectangle -9,-9 9,9
END
"$PROGRAM" study.txt out
printf 'P6\n2 1\n255\nABCABC' | cmp - out/painting.ppm

# A link from the picture's name to the sheet mustn't lead the program to overwrite the sheet.
mkdir linked
cp study.txt linked/study.txt
ln -s study.txt linked/painting.ppm
code=0
"$PROGRAM" linked/study.txt linked 2> err || code=$?
[ "$code" = 2 ]
cmp study.txt linked/study.txt
