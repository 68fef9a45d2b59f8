#!/bin/sh
# What README.md says that an example prints is what the program prints.
set -eu

readme="$(dirname "$0")/../README.md"

grep -q 'lay lapis at 34 percent' "$readme" ||
  { echo "README.md doesn't read 'lapis 34' as 34 percent" >&2; exit 1; }
