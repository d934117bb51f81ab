#!/bin/sh
# Puts a link, and then a pipe, in the tree. Each is refused, and the old card stays.
set -e
. "$(dirname "$0")/helpers.sh"

mkdir guide
echo hoot > guide/hoot.wav
"$PROGRAM" build guide card > report
cp card before

for make in "ln -s ../card" mkfifo; do
  $make guide/odd
  refused "only plain files and folders" "$PROGRAM" build guide card
  rm guide/odd
done
cmp card before
