#!/bin/sh
# Gives build each kind of thing as its CARD, on a real disk.
set -e

mkdir guide folder
echo hoot > guide/hoot.wav
echo "HOOT.WAV = hoot.wav" > names.txt
cp names.txt before
ln -s names.txt link
mkfifo pipe

refused() {
  status=0
  "$PROGRAM" build guide "$1" > report 2> error || status=$?
  test "$status" = 1
  grep -q "$2" error
  test ! -s report
}

refused names.txt "isn't a card"
refused link "isn't a card"
cmp before names.txt

refused folder "it's a folder"
refused pipe "it's a pipe, a socket or a device"
refused /dev/zero "it's a pipe or a device"
refused names.txt/card "it isn't a folder"
refused nowhere/card "no such file or folder"

# This gives the report and no card.
"$PROGRAM" build guide /dev/null > dry_report
"$PROGRAM" build guide card > report
cmp report dry_report
