#!/bin/sh
# Gives build each kind of thing as its CARD, on a real disk.
set -e
. "$(dirname "$0")/helpers.sh"

mkdir guide folder
echo hoot > guide/hoot.wav
echo "HOOT.WAV = hoot.wav" > names.txt
cp names.txt before
ln -s names.txt link
mkfifo pipe

build() { "$PROGRAM" build guide "$1"; }

refused "isn't a card" build names.txt
refused "isn't a card" build link
cmp before names.txt

refused "it's a folder" build folder
refused "it's a pipe, a socket or a device" build pipe
refused "it's a pipe or a device" build /dev/zero
refused "it isn't a folder" build names.txt/card
refused "no such file or folder" build nowhere/card

# This gives the report and no card.
build /dev/null > dry_report
build card > report
cmp report dry_report

# A link can't put the card inside the tree, even if it leads to nothing yet.
ln -s guide/new_card inside
refused "can't be inside" build inside
test ! -e guide/new_card

# One that leads elsewhere is followed.
ln -s linked_card outside
build outside > report
cmp card linked_card
