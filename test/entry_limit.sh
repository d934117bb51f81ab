#!/bin/sh
# Builds a tree that gives each device just 250,000 entries, and then trees with more.
set -e
. "$(dirname "$0")/helpers.sh"

# These are 249,999 entries. Each device also gets one file of its own.
python3 - <<'END'
import os
for folder in range(499):
    os.makedirs(f"guide/{folder}")
    for file in range(500):
        open(f"guide/{folder}/{file}", "w").close()
END
echo beep > guide/1.MP3
echo picture > guide/1.JPG

build() { "$PROGRAM" build guide card --player-only '*.MP3' --tablet-only '*.JPG' "$@"; }

build > report
"$PROGRAM" check card
for device in player tablet; do
  test "$("$PROGRAM" list card --as $device | wc -l)" = 249501
done
cp card before

# A names file holds them all, and gives the same card.
"$PROGRAM" names guide names.txt --player-only '*.MP3' --tablet-only '*.JPG' > added
test "$(wc -l < added)" = 250000
build --names names.txt > report
cmp card before

# They were all renamed while they were in another folder, and each gets that name back.
sed 's|^|N|; s| = | = old/|' names.txt > moved.txt
"$PROGRAM" names guide moved.txt --reuse --player-only '*.MP3' --tablet-only '*.JPG' > added
sed 's|^|N|' names.txt | cmp - added

# Each line has a name that was chosen and a stray space, and gets a warning.
awk '{ print "N" NR " = " $3 " " }' names.txt > stray.txt
"$PROGRAM" names guide stray.txt --player-only '*.MP3' --tablet-only '*.JPG' > added 2> warnings
cmp names.txt added
awk '{ print "twocard: warning: line " NR " of the names file may be meant for " $3 }' names.txt |
  cmp - warnings

too_many() {
  message="the $1 would have $2 entries (files and folders), and the limit is 250,000"
  shift 2
  refused "$message" build "$@"
  test "$(cat error)" = "twocard: $message"
  cmp card before
}

touch guide/2.MP3
too_many player 250,001
too_many player 250,001 --names names.txt

# No size would do, so none is suggested.
mv guide/2.MP3 guide/2.JPG
too_many tablet 250,001 --size 64K

# The player is named even if the tablet is further over.
touch guide/2.MP3 guide/3.JPG
too_many player 250,001
