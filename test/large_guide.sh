#!/bin/sh
# Builds a guide of 1,000 species with five recordings each, and reads it back.
set -e

python3 - <<'END'
import os, random
rng = random.Random(1)
for species in range(1000):
    folder = f"guide/Region {species % 5}/Family {species % 40}/Common bird {species}"
    os.makedirs(folder)
    for take in range(5):
        with open(f"{folder}/dawn song {take}.wav", "wb") as file:
            file.write(rng.randbytes(rng.randrange(60_000)))
END

"$PROGRAM" build guide card > report
"$PROGRAM" check card
"$PROGRAM" extract card tablet --as tablet
diff -r guide tablet

sums() { find "$1" -type f -exec cksum {} + | cut -d ' ' -f 1,2 | sort; }
"$PROGRAM" extract card player --as player
test "$(sums guide)" = "$(sums player)"

# A copy of the tree has other times and inodes, and gives the same card.
"$PROGRAM" build tablet again > report_again
cmp card again
cmp report report_again

# A link or a pipe is refused, and the old card stays.
for make in "ln -s ../card" mkfifo; do
  $make guide/odd
  status=0
  "$PROGRAM" build guide card 2> error || status=$?
  test "$status" = 1
  grep -q "only plain files and folders" error
  rm guide/odd
done
cmp card again

# A link can't put the card inside the tree, even if it leads to nothing yet.
ln -s guide/new_card inside
status=0
"$PROGRAM" build guide inside 2> error || status=$?
test "$status" = 1
grep -q "can't be inside" error
test ! -e guide/new_card

# One that leads elsewhere is followed.
ln -s linked_card outside
"$PROGRAM" build guide outside > report_again
cmp card linked_card

# Output that can't be written is a failure like any other.
for command in "build guide card" "list card --as player" "check card"; do
  status=0
  "$PROGRAM" $command > /dev/full 2> error || status=$?
  test "$status" = 1
  grep -q "the disk is full" error
done
