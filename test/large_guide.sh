#!/bin/sh
# Builds a guide of 1,000 species with five recordings each, and reads it back.
set -e

python3 - <<'END'
import os, random
rng = random.Random(1)
for species in range(1000):
    folder = f"guide/Region {species % 5}/Family {species % 40}/Common bird {species}"
    os.makedirs(folder)
    for take in range(5):
        with open(f"{folder}/dawn song {take}.wav", "wb") as file:
            file.write(rng.randbytes(rng.randrange(60_000)))
END

"$PROGRAM" build guide card > report
"$PROGRAM" check card
"$PROGRAM" extract card tablet --as tablet
diff -r guide tablet

sums() { find "$1" -type f -exec cksum {} + | cut -d ' ' -f 1,2 | sort; }
"$PROGRAM" extract card player --as player
test "$(sums guide)" = "$(sums player)"

# A copy of the tree has other times and inodes, and gives the same card.
"$PROGRAM" build tablet again > report_again
cmp card again
cmp report report_again
