#!/bin/sh
# Sends the commands' output to a full disk. That's a failure like any other.
set -e
. "$(dirname "$0")/helpers.sh"

# There are enough files for `list` to print them in several pieces.
mkdir guide
for take in $(seq 5000); do echo hoot > "guide/dawn song $take.wav"; done
"$PROGRAM" build guide card > report

onto_full_disk() { "$PROGRAM" "$@" > /dev/full; }

refused "the disk is full" onto_full_disk build guide card
refused "the disk is full" onto_full_disk list card --as player
refused "the disk is full" onto_full_disk check card

# The lines are saved even if they can't be printed.
"$PROGRAM" names guide printed.txt > added
refused "the disk is full" onto_full_disk names guide unprinted.txt
cmp added unprinted.txt
