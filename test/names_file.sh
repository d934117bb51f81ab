#!/bin/sh
# Tries the names file on a real disk: odd names, links, a pipe, and several runs at once.
set -e
. "$(dirname "$0")/helpers.sh"

python3 - <<'END'
import os
os.makedirs(b"guide/caf\xe9/a = b/ deep ")
for name in [b"line\nbreak", b"return\r", b"back\\x{e9}", b"\xe9", b"#", "\u200f\ufffd".encode(),
             "\U0010fe2f\U0010fee9\U0010ffff".encode()]:
    with open(b"guide/caf\xe9/a = b/ deep /" + name, "wb") as file:
        file.write(name)
END

"$PROGRAM" names guide names.txt > added
test "$(wc -l < added)" = 9
cmp added names.txt
"$PROGRAM" build guide plain > report
"$PROGRAM" build guide card --names names.txt > report
cmp plain card
cat names.txt | "$PROGRAM" build guide card --names /dev/stdin > report
cmp plain card

refused_and_unchanged() {
  message=$1
  shift
  refused "$message" "$PROGRAM" "$@"
  cmp added names.txt
  cmp plain card
}

# No link makes the names file the card, or puts it inside the tree.
ln -s names.txt soft
ln names.txt hard
for other in soft hard; do
  refused_and_unchanged "can't be the card" build guide $other --names names.txt
  refused_and_unchanged "can't be the card" build guide names.txt --names $other
done

ln -s guide/new.txt inside
refused_and_unchanged "can't be inside" names guide inside
test ! -e guide/new.txt
cp names.txt guide/new.txt
refused_and_unchanged "can't be inside" build guide card --names inside
rm guide/new.txt

ln -s ../card guide/odd
refused_and_unchanged "only plain files and folders" names guide names.txt
rm guide/odd

# A link that leads elsewhere is followed, and stays a link.
mkdir kept
ln -s kept/names.txt outside
"$PROGRAM" names guide outside > output
test -L outside
cmp added kept/names.txt
"$PROGRAM" build guide card --names outside > report

# Eight runs want one name at once. Each adds its line, and only one gets the name.
for run in 1 2 3 4 5 6 7 8; do
  mkdir -p tree$run/EU/$run/CALLS
  touch tree$run/EU/$run/CALLS/A
  "$PROGRAM" names tree$run shared.txt > added$run &
done
wait
test "$(cat added? | sort)" = "$(sort shared.txt)"
test "$(wc -l < shared.txt)" = 17
test "$(grep -c '^CALLS = ' shared.txt)" = 1
"$PROGRAM" build tree1 card --names shared.txt > report
