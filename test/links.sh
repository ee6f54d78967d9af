#!/bin/sh
# Only the built program, PROGRAM, is held to the limits in package.stet.
set -eu

mkdir guild mine
"$PROGRAM" --invent 7 --print > guild/ours.txt
cd mine

opens() {
  "$PROGRAM" --print "$1" | cmp - ../guild/ours.txt
}

ln -s ../guild/ours.txt linked.txt
opens linked.txt
