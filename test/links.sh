#!/bin/sh
# Only the built program, PROGRAM, is held to the limits in package.stet.
set -eu

mkdir guild mine
"$PROGRAM" --invent 7 --print > guild/ours.txt
cd mine

opens() {
  "$PROGRAM" --print "$1" | cmp - ../guild/ours.txt
}

ln -s ../guild/ours.txt linked.txt
opens linked.txt
opens "$PWD/linked.txt"

ln -s ../guild shelf
opens shelf/ours.txt

ln -s ours.txt ../guild/latest.txt
opens ../guild/latest.txt

cp ../guild/ours.txt "my copy.txt"
opens "my copy.txt"
opens ../guild/ours.txt
opens /dev/stdin < ../guild/ours.txt
