#!/bin/sh
# Runs each command in hints.txt, which has the reports that the owner asked for.
set -e
expected=$(dirname "$0")/hints.txt

sed -n 's/^\$ nodiv //p' "$expected" | while read -r arguments; do
  echo "\$ nodiv $arguments"
  code=0
  "$PROGRAM" $arguments || code=$?
  printf '[exit %d]\n\n' $code
done | diff "$expected" -
