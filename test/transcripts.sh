#!/bin/sh
# Each file in transcripts/ has the reports that the owner asked for on one subject. This runs its
# commands again, and compares the whole output and the exit codes.

replay() {
  sed -n 's/^\$ nodiv //p' "$1" | while read -r arguments; do
    echo "\$ nodiv $arguments"
    "$PROGRAM" $arguments
    printf '[exit %d]\n\n' $?
  done
}

failed=0
for transcript in "$(dirname "$0")"/transcripts/*.txt; do
  replay "$transcript" | diff -u "$transcript" - || failed=1
done

exit $failed
