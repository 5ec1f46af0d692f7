#!/bin/sh
# Each command's --help lists the options that choose a kind of recipe, and the limit on a word.
set -ex

"$PROGRAM" find --help | grep -q -- '^  --signed-product '
"$PROGRAM" check --help | grep -q -- '^  --signed-product '
"$PROGRAM" check --help | grep -q -- '^  --sign-step '
"$PROGRAM" check --help | grep -q -- '^  --bias B '

limit=$("$PROGRAM" find 1/3 --to 9 --round floor --word 0 2>&1 | grep -o 'from 1 to [0-9]*')
"$PROGRAM" --help | grep -q -- "^  --word BITS .*(${limit#from })"
