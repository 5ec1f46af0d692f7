#!/bin/sh
# Each command's --help lists the options that choose a kind of recipe.
set -ex

"$PROGRAM" find --help | grep -q -- '^  --signed-product '
"$PROGRAM" check --help | grep -q -- '^  --signed-product '
"$PROGRAM" check --help | grep -q -- '^  --sign-step '
"$PROGRAM" check --help | grep -q -- '^  --bias B '
