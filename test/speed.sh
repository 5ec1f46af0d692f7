#!/bin/sh
# Reports for long words take seconds. They'd take minutes with a step for each bit of the word.

# Takes the exit code and a phrase that the report must have, and then the arguments.
is_quick() {
  code=$1 phrase=$2
  shift 2
  timeout 20 "$PROGRAM" "$@" >report.txt
  if [ $? -ne "$code" ] || ! grep -qF "$phrase" report.txt; then
    echo "too slow, or wrong: $*" | cut -c1-120
    failed=1
  fi
}

failed=0
is_quick 0 "Just past that" find 1/7 --to 2^65535 --round floor --word 65536
is_quick 0 "Accepted" find 1/7 --to 2^65536-1 --round floor --word 65536
is_quick 1 "range is 0 <= x <= 1028." \
  check 1/10 --to 2000 --round floor --word 65536 --multiplier 205 --shift 11
is_quick 1 "Answers fit as far as" find 10^39000/10^38999+7 --to 2^65535 --round floor --word 65536

# No width can do without a tie step here, and each is tried first.
is_quick 0 "if rest <" find 17/14 --from -2^65534 --to 2^65534 --round half-even --word 65536

is_quick 0 "if rest <" \
  find 17/14 --from -2^65534 --to 2^65534 --round half-even --word 65536 --signed-product

is_quick 0 ", b is " check 1/2 --to 2^65535 --round ceiling --word 65536 \
  --multiplier 2^65534 --shift 65535 --bias 1 --product-words 2

long_fraction=$(python3 -c 'print(f"{3**645}/{2 * 7**364}")')
is_quick 0 "Just past that" \
  find "$long_fraction" --from -2^1021 --to 2^1021 --round half-even --word 1024

exit $failed
