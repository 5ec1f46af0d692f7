$ nodiv find 125/3 --to 2^64-1 --round floor --word 64
No recipe: the answer for x = 18446744073709551615 is 768614336404564650625, which overflows u64.
  Answers fit as far as x = 442721857769029238.
[exit 1]

$ nodiv find 1/1000 --to 2^32-1 --round floor --word 32 --product-words 1
No recipe was found whose product fits in 32 bits. Narrow the range, or raise --product-words.
[exit 1]

