$ nodiv find 1/4 --from -8 --to 8 --round toward-zero --word 8 --signed --signed
Accepted: x * 1/4, rounded toward zero
  It's exact, with no overflow, for -8 <= x <= 8.
  Its widest exact range is -128 <= x <= 127.

Recipe (each line is worked out at the width of its widest variable)
  def scale(x: i8) -> i8:
      n: u8 = abs(x)
      t: u8 = n
      y: u8 = t >> 2
      return -y if x < 0 else y

Error bounds
  A bound that holds at a staircase's corners holds all along it.

  For n = x from 0 to 8:
    |answer| is k = n // 4
    fraction: 0 <= r < 4, where r = n - 4*k
    recipe:   0 <= e < 4, where e = n - 4*k
      corner n  k  r  e
             0  0  0  0
             3  0  3  3
             7  1  3  3
             8  2  0  0

  For n = -x from 1 to 8:
    |answer| is k = n // 4
    fraction: 0 <= r < 4, where r = n - 4*k
    recipe:   0 <= e < 4, where e = n - 4*k
      corner n  k  r  e
             3  0  3  3
             4  1  0  0
             7  1  3  3
             8  2  0  0

Size bounds
  t <= 8 < 2^8
  y <= 2 < 2^8

Test cases
   x  answer
  -8      -2
  -7      -1
  -6      -1
  -5      -1
  -4      -1
  -3       0
  -2       0
  -1       0
   0       0
   1       0
   2       0
   3       0
   4       1
   6       1
   7       1
   8       2
[exit 0]

$ nodiv check 1/7 --to 2^65536-1 --round floor --word 65536 --multiplier 1 --shift 2^16
Rejected: the shift has to be less than the product's width. --product-words sets the product's width.
[exit 1]

