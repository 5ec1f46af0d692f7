$ nodiv check 1/4 --from -2^31 --to 2^31-1 --round toward-zero --word 32 --signed --multiplier 1 --shift 2
Accepted: x * 1/4, rounded toward zero
  It's exact, with no overflow, for -2147483648 <= x <= 2147483647.
  This verdict is for code that works on |x|. If yours works on x itself, pass --signed-product.

Recipe (each line is worked out at the width of its widest variable)
  def scale(x: i32) -> i32:
      n: u32 = abs(x)
      t: u32 = n
      y: u32 = t >> 2
      return -y if x < 0 else y

Error bounds
  A bound that holds at a staircase's corners holds all along it.

  For n = x from 0 to 2147483647:
    |answer| is k = n // 4
    fraction: 0 <= r < 4, where r = n - 4*k
    recipe:   0 <= e < 4, where e = n - 4*k
        corner n          k  r  e
               0          0  0  0
               3          0  3  3
      2147483644  536870911  0  0
      2147483647  536870911  3  3

  For n = -x from 1 to 2147483648:
    |answer| is k = n // 4
    fraction: 0 <= r < 4, where r = n - 4*k
    recipe:   0 <= e < 4, where e = n - 4*k
        corner n          k  r  e
               3          0  3  3
               4          1  0  0
      2147483647  536870911  3  3
      2147483648  536870912  0  0

Size bounds
  t <= 2147483648 < 2^32
  y <= 536870912 < 2^32

Test cases
            x      answer
  -2147483648  -536870912
  -2147483647  -536870911
  -2147483646  -536870911
           -5          -1
           -4          -1
           -3           0
           -2           0
           -1           0
            0           0
            1           0
            2           0
            3           0
            4           1
   2147483643   536870910
   2147483644   536870911
   2147483645   536870911
   2147483646   536870911
   2147483647   536870911
[exit 0]

$ nodiv check 1/10 --from -20000 --to 20000 --round toward-zero --word 16 --multiplier 205 --shift 11
Rejected: at x = -20000, the product is 4100000, which overflows u16.
  Its widest exact range is -319 <= x <= 319.
  Just past that, at x = -320, the product is 65600, which overflows u16.
  Just past that, at x = 320, the product is 65600, which overflows u16.
  --product-words sets the product's width.
  This verdict is for code that works on |x|. If yours works on x itself, pass --signed-product.

Recipe (each line is worked out at the width of its widest variable)
  def scale(x: i16) -> i16:
      n: u16 = abs(x)
      t: u16 = n * 205
      y: u16 = t >> 11
      return -y if x < 0 else y
[exit 1]

