$ nodiv check 1/255 --to 65025 --round half-away --word 32 --multiplier 0x8081 --shift 23 --bias 127
Accepted: x * 1/255, rounded to nearest, ties away from zero
  It's exact, with no overflow, for 0 <= x <= 65025.
  Its widest exact range is 0 <= x <= 66171.
  Just past that, at x = 66172, the recipe gives 260, but the answer is 259.

Recipe (each line is worked out at the width of its widest variable)
  def scale(x: u32) -> u32:
      b: u32 = x + 127
      t: u32 = b * 32897
      y: u32 = t >> 23
      return y

Error bounds
  A bound that holds at a staircase's corners holds all along it.

  For n = x from 0 to 65025:
    |answer| is k = (n + 127) // 255
    fraction: 0 <= r < 255, where r = n + 127 - 255*k
    recipe:   0 <= e < 8388608, where e = 32897*n + 4177919 - 8388608*k
      corner n    k    r        e
           127    0  254  8355838
           128    1    0      127
         64897  254  254  8388096
         64898  255    0    32385

Size bounds
  t <= 2143305344 < 2^32
  y <= 255 < 2^32

Test cases
      x  answer
      0       0
      1       0
    126       0
    127       0
    128       1
    129       1
  64896     254
  64897     254
  64898     255
  64899     255
  65024     255
  65025     255
[exit 0]

$ nodiv check 1/1000 --to 65535 --round ceiling --word 32 --multiplier 67109 --shift 26 --bias 999
Rejected: at x = 65000, the product is 4429126891, which overflows u32.
  Its widest exact range is 0 <= x <= 63000.
  Just past that, at x = 63001, the product is 4294976000, which overflows u32.
  --product-words sets the product's width.

Recipe (each line is worked out at the width of its widest variable)
  def scale(x: u32) -> u32:
      b: u32 = x + 999
      t: u32 = b * 0x10625
      y: u32 = t >> 26
      return y
[exit 1]

$ nodiv check 1/10 --to 1000 --round half-toward-zero --word 32 --multiplier 205 --shift 11 --bias 5
Rejected: at x = 5, the recipe gives 1, but the answer is 0.
  Its widest exact range is 0 <= x <= 4.
  Just past that, at x = 5, the recipe gives 1, but the answer is 0.

Recipe (each line is worked out at the width of its widest variable)
  def scale(x: u32) -> u32:
      b: u32 = x + 5
      t: u32 = b * 205
      y: u32 = t >> 11
      return y
[exit 1]

$ nodiv check 1/10 --from -1000 --to 1000 --round half-away --word 16 --multiplier 6553 --shift 16 --bias 5 --addend 6553 --product-words 2
Accepted: x * 1/10, rounded to nearest, ties away from zero
  It's exact, with no overflow, for -1000 <= x <= 1000.
  Its widest exact range is -10924 <= x <= 10924.
  Just past that, at x = -10925, the recipe gives -1092, but the answer is -1093.
  Just past that, at x = 10925, the recipe gives 1092, but the answer is 1093.
  This verdict is for code that works on |x|. If yours works on x itself, pass --signed-product.

Recipe (each line is worked out at the width of its widest variable)
  def scale(x: i16) -> i16:
      n: u16 = abs(x)
      b: u16 = n + 5
      t: u32 = b * 6553 + 6553
      y: u16 = t >> 16
      return -y if x < 0 else y

Error bounds
  A bound that holds at a staircase's corners holds all along it.

  For n = x from 0 to 1000:
    |answer| is k = (n + 5) // 10
    fraction: 0 <= r < 10, where r = n + 5 - 10*k
    recipe:   0 <= e < 65536, where e = 6553*n + 39318 - 65536*k
      corner n    k  r      e
             4    0  9  65530
             5    1  0   6547
           994   99  9  64936
           995  100  0   5953

  For n = -x from 1 to 1000:
    |answer| is k = (n + 5) // 10
    fraction: 0 <= r < 10, where r = n + 5 - 10*k
    recipe:   0 <= e < 65536, where e = 6553*n + 39318 - 65536*k
      corner n    k  r      e
             4    0  9  65530
             5    1  0   6547
           994   99  9  64936
           995  100  0   5953

Size bounds
  t <= 6592318 < 2^32
  y <= 100 < 2^16

Test cases
      x  answer
  -1000    -100
   -999    -100
   -996    -100
   -995    -100
   -994     -99
   -993     -99
     -6      -1
     -5      -1
     -4       0
     -3       0
     -1       0
      0       0
      1       0
      3       0
      4       0
      5       1
      6       1
    993      99
    994      99
    995     100
    996     100
    999     100
   1000     100
[exit 0]

$ nodiv check 125/3 --to 1000 --round ceiling --word 16 --whole 41 --multiplier 0xaaab --shift 16 --bias 1 --product-words 2
Accepted: x * 125/3, rounded toward plus infinity
  It's exact, with no overflow, for 0 <= x <= 1000.
  Its widest exact range is 0 <= x <= 1572.
  Just past that, at x = 1573, y is 65542, which overflows u16.

Recipe (each line is worked out at the width of its widest variable)
  def scale(x: u16) -> u16:
      b: u16 = x + 1
      t: u32 = b * 43691
      y: u16 = x * 41 + (t >> 16)
      return y

Error bounds
  A bound that holds at a staircase's corners holds all along it.

  For n = x from 0 to 1000:
    |answer| is k = (125*n + 2) // 3
    fraction: 0 <= r < 3, where r = 125*n + 2 - 3*k
    recipe:   0 <= e < 65536, where e = 2730667*n + 43691 - 65536*k
      corner n      k  r      e
             0      0  2  43691
             2     84  0      1
           998  41584  0    333
           999  41625  2  44024

Size bounds
  t <= 43734691 < 2^32
  y <= 41667 < 2^16

Test cases
     x  answer
     0       0
     1      42
     2      84
     3     125
   997   41542
   998   41584
   999   41625
  1000   41667
[exit 0]

$ nodiv check 1/10^6 --from -2^31 --to 2^31-1 --round away-from-zero --word 32 --multiplier 0x10c6f7a0b5f --shift 60 --bias 999_999 --product-words 3
Accepted: x * 1/1000000, rounded away from zero
  It's exact, with no overflow, for -2147483648 <= x <= 2147483647.
  This verdict is for code that works on |x|. If yours works on x itself, pass --signed-product.

Recipe (each line is worked out at the width of its widest variable)
  def scale(x: i32) -> i32:
      n: u32 = abs(x)
      b: u32 = n + 0xf423f
      low: u64 = b * 0x6f7a0b5f
      high: u64 = b * 268 + (low >> 32)
      y: u32 = high >> 28
      return -y if x < 0 else y

Error bounds
  A bound that holds at a staircase's corners holds all along it.

  For n = x from 0 to 2147483647:
    |answer| is k = (n + 999999) // 1000000
    fraction: 0 <= r < 1000000, where r = n + 999999 - 1000000*k
    recipe:   0 <= e < 1152921504606846976, where e = 1152921504607*n + 1152920351685495393 - 1152921504606846976*k
        corner n     k       r                    e
               0     0  999999  1152920351685495393
               1     1       0               153024
      2147000000  2147  999999  1152920352014037921
      2147000001  2148       0            328695552

  For n = -x from 1 to 2147483648:
    |answer| is k = (n + 999999) // 1000000
    fraction: 0 <= r < 1000000, where r = n + 999999 - 1000000*k
    recipe:   0 <= e < 1152921504606846976, where e = 1152921504607*n + 1152920351685495393 - 1152921504606846976*k
        corner n     k       r                    e
               1     1       0               153024
         1000000     1  999999  1152920351685648417
      2147000000  2147  999999  1152920352014037921
      2147000001  2148       0            328695552

Size bounds
  high * 2^32 + low % 2^32 <= 2477032998922774661729 < 2^96
  y <= 2148 < 2^32

Test cases
            x  answer
  -2147483648   -2148
  -2147483647   -2148
  -2147000002   -2148
  -2147000001   -2148
  -2147000000   -2147
  -2146999999   -2147
     -1000001      -2
     -1000000      -1
      -999999      -1
           -2      -1
           -1      -1
            0       0
            1       1
            2       1
   2146999999    2147
   2147000000    2147
   2147000001    2148
   2147000002    2148
   2147483646    2148
   2147483647    2148
[exit 0]

$ nodiv check 1/1000 --to 100 --round ceiling --word 8 --multiplier 131 --shift 15 --bias 999 --product-words 2
Rejected: the bias has to fit in a word. If your code works in one wider type, pass its width as --word, with --product-words 1.
[exit 1]

$ nodiv check 1/100 --from -100 --to -1 --round away-from-zero --word 8 --multiplier 1 --shift 8 --bias 200 --product-words 2
Rejected: at x = -1, the recipe gives 0, but the answer is -1.
  This verdict is for code that works on |x|. If yours works on x itself, pass --signed-product.

Recipe (each line is worked out at the width of its widest variable)
  def scale(x: i8) -> i8:
      n: u8 = abs(x)
      b: u8 = n + 200
      t: u16 = b
      y: u8 = t >> 8
      return -y if x < 0 else y
[exit 1]

