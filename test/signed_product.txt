$ nodiv check 30103/100000 --from -1600 --to 1600 --round floor --word 32 --signed-product --multiplier 78913 --shift 18
Accepted: x * 30103/100000, rounded toward minus infinity
  It's exact, with no overflow, for -1600 <= x <= 1600.
  Its widest exact range is -1650 <= x <= 1650.
  Just past that, at x = -1651, the recipe gives -497, but the answer is -498.
  Just past that, at x = 1651, the recipe gives 496, but the answer is 497.

Recipe (each line is worked out at the width of its widest variable)
  def scale(x: i32) -> i32:
      t: i32 = x * 0x13441
      y: i32 = t >> 18
      return y

Error bounds
  A bound that holds at a staircase's corners holds all along it.

  For n = x from 0 to 1600:
    |answer| is k = 351*n // 1166
    fraction: 0 <= r < 100000, where r = 30103*n - 100000*k
    recipe:   0 <= e < 262144, where e = 78913*n - 262144*k
      corner n    k      r       e
             0    0      0       0
           485  145  99955  261925
          1166  351     98      14

  For n = -x from 1 to 1600:
    |answer| is k = (146*n + 484) // 485
    fraction: 0 <= r < 100000, where r = 30103*n + 99999 - 100000*k
    recipe:   0 <= e < 262144, where e = 78913*n + 262143 - 262144*k
      corner n    k      r       e
           196   60    187     451
           485  146  99954  261924
          1166  352     97      13
          1455  438  99864  261486

Size bounds
  -2^31 <= -126260800 <= t <= 126260800 < 2^31
  -2^31 <= -482 <= y <= 481 < 2^31

Test cases
      x  answer
  -1600    -482
  -1599    -482
  -1456    -439
  -1455    -438
  -1454    -438
  -1167    -352
  -1166    -352
  -1165    -351
   -486    -147
   -485    -146
   -484    -146
   -197     -60
   -196     -60
   -195     -59
     -1      -1
      0       0
      1       0
    484     145
    485     145
    486     146
   1165     350
   1166     351
   1167     351
   1599     481
   1600     481
[exit 0]

$ nodiv check 1/3 --from -2^31 --to 2^31-1 --round toward-zero --word 32 --signed-product --multiplier 0x55555556 --shift 32 --product-words 2 --sign-step
Accepted: x * 1/3, rounded toward zero
  It's exact, with no overflow, for -2147483648 <= x <= 2147483647.

Recipe (each line is worked out at the width of its widest variable)
  def scale(x: i32) -> i32:
      t: i64 = x * 0x55555556
      y: i32 = (t >> 32) + (1 if x < 0 else 0)
      return y

Error bounds
  A bound that holds at a staircase's corners holds all along it.

  For n = x from 0 to 2147483647:
    |answer| is k = n // 3
    fraction: 0 <= r < 3, where r = n - 3*k
    recipe:   0 <= e < 4294967296, where e = 1431655766*n - 4294967296*k
        corner n          k  r           e
               0          0  0           0
               2          0  2  2863311532
      2147483645  715827881  2  4294967294
      2147483646  715827882  0  1431655764

  For n = -x from 1 to 2147483648:
    |answer| is k = n // 3
    fraction: 0 <= r < 3, where r = n - 3*k
    recipe:   0 <= e < 4294967296, where e = 1431655766*n - 1 - 4294967296*k
        corner n          k  r           e
               2          0  2  2863311531
               3          1  0           1
      2147483646  715827882  0  1431655763
      2147483648  715827882  2  4294967295

Size bounds
  -2^63 <= -3074457347049914368 <= t <= 3074457345618258602 < 2^63
  -2^31 <= -715827882 <= y <= 715827882 < 2^31

Test cases
            x      answer
  -2147483648  -715827882
  -2147483647  -715827882
  -2147483646  -715827882
  -2147483645  -715827881
           -4          -1
           -3          -1
           -2           0
           -1           0
            0           0
            1           0
            2           0
            3           1
   2147483644   715827881
   2147483645   715827881
   2147483646   715827882
   2147483647   715827882
[exit 0]

$ nodiv check 1/4 --from -2^31 --to 2^31-1 --round toward-zero --word 32 --signed-product --multiplier 1 --shift 2
Rejected: at x = -2147483647, the recipe gives -536870912, but the answer is -536870911.
  Its widest exact range is 0 <= x <= 2147483647.
  Just past that, at x = -1, the recipe gives -1, but the answer is 0.

Recipe (each line is worked out at the width of its widest variable)
  def scale(x: i32) -> i32:
      t: i32 = x
      y: i32 = t >> 2
      return y
[exit 1]

$ nodiv check 1/3 --from -97 --to 94 --round half-away --word 16 --signed-product --multiplier 341 --addend 512 --shift 10
Rejected: at x = -97, part of the product is -33077, which overflows i16.
  Its widest exact range is -96 <= x <= 94.
  Just past that, at x = -97, part of the product is -33077, which overflows i16.
  Just past that, at x = 95, the product is 32907, which overflows i16.
  --product-words sets the product's width.

Recipe (each line is worked out at the width of its widest variable)
  def scale(x: i16) -> i16:
      t: i16 = x * 341 + 512
      y: i16 = t >> 10
      return y
[exit 1]

