$ nodiv find 1/1000 --from -2^63 --to 2^63-1 --round toward-zero --word 64 --signed-product
Accepted: x * 1/1000, rounded toward zero
  It's exact, with no overflow, for -9223372036854775808 <= x <= 9223372036854775807.

Recipe (each line is worked out at the width of its widest variable)
  def scale(x: i64) -> i64:
      t: i128 = x * 0x20c49ba5e353f7cf
      y: i64 = (t >> 71) + (1 if x < 0 else 0)
      return y

Error bounds
  A bound that holds at a staircase's corners holds all along it.

  For n = x from 0 to 9223372036854775807:
    |answer| is k = n // 1000
    fraction: 0 <= r < 1000, where r = n - 1000*k
    recipe:   0 <= e < 2361183241434822606848, where e = 2361183241434822607*n - 2361183241434822606848*k
                 corner n                 k    r                       e
                        0                 0    0                       0
                      999                 0  999  2358822058193387784393
      9223372036854774999  9223372036854774  999  2360224010742989710041
      9223372036854775000  9223372036854775    0     1401952549601925800

  For n = -x from 1 to 9223372036854775808:
    |answer| is k = n // 1000
    fraction: 0 <= r < 1000, where r = n - 1000*k
    recipe:   0 <= e < 2361183241434822606848, where e = 2361183241434822607*n - 1 - 2361183241434822606848*k
                 corner n                 k    r                       e
                      999                 0  999  2358822058193387784392
                     1000                 1    0                     151
      9223372036854774999  9223372036854774  999  2360224010742989710040
      9223372036854775000  9223372036854775    0     1401952549601925799

Size bounds
  -2^127 <= -21778071482940061663057927425235091456 <= t <= 21778071482940061660696744183800268849 < 2^127
  -2^63 <= -9223372036854775 <= y <= 9223372036854775 < 2^63

Test cases
                     x             answer
  -9223372036854775808  -9223372036854775
  -9223372036854775807  -9223372036854775
  -9223372036854775001  -9223372036854775
  -9223372036854775000  -9223372036854775
  -9223372036854774999  -9223372036854774
  -9223372036854774998  -9223372036854774
                 -1001                 -1
                 -1000                 -1
                  -999                  0
                  -998                  0
                    -1                  0
                     0                  0
                     1                  0
                   998                  0
                   999                  0
                  1000                  1
   9223372036854774998   9223372036854774
   9223372036854774999   9223372036854774
   9223372036854775000   9223372036854775
   9223372036854775001   9223372036854775
   9223372036854775806   9223372036854775
   9223372036854775807   9223372036854775
[exit 0]

$ nodiv find 1/10 --from -2^31 --to 2^31-1 --round floor --word 32 --signed-product
Accepted: x * 1/10, rounded toward minus infinity
  It's exact, with no overflow, for -2147483648 <= x <= 2147483647.

Recipe (each line is worked out at the width of its widest variable)
  def scale(x: i32) -> i32:
      t: i64 = x * 0x33333333 + 0x19999998
      y: i32 = t >> 33
      return y

Error bounds
  A bound that holds at a staircase's corners holds all along it.

  For n = x from 0 to 2147483647:
    |answer| is k = n // 10
    fraction: 0 <= r < 10, where r = n - 10*k
    recipe:   0 <= e < 8589934592, where e = 858993459*n + 429496728 - 8589934592*k
        corner n          k  r           e
               0          0  0   429496728
               9          0  9  8160437859
      2147483639  214748363  9  7730941133
      2147483640  214748364  0           0

  For n = -x from 1 to 2147483648:
    |answer| is k = (n + 9) // 10
    fraction: 0 <= r < 10, where r = n + 9 - 10*k
    recipe:   0 <= e < 8589934592, where e = 858993459*n + 8160437863 - 8589934592*k
        corner n          k  r           e
               1          1  0   429496730
              10          1  9  8160437861
      2147483640  214748364  9  7730941135
      2147483641  214748365  0           2

Size bounds
  -2^63 <= -1844674406511961704 <= t <= 1844674406511961701 < 2^63
  -2^31 <= -214748365 <= y <= 214748364 < 2^31

Test cases
            x      answer
  -2147483648  -214748365
  -2147483647  -214748365
  -2147483642  -214748365
  -2147483641  -214748365
  -2147483640  -214748364
  -2147483639  -214748364
          -11          -2
          -10          -1
           -9          -1
           -2          -1
           -1          -1
            0           0
            1           0
            8           0
            9           0
           10           1
   2147483638   214748363
   2147483639   214748363
   2147483640   214748364
   2147483641   214748364
   2147483646   214748364
   2147483647   214748364
[exit 0]

$ nodiv find 10^9/2893437001 --from -2^63 --to 2^63-1 --round floor --word 64 --signed-product
Accepted: x * 1000000000/2893437001, rounded toward minus infinity
  It's exact, with no overflow, for -9223372036854775808 <= x <= 9223372036854775807.

Recipe (each line is worked out at the width of its widest variable)
  def scale(x: i64) -> i64:
      low: i128 = x * 0xa1921fca7ba43a23 + 0x46a113b45c214c4
      high: i128 = x * 0x2c3cf09 + (low >> 64)
      y: i64 = high >> 27
      return y

Error bounds
  A bound that holds at a staircase's corners holds all along it.

  For n = x from 0 to 9223372036854775807:
    |answer| is k = 1000000000*n // 2893437001
    fraction: 0 <= r < 2893437001, where r = 1000000000*n - 2893437001*k
    recipe:   0 <= e < 2475880078570760549798248448, where e = 855688261992596447686834723*n + 318085669954131140 - 2475880078570760549798248448*k
                 corner n                    k           r                             e
                        0                    0           0            318085669954131140
                218636783             75563000  2893437000  2475880078033157957767323249
      9223372034225347180  3187687180000000000           0            636171339908262280
      9223372034443983963  3187687180075563000  2893437000  2475880078351243627721454389

  For n = -x from 1 to 9223372036854775808:
    |answer| is k = (1000000000*n + 2893437000) // 2893437001
    fraction: 0 <= r < 2893437001, where r = 1000000000*n + 2893437000 - 2893437001*k
    recipe:   0 <= e < 2475880078570760549798248448, where e = 855688261992596447686834723*n + 2475880078252674879844117307 - 2475880078570760549798248448*k
                 corner n                    k           r                             e
               2674800218            924437000           0            537602592130710921
               2893437001           1000000000  2893437000  2475880078252674879943903030
      9223372034006710397  3187687179924437000           0            855688261985056338
      9223372034225347180  3187687180000000000  2893437000  2475880078570760549798248447

Size bounds
  -2^191 <= -7892331187927377340168525587743364239360650044 <= high * 2^64 + low % 2^64 <= 7892331187927377339312837326386939131582077601 < 2^191
  -2^63 <= -3187687180908756136 <= y <= 3187687180908756135 < 2^63

Test cases
                     x                answer
  -9223372036854775808  -3187687180908756136
  -9223372036854775807  -3187687180908756136
  -9223372034225347181  -3187687180000000001
  -9223372034225347180  -3187687180000000000
  -9223372034225347179  -3187687180000000000
  -9223372034006710398  -3187687179924437000
  -9223372034006710397  -3187687179924437000
  -9223372034006710396  -3187687179924436999
           -2893437002           -1000000001
           -2893437001           -1000000000
           -2893437000           -1000000000
           -2674800219            -924437000
           -2674800218            -924437000
           -2674800217            -924436999
                    -1                    -1
                     0                     0
                     1                     0
             218636782              75563000
             218636783              75563000
             218636784              75563001
   9223372034225347179   3187687179999999999
   9223372034225347180   3187687180000000000
   9223372034225347181   3187687180000000000
   9223372034443983962   3187687180075563000
   9223372034443983963   3187687180075563000
   9223372034443983964   3187687180075563001
   9223372036854775806   3187687180908756135
   9223372036854775807   3187687180908756135
[exit 0]

$ nodiv find 5/2 --from -10000 --to 10000 --round half-even --word 16 --signed-product
Accepted: x * 5/2, rounded to nearest, ties to even
  It's exact, with no overflow, for -10000 <= x <= 10000.
  Its widest exact range is -13107 <= x <= 13106.
  Just past that, at x = -13108, y is -32770, which overflows i16.
  Just past that, at x = 13107, y is 32768, which overflows i16.

Recipe (each line is worked out at the width of its widest variable)
  def scale(x: i16) -> i16:
      t: i16 = x + 1
      y: i16 = x * 2 + (t >> 1)
      rest: u16 = t & 0x1
      if rest < 1: y -= y & 1
      return y

Error bounds
  A bound that holds at a staircase's corners holds all along it.

  For n = x from 0 to 10000:
    |answer| // 2 is k = (5*n + 1) // 4
    fraction: 0 <= r < 4, where r = 5*n + 1 - 4*k
    recipe:   0 <= e < 4, where e = 5*n + 1 - 4*k
      corner n      k  r  e
             2      2  3  3
             3      4  0  0
          9998  12497  3  3
          9999  12499  0  0

  For n = x from 0 to 10000:
    (|answer| + 1) // 2 is k = (5*n + 2) // 4
    fraction: 0 <= r < 4, where r = 5*n + 2 - 4*k
    recipe:   0 <= e < 4, where e = 5*n + 2 - 4*k
      corner n      k  r  e
             1      1  3  3
             2      3  0  0
          9997  12496  3  3
          9998  12498  0  0

  For n = -x from 1 to 10000:
    |answer| // 2 is k = (5*n + 1) // 4
    fraction: 0 <= r < 4, where r = 5*n + 1 - 4*k
    recipe:   0 <= e < 4, where e = 5*n + 1 - 4*k
      corner n      k  r  e
             2      2  3  3
             3      4  0  0
          9998  12497  3  3
          9999  12499  0  0

  For n = -x from 1 to 10000:
    (|answer| + 1) // 2 is k = (5*n + 2) // 4
    fraction: 0 <= r < 4, where r = 5*n + 2 - 4*k
    recipe:   0 <= e < 4, where e = 5*n + 2 - 4*k
      corner n      k  r  e
             1      1  3  3
             2      3  0  0
          9997  12496  3  3
          9998  12498  0  0

Size bounds
  -2^15 <= -9999 <= t <= 10001 < 2^15
  -2^15 <= -25000 <= y <= 25000 < 2^15

Test cases
       x  answer
  -10000  -25000
   -9999  -24998
   -9998  -24995
   -9997  -24992
   -9996  -24990
      -4     -10
      -3      -8
      -2      -5
      -1      -2
       0       0
       1       2
       2       5
       3       8
       4      10
    9996   24990
    9997   24992
    9998   24995
    9999   24998
   10000   25000
[exit 0]

$ nodiv check 30103/100000 --from -1600 --to 1600 --round floor --word 32 --signed-product --multiplier 78913 --shift 18
Accepted: x * 30103/100000, rounded toward minus infinity
  It's exact, with no overflow, for -1600 <= x <= 1600.
  Its widest exact range is -1650 <= x <= 1650.
  Just past that, at x = -1651, the recipe gives -497, but the answer is -498.
  Just past that, at x = 1651, the recipe gives 496, but the answer is 497.

Recipe (each line is worked out at the width of its widest variable)
  def scale(x: i32) -> i32:
      t: i32 = x * 0x13441
      y: i32 = t >> 18
      return y

Error bounds
  A bound that holds at a staircase's corners holds all along it.

  For n = x from 0 to 1600:
    |answer| is k = 351*n // 1166
    fraction: 0 <= r < 100000, where r = 30103*n - 100000*k
    recipe:   0 <= e < 262144, where e = 78913*n - 262144*k
      corner n    k      r       e
             0    0      0       0
           485  145  99955  261925
          1166  351     98      14

  For n = -x from 1 to 1600:
    |answer| is k = (146*n + 484) // 485
    fraction: 0 <= r < 100000, where r = 30103*n + 99999 - 100000*k
    recipe:   0 <= e < 262144, where e = 78913*n + 262143 - 262144*k
      corner n    k      r       e
           196   60    187     451
           485  146  99954  261924
          1166  352     97      13
          1455  438  99864  261486

Size bounds
  -2^31 <= -126260800 <= t <= 126260800 < 2^31
  -2^31 <= -482 <= y <= 481 < 2^31

Test cases
      x  answer
  -1600    -482
  -1599    -482
  -1456    -439
  -1455    -438
  -1454    -438
  -1167    -352
  -1166    -352
  -1165    -351
   -486    -147
   -485    -146
   -484    -146
   -197     -60
   -196     -60
   -195     -59
     -1      -1
      0       0
      1       0
    484     145
    485     145
    486     146
   1165     350
   1166     351
   1167     351
   1599     481
   1600     481
[exit 0]

$ nodiv check 1/3 --from -2^31 --to 2^31-1 --round toward-zero --word 32 --signed-product --multiplier 0x55555556 --shift 32 --product-words 2 --sign-step
Accepted: x * 1/3, rounded toward zero
  It's exact, with no overflow, for -2147483648 <= x <= 2147483647.

Recipe (each line is worked out at the width of its widest variable)
  def scale(x: i32) -> i32:
      t: i64 = x * 0x55555556
      y: i32 = (t >> 32) + (1 if x < 0 else 0)
      return y

Error bounds
  A bound that holds at a staircase's corners holds all along it.

  For n = x from 0 to 2147483647:
    |answer| is k = n // 3
    fraction: 0 <= r < 3, where r = n - 3*k
    recipe:   0 <= e < 4294967296, where e = 1431655766*n - 4294967296*k
        corner n          k  r           e
               0          0  0           0
               2          0  2  2863311532
      2147483645  715827881  2  4294967294
      2147483646  715827882  0  1431655764

  For n = -x from 1 to 2147483648:
    |answer| is k = n // 3
    fraction: 0 <= r < 3, where r = n - 3*k
    recipe:   0 <= e < 4294967296, where e = 1431655766*n - 1 - 4294967296*k
        corner n          k  r           e
               2          0  2  2863311531
               3          1  0           1
      2147483646  715827882  0  1431655763
      2147483648  715827882  2  4294967295

Size bounds
  -2^63 <= -3074457347049914368 <= t <= 3074457345618258602 < 2^63
  -2^31 <= -715827882 <= y <= 715827882 < 2^31

Test cases
            x      answer
  -2147483648  -715827882
  -2147483647  -715827882
  -2147483646  -715827882
  -2147483645  -715827881
           -4          -1
           -3          -1
           -2           0
           -1           0
            0           0
            1           0
            2           0
            3           1
   2147483644   715827881
   2147483645   715827881
   2147483646   715827882
   2147483647   715827882
[exit 0]

$ nodiv check 1/4 --from -2^31 --to 2^31-1 --round toward-zero --word 32 --signed-product --multiplier 1 --shift 2
Rejected: at x = -2147483647, the recipe gives -536870912, but the answer is -536870911.
  Its widest exact range is 0 <= x <= 2147483647.
  Just past that, at x = -1, the recipe gives -1, but the answer is 0.

Recipe (each line is worked out at the width of its widest variable)
  def scale(x: i32) -> i32:
      t: i32 = x
      y: i32 = t >> 2
      return y
[exit 1]

$ nodiv check 1/3 --from -97 --to 94 --round half-away --word 16 --signed-product --multiplier 341 --addend 512 --shift 10
Rejected: at x = -97, part of the product is -33077, which overflows i16.
  Its widest exact range is -96 <= x <= 94.
  Just past that, at x = -97, part of the product is -33077, which overflows i16.
  Just past that, at x = 95, the product is 32907, which overflows i16.
  --product-words sets the product's width.

Recipe (each line is worked out at the width of its widest variable)
  def scale(x: i16) -> i16:
      t: i16 = x * 341 + 512
      y: i16 = t >> 10
      return y
[exit 1]

$ nodiv check 1/10 --from -1000 --to 1000 --round floor --word 32 --signed-product --multiplier 0xcccccccd --shift 31
Rejected: each constant has to fit in the product's signed type. --product-words sets the product's width.
[exit 1]

