$ nodiv check 125/3 --to 1573 --round floor --word 16 --whole 41 --multiplier 0xaaab --shift 16 --product-words 2
Rejected: at x = 1573, y is 65541, which overflows u16.
  Its widest exact range is 0 <= x <= 1572.
  Just past that, at x = 1573, y is 65541, which overflows u16.

Recipe (each line is worked out at the width of its widest variable)
  def scale(x: u16) -> u16:
      t: u32 = x * 43691
      y: u16 = x * 41 + (t >> 16)
      return y
[exit 1]

$ nodiv check 3/2 --from -86 --to 84 --round half-even --word 8 --whole 1 --multiplier 2 --shift 2 --addend 3 --negative-addend 2 --tie 2
Rejected: at x = -86, the result is -129, which overflows i8.
  Its widest exact range is -85 <= x <= 84.
  Just past that, at x = -86, the result is -129, which overflows i8.
  Just past that, at x = 85, the result is 128, which overflows i8.
  This verdict is for code that works on |x|. If yours works on x itself, pass --signed-product.

Recipe (each line is worked out at the width of its widest variable)
  def scale(x: i8) -> i8:
      n: u8 = abs(x)
      t: u8 = n * 2 + (2 if x < 0 else 3)
      y: u8 = n + (t >> 2)
      rest: u8 = t & 0x3
      if rest < 2: y -= y & 1
      return -y if x < 0 else y
[exit 1]

$ nodiv check 299/100 --from -43 --to -1 --round ceiling --word 8 --signed-product --whole 2 --multiplier 1 --shift 0 --sign-step
Rejected: at x = -43, part of y is -129, which overflows i8.
  Its widest exact range is -42 <= x <= 42.
  Just past that, at x = -43, part of y is -129, which overflows i8.
  Just past that, at x = 43, y is 129, which overflows i8.
  --product-words sets the product's width.

Recipe (each line is worked out at the width of its widest variable)
  def scale(x: i8) -> i8:
      t: i8 = x
      y: i8 = x * 2 + t + (1 if x < 0 else 0)
      return y
[exit 1]

$ nodiv check 1/1000 --from -56 --to 55 --round toward-zero --word 8 --multiplier 1 --shift 9 --bias 200 --product-words 2
Rejected: at x = -56, b is 256, which overflows u8.
  Its widest exact range is -55 <= x <= 55.
  Just past that, at x = -56, b is 256, which overflows u8.
  Just past that, at x = 56, b is 256, which overflows u8.
  If your code works in one wider type, pass its width as --word, with --product-words 1.
  This verdict is for code that works on |x|. If yours works on x itself, pass --signed-product.

Recipe (each line is worked out at the width of its widest variable)
  def scale(x: i8) -> i8:
      n: u8 = abs(x)
      b: u8 = n + 200
      t: u16 = b
      y: u8 = t >> 9
      return -y if x < 0 else y
[exit 1]

