$ nodiv check 1/7 --to 2^32-1 --round floor --word 32 --multiplier 0x124924925 --shift 35 --product-words 2
Rejected: the multiplier has to fit in a word, or in two for a three-word product. If your code works in one wider type, pass its width as --word, with --product-words 1.
[exit 1]

$ nodiv check 1/10 --to 255 --round floor --word 8 --multiplier 51 --shift 9 --bias 1 --product-words 2
Rejected: at x = 255, b is 256, which overflows u8.
  Its widest exact range is 0 <= x <= 254.
  Just past that, at x = 255, b is 256, which overflows u8.
  If your code works in one wider type, pass its width as --word, with --product-words 1.

Recipe (each line is worked out at the width of its widest variable)
  def scale(x: u8) -> u8:
      b: u8 = x + 1
      t: u16 = b * 51
      y: u8 = t >> 9
      return y
[exit 1]

