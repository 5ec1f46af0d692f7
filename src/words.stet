// Machine integers of any width.
import big { Integer, power }
import ./ranges { Range }

// --help spells this out, in a comment in main.stet. test/help.sh checks that the two agree.
pub const max_word_bits = 65_536

pub type WordBits = Int where 1 <= it <= max_word_bits

// An integer type such as u64 or i32. A signed one is in two's complement.
pub data IntegerType { bits: Size, is_signed: Bool = false } where bits >= 1

pub type Word = IntegerType where it.bits <= max_word_bits

pub IntegerType is Shown {
  fn text(self) -> Text {
    if @is_signed { "i{@bits}" } else { "u{@bits}" }
  }
}

pub spec fn IntegerType.holds(self, n: Int) -> Bool {
  if @is_signed {
    -power(2, @bits - 1) <= n < power(2, @bits - 1)
  } else {
    0 <= n < power(2, @bits)
  }
}

pub fn IntegerType.range(self) -> Range {
  claim result.low.value() == if @is_signed { -power(2, @bits - 1) } else { 0 }
  claim result.high.value() == power(2, if @is_signed { @bits - 1 } else { @bits }) - 1

  if not @is_signed {
    return Range { low: Integer.from_int(0), high: two_to(@bits).sub_int(1) }
  }

  half = two_to(@bits - 1)
  Range { low: half.neg(), high: half.sub_int(1) }
}

pub fn IntegerType.has(self, n: Integer) -> Bool {
  claim result == @holds(n.value())

  @range().has(n)
}

pub fn two_to(exponent: Size) -> Integer {
  claim result.value() == power(2, exponent)

  Integer.from_int(1).shl(exponent)
}
