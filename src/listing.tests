import ./helpers { number, plain_recipe, signed_recipe }

test "steps that do nothing are left out" {
  expect steps(plain_recipe(8, 1, 1, 0))[1..3] == ["    t: u8 = x", "    y: u8 = t"]
  expect steps(plain_recipe(8, 1, 0, 0))[1] == "    t: u8 = 0"
}

test "a recipe with every step" {
  recipe = Recipe {
    ..plain_recipe(8, 3, 0x0203, 12),
    word: words.IntegerType { bits: 8, is_signed: true },
    addend: number(0x0405),
    negative_addend: number(0x0406),
    whole: number(7),
    tie: number(9),
  }

  expect steps(recipe).join("\n") == """
    def scale(x: i8) -> i8:
        n: u8 = abs(x)
        low: u16 = n * 3 + (6 if x < 0 else 5)
        high: u16 = n * 2 + 4 + (low >> 8)
        y: u8 = n * 7 + (high >> 4)
        rest: u16 = ((high & 0xf) << 8) | (low & 0xff)
        if rest < 9: y -= y & 1
        return -y if x < 0 else y
    """
}

test "a signed product's lines are on x itself, and only rest is unsigned" {
  recipe = Recipe {
    ..signed_recipe(8, 3, 0x0203, 12),
    addend: number(0x0405),
    negative_addend: number(0x0406),
    whole: number(7),
    tie: number(9),
    has_sign_step: true,
  }

  expect steps(recipe).join("\n") == """
    def scale(x: i8) -> i8:
        low: i16 = x * 3 + (6 if x < 0 else 5)
        high: i16 = x * 2 + 4 + (low >> 8)
        y: i8 = x * 7 + (high >> 4) + (1 if x < 0 else 0)
        rest: u16 = ((high & 0xf) << 8) | (low & 0xff)
        if rest < 9: y -= y & 1
        return y
    """
}

test "a bias gets a line before the product, which alone multiplies b" {
  recipe = Recipe {
    ..plain_recipe(8, 2, 3, 4),
    addend: number(5),
    whole: number(7),
    bias: number(9),
  }

  expect steps(recipe)[1..4]
    == ["    b: u8 = x + 9", "    t: u16 = b * 3 + 5", "    y: u8 = x * 7 + (t >> 4)"]
  expect steps(Recipe { ..recipe, multiplier: number(1) })[2] == "    t: u16 = b + 5"
  expect steps(Recipe { ..recipe, multiplier: number(0) })[1..3]
    == ["    b: u8 = x + 9", "    t: u16 = 5"]
}

test "in a signed word, a bias is added to n, and both parts of a three-word product multiply b" {
  recipe = Recipe {
    ..plain_recipe(8, 3, 0x0203, 12),
    word: words.IntegerType { bits: 8, is_signed: true },
    addend: number(0x0405),
    negative_addend: number(0x0406),
    whole: number(7),
    bias: number(200),
  }

  expect steps(recipe).join("\n") == """
    def scale(x: i8) -> i8:
        n: u8 = abs(x)
        b: u8 = n + 200
        low: u16 = b * 3 + (6 if x < 0 else 5)
        high: u16 = b * 2 + 4 + (low >> 8)
        y: u8 = n * 7 + (high >> 4)
        return -y if x < 0 else y
    """
}
