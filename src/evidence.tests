import ./finder
import ./helpers { number, plain_recipe, problem_of, signed_recipe }
import ./recipe { Recipe }
import ./words { IntegerType }

fn tenths() -> Accepted {
  :accepted(accepted) = verdict.judge(
    problem_of(1, 10, :floor, 0, 1028),
    plain_recipe(32, 1, 205, 11),
  ) else panic("these constants are right")
  accepted
}

test "the error is bounded at each corner" {
  expect error_bounds(tenths())[2..].join("\n") == """
    For n = x from 0 to 1028:
      |answer| is k = n // 10
      fraction: 0 <= r < 10, where r = n - 10*k
      recipe:   0 <= e < 2048, where e = 205*n - 2048*k
        corner n    k  r     e
               0    0  0     0
               9    0  9  1845
            1019  101  9  2047
            1020  102  0   204
    """
}

test "there's a section for each sign and each half, with its own span" {
  problem = problem_of(7, 6, :half_even, -100, 90)
  :found(accepted) =
    finder.find(problem, IntegerType { bits: 8, is_signed: true }, 3) else panic("the answers fit")
  expect error_bounds(accepted)
      .filter(line => line.starts_with("For") or line.contains(" is k"))
      .join("\n")
    == """
      For n = x from 0 to 90:
        |answer| // 2 is k = (7*n + 3) // 12
      For n = x from 0 to 90:
        (|answer| + 1) // 2 is k = (7*n + 8) // 12
      For n = -x from 1 to 100:
        |answer| // 2 is k = (7*n + 3) // 12
      For n = -x from 1 to 100:
        (|answer| + 1) // 2 is k = (7*n + 8) // 12
      """
}

expect size_bounds(tenths()) == ["t <= 210740 < 2^32", "y <= 102 < 2^32"]

test "a signed product's extremes may be beside zero, and not at the ends" {
  recipe = Recipe { ..signed_recipe(8, 1, 1, 4), addend: number(2), negative_addend: number(15) }
  expect verdict.judge(problem_of(1, 16, :toward_zero, -5, 5), recipe) is :accepted(accepted)
    and size_bounds(accepted) == ["-2^7 <= 2 <= t <= 14 < 2^7", "-2^7 <= 0 <= y <= 0 < 2^7"]
}

test "y's bounds are for its value before the tie step" {
  one = number(1)
  recipe = Recipe { ..signed_recipe(8, 1, 1, 1), addend: one, negative_addend: one, tie: one }
  expect verdict.judge(problem_of(1, 2, :half_even, -7, 5), recipe) is :accepted(accepted)
    and size_bounds(accepted)[1] == "-2^7 <= -3 <= y <= 3 < 2^7"
}

test "the test cases surround each corner and end" {
  expect test_cases(tenths()).map(sample => "{sample.input}:{sample.answer}").join(" ")
    == "0:0 1:0 8:0 9:0 10:1 1018:101 1019:101 1020:102 1021:102 1027:102 1028:102"
}
