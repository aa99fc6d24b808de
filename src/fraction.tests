type Denominator = Int where 1 <= it <= 1_000_000_000

expect "{Fraction(6, 4)} {Fraction(-6, 4)} {Fraction(8, 4)} {Fraction(0, 7)}" == "3/2 -3/2 2 0"
expect Fraction(1, 3).add(Fraction(1, 6)) == Fraction(1, 2)
expect Fraction(3, 4).to_float() == 0.75

test "arithmetic follows the school rules" (a: Int, b: Denominator, c: Int, d: Denominator) {
  (x, y) = (Fraction(a, b), Fraction(c, d))
  (left, right) = (i128(a) * d, i128(c) * b)
  expect x.add(y) == Fraction(left + right, b * d)
  expect x.sub(y) == Fraction(left - right, b * d)
  expect x.mul(y) == Fraction(i128(a) * c, b * d)
  expect x.compare(y) == (left - right).sign()
}

test "results may outgrow 128 bits" {
  tiny = Fraction(1, 1_000_000_000_000_000_000)
  cube = tiny.mul(tiny).mul(tiny)
  expect "{cube}" == "1/1{"0".repeat(54)}"
  expect Fraction(1).add(cube).sub(cube) == Fraction(1)
}

// Both parts are exact as floats, so dividing them rounds just once.
test "to_float gives the nearest float" (numerator: i32, denominator: Denominator) {
  expect Fraction(numerator, denominator).to_float() == F64(numerator) / F64(denominator)
}

test "to_float is none only if the value is too large, however long its parts are" {
  var huge = Fraction(1), tiny = Fraction(1)
  for _ in 0..20 {
    huge = huge.mul(Fraction(Int.max_value()))
    tiny = tiny.mul(Fraction(1, Int.max_value()))
  }

  expect huge.to_float() is none
  expect tiny.to_float() == 0.0 and Fraction(-3, 4).add(tiny).to_float() == -0.75
}
