// Why joining two runs changes nothing that the worker does.

part of runs

proof fn in_turn(a: Fraction, b: Fraction, c: Fraction) {
  claim if a.is_before(b) and b.is_before(c) { a.is_before(c) }
}
