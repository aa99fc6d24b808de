// The algebra behind a blend's runs. Fractions are compared by cross-multiplying.

part of blend

proof fn cancel(left: Int, right: Int, factor: Int) {
  require factor > 0
  claim (left * factor <= right * factor) == (left <= right)
  claim (left * factor == right * factor) == (left == right)
}

proof fn ratio_is_between(moment: Fraction, numerator: Int, denominator: Int, low: Int, high: Int) {
  require denominator > 0, moment.is_ratio(numerator, denominator)
  require low * denominator <= numerator <= high * denominator
  claim moment.is_between(low, high)

  (top, bottom) = (moment.numerator.value(), moment.denominator.value())
  cancel(low * denominator, numerator, bottom)
}

// A run from `a / b` to `c / d` does the same work, whatever terms its moments were reduced to.
proof fn run_work(run: Run, a: Int, b: Int, c: Int, d: Int, work: Int, scale: Int) {
  require b > 0, d > 0, run.start.is_ratio(a, b), run.end.is_ratio(c, d)
  require run.speed * (c * b - a * d) * scale == work * (b * d)
  claim run.scaled_work() * scale == work * run.scale()

  prove run.scaled_work() * scale * (b * d) == work * run.scale() * (b * d)
}

proof fn works_add_up(a: Run, b: Run, a_work: Int, b_work: Int, scale: Int, total: Int) {
  require scale > 0, a_work + b_work == total * scale
  require a.scaled_work() * scale == a_work * a.scale()
  require b.scaled_work() * scale == b_work * b.scale()
  claim do_exactly([a, b], total)
}
