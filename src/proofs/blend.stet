// The algebra behind a blend's runs. Fractions are compared by cross-multiplying.

part of blend

proof fn cancel(left: Int, right: Int, factor: Int) {
  require factor > 0
  claim (left * factor <= right * factor) == (left <= right)
  claim (left * factor == right * factor) == (left == right)
}

proof fn ratio_is_between(moment: Fraction, numerator: Int, denominator: Int, low: Int, high: Int) {
  require denominator > 0, moment.is_ratio(numerator, denominator)
  require low * denominator <= numerator <= high * denominator
  claim moment.is_between(low, high)

  (top, bottom) = (moment.numerator.value(), moment.denominator.value())
  cancel(low * denominator, numerator, bottom)
}

// A run from `a / b` to `c / d` does the same work, whatever terms its moments were reduced to.
proof fn run_work(run: Run, a: Int, b: Int, c: Int, d: Int, work: Int, scale: Int) {
  require b > 0, d > 0, run.start.is_ratio(a, b), run.end.is_ratio(c, d)
  require run.speed * (c * b - a * d) * scale == work * (b * d)
  claim run.scaled_work() * scale == work * run.scale()

  prove run.scaled_work() * scale * (b * d) == work * run.scale() * (b * d)
}

proof fn works_add_up(a: Run, b: Run, a_work: Int, b_work: Int, scale: Int, total: Int) {
  require scale > 0, a_work + b_work == total * scale
  require a.scaled_work() * scale == a_work * a.scale()
  require b.scaled_work() * scale == b_work * b.scale()
  claim do_exactly([a, b], total)
}

// A run from `a / b` to `c / d` stays in its time, whatever terms its moments were reduced to.
proof fn run_is_enclosed(
  blend: Blend,
  run: Run,
  from: Int,
  to: Int,
  a: Int,
  b: Int,
  c: Int,
  d: Int,
) {
  require b > 0, d > 0, run.start.is_ratio(a, b), run.end.is_ratio(c, d)
  require blend.has_reached(from, a, b), blend.has_not_passed(to, c, d), a * d < c * b
  claim blend.encloses(run, from, to) and run.start.is_before(run.end)
}

// Work that isn't yet done at `a / b`, and is done at `c / d`, puts those moments in order.
pub proof fn moments_are_in_order(blend: Blend, done: Int, a: Int, b: Int, c: Int, d: Int) {
  require b > 0, d > 0, blend.has_not_passed(done, a, b), blend.has_reached(done, c, d)
  claim a * d <= c * b
}

pub proof fn one_blend_is_closest(a: Blend, b: Blend, levels: Levels) {
  require a.start == b.start, a.end == b.end, a.work == b.work
  require a.is_closest(levels), b.is_closest(levels)
  claim a == b

  prove a.slow < b.fast and b.slow < a.fast
}

pub proof fn only_one_job_gains(runs: [Run], job: JobId, work: Int, other: JobId) {
  require do_exactly(runs, work), every run in runs { run.job == job }
  claim work_done(runs, other).equals(whole(if other == job { work } else { 0 }))

  prove work_done(runs[..1], other) == if other == job { runs[0].exact_work() } else { whole(0) }
}
