// Does a whole amount of work in a whole number of ticks by blending two levels.
//
// The faster level comes first, which leaves more room for jobs that haven't arrived yet. The
// change of level may fall inside a tick, but the work that's done by the end of any tick is whole.

part proofs/blend

import ./fraction { Fraction }
import ./levels { Levels, Speed, neighbors }
import ./ratio { whole }
import ./runs { Run, go_forward, work_done }
import ./timeline { JobId, Tick, Work }

pub data Blend { start: Tick, end: Tick, work: Work, slow: Speed, fast: Speed }
  where start < end
    and slow < fast
    and i128(slow) * (end - start) < work <= i128(fast) * (end - start)

pub fn Blend.new(levels: Levels, start: Tick, end: Tick, work: Work) -> Blend {
  claim result.start == start and result.end == end and result.work == work
  claim result.is_closest(levels)

  (slow, fast) = neighbors(levels, work, end - start)
  Blend { start, end, work, slow, fast }
}

pub fn Blend.delayed(self, ticks: Tick) -> Blend {
  Blend { ..self, start: @start + ticks, end: @end + ticks }
}

// Returns how much of the work is done when the clock reaches `tick`.
pub fn Blend.work_by(self, tick: Tick) -> Work {
  claim result <= @work
  claim if tick >= @end { result == @work }
  claim if result > 0 { @has_reached(result, tick, 1) }
  claim if result < @work { @has_not_passed(result, tick, 1) }

  if tick <= @start { return 0 }
  if tick >= @end { return @work }
  Int(min(i128(@fast) * (tick - @start), @work - i128(@slow) * (@end - tick)))
}

// Returns the runs that do the units `from..to` of the work. There are two if the level changes.
pub fn Blend.runs(self, job: JobId, from: Work, to: Work) -> List<Run> {
  require from < to <= @work
  claim do_exactly(result, to - from)
  claim every run in result {
    run.job == job and run.speed > 0 and (run.speed == @fast or run.speed == @slow)
  }

  claim every run in result {
    run.start.is_between(@start, @end) and run.end.is_between(@start, @end)
  }

  claim go_forward(result) and every run in result { @encloses(run, from, to) }

  // The fast part lasts `extra / gap` ticks, and so does `fast_work / gap` of the work.
  gap = @fast - @slow
  extra = @work - @slow * (@end - @start)
  fast_work = i128(@fast) * extra
  if i128(to) * gap <= fast_work {
    run = Run { job, speed: @fast, start: @fast_moment(from), end: @fast_moment(to) }
    proof run_work(run, @start * @fast + from, @fast, @start * @fast + to, @fast, to - from, 1)
    proof run_is_enclosed(
      self,
      run,
      from,
      to,
      @start * @fast + from,
      @fast,
      @start * @fast + to,
      @fast,
    )
    return [run]
  }

  spec slow_origin = @end * @slow - @work
  if i128(from) * gap >= fast_work {
    run = Run { job, speed: @slow, start: @slow_moment(from), end: @slow_moment(to) }
    proof run_work(run, slow_origin + from, @slow, slow_origin + to, @slow, to - from, 1)
    proof run_is_enclosed(self, run, from, to, slow_origin + from, @slow, slow_origin + to, @slow)
    return [run]
  }

  change = Fraction(i128(@start) * gap + extra, gap)
  first = Run { job, speed: @fast, start: @fast_moment(from), end: change }
  second = Run { job, speed: @slow, start: change, end: @slow_moment(to) }

  // Each part's work is a fraction over `gap`, and the two add up to a whole number.
  spec moment = @start * gap + extra
  spec before = fast_work - from * gap
  spec after = to * gap - fast_work
  proof ratio_is_between(first.end, moment, gap, @start, @end)
  proof run_work(first, @start * @fast + from, @fast, moment, gap, before, gap)
  proof run_work(second, moment, gap, slow_origin + to, @slow, after, gap)  // The slow part.
  proof works_add_up(first, second, before, after, gap, to - from)
  proof run_is_enclosed(self, first, from, to, @start * @fast + from, @fast, moment, gap)
  proof run_is_enclosed(self, second, from, to, moment, gap, slow_origin + to, @slow)
  [first, second]
}

// These return the moment when `done` units are done, if that's in the fast or the slow part.
fn Blend.fast_moment(self, done: Work) -> Fraction {
  claim @fast > 0 and result.is_ratio(@start * @fast + done, @fast)
  claim if done <= @work { result.is_between(@start, @end) }

  Fraction(i128(@start) * @fast + done, @fast)
}

fn Blend.slow_moment(self, done: Work) -> Fraction {
  claim @slow > 0 and result.is_ratio(@end * @slow - @work + done, @slow)
  claim if 0 <= @work - done <= @slow * (@end - @start) { result.is_between(@start, @end) }

  Fraction(i128(@end) * @slow - @work + done, @slow)
}

// These compare the moment `time / per` with the first one at which `done` units are done.
pub spec fn Blend.has_reached(self, done: Int, time: Int, per: Int) -> Bool {
  @fast * (time - @start * per) >= done * per
    and @slow * (@end * per - time) <= (@work - done) * per
}

pub spec fn Blend.has_not_passed(self, done: Int, time: Int, per: Int) -> Bool {
  @fast * (time - @start * per) <= done * per
    or (@slow > 0 and @slow * (@end * per - time) >= (@work - done) * per)
}

// Says that a run stays in the time that the units `from..to` take.
pub spec fn Blend.encloses(self, run: Run, from: Int, to: Int) -> Bool {
  @has_reached(from, run.start.numerator.value(), run.start.denominator.value())
    and @has_not_passed(to, run.end.numerator.value(), run.end.denominator.value())
}

// Says that the two differ only in when they start.
pub spec fn Blend.is_like(self, other: Blend) -> Bool {
  @end - @start == other.end - other.start
    and @work == other.work
    and @slow == other.slow
    and @fast == other.fast
}

pub spec fn Blend.uses_only(self, levels: Levels) -> Bool {
  levels.speeds.has(@slow) and levels.speeds.has(@fast)
}

// Says that no other level is between the two that are blended.
pub spec fn Blend.is_closest(self, levels: Levels) -> Bool {
  @uses_only(levels) and every speed in levels.speeds { speed <= @slow or speed >= @fast }
}

// Says that speed times duration, added over one or two runs, is exactly `work`.
pub spec fn do_exactly(runs: [Run], work: Int) -> Bool {
  match runs {
    [run] => run.scaled_work() == work * run.scale()
    [a, b] =>
      a.scaled_work() * b.scale() + b.scaled_work() * a.scale() == work * (a.scale() * b.scale())
    else => false
  }
}
