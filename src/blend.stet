// Does a whole amount of work in a whole number of ticks by blending two levels.
//
// The faster level comes first, which leaves more room for jobs that haven't arrived yet. The
// change of level may fall inside a tick, but the work that's done by the end of any tick is whole.

import ./fraction { Fraction }
import ./levels { Levels, Speed, neighbors }
import ./timeline { JobId, Tick, Work }

pub data Blend { start: Tick, end: Tick, work: Work, slow: Speed, fast: Speed }
  where start < end
    and slow < fast
    and i128(slow) * (end - start) < work <= i128(fast) * (end - start)

// The worker runs `job` at `speed`, from the moment `start` to the moment `end`.
pub data Run { job: JobId, speed: Speed, start: Fraction, end: Fraction }

pub fn Run.ticks(self) -> Fraction { @end.sub(@start) }

pub fn Run.work(self) -> Fraction { @ticks().mul(Fraction(@speed)) }

pub fn Blend.new(levels: Levels, start: Tick, end: Tick, work: Work) -> Blend {
  (slow, fast) = neighbors(levels, work, end - start)
  Blend { start, end, work, slow, fast }
}

// Returns how much of the work is done when the clock reaches `tick`.
pub fn Blend.work_by(self, tick: Tick) -> Work {
  if tick <= @start { return 0 }
  if tick >= @end { return @work }
  Int(min(i128(@fast) * (tick - @start), @work - i128(@slow) * (@end - tick)))
}

// Returns the runs that do the units `from..to` of the work. There are two if the level changes.
pub fn Blend.runs(self, job: JobId, from: Work, to: Work) -> List<Run> {
  require from < to <= @work

  // The fast part lasts `extra / gap` ticks, and so does `fast_work / gap` of the work.
  gap = @fast - @slow
  extra = @work - @slow * (@end - @start)
  fast_work = i128(@fast) * extra
  if i128(to) * gap <= fast_work {
    return [Run { job, speed: @fast, start: @fast_moment(from), end: @fast_moment(to) }]
  }

  if i128(from) * gap >= fast_work {
    return [Run { job, speed: @slow, start: @slow_moment(from), end: @slow_moment(to) }]
  }

  change = Fraction(i128(@start) * gap + extra, gap)
  [
    Run { job, speed: @fast, start: @fast_moment(from), end: change },
    Run { job, speed: @slow, start: change, end: @slow_moment(to) },
  ]
}

// These return the moment when `done` units are done, if that's in the fast or the slow part.
fn Blend.fast_moment(self, done: Work) -> Fraction { Fraction(i128(@start) * @fast + done, @fast) }

fn Blend.slow_moment(self, done: Work) -> Fraction {
  Fraction(i128(@end) * @slow - (@work - done), @slow)
}
