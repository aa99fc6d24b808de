// Why joining two runs changes nothing that the worker does.

part of runs

proof fn in_turn(a: Fraction, b: Fraction, c: Fraction) {
  claim if a.is_before(b) and b.is_before(c) { a.is_before(c) }
}

proof fn extending_keeps_work(earlier: [Run], last: Run, next: Run) {
  require last.job == next.job, last.speed == next.speed, last.end == next.start

  spec both = Run { ..last, end: next.end }
  claim do_the_same(earlier + [both], earlier + [last] + [next])

  prove both.exact_work().equals(last.exact_work().plus(next.exact_work()))
  before = work_done(earlier, last.job)
  equal_sums(before, before, both.exact_work(), last.exact_work().plus(next.exact_work()))
  regroup(before, last.exact_work(), next.exact_work())
  prove every job: JobId {
    work_done(earlier + [both], job).equals(work_done(earlier + [last] + [next], job))
  }
}

proof fn one_more_run(joined: [Run], parts: [Run], run: Run, after: [Run]) {
  require do_the_same(joined, parts), do_the_same(after, joined + [run])
  claim do_the_same(after, parts + [run])

  prove every job: JobId { work_done(after, job).equals(work_done(parts + [run], job)) } by {
    equal_sums(work_done(joined, job), work_done(parts, job), run.exact_work(), run.exact_work())
    equals_in_turn(
      work_done(after, job),
      work_done(joined + [run], job),
      work_done(parts + [run], job),
    )
  }
}

proof fn work_of_both(a: [Run], b: [Run], job: JobId) {
  claim work_done(a + b, job) == work_done(a, job).plus(work_done(b, job))
  decreases b.size

  if b.last() is some(last) {
    rest = b[..b.size - 1]
    work_of_both(a, rest, job)
    regroup(work_done(a, job), work_done(rest, job), last.exact_work())
  }
}

// If `both` does what `a` and then `b` do, their whole amounts of work add up.
pub proof fn whole_works_add_up(
  a: [Run],
  b: [Run],
  both: [Run],
  job: JobId,
  a_work: Int,
  b_work: Int,
) {
  require work_done(a, job).equals(whole(a_work)), work_done(b, job).equals(whole(b_work))
  require work_done(both, job).equals(work_done(a + b, job))
  claim work_done(both, job).equals(whole(a_work + b_work))

  work_of_both(a, b, job)
  equals_in_turn(work_done(both, job), work_done(a + b, job), whole(a_work + b_work))
}

pub proof fn never_ran(runs: [Run], job: JobId) {
  require every run in runs { run.job != job }
  claim work_done(runs, job) == whole(0)
}

pub proof fn one_after_another(earlier: [Run], later: [Run], since: Tick, until: Tick) {
  require go_forward(earlier), every run in earlier { run.lies_in(0, since) }
  require go_forward(later), every run in later { run.lies_in(since, until) }
  require since <= until
  claim go_forward(earlier + later), every run in earlier + later { run.lies_in(0, until) }

  if earlier.last() is some(last) and later.first() is some(next) {
    meet_at(last.end, next.start, since)
  }
}

proof fn meet_at(end: Fraction, start: Fraction, tick: Int) {
  require end.numerator.value() <= tick * end.denominator.value()
  require tick * start.denominator.value() <= start.numerator.value()
  claim not start.is_before(end)
}
