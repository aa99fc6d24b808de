// Why no tier is faster than the busiest interval demands, and no other interval demands more.

part of profile

// The work that can only be done in the working time `from..to`.
spec fn working_demand(tasks: [Task], bookings: [Booking], from: Int, to: Int) -> Int {
  tasks.sum(task => if works_in(task, bookings, from, to) { task.remaining } else { 0 })
}

spec fn works_in(task: Task, bookings: [Booking], from: Int, to: Int) -> Bool {
  from <= worked_by(bookings, task.release) and worked_by(bookings, task.deadline) <= to
}

proof fn demand_is_working_demand(tasks: [Task], bookings: [Booking], start: Int, end: Int) {
  spec (from, to) = (worked_by(bookings, start), worked_by(bookings, end))
  claim demand(tasks, start, end) <= working_demand(tasks, bookings, from, to)
}

proof fn demand_in_cells(tasks: [Task], bookings: [Booking], line: Timeline, first: Int, end: Int) {
  require is_line_of(line, tasks, bookings), 0 <= first <= end < line.cuts.size

  spec (from, to) = (line.cuts[first], line.cuts[end])
  claim working_demand(tasks, bookings, from, to) == asked_of(line.needs, span(first, end))

  prove every at, task in tasks {
    works_in(task, bookings, from, to) == line.needs[at].lies_in(span(first, end))
  }
}

proof fn no_tier_means_no_work(tasks: [Task], bookings: [Booking], line: Timeline, tiers: [Tier]) {
  require is_line_of(line, tasks, bookings), are_fast_enough(tiers, line)
  claim if tiers.is_empty() { tasks.all(task => task.remaining == 0) }

  if tiers.is_empty() { prove asked_of(line.needs, span(0, line.cuts.size)) <= 0 }
}

// The time in a span of cells that has no gap.
proof fn time_of_span(cells: [Size], size: Int, line: Timeline) {
  require line.has_cells(cells), 0 <= size <= cells.size, cells.size > 0
  require every at in 0..size { cells[at] == cells[0] + at }
  claim line.time_of(cells, span(cells[0], cells[0] + size))
    == line.cuts[cells[0] + size] - line.cuts[cells[0]]

  prove every count in 0..=size {
    line.time_of(cells[..count], span(cells[0], cells[0] + size))
      == line.cuts[cells[0] + count] - line.cuts[cells[0]]
  }

  prove line.time_of(cells[size..], span(cells[0], cells[0] + size)) == 0
}

proof fn first_span_is_busiest(
  tasks: [Task],
  bookings: [Booking],
  line: Timeline,
  tiers: [Tier],
  size: Int,
) {
  require is_line_of(line, tasks, bookings), are_ideal(tiers, line), tiers.size > 0

  spec cells = tiers[0].cells

  require 1 <= size <= cells.size, every at in 0..size { cells[at] == cells[0] + at }
  require size == cells.size or cells[size] != cells[0] + size

  spec (start, end) = (line.cuts[cells[0]], line.cuts[cells[0] + size])
  spec work = working_demand(tasks, bookings, start, end)
  claim work > 0 and are_no_faster(tiers, work, end - start)

  demand_in_cells(tasks, bookings, line, cells[0], cells[0] + size)
  time_of_span(cells, size, line)
  prove not cells.has(cells[0] + size)
}

// If `a / b <= c / d <= e / f`, then `a / b <= e / f`.
pub proof fn at_most_in_turn(a: Int, b: Int, c: Int, d: Int, e: Int, f: Int) {
  require b > 0, d > 0, f > 0, a * d <= c * b, c * f <= e * d
  claim a * f <= e * b
}

spec fn time_in_all(tiers: [Tier], first: Int, end: Int, line: Timeline) -> Int {
  tiers.sum(tier => line.time_of(tier.cells, span(first, end)))
}

// Between them, the tiers have each tick at most once.
proof fn tiers_share_the_time(line: Timeline, tiers: [Tier], first: Int, end: Int) {
  require (every tier in tiers { line.has_cells(tier.cells) }), are_apart(tiers)
  require 0 <= first <= end < line.cuts.size
  claim time_in_all(tiers, first, end, line) <= line.cuts[end] - line.cuts[first]
  decreases end

  if first < end {
    last = end - 1
    tiers_share_the_time(line, tiers, first, last)
    one_more_cell_in_all(tiers, first, last, line)

    // The last cell is in one tier, or in none.
    prove tiers.count(tier => tier.cells.has(last)) <= 1
  }
}

proof fn one_more_cell_in_all(tiers: [Tier], first: Int, last: Int, line: Timeline) {
  require (every tier in tiers { line.has_cells(tier.cells) }), 0 <= first <= last < line.cuts.size
  claim time_in_all(tiers, first, last + 1, line)
    == time_in_all(tiers, first, last, line)
      + line.length(last) * tiers.count(tier => tier.cells.has(last))
  decreases tiers.size

  if tiers.last() is some(tier) {
    one_more_cell_in_all(tiers[..tiers.size - 1], first, last, line)
    one_more_cell(tier.cells, first, last, line)
  }
}

proof fn one_more_cell(cells: [Size], first: Int, last: Int, line: Timeline) {
  require line.has_cells(cells), 0 <= first <= last < line.cuts.size
  claim line.time_of(cells, span(first, last + 1))
    == line.time_of(cells, span(first, last)) + if cells.has(last) { line.length(last) } else { 0 }
  decreases cells.size

  if cells.size > 0 { one_more_cell(cells[..cells.size - 1], first, last, line) }
}

proof fn cells_cover_demand(
  tasks: [Task],
  bookings: [Booking],
  line: Timeline,
  tiers: [Tier],
  work: Int,
  ticks: Int,
  first: Int,
  end: Int,
) {
  require is_line_of(line, tasks, bookings),
    are_ideal(tiers, line),
    work >= 0,
    ticks > 0,
    are_no_faster(tiers, work, ticks)
  require 0 <= first <= end < line.cuts.size
  claim working_demand(tasks, bookings, line.cuts[first], line.cuts[end]) * ticks
    <= work * (line.cuts[end] - line.cuts[first])

  demand_in_cells(tasks, bookings, line, first, end)
  tiers_share_the_time(line, tiers, first, end)
  slower_tiers_do_less(tiers, first, end, work, ticks, line)
}

proof fn slower_tiers_do_less(
  tiers: [Tier],
  first: Int,
  end: Int,
  work: Int,
  ticks: Int,
  line: Timeline,
) {
  require ticks > 0, are_no_faster(tiers, work, ticks)

  spec set = span(first, end)
  claim tiers.sum(tier => tier.work_in(set, line)) * ticks
    <= work * time_in_all(tiers, first, end, line)

  decreases tiers.size

  if tiers.last() is some(last) {
    slower_tiers_do_less(tiers[..tiers.size - 1], first, end, work, ticks, line)

    // Rounding down only lowers a tier's work.
    time = line.time_of(last.cells, set)
    prove time >= 0 and last.work_in(set, line) * last.ticks <= last.work * time
  }
}

// No interval demands more than the fastest tier does. Shrinking one to the cuts in it loses no
// job.
proof fn tiers_cover_demand(
  tasks: [Task],
  bookings: [Booking],
  line: Timeline,
  tiers: [Tier],
  work: Int,
  ticks: Int,
) {
  require is_line_of(line, tasks, bookings),
    are_ideal(tiers, line),
    work >= 0,
    ticks > 0,
    are_no_faster(tiers, work, ticks)
  claim fit_under(tasks, bookings, work, ticks)

  prove every start: Tick {
    every end: Tick {
      if start < end {
        demand(tasks, start, end) * ticks <= work * uptime(bookings, start, end)
      }
    }
  } by {
    (from, to) = (worked_by(bookings, start), worked_by(bookings, end))
    demand_is_working_demand(tasks, bookings, start, end)
    uptime_is_bounded(bookings, start, end)
    first = line.cuts.find_where(cut => cut >= from) else line.cuts.size
    last = (line.cuts.find_where(cut => cut > to) else line.cuts.size) - 1
    if first <= last {
      prove working_demand(tasks, bookings, from, to)
        == working_demand(tasks, bookings, line.cuts[first], line.cuts[last])
      cells_cover_demand(tasks, bookings, line, tiers, work, ticks, first, last)
    } else {
      prove every task in tasks { not works_in(task, bookings, from, to) }
    }
  }
}

spec fn is_of_a_tier(speed: Fraction, tiers: [Tier]) -> Bool {
  opaque
  any tier in tiers { speed.is_ratio(tier.work, tier.ticks) }
}

proof fn paces_are_no_faster(paces: [Pace], tiers: [Tier], work: Int, ticks: Int) {
  require every pace in paces { is_of_a_tier(pace.speed, tiers) }
  require ticks > 0, are_no_faster(tiers, work, ticks)
  claim every pace in paces { pace.speed.is_at_most(work, ticks) }
}
