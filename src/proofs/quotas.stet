// Why rounding up each tier's running total leaves room for every need.

part of quotas

// The work that a tier's speed does in `ticks`, rounded up.
spec fn due_after(tier: Tier, ticks: Int) -> Int {
  (tier.work * ticks + tier.ticks - 1) / tier.ticks
}

spec fn time_before(cells: [Size], end: Int, line: Timeline) -> Int {
  cells.sum(cell => if cell < end { line.length(cell) } else { 0 })
}

spec fn due_from_all(tiers: [Tier], end: Int, line: Timeline) -> Int {
  tiers.sum(tier => due_after(tier, time_before(tier.cells, end, line)))
}

proof fn next_cell_is_later(tier: Tier, at: Int, line: Timeline) {
  require tier.is_on(line), 0 <= at < tier.cells.size

  spec (cell, earlier) = (tier.cells[at], tier.cells[..at])
  spec ticks = earlier.sum(other => line.length(other))
  claim 0 <= ticks and ticks + line.length(cell) <= tier.ticks and not earlier.has(cell)
  claim every end in cell + 1..line.cuts.size { time_before(earlier, end, line) == ticks }
  claim every end in 0..line.cuts.size {
    time_before(tier.cells[..at + 1], end, line)
      == if cell < end { ticks + line.length(cell) } else { time_before(earlier, end, line) }
  }
}

proof fn quota_is_bounded(tier: Tier, ticks: Int, length: Int) {
  require ticks >= 0, length >= 0, ticks + length <= tier.ticks

  spec quota = due_after(tier, ticks + length) - due_after(tier, ticks)
  claim 0 <= quota <= tier.work
  claim every speed: Speed {
    if tier.work <= speed * tier.ticks { quota <= speed * length }
  }
}

proof fn stretch_keeps_its_work(tier: Tier, first: Int, end: Int, line: Timeline) {
  require first <= end

  spec (from, to) = (time_before(tier.cells, first, line), time_before(tier.cells, end, line))
  claim tier.work_in(span(first, end), line) <= due_after(tier, to) - due_after(tier, from)

  prove line.time_of(tier.cells, span(first, end)) == to - from and 0 <= from <= to
}

proof fn rounding_leaves_room(tiers: [Tier], quotas: [Amount], line: Timeline) {
  require are_fast_enough(tiers, line)
  require every end in 0..=quotas.size { quotas[..end].sum() == due_from_all(tiers, end, line) }
  claim have_room(line.needs, quotas)

  prove every end in 0..=quotas.size {
    every first in 0..end {
      asked_of(line.needs, span(first, end)) <= quotas[first..end].sum()
    }
  } by {
    prove every tier in tiers {
      tier.work_in(span(first, end), line)
        <= due_after(tier, time_before(tier.cells, end, line))
          - due_after(tier, time_before(tier.cells, first, line))
    } by {
      stretch_keeps_its_work(tier, first, end, line)
    }

    prove tiers.sum(tier => tier.work_in(span(first, end), line))
      <= due_from_all(tiers, end, line) - due_from_all(tiers, first, line)
  }
}
