// Why the first tier that's found is the fastest, and couldn't be any slower.

part of busiest

spec fn Region.ticks(self, line: Timeline) -> Int { @cells.sum(cell => line.length(cell)) }

// Says that the speed `work / ticks` is enough for the region.
spec fn Region.needs_at_most(self, work: Int, ticks: Int, line: Timeline) -> Bool {
  every set: CellSet { @excess(set, work, ticks, line) <= 0 }
}

// Says that no cell has been cut out of the middle of a need's window.
spec fn Region.is_unbroken(self) -> Bool {
  every need in @needs {
    need.end <= @cells.size
      and every at in need.first..need.end { @cells[at] == @cells[need.first] + at - need.first }
  }
}

// Says that a region asks for nothing that the timeline itself doesn't.
spec fn Region.is_original(self, line: Timeline) -> Bool {
  @is_unbroken() and every set: CellSet { @asked(set) <= asked_of(line.needs, set) }
}

// The first tier's speed is enough for all that's set aside. Until there is one, so is the average
// speed of the region that's next.
spec fn fastest_leads(tiers: [Tier], set_aside: [Region], line: Timeline) -> Bool {
  if tiers.first() is some(first) {
    return first_is_fastest(tiers, line)
      and every region in set_aside { region.needs_at_most(first.work, first.ticks, line) }
  }

  next = set_aside.last() else return true
  next.is_original(line) and every at in 0..set_aside.size - 1 {
    next.work() > 0 and set_aside[at].needs_at_most(next.work(), next.ticks(line), line)
  }
}

proof fn whole_region(region: Region, line: Timeline) {
  require region.is_on(line)

  spec all = span(0, line.cuts.size)
  claim region.asked(all) == region.work() and line.time_of(region.cells, all) == region.ticks(line)
  claim (region.ticks(line) > 0) == (region.cells.size > 0)
}

proof fn faster_is_enough(
  region: Region,
  work: Int,
  ticks: Int,
  more_work: Int,
  its_ticks: Int,
  line: Timeline,
) {
  require ticks > 0,
    its_ticks > 0,
    work * its_ticks <= more_work * ticks,
    region.needs_at_most(work, ticks, line)
  claim region.needs_at_most(more_work, its_ticks, line)

  prove every set: CellSet { region.excess(set, more_work, its_ticks, line) <= 0 } by {
    (asked, time) = (region.asked(set), line.time_of(region.cells, set))
    prove asked * its_ticks * ticks <= more_work * time * ticks
  }
}

proof fn time_is_split(
  region: Region,
  picked: CellSet,
  busy: Region,
  rest: Region,
  set: CellSet,
  line: Timeline,
) {
  require region.splits_into(busy, rest, picked)
  claim line.time_of(busy.cells, set) == line.time_of(region.cells, set.intersection(picked))
  claim line.time_of(rest.cells, set)
    == line.time_of(region.cells, set.union(picked)) - line.time_of(region.cells, picked)
}

// The busy part is faster than the region's average, which is enough for the rest.
proof fn split_at_average(
  region: Region,
  picked: CellSet,
  busy: Region,
  rest: Region,
  line: Timeline,
) {
  spec (work, ticks) = (region.work(), region.ticks(line))

  require region.is_on(line), region.splits_into(busy, rest, picked)
  require region.is_busiest(picked, work, ticks, line), region.excess(picked, work, ticks, line) > 0

  claim busy.work() * ticks > work * busy.ticks(line) and busy.ticks(line) > 0 and busy.work() > 0
  claim rest.needs_at_most(work, ticks, line)
  claim busy.cells.size > 0 and rest.cells.size > 0 and ticks > 0

  split_loses_nothing(region, picked, busy, rest, line)
  whole_region(region, line)
  whole_region(busy, line)
  all = span(0, line.cuts.size)
  prove region.asked(all.intersection(picked)) == region.asked(picked)
  prove busy.work() == region.asked(picked)
    and busy.ticks(line) == line.time_of(region.cells, picked)
  prove ticks == busy.ticks(line) + rest.ticks(line) and busy.work() <= work
  prove work >= 0 and ticks >= 0 and busy.ticks(line) >= 0
  prove busy.work() > 0
  prove busy.needs.size > 0 and busy.needs[0].end <= busy.cells.size
  prove every set: CellSet { rest.excess(set, work, ticks, line) <= 0 } by {
    time_is_split(region, picked, busy, rest, set, line)
    prove region.excess(set.union(picked), work, ticks, line)
      <= region.excess(picked, work, ticks, line)
  }
}

proof fn busy_part_leads(
  tiers: [Tier],
  others: [Region],
  region: Region,
  picked: CellSet,
  busy: Region,
  rest: Region,
  line: Timeline,
) {
  spec (work, ticks) = (region.work(), region.ticks(line))

  require region.is_on(line), region.splits_into(busy, rest, picked)
  require region.is_busiest(picked, work, ticks, line), region.excess(picked, work, ticks, line) > 0
  require fastest_leads(tiers, others + [region], line)

  claim fastest_leads(tiers, others + [rest] + [busy], line)
  claim busy.cells.size > 0
    and rest.cells.size > 0
    and busy.cells.size + rest.cells.size == region.cells.size

  split_at_average(region, picked, busy, rest, line)
  if tiers.first() is some(first) {
    whole_region(region, line)
    prove region.needs_at_most(first.work, first.ticks, line)
    prove region.excess(span(0, line.cuts.size), first.work, first.ticks, line) <= 0
    faster_is_enough(rest, work, ticks, first.work, first.ticks, line)
    prove every set: CellSet { busy.excess(set, first.work, first.ticks, line) <= 0 } by {
      time_is_split(region, picked, busy, rest, set, line)
      prove region.excess(set.intersection(picked), first.work, first.ticks, line) <= 0
    }
  } else {
    prove every set: CellSet { busy.asked(set) <= asked_of(line.needs, set) } by {
      prove region.asked(set.intersection(picked)) <= region.asked(set)
    }

    prove every other in others + [rest] {
      other.needs_at_most(busy.work(), busy.ticks(line), line)
    } by {
      faster_is_enough(other, work, ticks, busy.work(), busy.ticks(line), line)
    }
  }
}

proof fn first_tier_leads(
  tiers: [Tier],
  others: [Region],
  region: Region,
  busiest: CellSet,
  tier: Tier,
  line: Timeline,
) {
  require region.is_on(line),
    tier.cells == region.cells,
    tier.work == region.work(),
    tier.ticks == region.ticks(line)
  require region.is_busiest(busiest, tier.work, tier.ticks, line)
  require region.excess(busiest, tier.work, tier.ticks, line) <= 0
  require fastest_leads(tiers, others + [region], line)
  claim fastest_leads(tiers + [tier], others, line)

  whole_region(region, line)
  if tiers.first() is some(first) {
    prove region.needs_at_most(first.work, first.ticks, line)
  } else {
    start = tier.cells[0]
    prove every end in start..line.cuts.size {
      tier.cells.has(end)
        or tier.work * line.time_of(tier.cells, span(start, end))
          <= asked_of(line.needs, span(start, end)) * tier.ticks
    } by {
      if not tier.cells.has(end) { gap_parts_the_needs(region, end, line) }
    }
  }
}

// No window spans a gap, so all of the work and the time is on one side of it or the other.
proof fn gap_parts_the_needs(region: Region, gap: Int, line: Timeline) {
  require region.is_on(line), region.is_unbroken(), region.cells.size > 0
  require every cell in region.cells { cell != gap }

  spec (earlier, later) = (span(region.cells[0], gap), span(gap, line.cuts.size))
  claim region.asked(earlier) + region.asked(later) == region.work()
  claim line.time_of(region.cells, earlier) + line.time_of(region.cells, later)
    == region.ticks(line)

  prove every need in region.needs {
    are_in(region.cells, need.first, need.end, earlier)
      != are_in(region.cells, need.first, need.end, later)
  } by {
    at = need.first + gap - region.cells[need.first]
    if need.first <= at < need.end { prove region.cells[at] == gap }
  }
}
