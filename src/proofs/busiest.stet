// Why the tiers' speeds are enough for every need.

part of busiest

spec fn Region.work(self) -> Int { @needs.sum(need => need.remaining) }

// The most rounds that a region and its parts can take.
spec fn Region.rounds(self) -> Int {
  opaque

  claim result >= 1

  max(2 * @cells.size - 1, 1)
}

spec fn Region.is_on(self, line: Timeline) -> Bool {
  line.has_cells(@cells) and are_within(@needs, @cells.size) and @work() <= Int.max_value()
}

spec fn has_no_repeat(cells: [Size]) -> Bool {
  every j in 0..cells.size {
    every i in 0..j { cells[i] != cells[j] }
  }
}

// Says that the cells at the positions `first..end` are all in `set`.
spec fn are_in(cells: [Size], first: Int, end: Int, set: CellSet) -> Bool {
  every at in first..end { cells.get(at) is some(cell) and set.has(cell) }
}

spec fn asked_from(cells: [Size], needs: [Need], set: CellSet) -> Int {
  needs.sum(need => if are_in(cells, need.first, need.end, set) { need.remaining } else { 0 })
}

// The work that can only be done in the cells of `set`.
spec fn Region.asked(self, set: CellSet) -> Int { asked_from(@cells, @needs, set) }

// How far that's above what the speed `work / ticks` does there, multiplied by `ticks`.
spec fn Region.excess(self, set: CellSet, work: Int, ticks: Int, line: Timeline) -> Int {
  @asked(set) * ticks - work * line.time_of(@cells, set)
}

spec fn Region.is_busiest(self, set: CellSet, work: Int, ticks: Int, line: Timeline) -> Bool {
  every other: CellSet {
    @excess(other, work, ticks, line) <= @excess(set, work, ticks, line)
  }
}

// The cells whose flags are true.
spec fn Region.picked(self, flags: [Bool]) -> CellSet {
  opaque

  claim if has_no_repeat(@cells) {
    every at, cell in @cells { result.has(cell) == (flags.get(at) == true) }
  }

  CellSet {
    cells: range_list(0, @cells.size)
      .filter(at => flags.get(at) == true)
      .map(at => Int(@cells.get(at) else 0)),
  }
}

// The positions of the cells that are in `set`.
spec fn Region.positions(self, set: CellSet) -> CellSet {
  opaque

  claim every at, cell in @cells { result.has(at) == set.has(cell) }

  prove every at in 0..@cells.size { range_list(0, @cells.size)[at] == at }

  CellSet {
    cells: range_list(0, @cells.size).filter(at => @cells.get(at) is some(cell) and set.has(cell)),
  }
}

spec fn Region.splits_into(self, busy: Region, rest: Region, picked: CellSet) -> Bool {
  busy.cells == @cells.filter(cell => picked.has(cell))
    and rest.cells == @cells.filter(cell => not picked.has(cell))
    and busy.cells.size + rest.cells.size == @cells.size
    and are_within(busy.needs, busy.cells.size)
    and are_within(rest.needs, rest.cells.size)
    and busy.work() + rest.work() == @work()
    and (if @is_unbroken() { busy.is_unbroken() })
    and (every set: CellSet { busy.asked(set) == @asked(set.intersection(picked)) })
    and every set: CellSet {
      rest.asked(set) == @asked(set.union(picked)) - @asked(picked)
    }
}

// Says that `before` counts the picked cells before each position, and so where each cell went.
spec fn are_sorted_out(
  cells: [Size],
  picked: CellSet,
  before: [Size],
  busy: [Size],
  rest: [Size],
) -> Bool {
  before.size == cells.size + 1
    and before[0] == 0
    and before[cells.size] == busy.size
    and busy.size + rest.size == cells.size
    and every at, cell in cells {
      before[at] <= busy.size
        and 0 <= at - before[at] <= rest.size
        and if picked.has(cell) {
          before[at + 1] == before[at] + 1 and busy.get(before[at]) == cell
        } else {
          before[at + 1] == before[at] and rest.get(at - before[at]) == cell
        }
    }
}

// Between them, the two regions have just the cells of the window `first..end`.
proof fn window_is_sorted_out(
  cells: [Size],
  picked: CellSet,
  before: [Size],
  busy: [Size],
  rest: [Size],
  first: Int,
  end: Int,
) {
  require are_sorted_out(cells, picked, before, busy, rest), 0 <= first <= end <= cells.size

  spec (from, to) = (before[first], before[end])
  claim 0 <= to - from <= end - first, to <= busy.size, 0 <= first - from, end - to <= rest.size
  claim (to - from == end - first) == are_in(cells, first, end, picked)
  claim if to - from == end - first {
    every at in first..end { busy[from + at - first] == cells[at] }
  }

  claim every set: CellSet {
    are_in(rest, first - from, end - to, set) == are_in(cells, first, end, set.union(picked))
  }

  claim every set: CellSet {
    (to - from == end - first and are_in(busy, from, to, set))
      == are_in(cells, first, end, set.intersection(picked))
  }

  decreases end

  if first < end {
    window_is_sorted_out(cells, picked, before, busy, rest, first, end - 1)
  }
}

proof fn excesses_agree(
  region: Region,
  set: CellSet,
  needs: [Need],
  capacities: [Amount],
  work: Int,
  ticks: Int,
  line: Timeline,
) {
  require are_within(region.needs, region.cells.size)
  require needs.size == region.needs.size, capacities.size == region.cells.size
  require every at, need in region.needs {
    needs[at].first == need.first
      and needs[at].end == need.end
      and needs[at].remaining == need.remaining * ticks
  }

  require every at, cell in region.cells { capacities[at] == work * line.length(cell) }

  spec positions = region.positions(set)
  claim excess(positions, needs, capacities) == region.excess(set, work, ticks, line)

  prove every at, need in region.needs {
    needs[at].lies_in(positions) == are_in(region.cells, need.first, need.end, set)
  }

  prove every count in 0..=needs.size {
    asked_of(needs[..count], positions)
      == asked_from(region.cells, region.needs[..count], set) * ticks
  }

  prove every count in 0..=capacities.size {
    held_by(capacities[..count], positions) == work * line.time_of(region.cells[..count], set)
  }
}

proof fn ticks_fit(line: Timeline, cells: [Size]) {
  require line.has_cells(cells), cells.size > 0
  claim 0 < cells.sum(cell => line.length(cell)) <= line.cuts[cells[cells.size - 1] + 1]
  decreases cells.size

  if cells.size > 1 { ticks_fit(line, cells[..cells.size - 1]) }
}

proof fn split_loses_nothing(
  region: Region,
  picked: CellSet,
  busy: Region,
  rest: Region,
  line: Timeline,
) {
  require region.is_on(line), region.splits_into(busy, rest, picked)
  claim busy.is_on(line) and rest.is_on(line)
  claim every set: CellSet { region.asked(set) <= busy.asked(set) + rest.asked(set) }
}

// If not even the busiest cells have an excess, the region's work fits at the tier's speed.
proof fn speed_is_enough(region: Region, busiest: CellSet, tier: Tier, line: Timeline) {
  require tier.cells == region.cells, region.is_busiest(busiest, tier.work, tier.ticks, line)
  require region.excess(busiest, tier.work, tier.ticks, line) <= 0
  claim every set: CellSet { region.asked(set) <= tier.work_in(set, line) }
}
