// Finds the interval with the greatest demand per tick, fixes its speed, and plans the rest around
// it, until no job is left (Yao, Demers and Shenker, 1995).
//
// It doesn't try every interval in every round. It narrows the search to the time that's busier
// than average, again and again, and what it sets aside on the way is where later rounds start.

part proofs/busiest, proofs/fastest

import ./blame { blame, excess, marks }
import ./cell_set { CellSet, span }
import ./sharing { Amount, Need, are_within, asked_of, held_by }
import ./timeline { Timeline, Work }

// All the cells that run at one speed, which is `work / ticks`, in order of time.
pub data Tier { cells: List<Size>, work: Work, ticks: Int } where ticks > 0

// Some of the timeline's cells, with the others cut out, and the needs that they have to meet. A
// need's `first` and `end` are positions in `cells`.
type Region { cells: List<Size>, needs: List<Need> }

pub spec fn Tier.is_on(self, line: Timeline) -> Bool {
  @cells.size > 0 and line.has_cells(@cells) and @ticks == @cells.sum(cell => line.length(cell))
}

// The whole units of work that a tier's speed does in those of its cells that are in `set`.
pub spec fn Tier.work_in(self, set: CellSet, line: Timeline) -> Int {
  @work * line.time_of(@cells, set) / @ticks
}

// Says that no cell is in two tiers.
pub spec fn are_apart(tiers: [Tier]) -> Bool {
  every cell: Size { tiers.count(tier => tier.cells.has(cell)) <= 1 }
}

// Says that in any set of cells, the tiers' speeds do all the work that can't be done elsewhere.
pub spec fn are_fast_enough(tiers: [Tier], line: Timeline) -> Bool {
  every set: CellSet {
    asked_of(line.needs, set) <= tiers.sum(tier => tier.work_in(set, line))
  }
}

// Says that no tier is faster than the first, and that the needs force its speed on it, from its
// first cell to any gap in it.
pub spec fn first_is_fastest(tiers: [Tier], line: Timeline) -> Bool {
  first = tiers.first() else return true
  start = first.cells.first() else return false
  (every tier in tiers { tier.work * first.ticks <= first.work * tier.ticks })
    and every end in start..line.cuts.size {
      first.cells.has(end)
        or first.work * line.time_of(first.cells, span(start, end))
          <= asked_of(line.needs, span(start, end)) * first.ticks
    }
}

// All that `find_tiers` promises.
pub spec fn are_ideal(tiers: [Tier], line: Timeline) -> Bool {
  (every tier in tiers { tier.is_on(line) and tier.work > 0 })
    and are_apart(tiers)
    and are_fast_enough(tiers, line)
    and first_is_fastest(tiers, line)
}

// Returns the tiers from fastest to slowest. Idle cells are in none of them.
pub fn find_tiers(line: Timeline) -> List<Tier> {
  proved require line.needs.sum(need => need.remaining) <= Int.max_value()
  claim are_ideal(result, line)
  claim never panics
  claim terminates

  var tiers = List<Tier>()
  var set_aside: List<Region> = [
    Region { cells: List<Size>.filled_by(line.cell_count(), cell => cell), needs: line.needs },
  ]

  prove every set: CellSet { set_aside[0].asked(set) == asked_of(line.needs, set) }
  while set_aside.pop() is some(region) {
    decreases set_aside.sum(other => other.rounds())
    invariant every other in set_aside { other.is_on(line) }
    invariant fastest_leads(tiers, set_aside, line)
    invariant every tier in tiers { tier.is_on(line) and tier.work > 0 }
    invariant every cell: Size {
      tiers.count(tier => tier.cells.has(cell)) + set_aside.count(other => other.cells.has(cell))
        <= 1
    }

    invariant every set: CellSet {
      asked_of(line.needs, set)
        <= tiers.sum(tier => tier.work_in(set, line)) + set_aside.sum(other => other.asked(set))
    }

    work = Int(region.needs.sum(need => need.remaining))
    prove every set: CellSet { region.asked(set) <= work }
    if work == 0 { continue }

    proof ticks_fit(line, region.cells)
    ticks = region.cells.sum(cell => line.ticks_in(cell))
    prove work == region.work() and ticks == region.ticks(line)
    is_busy = region.faster_than(work, ticks, line)
    if is_busy.has(true) {
      (busy, rest) = region.split(is_busy)
      proof split_loses_nothing(region, region.picked(is_busy), busy, rest, line)
      proof busy_part_leads(tiers, set_aside, region, region.picked(is_busy), busy, rest, line)

      // Both parts are smaller, so the search ends.
      prove busy.rounds() + rest.rounds() < region.rounds()
      set_aside.push(rest)
      set_aside.push(busy)
    } else {
      spec tier = Tier { cells: region.cells, work, ticks }
      proof speed_is_enough(region, region.picked(is_busy), tier, line)
      proof first_tier_leads(tiers, set_aside, region, region.picked(is_busy), tier, line)
      tiers.push(Tier { cells: region.cells, work, ticks })
    }
  }

  tiers
}

// Says for each cell whether it has to run faster than `work / ticks`, by trying that speed.
fn Region.faster_than(self, work: Work, ticks: Int, line: Timeline) -> List<Bool> {
  proved require @is_on(line) and ticks > 0
  claim result.size == @cells.size and @is_busiest(@picked(result), work, ticks, line)
  claim result.has(true) == (@excess(@picked(result), work, ticks, line) > 0)

  // Both sides are multiplied by `ticks`, to keep them whole.
  prove every need in @needs { need.remaining <= Int.max_value() }
  needs = @needs.map(need => Need { ..need, remaining: need.remaining * ticks })
  capacities = @cells.map(cell => Amount(i128(work) * line.ticks_in(cell)))
  is_busy = blame(needs, capacities)
  prove every set: CellSet {
    excess(@positions(set), needs, capacities) == @excess(set, work, ticks, line)
  } by {
    excesses_agree(self, set, needs, capacities, work, ticks, line)
  }

  prove marks(is_busy, @positions(@picked(is_busy)))
  is_busy
}

// Returns the busy cells with the needs that lie wholly in them, and then everything else.
fn Region.split(self, is_busy: [Bool]) -> (Region, Region) {
  proved require are_within(@needs, @cells.size) and is_busy.size == @cells.size
  proved require has_no_repeat(@cells)
  spec picked = @picked(is_busy)
  claim @splits_into(result.0, result.1, picked)

  var busy = Region { cells: [], needs: [] }, rest = Region { cells: [], needs: [] }
  var busy_before: List<Size> = [0]
  for at, cell in @cells {
    invariant busy.cells == @cells[..at].filter(done => picked.has(done))
    invariant rest.cells == @cells[..at].filter(done => not picked.has(done))

    // The counts say where each cell went, which is how the needs find their windows below.
    invariant are_sorted_out(@cells[..at], picked, busy_before, busy.cells, rest.cells)

    if is_busy[at] { busy.cells.push(cell) } else { rest.cells.push(cell) }
    busy_before.push(busy.cells.size)
  }

  spec (busy_cells, rest_cells) = (busy.cells, rest.cells)
  for at, need in @needs {
    invariant if @is_unbroken() { busy.is_unbroken() }
    invariant busy.work() + rest.work() == @needs[..at].sum(done => done.remaining)
    invariant every set: CellSet {
      asked_from(busy_cells, busy.needs, set)
        == asked_from(@cells, @needs[..at], set.intersection(picked))
    }

    invariant every set: CellSet {
      asked_from(rest_cells, rest.needs, set)
        == asked_from(@cells, @needs[..at], set.union(picked))
          - asked_from(@cells, @needs[..at], picked)
    }

    proof window_is_sorted_out(
      @cells, picked, busy_before, busy_cells, rest_cells, need.first, need.end,
    )
    (first, end) = (busy_before[need.first], busy_before[need.end])
    if end - first == need.end - need.first {
      busy.needs.push(Need { ..need, first, end })
    } else {
      rest.needs.push(Need { ..need, first: need.first - first, end: need.end - end })
    }
  }

  (busy, rest)
}
