// Finds the interval with the greatest demand per tick, fixes its speed, and plans the rest around
// it, until no job is left (Yao, Demers and Shenker, 1995).
//
// It doesn't try every interval in every round. It narrows the search to the time that's busier
// than average, again and again, and what it sets aside on the way is where later rounds start.

import ./sharing { Amount, Need, share_out }
import ./timeline { Timeline, Work }

// All the cells that run at one speed, which is `work / ticks`, in order of time.
pub data Tier { cells: List<Size>, work: Work, ticks: Int } where ticks > 0

// Some of the timeline's cells, with the others cut out, and the needs that they have to meet. A
// need's `first` and `end` are positions in `cells`.
type Region { cells: List<Size>, needs: List<Need> }

// Returns the tiers from fastest to slowest. Idle cells are in none of them. The total work has to
// fit in an Int.
pub fn find_tiers(line: Timeline) -> List<Tier> {
  var tiers = List<Tier>()
  var set_aside: List<Region> = [
    Region { cells: List<Size>.filled_by(line.cell_count(), cell => cell), needs: line.needs },
  ]

  while set_aside.pop() is some(region) {
    work = Int(region.needs.sum(need => need.amount))
    if work == 0 { continue }

    ticks = region.cells.sum(cell => line.ticks_in(cell))
    is_busy = region.faster_than(work, ticks, line)
    if is_busy.has(true) {
      (busy, rest) = region.split(is_busy)
      set_aside.push(rest)
      set_aside.push(busy)
    } else {
      tiers.push(Tier { cells: region.cells, work, ticks })
    }
  }

  tiers
}

// Says for each cell whether it has to run faster than `work / ticks`. It tries that speed, and
// blames the window of each need that goes short, and of each need that used a blamed cell.
fn Region.faster_than(self, work: Work, ticks: Int, line: Timeline) -> List<Bool> {
  // Both sides are multiplied by `ticks`, to keep them whole.
  trial = share_out(
    @needs.map(need => Need { ..need, amount: need.amount * ticks }),
    @cells.map(cell => Amount(i128(work) * line.ticks_in(cell))),
  )

  // Blame only spreads backward in time, since a need that took another's cell ends no later.
  var short_from = List.filled(@cells.size, @cells.size)
  for at, need in @needs {
    if trial.unmet[at] > 0 {
      short_from[need.end - 1] = min(short_from[need.end - 1], need.first)
    }
  }

  var used_from = List.filled(@cells.size, @cells.size)
  for share in trial.shares {
    used_from[share.cell] = min(used_from[share.cell], @needs[share.need].first)
  }

  var is_blamed = List.filled(@cells.size, false), blamed_from = @cells.size
  for cell in reverse 0..@cells.size {
    blamed_from = min(blamed_from, short_from[cell])
    if blamed_from <= cell {
      is_blamed[cell] = true
      blamed_from = min(blamed_from, used_from[cell])
    }
  }

  is_blamed
}

// Returns the busy cells with the needs that lie wholly in them, and then everything else.
fn Region.split(self, is_busy: [Bool]) -> (Region, Region) {
  var busy = Region { cells: [], needs: [] }, rest = Region { cells: [], needs: [] }
  var busy_before: List<Size> = [0]
  for at, cell in @cells {
    if is_busy[at] { busy.cells.push(cell) } else { rest.cells.push(cell) }
    busy_before.push(busy.cells.size)
  }

  for need in @needs {
    (first, end) = (busy_before[need.first], busy_before[need.end])
    if end - first == need.end - need.first {
      busy.needs.push(Need { ..need, first, end })
    } else {
      rest.needs.push(Need { ..need, first: need.first - first, end: need.end - end })
    }
  }

  (busy, rest)
}
