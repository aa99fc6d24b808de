// Finds the interval with the greatest demand per tick, fixes its speed, and plans the rest around
// it, until no job is left (Yao, Demers and Shenker, 1995).
//
// It doesn't try every interval in every round. It narrows the search to the time that's busier
// than average, again and again, and what it sets aside on the way is where later rounds start.

import ./blame { blame }
import ./sharing { Amount, Need, are_within }
import ./timeline { Timeline, Work }

// All the cells that run at one speed, which is `work / ticks`, in order of time.
pub data Tier { cells: List<Size>, work: Work, ticks: Int } where ticks > 0

// Some of the timeline's cells, with the others cut out, and the needs that they have to meet. A
// need's `first` and `end` are positions in `cells`.
type Region { cells: List<Size>, needs: List<Need> }

// Returns the tiers from fastest to slowest. Idle cells are in none of them. The total work has to
// fit in an Int.
pub fn find_tiers(line: Timeline) -> List<Tier> {
  var tiers = List<Tier>()
  var set_aside: List<Region> = [
    Region { cells: List<Size>.filled_by(line.cell_count(), cell => cell), needs: line.needs },
  ]

  while set_aside.pop() is some(region) {
    invariant every other in set_aside { are_within(other.needs, other.cells.size) }

    work = Int(region.needs.sum(need => need.amount))
    if work == 0 { continue }

    ticks = region.cells.sum(cell => line.ticks_in(cell))
    is_busy = region.faster_than(work, ticks, line)
    if is_busy.has(true) {
      (busy, rest) = region.split(is_busy)
      set_aside.push(rest)
      set_aside.push(busy)
    } else {
      tiers.push(Tier { cells: region.cells, work, ticks })
    }
  }

  tiers
}

// Says for each cell whether it has to run faster than `work / ticks`, by trying that speed.
fn Region.faster_than(self, work: Work, ticks: Int, line: Timeline) -> List<Bool> {
  proved require are_within(@needs, @cells.size)
  claim result.size == @cells.size

  // Both sides are multiplied by `ticks`, to keep them whole.
  blame(
    @needs.map(need => Need { ..need, amount: need.amount * ticks }),
    @cells.map(cell => Amount(i128(work) * line.ticks_in(cell))),
  )
}

// Returns the busy cells with the needs that lie wholly in them, and then everything else.
fn Region.split(self, is_busy: [Bool]) -> (Region, Region) {
  proved require are_within(@needs, @cells.size) and is_busy.size == @cells.size
  claim are_within(result.0.needs, result.0.cells.size)
    and are_within(result.1.needs, result.1.cells.size)

  var busy = Region { cells: [], needs: [] }, rest = Region { cells: [], needs: [] }
  var busy_before: List<Size> = [0]
  for at, cell in @cells {
    invariant busy_before.size == at + 1
      and busy_before[0] == 0
      and busy_before[at] == busy.cells.size
      and rest.cells.size == at - busy.cells.size
    invariant every j in 0..=at {
      every i in 0..=j { 0 <= busy_before[j] - busy_before[i] <= j - i }
    }

    if is_busy[at] { busy.cells.push(cell) } else { rest.cells.push(cell) }
    busy_before.push(busy.cells.size)
  }

  for need in @needs {
    (first, end) = (busy_before[need.first], busy_before[need.end])
    if end - first == need.end - need.first {
      busy.needs.push(Need { ..need, first, end })
    } else {
      rest.needs.push(Need { ..need, first: need.first - first, end: need.end - end })
    }
  }

  (busy, rest)
}
