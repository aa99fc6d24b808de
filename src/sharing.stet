// Shares out a row of cells among those who need them, earliest deadline first. If any way of
// sharing meets every need, this one does.

part proofs/sharing

import ./cell_set { CellSet, span }

pub type Amount = i128 where it >= 0

// What a task has `remaining`, which may only come from the cells `first..end`.
pub data Need { first: Size, end: Size, remaining: Amount }

// The units `from..to` of a cell's capacity go to a need.
pub data Share { cell: Size, need: Size, from: Amount, to: Amount } where from < to

// `unmet` has what each need still lacks.
pub data Sharing { shares: List<Share>, unmet: List<Amount> }

pub spec fn given(shares: [Share], need: Int) -> Int {
  shares.sum(share => if share.need == need { share.to - share.from } else { 0 })
}

pub spec fn Share.fits(self, needs: [Need], capacities: [Amount]) -> Bool {
  @need < needs.size
    and needs[@need].first <= @cell < needs[@need].end
    and @cell < capacities.size
    and @to <= capacities[@cell]
}

pub spec fn Share.precedes(self, later: Share) -> Bool {
  @cell < later.cell or (@cell == later.cell and @to <= later.from)
}

pub spec fn in_order(shares: [Share]) -> Bool {
  every j in 0..shares.size {
    every i in 0..j { shares[i].precedes(shares[j]) }
  }
}

pub spec fn Need.lies_in(self, set: CellSet) -> Bool {
  every cell in @first..@end { set.has(cell) }
}

// The amount that can only come from the cells in `set`.
pub spec fn asked_of(needs: [Need], set: CellSet) -> Int {
  needs.sum(need => if need.lies_in(set) { need.remaining } else { 0 })
}

pub spec fn held_by(capacities: [Amount], set: CellSet) -> Int {
  last = capacities.last() else return 0
  cell = capacities.size - 1
  held_by(capacities[..cell], set) + if set.has(cell) { last } else { 0 }
}

// Says that the needs are for some cells, all below `count`.
pub spec fn are_within(needs: [Need], count: Int) -> Bool {
  every need in needs { need.first < need.end <= count }
}

// Says that no span of cells is asked for more than it holds.
pub spec fn have_room(needs: [Need], capacities: [Amount]) -> Bool {
  every end in 0..=capacities.size {
    every first in 0..end {
      asked_of(needs, span(first, end)) <= capacities[first..end].sum()
    }
  }
}

pub spec fn taken(shares: [Share], cell: Int) -> Int {
  shares.sum(share => if share.cell == cell { share.to - share.from } else { 0 })
}

// Says that all of a cell went to needs that end by `end`.
pub spec fn is_crowded(
  cell: Int,
  end: Int,
  shares: [Share],
  needs: [Need],
  capacities: [Amount],
) -> Bool {
  capacities.get(cell) == taken(shares, cell) and every share in shares {
    if share.cell == cell { needs.get(share.need) is some(need) and need.end <= end }
  }
}

// Says that all of the cells `first..end` went to needs that end by `end`.
pub spec fn Sharing.crowds(
  self,
  first: Int,
  end: Int,
  needs: [Need],
  capacities: [Amount],
) -> Bool {
  every cell in first..end { is_crowded(cell, end, @shares, needs, capacities) }
}

// Says that a need only waits, or goes short, where there's no room among those that are as urgent.
pub spec fn Sharing.is_by_deadline(self, needs: [Need], capacities: [Amount]) -> Bool {
  @unmet.size == needs.size
    and (every cell, capacity in capacities { taken(@shares, cell) <= capacity })
    and (every share in @shares {
      share.fits(needs, capacities) and every cell in needs[share.need].first..share.cell {
        is_crowded(cell, needs[share.need].end, @shares, needs, capacities)
      }
    })
    and every at, need in needs {
      given(@shares, at) + @unmet[at] == need.remaining
        and every cell in need.first..min(need.end, capacities.size) {
          @unmet[at] == 0 or is_crowded(cell, need.end, @shares, needs, capacities)
        }
    }
}

// Of needs with the same end, the one with the lowest rank comes first, and then the one that's
// listed first.
pub fn share_out<Rank: Ordered + Plain>(
  needs: [Need],
  capacities: [Amount],
  ranks: [Rank],
) -> Sharing {
  require ranks.size == needs.size
  claim result.unmet.size == needs.size
  claim every at, need in needs {
    given(result.shares, at) + result.unmet[at] == need.remaining
  }

  claim every share in result.shares { share.fits(needs, capacities) }
  claim in_order(result.shares)
  claim result.is_by_deadline(needs, capacities)
  claim never panics
  claim terminates

  var waiting = List<Size>.filled_by(needs.size, need => need)
  waiting.sort_by_int(need => -needs[need].first)

  // An entry is a need's end, its rank and its position.
  var open = Heap<(Size, Rank, Size)>()
  var shares = List<Share>(), unmet: List<Amount> = needs.map(need => need.remaining)
  shares.reserve(needs.size + capacities.size)
  for cell, capacity in capacities {
    invariant every entry in open.items() { is_open(entry.0, entry.2, needs, cell) }
    invariant is_heap(open.items(), (a, b) => a < b)
    invariant latest_first(waiting, needs)
    invariant every at, need in needs {
      waiting.has(at)
        or need.end <= cell
        or unmet[at] == 0
        or open.items().has((need.end, ranks[at], at))
    }

    // A need only waits for cells that are used up by needs that end no later.
    invariant nobody_is_passed(cell, shares, unmet, needs, capacities)

    while waiting.last() is some(need) and needs[need].first <= cell {
      decreases waiting.size

      open.push((needs[need].end, ranks[need], need), (a, b) => a < b)
      _ = waiting.pop()
    }

    var used: Amount = 0
    while used < capacity and open.peek() is some((end, rank, need)) {
      decreases (capacity - used, open.size)

      // No unit is lost or given twice.
      invariant every at in 0..needs.size { given(shares, at) + unmet[at] == needs[at].remaining }
      invariant every share in shares { share.fits(needs, capacities) }
      invariant every entry in open.items() { is_open(entry.0, entry.2, needs, cell) }
      invariant every share in shares {
        share.cell < cell or (share.cell == cell and share.to <= used)
      }

      invariant every at, other in needs {
        waiting.has(at)
          or other.end <= cell
          or unmet[at] == 0
          or open.items().has((other.end, ranks[at], at))
      }

      invariant taken(shares, cell) == used and used <= capacity
      invariant every earlier in 0..cell { taken(shares, earlier) <= capacities[earlier] }
      invariant nobody_is_passed(cell, shares, unmet, needs, capacities)
      invariant every share in shares {
        share.cell < cell or every entry in open.items() { needs[share.need].end <= entry.0 }
      }

      // No open need is more urgent than this one.
      prove is_minimum((end, rank, need), open.items(), (a, b) => a < b)
      if end <= cell or unmet[need] == 0 {
        open.pop((a, b) => a < b)
        continue
      }

      amount = min(unmet[need], capacity - used)
      shares.push(Share { cell, need, from: used, to: used + amount })
      unmet[need] -= amount
      used += amount
    }
  }

  Sharing { shares, unmet }
}

spec fn is_open(end: Size, need: Size, needs: [Need], cell: Int) -> Bool {
  need < needs.size and needs[need].first <= cell and needs[need].end == end
}

spec fn latest_first(waiting: [Size], needs: [Need]) -> Bool {
  (every at in waiting { at < needs.size }) and every j in 0..waiting.size {
    every i in 0..j { needs[waiting[i]].first >= needs[waiting[j]].first }
  }
}

spec fn nobody_is_passed(
  reached: Int,
  shares: [Share],
  unmet: [Amount],
  needs: [Need],
  capacities: [Amount],
) -> Bool {
  (every share in shares {
    share.need < needs.size and every cell in needs[share.need].first..share.cell {
      is_crowded(cell, needs[share.need].end, shares, needs, capacities)
    }
  })
    and every at, need in needs {
      every cell in need.first..min(need.end, reached) {
        unmet.get(at) == 0 or is_crowded(cell, need.end, shares, needs, capacities)
      }
    }
}
