// Shares out a row of cells among those who need them, earliest deadline first. If any way of
// sharing meets every need, this one does.

pub type Amount = i128 where it >= 0

// An amount that may only come from the cells `first..end`.
pub data Need { first: Size, end: Size, amount: Amount }

// The units `from..to` of a cell's capacity go to a need.
pub data Share { cell: Size, need: Size, from: Amount, to: Amount } where from < to

// `unmet` has what each need still lacks.
pub data Sharing { shares: List<Share>, unmet: List<Amount> }

pub spec fn given(shares: [Share], need: Int) -> Int {
  shares.sum(share => if share.need == need { share.to - share.from } else { 0 })
}

pub spec fn Share.fits(self, needs: [Need], capacities: [Amount]) -> Bool {
  @need < needs.size
    and needs[@need].first <= @cell < needs[@need].end
    and @cell < capacities.size
    and @to <= capacities[@cell]
}

pub spec fn Share.precedes(self, later: Share) -> Bool {
  @cell < later.cell or (@cell == later.cell and @to <= later.from)
}

pub spec fn in_order(shares: [Share]) -> Bool {
  every j in 0..shares.size {
    every i in 0..j { shares[i].precedes(shares[j]) }
  }
}

pub fn share_out(needs: [Need], capacities: [Amount]) -> Sharing {
  claim result.unmet.size == needs.size
  claim every at, need in needs { given(result.shares, at) + result.unmet[at] == need.amount }
  claim every share in result.shares { share.fits(needs, capacities) }
  claim in_order(result.shares)

  var waiting = List<Size>.filled_by(needs.size, need => need)
  waiting.sort_by_int(need => -needs[need].first)

  // A pair is a need's end and its position, so a tie goes to the need that's listed first.
  var open = Heap<(Size, Size)>()
  var shares = List<Share>(), unmet: List<Amount> = needs.map(need => need.amount)
  for cell, capacity in capacities {
    invariant unmet.size == needs.size and in_order(shares)
    invariant every at in 0..needs.size { given(shares, at) + unmet[at] == needs[at].amount }
    invariant every pair in open.items() { is_open(pair, needs, cell) }

    while waiting.last() is some(need) and needs[need].first <= cell {
      decreases waiting.size

      open.push((needs[need].end, need), (a, b) => a < b)
      _ = waiting.pop()
    }

    var used: Amount = 0
    while used < capacity and open.peek() is some((end, need)) {
      decreases (capacity - used, open.size)
      invariant every at in 0..needs.size { given(shares, at) + unmet[at] == needs[at].amount }
      invariant every share in shares { share.fits(needs, capacities) }
      invariant every pair in open.items() { is_open(pair, needs, cell) }
      invariant every share in shares {
        share.cell < cell or (share.cell == cell and share.to <= used)
      }

      if end <= cell or unmet[need] == 0 {
        open.pop((a, b) => a < b)
        continue
      }

      amount = min(unmet[need], capacity - used)
      shares.push(Share { cell, need, from: used, to: used + amount })
      unmet[need] -= amount
      used += amount
    }
  }

  Sharing { shares, unmet }
}

spec fn is_open(pair: (Size, Size), needs: [Need], cell: Int) -> Bool {
  (end, need) = pair
  need < needs.size and needs[need].first <= cell and needs[need].end == end
}
