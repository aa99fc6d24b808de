// Shares out a row of cells among those who need them, earliest deadline first. If any way of
// sharing meets every need, this one does.

pub type Amount = i128 where it >= 0

// An amount that may only come from the cells `first..end`.
pub data Need { first: Size, end: Size, amount: Amount }

// The units `from..to` of a cell's capacity go to a need.
pub data Share { cell: Size, need: Size, from: Amount, to: Amount } where from < to

// `unmet` has what each need still lacks.
pub data Sharing { shares: List<Share>, unmet: List<Amount> }

pub fn share_out(needs: [Need], capacities: [Amount]) -> Sharing {
  var waiting = List<Size>.filled_by(needs.size, need => need)
  waiting.sort_by_int(need => -needs[need].first)

  // A pair is a need's end and its position, so a tie goes to the need that's listed first.
  var open = Heap<(Size, Size)>()
  var shares = List<Share>(), unmet: List<Amount> = needs.map(need => need.amount)
  for cell, capacity in capacities {
    while waiting.last() is some(need) and needs[need].first <= cell {
      open.push((needs[need].end, need), (a, b) => a < b)
      _ = waiting.pop()
    }

    var used: Amount = 0
    while used < capacity and open.peek() is some((end, need)) {
      if end <= cell or unmet[need] == 0 {
        open.pop((a, b) => a < b)
        continue
      }

      amount = min(unmet[need], capacity - used)
      shares.push(Share { cell, need, from: used, to: used + amount })
      unmet[need] -= amount
      used += amount
    }
  }

  Sharing { shares, unmet }
}
