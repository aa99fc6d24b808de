// Finds the cells that are to blame when there isn't enough to meet every need.

part proofs/blame

import ./cell_set { CellSet }
import ./sharing {
  Amount, Need, Sharing, are_within, asked_of, excess_is_unmet, held_by, share_out, taken,
  unmet_is_excess,
}

pub spec fn excess(set: CellSet, needs: [Need], capacities: [Amount]) -> Int {
  asked_of(needs, set) - held_by(capacities, set)
}

pub spec fn is_most_overdrawn(set: CellSet, needs: [Need], capacities: [Amount]) -> Bool {
  every other: CellSet {
    excess(other, needs, capacities) <= excess(set, needs, capacities)
  }
}

pub spec fn marks(flags: [Bool], set: CellSet) -> Bool {
  every cell, flag in flags { set.has(cell) == flag }
}

// Shares out the cells, and blames the window of each need that goes short, and of each need that
// used a blamed cell.
pub fn blame(needs: [Need], capacities: [Amount]) -> List<Bool> {
  proved require are_within(needs, capacities.size)
  claim result.size == capacities.size

  // No other cells are asked for more beyond what they hold.
  claim every blamed: CellSet {
    if marks(result, blamed) {
      is_most_overdrawn(blamed, needs, capacities)
        and (excess(blamed, needs, capacities) > 0) == result.has(true)
    }
  }

  claim never panics
  claim terminates

  // The same cells are blamed however ties are settled, so every need gets the same rank. An empty
  // one takes no room, and no time to compare.
  equal_ranks = needs.map(_ => ())
  trial = share_out(needs, capacities, equal_ranks)
  count = capacities.size

  // Blame only spreads backward in time, since a need that took another's cell ends no later.
  var short_from = List.filled(count, count)
  for at, need in needs {
    invariant every i in 0..at {
      trial.unmet[i] == 0 or short_from[needs[i].end - 1] <= needs[i].first
    }

    invariant every cell, from in short_from {
      from == count
        or (0 <= from <= cell
          and trial.unmet.any(amount => amount > 0)
          and trial.crowds(from, cell + 1, needs, capacities))
    }

    if trial.unmet[at] > 0 {
      short_from[need.end - 1] = min(short_from[need.end - 1], need.first)
    }
  }

  var used_from = List.filled(count, count)
  for at, share in trial.shares {
    invariant every earlier in trial.shares[..at] {
      used_from[earlier.cell] <= needs[earlier.need].first
    }

    invariant every cell, from in used_from {
      from == count
        or any user in trial.shares { user.cell == cell and needs[user.need].first == from }
    }

    used_from[share.cell] = min(used_from[share.cell], needs[share.need].first)
  }

  var is_blamed = List.filled(count, false), blamed_from = count
  spec var until = count  // The end of the span of cells that's being blamed.
  for cell in reverse 0..count {
    invariant is_blamed.size == count and cell <= until <= count and blamed_from >= 0
    invariant if blamed_from < cell {
      trial.crowds(blamed_from, until, needs, capacities)
        and every later in cell..until { is_blamed[later] }
    }

    invariant if blamed_from < count or is_blamed.has(true) {
      trial.unmet.any(amount => amount > 0)
    }

    invariant every at, need in needs {
      if trial.unmet[at] > 0 and need.end > cell {
        will_be_blamed(need, is_blamed, blamed_from, cell)
      }
    }

    invariant every share in trial.shares {
      if is_blamed[share.cell] {
        will_be_blamed(needs[share.need], is_blamed, blamed_from, cell)
      }
    }

    spec until = if blamed_from <= cell { until } else { cell + 1 }
    blamed_from = min(blamed_from, short_from[cell])
    if blamed_from <= cell {
      // The span is used up by needs that end inside it, so only their starts can widen it.
      prove trial.crowds(blamed_from, until, needs, capacities)
      is_blamed[cell] = true
      blamed_from = min(blamed_from, used_from[cell])
    }
  }

  prove every blamed: CellSet {
    if marks(is_blamed, blamed) {
      is_most_overdrawn(blamed, needs, capacities)
        and (excess(blamed, needs, capacities) > 0) == is_blamed.has(true)
    }
  } by {
    blame_is_right(trial, needs, capacities, is_blamed, blamed)
  }

  is_blamed
}
