// Why sharing by deadline falls short by just as much as any way of sharing has to.

part of sharing

// No set of cells is asked for more than it holds, beyond what the sharing left unmet.
pub proof fn excess_is_unmet(sharing: Sharing, needs: [Need], capacities: [Amount], set: CellSet) {
  require sharing.is_by_deadline(needs, capacities)
  claim asked_of(needs, set) - held_by(capacities, set) <= sharing.unmet.sum()

  count_by_need(sharing, needs, capacities, set, needs.size)
  count_by_cell(sharing, needs, capacities, set, capacities.size)
  prove given_inside(sharing.shares, needs, set, needs.size)
    <= taken_inside(sharing.shares, set, capacities.size)
}

// Says that every cell in `set` is used up, and only by needs that lie wholly in it.
pub spec fn Sharing.fills(self, set: CellSet, needs: [Need], capacities: [Amount]) -> Bool {
  (every cell, capacity in capacities {
    if set.has(cell) { taken(@shares, cell) == capacity }
  })
    and every share in @shares {
      if set.has(share.cell) { needs.get(share.need) is some(need) and need.lies_in(set) }
    }
}

// If such a set has a need that went short, it's asked for more than it holds.
pub proof fn unmet_is_excess(sharing: Sharing, needs: [Need], capacities: [Amount], set: CellSet) {
  require sharing.is_by_deadline(needs, capacities), sharing.fills(set, needs, capacities)

  spec excess = asked_of(needs, set) - held_by(capacities, set)
  claim every at, need in needs {
    if need.lies_in(set) { sharing.unmet[at] <= excess }
  }

  claim if every at, need in needs { sharing.unmet[at] == 0 or need.lies_in(set) } {
    excess == sharing.unmet.sum()
  }

  count_by_need(sharing, needs, capacities, set, needs.size)
  count_by_cell(sharing, needs, capacities, set, capacities.size)
  prove given_inside(sharing.shares, needs, set, needs.size)
    == taken_inside(sharing.shares, set, capacities.size)
}

// Every need is met, unless a span of cells is asked for more than it holds.
pub proof fn room_is_enough(sharing: Sharing, needs: [Need], capacities: [Amount]) {
  require sharing.is_by_deadline(needs, capacities), are_within(needs, capacities.size)
  require have_room(needs, capacities)
  claim every amount in sharing.unmet { amount == 0 }

  prove every at, need in needs { sharing.unmet[at] == 0 } by {
    if sharing.unmet[at] > 0 { crowd_has_room(sharing, needs, capacities, at, need.first) }
  }
}

// A need went short, and the cells from `first` to its end are crowded. Widening them to take in
// each need that used one ends with a span that's asked for too much.
proof fn crowd_has_room(
  sharing: Sharing,
  needs: [Need],
  capacities: [Amount],
  at: Int,
  first: Int,
) {
  require sharing.is_by_deadline(needs, capacities), are_within(needs, capacities.size)
  require have_room(needs, capacities), 0 <= at < needs.size, 0 <= first <= needs[at].first

  spec end = needs[at].end

  require every cell in first..end { is_crowded(cell, end, sharing.shares, needs, capacities) }

  claim sharing.unmet[at] == 0

  decreases first

  if sharing.shares.first_where(
    share => first <= share.cell < end and starts_before(needs, share, first)
  ) is some(share) {
    crowd_has_room(sharing, needs, capacities, at, needs[share.need].first)
  } else {
    // No need from outside used these cells, so what's unmet is more than they hold.
    prove sharing.fills(span(first, end), needs, capacities)
    unmet_is_excess(sharing, needs, capacities, span(first, end))
    held_by_span(capacities, first, end)
  }
}

spec fn starts_before(needs: [Need], share: Share, cell: Int) -> Bool {
  needs.get(share.need) is some(need) and need.first < cell
}

proof fn held_by_span(capacities: [Amount], first: Int, end: Int) {
  require 0 <= first <= end <= capacities.size
  claim held_by(capacities, span(first, end)) == capacities[first..end].sum()
}

// What went to those of the first `count` needs that lie in `set`.
spec fn given_inside(shares: [Share], needs: [Need], set: CellSet, count: Int) -> Int {
  shares.sum(
    share => if share.need < count and needs.get(share.need) is some(need) and need.lies_in(set) {
      share.to - share.from
    } else {
      0
    }
  )
}

// What came from those of the first `count` cells that are in `set`.
spec fn taken_inside(shares: [Share], set: CellSet, count: Int) -> Int {
  shares.sum(share => if share.cell < count and set.has(share.cell) {
    share.to - share.from
  } else {
    0
  })
}

proof fn count_by_need(
  sharing: Sharing,
  needs: [Need],
  capacities: [Amount],
  set: CellSet,
  count: Int,
) {
  require sharing.is_by_deadline(needs, capacities), 0 <= count <= needs.size

  spec lack = asked_of(needs[..count], set) - given_inside(sharing.shares, needs, set, count)
  claim 0 <= lack <= sharing.unmet[..count].sum()
  claim every at in 0..count {
    if needs[at].lies_in(set) { sharing.unmet[at] <= lack }
  }

  claim if every at in 0..count { sharing.unmet[at] == 0 or needs[at].lies_in(set) } {
    lack == sharing.unmet[..count].sum()
  }

  if count > 0 {
    count_by_need(sharing, needs, capacities, set, count - 1)
    prove given_inside(sharing.shares, needs, set, count)
      == given_inside(sharing.shares, needs, set, count - 1)
        + if needs[count - 1].lies_in(set) { given(sharing.shares, count - 1) } else { 0 }
  }
}

proof fn count_by_cell(
  sharing: Sharing,
  needs: [Need],
  capacities: [Amount],
  set: CellSet,
  count: Int,
) {
  require sharing.is_by_deadline(needs, capacities), 0 <= count <= capacities.size

  spec spare = held_by(capacities[..count], set) - taken_inside(sharing.shares, set, count)
  claim spare >= 0 and if sharing.fills(set, needs, capacities) { spare == 0 }

  if count > 0 { count_by_cell(sharing, needs, capacities, set, count - 1) }
}
