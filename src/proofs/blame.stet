// Why the cells that `blame` picks are the ones that are asked for most beyond what they hold.

part of blame

// Says that each of a need's cells is blamed, or is one of `from..reached`, which are about to be.
spec fn will_be_blamed(need: Need, is_blamed: [Bool], from: Int, reached: Int) -> Bool {
  every cell in need.first..need.end { is_blamed.get(cell) == true or from <= cell < reached }
}

proof fn blame_is_right(
  trial: Sharing,
  needs: [Need],
  capacities: [Amount],
  is_blamed: [Bool],
  blamed: CellSet,
) {
  require trial.is_by_deadline(needs, capacities), are_within(needs, capacities.size)
  require is_blamed.size == capacities.size, marks(is_blamed, blamed)
  require if is_blamed.has(true) { trial.unmet.any(amount => amount > 0) }
  require every cell, capacity in capacities {
    if is_blamed[cell] { taken(trial.shares, cell) == capacity }
  }

  require every at, need in needs {
    trial.unmet[at] == 0 or will_be_blamed(need, is_blamed, 0, 0)
  }

  require every share in trial.shares {
    if is_blamed[share.cell] { will_be_blamed(needs[share.need], is_blamed, 0, 0) }
  }

  claim is_most_overdrawn(blamed, needs, capacities)
  claim (excess(blamed, needs, capacities) > 0) == is_blamed.has(true)

  unmet_is_excess(trial, needs, capacities, blamed)
  prove every other: CellSet { excess(other, needs, capacities) <= trial.unmet.sum() } by {
    excess_is_unmet(trial, needs, capacities, other)
  }

  prove every at, need in needs { trial.unmet[at] == 0 or is_blamed[need.first] }
}
