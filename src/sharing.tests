type Cell = Int where 0 <= it < 5
type Small = Int where 0 <= it <= 6

test "an urgent need interrupts a patient one" {
  needs = [Need { first: 0, end: 3, remaining: 5 }, Need { first: 1, end: 2, remaining: 1 }]
  sharing = share_out(needs, [2, 2, 2], [0, 0])
  expect sharing.unmet == [0, 0]
  expect sharing.shares == [
    Share { cell: 0, need: 0, from: 0, to: 2 },
    Share { cell: 1, need: 1, from: 0, to: 1 },
    Share { cell: 1, need: 0, from: 1, to: 2 },
    Share { cell: 2, need: 0, from: 0, to: 2 },
  ]
}

test "a rank only settles a tie, and comes before the order of the list" {
  needs = [1, 1, 1, 2].map(end => Need { first: 0, end, remaining: 1 })
  ranks = [5, 4, 4, 0]
  expect share_out(needs, [4, 0], ranks).shares.map(share => share.need) == [1, 2, 0, 3]
}

test "a need gets nothing after its end" {
  expect share_out([Need { first: 0, end: 1, remaining: 5 }], [2, 9], [0]).unmet == [3]
}

test "all needs are met unless a span of cells is asked for more than it holds" (
  wanted: List<(Cell, Cell, Small)>,
  sizes: [Small; 5],
) {
  needs =
    wanted.map(((a, b, remaining)) => Need { first: min(a, b), end: max(a, b) + 1, remaining })
  capacities = sizes.map(size => Amount(size))
  var fits = true
  for first in 0..5 {
    for end in first + 1..=5 {
      inside = needs.filter(need => first <= need.first and need.end <= end)
      if inside.sum(need => Int(need.remaining)) > sizes[first..end].sum() { fits = false }
    }
  }

  expect share_out(needs, capacities, needs.map(_ => 0)).unmet.all(amount => amount == 0) == fits
}
