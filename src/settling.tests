import ./pouring { Grains, Pull, even_pull }

fn cells_of(amounts: [(Grains, Pull)]) -> List<Cell> {
  amounts.map(((grains, pull)) => Cell { pixel: 0, grains, pull })
}

test "grains move toward the stronger pull" {
  expect settle(cells_of([(100, 500), (100, 1500)])) == [50, 150]
}

test "an empty wash, and a single grain, settle" {
  expect settle([]).is_empty()
  expect settle(cells_of([(1, 1)])) == [1]
}

test "nothing moves when the pull is even" (amounts: List<Grains>) {
  cells = amounts.map(grains => Cell { pixel: 0, grains, pull: even_pull })
  expect settle(cells) == amounts.map(grains => Int(grains))
}

test "each cell gets its share, to within a grain" (amounts: List<(Grains, Pull)>) {
  total = amounts.sum(((grains, _)) => F64(grains))
  whole = amounts.sum(((grains, pull)) => F64(grains) * F64(pull))
  for at, settled in settle(cells_of(amounts)) {
    (grains, pull) = amounts[at]
    expect F64(settled).is_near(total * F64(grains) * F64(pull) / whole, 1)
  }
}
