expect evenly(10_000, 3, 0) == [3334, 3333, 3333]
expect evenly(10_001, 3, 2) == [3334, 3333, 3334]
expect evenly(2, 5, 0) == [1, 1, 0, 0, 0]
expect evenly(0, 2, 7) == [0, 0]

type CrewSize = Int where 1 <= it <= 12

test "over any run of bins, a steady crew's totals stay within a peso" (
  bins: List<u16>,
  count: CrewSize,
) {
  var totals = List.filled(count, 0), dealt = 0
  for pesos in bins {
    for at, share in evenly(pesos, count, dealt) { totals[at] += share }
    dealt += pesos
  }

  expect totals.all(one => totals.all(other => one - other <= 1))
}

expect by_weight(100, [1, 0, 3]) == [25, 0, 75]
expect by_weight(100, [1, 1, 1]) == [33, 33, 34]
expect by_weight(1, [5, 5, 0]) == [0, 1, 0]
