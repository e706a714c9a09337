import ./samples

fn earned(bins: [Bin], stints: [Stint]) -> List<Int> {
  share_bins(bins, stints).map(each => each.shares.sum(share => share.pay + share.bonus))
}

test "a bin goes only to its own crew, on its own block" {
  stints = [
    samples.stint(1, 8, 12),
    samples.stint(2, 8, none),
    samples.stint(3, 8, 12, crew_id: 2),
    samples.stint(4, 8, 12, block_id: 2),
  ]
  expect earned([samples.bin(9, 10_001)], stints) == [5001, 5000, 0, 0]
}

test "a bin that's filled at the moment of a move goes to the picker who leaves" {
  stints = [samples.stint(1, 8, 10), samples.stint(2, 10, 12)]
  expect earned([samples.bin(10, 700), samples.bin(11, 50)], stints) == [700, 50]
}

test "the odd pesos of pay and bonus go round the crew" {
  stints = [samples.stint(1, 8, 12), samples.stint(2, 8, 12), samples.stint(3, 8, 12)]
  expect earned([samples.bin(9, 100, bonus: 10)], stints) == [37, 37, 36]
  expect earned([samples.bin(9, 100), samples.bin(10, 100), samples.bin(11, 100)], stints)
    == [100, 100, 100]
}
