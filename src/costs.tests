import ./samples { bin, hour, stint }

expect not Cost { seconds: 400, topped_up_seconds: 100 }.is_flagged(25)
expect Cost { seconds: 399, topped_up_seconds: 100 }.is_flagged(25)
expect not Cost {}.is_flagged(0)

test "a block that paid enough isn't charged for the slow one beside it" {
  terms = sheets.Terms { hourly_minimum: 3000, open_until: hour(18) }
  stints = [stint(1, 8, 9), stint(1, 9, 12, block_id: 2), stint(2, 8, 9)]
  var costs = Costs()
  for _ in 0..2 { costs.add_day(sheets.for_day([bin(9, 8000)], stints, terms)) }

  expect costs.of_block(1) == Cost { seconds: 4 * 3600, bin_pay: 16_000 }
  expect costs.of_block(2)
    == Cost { seconds: 6 * 3600, topped_up_seconds: 6 * 3600, top_up: 16_000 }
}
