import ./samples { bin, hour, stint }
import ./shares

expect not Cost { seconds: 400, topped_up_seconds: 100 }.is_flagged(25)
expect Cost { seconds: 399, topped_up_seconds: 100 }.is_flagged(25)
expect not Cost {}.is_flagged(0)

// A block that never needed a top-up isn't flagged, and one that always did is.
expect not Cost { seconds: 400 }.is_flagged(0)
expect Cost { seconds: 400, topped_up_seconds: 400 }.is_flagged(99)

test "a block that paid enough isn't charged for the slow one beside it" {
  terms = sheets.Terms { hourly_minimum: 3000, open_until: hour(18) }
  stints = [stint(1, 8, 9), stint(1, 9, 12, block_id: 2), stint(2, 8, 9)]
  var costs = Costs()
  for _ in 0..2 { costs.add_day(sheets.for_day([bin(9, 8000)], stints, terms)) }

  expect costs.of_block(1) == Cost { seconds: 4 * 3600, bin_pay: 16_000 }
  expect costs.of_block(2)
    == Cost { seconds: 6 * 3600, topped_up_seconds: 6 * 3600, top_up: 16_000 }
}

fn costs_of(bins: [shares.Bin], stints: [shares.Stint], now: Moment) -> Costs {
  var costs = Costs()
  costs.add_day(sheets.for_day(bins, stints, sheets.Terms {
    hourly_minimum: 3000,
    open_until: now,
  }))

  costs
}

test "a cost that isn't provisional stays as it is when the missing check-outs are given" (
  shifts: List<samples.Shift>,
) {
  day = samples.day_of(shifts)
  shown = costs_of(day.bins, day.as_kept, hour(18))
  later = costs_of(day.bins, day.completed, hour(24))
  for block_id in [1, 2] {
    expect not later.of_block(block_id).is_provisional
    if not shown.of_block(block_id).is_provisional {
      expect later.of_block(block_id) == shown.of_block(block_id)
    }
  }
}
