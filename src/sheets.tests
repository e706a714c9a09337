import ./samples { bin, hour, stint }

fn sheets_at_3000(bins: [Bin], stints: [Stint]) -> List<Sheet> {
  for_day(bins, stints, Terms { hourly_minimum: 3000, open_until: hour(18) })
}

// The minimum for one second is a part of a peso, which is rounded up.
expect top_up_for(0, 1, 3000) == 1
expect top_up_for(2999, 3600, 3000) == 1
expect top_up_for(3000, 3600, 3000) == 0

test "a slow day is topped up, and a bonus counts towards the minimum" {
  sheets = sheets_at_3000([bin(9, 10_000, bonus: 2000)], [stint(1, 8, 12), stint(2, 8, 9)])
  expect sheets.map(
    sheet => (sheet.picker_id, sheet.bin_pay, sheet.bonus, sheet.top_up, sheet.total)
  ) == [(1, 5000, 1000, 6000, 12_000), (2, 5000, 1000, 0, 6000)]
}

test "a top-up is charged to the blocks that fell short, by how far" {
  stints = [stint(1, 8, 9), stint(1, 9, 10, block_id: 2), stint(1, 10, 13, block_id: 3)]
  sheet = sheets_at_3000([bin(9, 7000)], stints)[0]
  expect sheet.top_up == 8000
  expect sheet.lines.map(line => (line.top_up, line.needed_top_up))
    == [(0, false), (2000, true), (6000, true)]
}

test "a slow block needs no top-up if the rest of the day makes up for it" {
  sheet = sheets_at_3000([bin(9, 6000)], [stint(1, 8, 9), stint(1, 9, 10, block_id: 2)])[0]
  expect sheet.top_up == 0 and not sheet.lines.any(line => line.needed_top_up)
}

test "a return to a block is on the same line, and a break isn't paid" {
  sheet = sheets_at_3000([], [stint(1, 8, 12), stint(1, 13, 15, crew_id: 2)])[0]
  expect sheet.lines.size == 1 and sheet.seconds == 6 * 3600 and sheet.total == 18_000
}

test "a stint with no end counts so far, and is provisional" {
  sheets = sheets_at_3000([], [stint(1, 16, none), stint(2, 19, none), stint(3, 16, 17)])
  expect sheets.map(sheet => (sheet.total, sheet.lines[0].work.is_provisional))
    == [(6000, true), (0, true), (3000, false)]
}

fn is_final(sheet: Sheet) -> Bool { not sheet.lines.any(line => line.work.is_provisional) }

test "a sheet that isn't provisional stays as it is when the missing check-outs are given" (
  shifts: List<samples.Shift>,
) {
  day = samples.day_of(shifts)
  later = for_day(day.bins, day.completed, Terms { hourly_minimum: 3000, open_until: hour(24) })
  expect later.all(is_final)
  for at, sheet in sheets_at_3000(day.bins, day.as_kept) {
    if is_final(sheet) { expect later[at] == sheet }
  }
}

test "the highest minimum for the longest day doesn't overflow" {
  terms = Terms { hourly_minimum: 1_000_000, open_until: hour(25) }
  expect for_day([], [stint(1, 0, none)], terms)[0].lines[0].top_up == 25_000_000
}
