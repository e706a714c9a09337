// The manager's report of what each block cost to harvest.
part proofs/report

import json { Json }
import sql { Row }
import server/db { Tx }
import server/http
import server/verbs { Verbs }
import ./access { Caller, Manager }
import ./bins { Kilos }
import ./blocks { Block, Slope }
import ./calendar { Period }
import ./costs { Cost, Costs, Percent }
import ./pricing { Payday }
import ./sheets { Line, Sheet }

pub fn add_routes(edit router: http.Router<Caller>) {
  router.with(pricing.route_limits, group => group.query("GET /block-costs", show_costs))
}

type Hundredths = Decimal(2)

data BlockCost {
  block_id: Int,
  name: Text,
  grape: Text,
  slope: Slope,
  bins: Int,
  kilos: Kilos,
  bin_pay: Int,
  bonus: Int,
  top_up: Int,
  total: Int,
  cost_per_kilo: Hundredths?,  // It's none until a bin has been picked.
  hours: Hundredths,
  topped_up_hours: Hundredths,
  is_flagged: Bool,
  is_provisional: Bool,
}

BlockCost is Json { writes_null = true }

data Report is Json { total: Int, flag_above_percent: Int, blocks: List<BlockCost> }
data Threshold is http.Query { flag_above_percent: Percent = 25 }
data Harvest is Row { block: Block, bins: Int, kilos: Kilos }

// The row's figures are the sums of these lines, and its flag and cost per kilo follow from those.
spec fn reports(row: BlockCost, lines: [Line], flag_above: Int) -> Bool {
  seconds = lines.sum(line => line.work.seconds)
  topped_up = costs.topped_up_seconds(lines)
  row.bin_pay == lines.sum(line => line.work.bin_pay)
    and row.bonus == lines.sum(line => line.work.bonus)
    and row.top_up == lines.sum(line => line.top_up)
    and row.total == lines.sum(costs.pay_for)
    and is_nearest(row.hours, seconds, 3600)
    and is_nearest(row.topped_up_hours, topped_up, 3600)
    and row.is_flagged == (topped_up * 100 > flag_above * seconds)
    and row.is_provisional == lines.any(line => line.is_cost_provisional)
    and if row.cost_per_kilo is some(cost) {
      is_nearest(cost, row.total * 10, row.kilos.units)
    } else {
      row.kilos == 0
    }
}

// `shown` is `amount / per` to the nearest hundredth, with a half rounded up.
spec fn is_nearest(shown: Hundredths, amount: Int, per: Int) -> Bool {
  (2 * shown.units - 1) * per <= 200 * amount < (2 * shown.units + 1) * per
}

spec fn sheets_of(days: [Payday]) -> [Sheet] { days.flat_map(payday => payday.sheets) }

fn costs_over(manager: Manager, edit tx: Tx, period: Period) -> Costs {
  claim if succeeds { result.lines == costs.lines_of(sheets_of(pricing.paydays())) }
  claim if succeeds {
    every sheet in sheets_of(pricing.paydays()) { sheets.adds_up(sheet) }
  }

  claim if succeeds { pricing.has_worked_out(period) }

  var by_block = Costs()
  log = access.whole_log(manager)
  pricing.for_each_payday(edit tx, log, period, Clock.now(), payday => {
    by_block.add_day(payday.sheets)
  })

  by_block
}

spec fn has_row_for_each(rows: [BlockCost], lines: [Line]) -> Bool {
  every line in lines { rows.count(row => row.block_id == line.work.block_id) == 1 }
}

fn show_costs(manager: Manager, edit tx: Tx, period: Period, threshold: Threshold) -> Report {
  claim if succeeds { pricing.has_worked_out(period) }
  claim if succeeds {
    lines = costs.lines_of(sheets_of(pricing.paydays()))
    every row in result.blocks {
      reports(row, costs.lines_on(row.block_id, lines), threshold.flag_above_percent)
    }
  }

  // The total is what the pickers are paid, as long as the query below lists each block once.
  claim if succeeds
      and has_row_for_each(result.blocks, costs.lines_of(sheets_of(pricing.paydays()))) {
    result.total == sheets_of(pricing.paydays()).sum(sheet => sheet.total)
  }

  by_block = costs_over(manager, edit tx, period)
  harvests = tx.all<Harvest>("""
    select block.*, coalesce(picked.bins, 0) as bins, coalesce(picked.kilos, 0) as kilos
    from {access.blocks()} left join (
      select block_id, count(*) as bins, sum(kilos) as kilos from {access.all_bins(manager)}
      where day between {period.from} and {period.to} group by block_id
    ) picked on picked.block_id = block.id
    order by block.id
    """)
  above = threshold.flag_above_percent
  rows = harvests.map(each => describe(each, by_block.of_block(each.block.id.value), above))

  // Without this step, the first claim takes a long search.
  prove every row in rows {
    reports(row, costs.lines_on(row.block_id, by_block.lines), above)
  }

  // The rows' totals are the lines' pay, block by block.
  prove rows.sum(row => row.total)
    == rows.sum(row => costs.lines_on(row.block_id, by_block.lines).sum(costs.pay_for))
  proof rows_add_up(rows, by_block.lines)
  proof lines_add_up(sheets_of(pricing.paydays()))
  Report { total: rows.sum(row => row.total), flag_above_percent: above, blocks: rows }
}

fn describe(harvest: Harvest, cost: Cost, flag_above: Percent) -> BlockCost {
  claim result.block_id == harvest.block.id.value
  claim every lines: [Line] {
    if costs.is_sum_of(cost, lines) { reports(result, lines, flag_above) }
  }

  BlockCost {
    block_id: harvest.block.id.value,
    name: harvest.block.name,
    grape: harvest.block.grape,
    slope: harvest.block.slope,
    bins: harvest.bins,
    kilos: harvest.kilos,
    bin_pay: cost.bin_pay,
    bonus: cost.bonus,
    top_up: cost.top_up,
    total: cost.total(),
    cost_per_kilo: per_kilo(cost.total(), harvest.kilos),
    hours: ratio(cost.seconds, 3600),
    topped_up_hours: ratio(cost.topped_up_seconds, 3600),
    is_flagged: cost.is_flagged(flag_above),
    is_provisional: cost.is_provisional,
  }
}

// A unit of Kilos is a tenth of a kilo.
fn per_kilo(pesos: Int, kilos: Kilos) -> Hundredths? {
  if kilos == 0 { none } else { ratio(pesos * 10, kilos.units) }
}

fn ratio(amount: Int, per: Int) -> Hundredths {
  require amount >= 0 and per > 0
  claim is_nearest(result, amount, per)

  Hundredths.from_ratio(amount, per, :half_up) else panic("no harvest is that large")
}
