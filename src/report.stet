// The manager's report of what each block cost to harvest.
import json { Json }
import sql { Row }
import server/db { Tx }
import server/http
import server/verbs { Verbs }
import ./access { Manager }
import ./bins { Kilos }
import ./blocks { Block, Slope }
import ./calendar { Period }
import ./costs { Cost, Percent }
import ./payroll

pub fn add_routes(edit router: http.Router<Text>) {
  router.with(payroll.route_limits, group => group.query("GET /block-costs", show_costs))
}

type Hundredths = Decimal(2)

data BlockCost {
  block_id: Int,
  name: Text,
  grape: Text,
  slope: Slope,
  bins: Int,
  kilos: Kilos,
  bin_pay: Int,
  bonus: Int,
  top_up: Int,
  total: Int,
  cost_per_kilo: Hundredths?,  // It's none until a bin has been picked.
  hours: Hundredths,
  topped_up_hours: Hundredths,
  is_flagged: Bool,
  is_provisional: Bool,
}

BlockCost is Json { writes_null = true }

data Report is Json { total: Int, flag_above_percent: Int, blocks: List<BlockCost> }
data Threshold is http.Query { flag_above_percent: Percent = 25 }
data Harvest is Row { block: Block, bins: Int, kilos: Kilos }

fn show_costs(manager: Manager, edit tx: Tx, period: Period, threshold: Threshold) -> Report {
  now = Clock.now()
  var by_block = Map<Int, Cost>()
  for day in payroll.days_worked(edit tx, access.all_stints(manager), period) {
    payday = payroll.work_out(edit tx, access.whole_log(manager, day), now)
      else panic("someone worked that day")
    costs.add_day(edit by_block, payday.sheets)
  }

  harvests = tx.all<Harvest>("""
    select block.*, coalesce(picked.bins, 0) as bins, coalesce(picked.kilos, 0) as kilos
    from {access.blocks()} left join (
      select block_id, count(*) as bins, sum(kilos) as kilos from {access.all_bins(manager)}
      where day between {period.from} and {period.to} group by block_id
    ) picked on picked.block_id = block.id
    order by block.id
    """)
  above = threshold.flag_above_percent
  rows = harvests.map(each => describe(each, costs.cost_of(by_block, each.block.id.value), above))
  Report { total: rows.sum(row => row.total), flag_above_percent: above, blocks: rows }
}

fn describe(harvest: Harvest, cost: Cost, flag_above: Percent) -> BlockCost {
  BlockCost {
    block_id: harvest.block.id.value,
    name: harvest.block.name,
    grape: harvest.block.grape,
    slope: harvest.block.slope,
    bins: harvest.bins,
    kilos: harvest.kilos,
    bin_pay: cost.bin_pay,
    bonus: cost.bonus,
    top_up: cost.top_up,
    total: cost.total(),
    cost_per_kilo: per_kilo(cost.total(), harvest.kilos),
    hours: ratio(cost.seconds, 3600),
    topped_up_hours: ratio(cost.topped_up_seconds, 3600),
    is_flagged: cost.is_flagged(flag_above),
    is_provisional: cost.is_provisional,
  }
}

// A unit of Kilos is a tenth of a kilo.
fn per_kilo(pesos: Int, kilos: Kilos) -> Hundredths? {
  if kilos == 0 { none } else { ratio(pesos * 10, kilos.units) }
}

fn ratio(amount: Int, per: Int) -> Hundredths {
  Hundredths.from_ratio(amount, per, :half_up) else panic("no harvest is that large")
}
