// Adds pay sheets up by block, and says which blocks' rates are too low.
import ./sheets { Line, Sheet }

pub data Cost {
  seconds: Size = 0,
  topped_up_seconds: Size = 0,
  bin_pay: Size = 0,
  bonus: Size = 0,
  top_up: Size = 0,
  is_provisional: Bool = false,
}

pub fn Cost.total(self) -> Size { @bin_pay + @bonus + @top_up }

pub type Percent = Int where 0 <= it <= 100

pub fn Cost.is_flagged(self, above: Percent) -> Bool {
  claim result == (@topped_up_seconds * 100 > above * @seconds)

  // A block that never needed a top-up isn't flagged, and one that always did is.
  claim if @topped_up_seconds == 0 { not result }
  claim if 0 < @seconds == @topped_up_seconds and above < 100 { result }

  // Whole seconds are above a limit just when they're above its whole part.
  @topped_up_seconds > @seconds * above / 100
}

// By the block's id. A block that nobody has worked on isn't here.
pub type Costs = Map<Int, Cost>

pub fn cost_of(costs: Costs, block_id: Int) -> Cost { costs.get(block_id) else Cost {} }

spec fn total_cost(costs: Costs) -> Int {
  costs.values().sum(cost => cost.bin_pay + cost.bonus + cost.top_up)
}

spec fn pay_for(line: Line) -> Int { line.work.bin_pay + line.work.bonus + line.top_up }

// The line goes to its own block, and no other block changes.
fn add_line(edit costs: Costs, line: Line) {
  claim total_cost(costs) == total_cost(old costs) + pay_for(line)
  claim every id: Int {
    id == line.work.block_id or costs.get(id) == (old costs).get(id)
  }

  spec before = cost_of(old costs, line.work.block_id)
  claim costs.get(line.work.block_id) is some(after)
    and after.seconds == before.seconds + line.work.seconds
    and after.topped_up_seconds - before.topped_up_seconds
      == if line.needed_top_up { line.work.seconds } else { 0 }

  edit cost = costs.get_or_insert(line.work.block_id, Cost {})
  cost.seconds += line.work.seconds
  if line.needed_top_up { cost.topped_up_seconds += line.work.seconds }
  cost.bin_pay += line.work.bin_pay
  cost.bonus += line.work.bonus
  cost.top_up += line.top_up
  if line.work.is_provisional { cost.is_provisional = true }
}

fn add_sheet(edit costs: Costs, sheet: Sheet) {
  claim if sheets.adds_up(sheet) { total_cost(costs) == total_cost(old costs) + sheet.total }

  for done, line in sheet.lines {
    invariant total_cost(costs)
      == total_cost(old costs)
        + sheet.lines[..done].sum(each => each.work.bin_pay)
        + sheet.lines[..done].sum(each => each.work.bonus)
        + sheet.lines[..done].sum(each => each.top_up)

    add_line(edit costs, line)
  }
}

// The blocks' costs grow by exactly what the pickers are paid.
pub fn add_day(edit costs: Costs, day: [Sheet]) {
  proved require every sheet in day { sheets.adds_up(sheet) }
  claim total_cost(costs) == total_cost(old costs) + day.sum(sheet => sheet.total)

  for sheet in day { add_sheet(edit costs, sheet) }
}
