// Adds pay sheets up by block, and says which blocks' rates are too low.
import ./sheets { Line, Sheet }

pub data Cost {
  seconds: Size = 0,
  topped_up_seconds: Size = 0,
  bin_pay: Size = 0,
  bonus: Size = 0,
  top_up: Size = 0,
  is_provisional: Bool = false,
}

pub fn Cost.total(self) -> Size { @bin_pay + @bonus + @top_up }

pub type Percent = Int where 0 <= it <= 100

pub fn Cost.is_flagged(self, above: Percent) -> Bool {
  claim result == (@topped_up_seconds * 100 > above * @seconds)

  // Whole seconds are above a limit just when they're above its whole part.
  @topped_up_seconds > @seconds * above / 100
}

pub spec fn lines_of(paid: [Sheet]) -> [Line] { paid.flat_map(sheet => sheet.lines) }

pub spec fn lines_on(block_id: Int, lines: [Line]) -> [Line] {
  lines.filter(line => line.work.block_id == block_id)
}

pub spec fn pay_for(line: Line) -> Int { line.work.bin_pay + line.work.bonus + line.top_up }

pub spec fn topped_up_seconds(lines: [Line]) -> Int {
  lines.sum(line => if line.needed_top_up { line.work.seconds } else { 0 })
}

pub spec fn is_sum_of(cost: Cost, lines: [Line]) -> Bool {
  cost.seconds == lines.sum(line => line.work.seconds)
    and cost.topped_up_seconds == topped_up_seconds(lines)
    and cost.bin_pay == lines.sum(line => line.work.bin_pay)
    and cost.bonus == lines.sum(line => line.work.bonus)
    and cost.top_up == lines.sum(line => line.top_up)
    and cost.is_provisional == lines.any(line => line.is_cost_provisional)
}

pub type Costs {
  by_block: Map<Int, Cost> = Map(),  // A block that nobody has worked on isn't here.
  pub readonly lines: ProofOnly<List<Line>> = proof_only([]),  // All that have been added.
}
  // Each block's cost is the sum of the lines that name it.
  claim every id: Int {
    is_sum_of(@by_block.get(id) else Cost {}, lines_on(id, @lines))
  }

pub fn Costs.new() -> Costs { Costs {} }

pub fn Costs.of_block(self, block_id: Int) -> Cost {
  claim is_sum_of(result, lines_on(block_id, @lines))

  @by_block.get(block_id) else Cost {}
}

fn Costs.add_line(edit self, line: Line) {
  claim @lines == old @lines + [line]

  edit cost = @by_block.get_or_insert(line.work.block_id, Cost {})
  cost.seconds += line.work.seconds
  if line.needed_top_up { cost.topped_up_seconds += line.work.seconds }
  cost.bin_pay += line.work.bin_pay
  cost.bonus += line.work.bonus
  cost.top_up += line.top_up
  if line.is_cost_provisional { cost.is_provisional = true }
  @lines = proof_only(@lines + [line])
}

fn Costs.add_sheet(edit self, sheet: Sheet) {
  claim @lines == old @lines + sheet.lines

  for line in sheet.lines { @add_line(line) }
}

pub fn Costs.add_day(edit self, day: [Sheet]) {
  claim @lines == old @lines + lines_of(day)

  for sheet in day { @add_sheet(sheet) }
}
