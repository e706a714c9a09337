// Why the blocks' totals come to the sheets' totals.
part of report

proof fn rows_add_up(rows: [BlockCost], lines: [Line]) {
  claim if has_row_for_each(rows, lines) {
    rows.sum(row => costs.lines_on(row.block_id, lines).sum(costs.pay_for))
      == lines.sum(costs.pay_for)
  }

  if lines.last() is some(line) {
    earlier = lines[..lines.size - 1]
    rows_add_up(rows, earlier)
    one_more_line(rows, earlier, line)
  }
}

proof fn one_more_line(rows: [BlockCost], earlier: [Line], line: Line) {
  claim rows.sum(row => costs.lines_on(row.block_id, earlier + [line]).sum(costs.pay_for))
    == rows.sum(row => costs.lines_on(row.block_id, earlier).sum(costs.pay_for))
      + rows.count(row => row.block_id == line.work.block_id) * costs.pay_for(line)
}

proof fn lines_add_up(paid: [Sheet]) {
  require every sheet in paid { sheets.adds_up(sheet) }
  claim costs.lines_of(paid).sum(costs.pay_for) == paid.sum(sheet => sheet.total)
}
