// The lemmas behind the claims about a day's sheets.
part of sheets

proof fn own_seconds(picker_id: Int, paid: [PaidStint], stints: [Stint], open_until: Moment) {
  require paid.map(each => each.stint) == stints
  claim total_seconds(paid.filter(each => picker_of(each) == picker_id), open_until)
    == seconds_of(picker_id, stints, open_until)
}

proof fn listed_shares_add_up(own: [PaidStint]) {
  claim own.flat_map(each => each.shares).sum(share => share.pay) == shares.total_pay(own)
  claim own.flat_map(each => each.shares).sum(share => share.bonus) == shares.total_bonus(own)
}

proof fn groups_add_up(
  paid: [PaidStint],
  key: fn(PaidStint) -> Int,
  groups: Map<Int, List<PaidStint>>,
  open_until: Moment,
) {
  require every each in paid { groups.has(key(each)) }
  require every id, group in groups { identical(group, paid.filter(each => key(each) == id)) }
  claim groups.entry_list().sum(group => shares.total_pay(group.value)) == shares.total_pay(paid)
  claim groups.entry_list().sum(group => shares.total_bonus(group.value))
    == shares.total_bonus(paid)
  claim groups.entry_list().sum(group => total_seconds(group.value, open_until))
    == total_seconds(paid, open_until)

  sum_by_groups(paid, key, groups, shares.pay_of)
  sum_by_groups(paid, key, groups, shares.bonus_of)
  sum_by_groups(paid, key, groups, each => seconds_worked(each.stint, open_until))
}

proof fn own_stints_are_kept(picker_id: Int, crews: [Int], paid: [PaidStint]) {
  require every each in paid {
    if each.stint.picker_id == picker_id { crews.has(each.stint.crew_id) }
  }

  claim identical(
    paid
      .filter(each => crews.has(each.stint.crew_id))
      .filter(each => each.stint.picker_id == picker_id),
    paid.filter(each => each.stint.picker_id == picker_id),
  )
}
