// Works out each picker's pay sheet for one day. Nothing here sees a second day, so a good day
// can't cancel a top-up.
part proofs/sheets

import ./shares { Bin, PaidStint, Share, Stint }
import ./split

const seconds_per_hour = 3600

// What a picker did on one block, over all of their stints there that day.
pub data Work {
  block_id: Int,
  seconds: Size,
  bin_pay: Size,
  bonus: Size,
  is_provisional: Bool,  // They, or someone who shared one of their bins, haven't been checked out.
}

// That work, with the part of the day's top-up that's charged to the block.
pub data Line {
  work: Work,
  top_up: Size,
  needed_top_up: Bool,
  // A missing check-out, here or on another block, may change this line.
  is_cost_provisional: Bool,
}

pub data Sheet {
  picker_id: Int,
  seconds: Size,
  bin_pay: Size,
  bonus: Size,
  top_up: Size,
  total: Size,
  lines: List<Line>,
  shares: List<Share>,
}

// What's known of the day. A stint that has no end counts until `open_until`.
pub data Terms { hourly_minimum: Size, open_until: Moment }

pub fn seconds_worked(stint: Stint, open_until: Moment) -> Size {
  // Every whole second from the start to the end is counted, and no other.
  spec end = if stint.ended_at is some(left_at) { left_at } else { open_until }
  spec micros = end.micros() - stint.started_at.micros()
  claim if micros < 0 {
    result == 0
  } else {
    result * 1_000_000 <= micros < (result + 1) * 1_000_000
  }

  // A stint that's just been logged by a server whose clock is ahead hasn't begun yet.
  max(((stint.ended_at else open_until) - stint.started_at).seconds(), 0)
}

// Returns what has to be added to `earned` to reach the minimum, which is rounded up to a peso.
fn top_up_for(earned: Size, seconds: Size, hourly_minimum: Size) -> Size {
  claim (earned + result) * 3600 >= hourly_minimum * seconds
  claim result == 0 or (earned + result - 1) * 3600 < hourly_minimum * seconds

  max((hourly_minimum * seconds).ceil_div(seconds_per_hour) - earned, 0)
}

// Returns how far this block's pay fell short of the minimum, in 3,600ths of a peso.
fn Work.shortfall(self, hourly_minimum: Size) -> Size {
  max(hourly_minimum * @seconds - (@bin_pay + @bonus) * seconds_per_hour, 0)
}

// Charges a top-up to the blocks that paid less than the minimum, by how far each fell short.
fn charge(top_up: Size, works: [Work], hourly_minimum: Size) -> List<Line> {
  require top_up == 0 or works.map(work => work.shortfall(hourly_minimum)).sum() > 0
  claim result.map(line => line.work) == works
  claim result.sum(line => line.top_up) == top_up
  claim every line in result {
    line.needed_top_up == (top_up > 0 and is_under_minimum(line.work, hourly_minimum))
      and (line.needed_top_up or line.top_up == 0)
  }

  claim every line in result { has_its_part(line, top_up, works, hourly_minimum) }
  claim every line in result { is_marked(line, works, hourly_minimum) }

  shortfalls = works.map(work => work.shortfall(hourly_minimum))
  parts = if top_up == 0 {
    List.filled(works.size, Size(0))
  } else {
    split.by_weight(top_up, shortfalls)
  }

  may_top_up_change = works.any(work => work.is_provisional)
  var lines = List<Line>()
  for at, work in works {
    is_slow = shortfalls[at] > 0
    lines.push(Line {
      work,
      top_up: parts[at],
      needed_top_up: is_slow and top_up > 0,
      is_cost_provisional: work.is_provisional or (is_slow and may_top_up_change),
    })
  }

  lines
}

spec fn is_under_minimum(work: Work, hourly_minimum: Int) -> Bool {
  (work.bin_pay + work.bonus) * 3600 < hourly_minimum * work.seconds
}

spec fn short_by(work: Work, hourly_minimum: Int) -> Int {
  if not is_under_minimum(work, hourly_minimum) { return 0 }
  hourly_minimum * work.seconds - (work.bin_pay + work.bonus) * 3600
}

// To within a peso, the line's part of the top-up is its part of all that the blocks fell short by.
spec fn has_its_part(line: Line, top_up: Int, works: [Work], hourly_minimum: Int) -> Bool {
  whole = works.sum(work => short_by(work, hourly_minimum))
  top_up == 0
    or (line.top_up - 1) * whole
      < top_up * short_by(line.work, hourly_minimum)
      < (line.top_up + 1) * whole
}

// A top-up depends on the whole day, so a block that may be charged for one waits for all of it.
spec fn is_marked(line: Line, works: [Work], hourly_minimum: Int) -> Bool {
  line.is_cost_provisional
    == if is_under_minimum(line.work, hourly_minimum) {
      works.any(work => work.is_provisional)
    } else {
      line.work.is_provisional
    }
}

spec fn total_seconds(paid: [PaidStint], open_until: Moment) -> Int {
  paid.sum(each => seconds_worked(each.stint, open_until))
}

// The work is what these stints come to on the block that it names.
spec fn is_work_on_its_block(work: Work, own: [PaidStint], open_until: Moment) -> Bool {
  there = own.filter(each => each.stint.block_id == work.block_id)
  there.size > 0
    and work.seconds == total_seconds(there, open_until)
    and work.bin_pay == shares.total_pay(there)
    and work.bonus == shares.total_bonus(there)
    and work.is_provisional
      == (there.any(each => each.stint.ended_at is none)
        or there.any(each => each.shares.any(share => share.is_provisional)))
}

// Each block that these stints were on is listed once, with the work that was done there.
spec fn lists_each_block(works: [Work], own: [PaidStint], open_until: Moment) -> Bool {
  every work in works { is_work_on_its_block(work, own, open_until) }
    and every each in own {
      any work in works { work.block_id == each.stint.block_id }
    }
    and every at, work in works {
      every earlier in works[..at] { earlier.block_id != work.block_id }
    }
}

fn work_on(block_id: Int, there: [PaidStint], open_until: Moment) -> Work {
  claim result.bin_pay == shares.total_pay(there) and result.bonus == shares.total_bonus(there)
  claim result.seconds == total_seconds(there, open_until)

  Work {
    block_id,
    seconds: there.sum(each => seconds_worked(each.stint, open_until)),
    bin_pay: there.sum(each => each.shares.sum(share => share.pay)),
    bonus: there.sum(each => each.shares.sum(share => share.bonus)),
    is_provisional: there.any(each => {
      each.stint.ended_at is none or each.shares.any(share => share.is_provisional)
    }),
  }
}

fn work_by_block(own: [PaidStint], open_until: Moment) -> List<Work> {
  claim result.sum(work => work.bin_pay) == shares.total_pay(own)
  claim result.sum(work => work.bonus) == shares.total_bonus(own)
  claim result.sum(work => work.seconds) == total_seconds(own, open_until)
  claim lists_each_block(result, own, open_until)

  by_block = own.group_by(block_of)
  proof groups_add_up(own, block_of, by_block, open_until)
  by_block.entry_list().map(block => work_on(block.key, block.value, open_until))
}

fn block_of(paid: PaidStint) -> Int { paid.stint.block_id }
fn picker_of(paid: PaidStint) -> Int { paid.stint.picker_id }

// The picker gets the minimum for their time, and is topped up by no more than it takes.
pub spec fn meets_minimum(sheet: Sheet, hourly_minimum: Int) -> Bool {
  sheet.total * 3600 >= hourly_minimum * sheet.seconds
    and (sheet.top_up == 0 or (sheet.total - 1) * 3600 < hourly_minimum * sheet.seconds)
}

// The total is the sum of its parts, and each part is the sum of its lines.
pub spec fn adds_up(sheet: Sheet) -> Bool {
  sheet.total == sheet.bin_pay + sheet.bonus + sheet.top_up
    and sheet.seconds == sheet.lines.sum(line => line.work.seconds)
    and sheet.bin_pay == sheet.lines.sum(line => line.work.bin_pay)
    and sheet.bonus == sheet.lines.sum(line => line.work.bonus)
    and sheet.top_up == sheet.lines.sum(line => line.top_up)
}

// The shares that a picker is shown come to their sheet's bin pay and bonus.
pub spec fn shares_add_up(sheet: Sheet) -> Bool {
  sheet.bin_pay == sheet.shares.sum(share => share.pay)
    and sheet.bonus == sheet.shares.sum(share => share.bonus)
}

// The top-up falls only on blocks that paid less than the minimum, and just their hours needed it.
spec fn charges_slow_blocks(sheet: Sheet, hourly_minimum: Int) -> Bool {
  every line in sheet.lines {
    line.needed_top_up == (sheet.top_up > 0 and is_under_minimum(line.work, hourly_minimum))
      and (line.needed_top_up or line.top_up == 0)
      and has_its_part(line, sheet.top_up, works_of(sheet), hourly_minimum)
      and is_marked(line, works_of(sheet), hourly_minimum)
  }
}

spec fn works_of(sheet: Sheet) -> [Work] { sheet.lines.map(line => line.work) }

fn sheet_for(picker_id: Int, own: [PaidStint], terms: Terms) -> Sheet {
  claim result.picker_id == picker_id and adds_up(result)
  claim meets_minimum(result, terms.hourly_minimum)
  claim charges_slow_blocks(result, terms.hourly_minimum)
  claim result.bin_pay == shares.total_pay(own) and result.bonus == shares.total_bonus(own)
  claim result.seconds == total_seconds(own, terms.open_until)
  claim lists_each_block(works_of(result), own, terms.open_until)
  claim result.shares == own.flat_map(each => each.shares) and shares_add_up(result)

  proof listed_shares_add_up(own)
  works = work_by_block(own, terms.open_until)
  seconds = works.sum(work => work.seconds)
  bin_pay = works.sum(work => work.bin_pay)
  bonus = works.sum(work => work.bonus)
  top_up = top_up_for(bin_pay + bonus, seconds, terms.hourly_minimum)
  Sheet {
    picker_id,
    seconds,
    bin_pay,
    bonus,
    top_up,
    total: bin_pay + bonus + top_up,
    lines: charge(top_up, works, terms.hourly_minimum),
    shares: own.flat_map(each => each.shares),
  }
}

// Returns a sheet for each picker who has a stint, in the order of their first stints.
pub fn for_day(bins: [Bin], stints: [Stint], terms: Terms) -> List<Sheet> {
  claim result.sum(sheet => sheet.bin_pay) == bins.sum(bin => bin.pay)
  claim result.sum(sheet => sheet.bonus) == bins.sum(bin => bin.bonus)
  claim every sheet in result {
    adds_up(sheet) and shares_add_up(sheet) and meets_minimum(sheet, terms.hourly_minimum)
  }

  claim every sheet in result { charges_slow_blocks(sheet, terms.hourly_minimum) }

  // Nobody has two sheets, which could top them up twice.
  claim every at, sheet in result {
    every earlier in result[..at] { earlier.picker_id != sheet.picker_id }
  }

  // Nor does anyone have one who didn't work.
  claim every sheet in result {
    any stint in stints { stint.picker_id == sheet.picker_id }
  }

  // Nobody is left out, and the minimum covers all of a picker's time.
  claim every stint in stints {
    any sheet in result { sheet.picker_id == stint.picker_id }
  }

  claim every sheet in result {
    sheet.seconds == seconds_of(sheet.picker_id, stints, terms.open_until)
  }

  // What's on a sheet is that picker's own shares, each on the line of the block where it was
  // earned.
  claim every sheet in result {
    own = shares.share_bins(bins, stints).filter(each => each.stint.picker_id == sheet.picker_id)
    sheet.bin_pay == shares.total_pay(own)
      and sheet.bonus == shares.total_bonus(own)
      and sheet.shares == own.flat_map(each => each.shares)
      and lists_each_block(works_of(sheet), own, terms.open_until)
  }

  // Nobody else's shares or hours go into it.
  claim every sheet in result {
    own = shares.share_bins(bins, stints).filter(each => each.stint.picker_id == sheet.picker_id)
    sheet == sheet_for(sheet.picker_id, own, terms)
  }

  paid = shares.share_bins(bins, stints)
  by_picker = paid.group_by(picker_of)
  proof groups_add_up(paid, picker_of, by_picker, terms.open_until)
  prove every picker in by_picker.entry_list() {
    total_seconds(picker.value, terms.open_until)
      == seconds_of(picker.key, stints, terms.open_until)
  } by {
    own_seconds(picker.key, paid, stints, terms.open_until)
  }

  by_picker.entry_list().map(picker => sheet_for(picker.key, picker.value, terms))
}

// A picker's sheet is worked out from the logs of the crews that they were in, and the manager's
// from every crew's. The two are the same, in every figure, line and share.
pub proof fn picker_and_manager_agree(
  picker_id: Int,
  crews: [Int],
  bins: [Bin],
  stints: [Stint],
  terms: Terms,
) {
  require every stint in stints {
    if stint.picker_id == picker_id { crews.has(stint.crew_id) }
  }

  spec their_bins = shares.bins_of(crews, bins)
  spec their_stints = shares.stints_in(crews, stints)
  claim if for_day(bins, stints, terms) returns managers
      and for_day(their_bins, their_stints, terms) returns pickers {
    pickers.first_where(sheet => sheet.picker_id == picker_id)
      == managers.first_where(sheet => sheet.picker_id == picker_id)
  }

  shares.other_crews_change_no_share(crews, bins, stints)
  if for_day(bins, stints, terms) returns managers
      and for_day(their_bins, their_stints, terms) returns pickers {
    whole = shares.share_bins(bins, stints)
    own_stints_are_kept(picker_id, crews, whole)
    own = whole.filter(each => each.stint.picker_id == picker_id)

    // Both sheets are made from the same paid stints.
    prove every sheet in managers {
      if sheet.picker_id == picker_id { sheet == sheet_for(picker_id, own, terms) }
    }

    prove every sheet in pickers {
      if sheet.picker_id == picker_id { sheet == sheet_for(picker_id, own, terms) }
    }

    // If one of the logs gives the picker a sheet, so does the other.
    prove their_stints.any(stint => stint.picker_id == picker_id)
      == stints.any(stint => stint.picker_id == picker_id)
  }
}

spec fn seconds_of(picker_id: Int, stints: [Stint], open_until: Moment) -> Int {
  own = stints.filter(stint => stint.picker_id == picker_id)
  own.sum(stint => seconds_worked(stint, open_until))
}

// A sheet never has more time on it than passed between the picker's coming and their going.
pub proof fn no_hour_is_paid_twice(
  picker_id: Int,
  stints: [Stint],
  open_until: Moment,
  came: Moment,
  went: Moment,
) {
  require shares.are_apart(stints) and came <= went
  require every stint in stints {
    if stint.picker_id == picker_id {
      came <= stint.started_at <= went and (stint.ended_at else open_until) <= went
    }
  }

  claim seconds_of(picker_id, stints, open_until) * 1_000_000 <= went.micros() - came.micros()

  latest = stints.last() else return
  earlier = stints[..stints.size - 1]
  no_hour_is_paid_twice(
    picker_id,
    earlier,
    open_until,
    came,
    if latest.picker_id == picker_id { latest.started_at } else { went },
  )
}
