// Stints and bins for the tests of the pay rules. Times are hours of one day.
import ./shares { Bin, Stint }

pub fn hour(count: Int) -> Moment { Moment.epoch() + 1h * count }

pub fn stint(picker_id: Int, from: Int, to: Int?, crew_id: Int = 1, block_id: Int = 1) -> Stint {
  Stint { picker_id, crew_id, block_id, started_at: hour(from), ended_at: to.map(end => hour(end)) }
}

// A bin's id is the hour at which it was filled.
pub fn bin(at: Int, pay: Size, bonus: Size = 0, crew_id: Int = 1, block_id: Int = 1) -> Bin {
  Bin { id: at, crew_id, block_id, filled_at: hour(at), pay, bonus }
}

// These are few, so that the pickers of a generated day often meet.
type OneOfTwo = Int where 1 <= it <= 2
type UpToThree = Int where 1 <= it <= 3

pub data Shift {
  picker_id: UpToThree,
  crew_id: OneOfTwo,
  block_id: OneOfTwo,
  hours: UpToThree,
  bins_filled_after: List<UpToThree>,
  is_checked_out: Bool,
}

// A day's log as it was kept, and as it is once the missing check-outs have been given.
pub data Day { bins: List<Bin>, as_kept: List<Stint>, completed: List<Stint> }

// Each picker works their shifts in turn, up to the first that has no check-out. A bin may be
// filled after its shift has ended, but like the database, this refuses one that has nobody.
pub fn day_of(shifts: [Shift]) -> Day {
  var day = Day { bins: [], as_kept: [], completed: [] }, worked = Map<Int, Int>()
  for shift in shifts {
    Shift { picker_id, crew_id, block_id, .. } = shift
    if day.as_kept.any(each => each.picker_id == picker_id and each.ended_at is none) { continue }

    from = worked.get(picker_id) else 0
    to = from + shift.hours
    worked[picker_id] = to
    day.completed.push(stint(picker_id, from, to, crew_id, block_id))
    day.as_kept.push(
      stint(picker_id, from, if shift.is_checked_out { to } else { none }, crew_id, block_id)
    )
    for hours in shift.bins_filled_after {
      day.bins.push(bin(from + hours, 7001, 500, crew_id, block_id))
    }
  }

  day.bins.retain(filled => day.completed.any(each => each.was_present_for(filled)))
  day
}
