// Stints and bins for the tests of the pay rules. Times are hours of one day.
import ./shares { Bin, Stint }

pub fn hour(count: Int) -> Moment { Moment.epoch() + 1h * count }

pub fn stint(picker_id: Int, from: Int, to: Int?, crew_id: Int = 1, block_id: Int = 1) -> Stint {
  Stint { picker_id, crew_id, block_id, started_at: hour(from), ended_at: to.map(end => hour(end)) }
}

// A bin's id is the hour at which it was filled.
pub fn bin(at: Int, pay: Size, bonus: Size = 0, crew_id: Int = 1, block_id: Int = 1) -> Bin {
  Bin { id: at, crew_id, block_id, filled_at: hour(at), pay, bonus }
}
