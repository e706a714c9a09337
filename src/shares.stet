// Shares each of a day's bins among the pickers who were there when it was filled.
part proofs/shares

import json { Json }
import sql { Row }
import ./split

// A stretch of one day that a picker spent with one crew on one block. It has no end until they
// check out or move.
pub data Stint {
  picker_id: Int,
  crew_id: Int,
  block_id: Int,
  started_at: Moment,
  ended_at: Moment?,
}

pub Stint is Row

// A bin with what it's worth in pesos. `bonus` is zero unless it passed its quality check.
pub data Bin { id: Int, crew_id: Int, block_id: Int, filled_at: Moment, pay: Size, bonus: Size }

pub data Share {
  bin_id: Int,
  pay: Size,
  bonus: Size,

  // One of the bin's pickers isn't checked out, and may turn out to have left before it was full.
  is_provisional: Bool = false,
}

pub Share is Json { skip is_provisional }

pub data PaidStint { stint: Stint, shares: List<Share> }

// A bin that's filled just as someone moves was picked before the move, so it goes to the picker
// who leaves at that moment, and not to the one who arrives.
pub fn Stint.was_present_for(self, bin: Bin) -> Bool {
  spec is_elsewhere = @crew_id != bin.crew_id or @block_id != bin.block_id
  spec had_left = @ended_at is some(left_at) and left_at < bin.filled_at
  claim result == not (is_elsewhere or had_left or bin.filled_at <= @started_at)

  @crew_id == bin.crew_id
    and @block_id == bin.block_id
    and @started_at < bin.filled_at
    and bin.filled_at <= (@ended_at else bin.filled_at)
}

pub spec fn pay_of(paid: PaidStint) -> Int { paid.shares.sum(share => share.pay) }
pub spec fn bonus_of(paid: PaidStint) -> Int { paid.shares.sum(share => share.bonus) }
pub spec fn total_pay(paid: [PaidStint]) -> Int { paid.sum(pay_of) }
pub spec fn total_bonus(paid: [PaidStint]) -> Int { paid.sum(bonus_of) }

spec fn is_equal_part(part: Int, whole: Int, count: Int) -> Bool {
  count > 0 and whole / count <= part <= whole / count + 1
}

spec fn is_equal_share(share: Share, bin: Bin, stints: [Stint]) -> Bool {
  present = stints.count(stint => stint.was_present_for(bin))
  share.bin_id == bin.id
    and is_equal_part(share.pay, bin.pay, present)
    and is_equal_part(share.bonus, bin.bonus, present)
}

spec fn shared_by(crew_id: Int, bins: [Bin]) -> Int {
  bins.filter(bin => bin.crew_id == crew_id).sum(bin => bin.pay + bin.bonus)
}

spec fn present_for(bin: Bin, stints: [Stint]) -> Int {
  stints.count(stint => stint.was_present_for(bin))
}

spec fn awaits_check_out(bin: Bin, stints: [Stint]) -> Bool {
  stints.any(stint => stint.ended_at is none and stint.was_present_for(bin))
}

spec fn is_dealt_share(share: Share, bin: Bin, place: Int, count: Int, dealt: Int) -> Bool {
  share.bin_id == bin.id
    and share.pay == split.dealt_to(place, bin.pay, count, dealt)
    and share.bonus == split.dealt_to(place, bin.bonus, count, dealt + bin.pay)
}

// Says what a stint's shares are, to the peso. `ahead` has the stints that are listed before it.
spec fn are_shares_of(
  own: [Share],
  stint: Stint,
  ahead: [Stint],
  bins: [Bin],
  stints: [Stint],
) -> Bool {
  bin = bins.last() else return own.is_empty()
  earlier = bins[..bins.size - 1]
  if not stint.was_present_for(bin) { return are_shares_of(own, stint, ahead, earlier, stints) }

  share = own.last() else return false
  dealt = shared_by(bin.crew_id, earlier)
  is_dealt_share(share, bin, present_for(bin, ahead), present_for(bin, stints), dealt)
    and share.is_provisional == awaits_check_out(bin, stints)
    and are_shares_of(own[..own.size - 1], stint, ahead, earlier, stints)
}

// Gives a share of the bin to each picker who was present. The database refuses a log in which a
// bin has nobody. `dealt` is how many pesos the crew has shared so far that day.
fn share_bin(edit paid: List<PaidStint>, bin: Bin, dealt: Size, is_provisional: Bool) {
  require paid.count(each => each.stint.was_present_for(bin)) > 0

  // These are steps in the proof of share_bins, which has the rules.
  claim total_pay(paid) == total_pay(old paid) + bin.pay
  claim total_bonus(paid) == total_bonus(old paid) + bin.bonus
  claim paid.size == (old paid).size

  spec present = (old paid).count(each => each.stint.was_present_for(bin))
  claim every at, before in old paid {
    place = (old paid)[..at].count(each => each.stint.was_present_for(bin))
    paid[at].stint == before.stint
      and if before.stint.was_present_for(bin) {
        paid[at].shares.last() is some(share)
          and paid[at].shares == before.shares + [share]
          and is_dealt_share(share, bin, place, present, dealt)
          and share.is_provisional == is_provisional
      } else {
        paid[at].shares == before.shares
      }
  }

  count = paid.count(each => each.stint.was_present_for(bin))
  pays = split.evenly(bin.pay, count, dealt)
  bonuses = split.evenly(bin.bonus, count, dealt + bin.pay)
  var next = 0
  for at in 0..paid.size {
    invariant paid.size == (old paid).size and paid[at..] == (old paid)[at..]
    invariant next == (old paid)[..at].count(each => each.stint.was_present_for(bin))
    invariant total_pay(paid) == total_pay(old paid) + pays[..next].sum()
    invariant total_bonus(paid) == total_bonus(old paid) + bonuses[..next].sum()

    if paid[at].stint.was_present_for(bin) {
      paid[at].shares.push(Share {
        bin_id: bin.id,
        pay: pays[next],
        bonus: bonuses[next],
        is_provisional,
      })

      next += 1
    }
  }
}

// Returns each stint with its shares. The order of the bins and the stints decides who gets the odd
// pesos, but one crew's shares never depend on another's.
pub fn share_bins(bins: [Bin], stints: [Stint]) -> List<PaidStint> {
  // The rule is that nothing is lost, and that each picker who was present gets an equal share.
  claim total_pay(result) == bins.sum(bin => bin.pay)
  claim total_bonus(result) == bins.sum(bin => bin.bonus)
  claim result.map(each => each.stint) == stints

  // A stint has one share of each bin that it was present for, and no others.
  claim every each in result {
    each.shares.map(share => share.bin_id)
      == bins.filter(bin => each.stint.was_present_for(bin)).map(bin => bin.id)
  }

  // Each of those is an equal part of its bin.
  claim every each in result {
    every share in each.shares {
      any bin in bins { is_equal_share(share, bin, stints) }
    }
  }

  // That rule leaves open who gets the odd pesos. This settles it: they go round the crew in turn.
  // It also marks a share as provisional just if someone who was present isn't checked out.
  claim every at, each in result {
    are_shares_of(each.shares, stints[at], stints[..at], bins, stints)
  }

  var paid = stints.map(stint => PaidStint { stint, shares: [] })
  var dealt_by_crew = Map<Int, Size>()
  unfinished = stints.filter(stint => stint.ended_at is none)
  for done, bin in bins {
    invariant total_pay(paid) == bins[..done].sum(earlier => earlier.pay)
    invariant total_bonus(paid) == bins[..done].sum(earlier => earlier.bonus)
    invariant paid.size == stints.size and every at, each in paid { each.stint == stints[at] }
    invariant every crew_id: Int {
      (dealt_by_crew.get(crew_id) else 0) == shared_by(crew_id, bins[..done])
    }

    invariant every at, each in paid {
      are_shares_of(each.shares, stints[at], stints[..at], bins[..done], stints)
    }

    prove every at in 0..paid.size {
      paid[..at].count(each => each.stint.was_present_for(bin)) == present_for(bin, stints[..at])
    }

    prove paid.count(each => each.stint.was_present_for(bin))
      == stints.count(stint => stint.was_present_for(bin))

    edit dealt = dealt_by_crew.get_or_insert(bin.crew_id, 0)
    share_bin(edit paid, bin, dealt, unfinished.any(stint => stint.was_present_for(bin)))
    dealt += bin.pay + bin.bonus
  }

  prove every at, each in paid { are_equal_shares(each.shares, each.stint, bins, stints) } by {
    dealt_shares_are_equal(each.shares, stints[at], stints[..at], bins, stints)
  }

  paid
}

pub spec fn bins_of(crews: [Int], bins: [Bin]) -> [Bin] {
  bins.filter(bin => crews.has(bin.crew_id))
}

pub spec fn stints_in(crews: [Int], stints: [Stint]) -> [Stint] {
  stints.filter(stint => crews.has(stint.crew_id))
}

// Some crews' part of the log gives them the same shares, to the peso, as the whole log does.
pub proof fn other_crews_change_no_share(crews: [Int], bins: [Bin], stints: [Stint]) {
  claim if share_bins(bins, stints) returns whole
      and share_bins(bins_of(crews, bins), stints_in(crews, stints)) returns theirs {
    identical(theirs, whole.filter(each => crews.has(each.stint.crew_id)))
  }

  if share_bins(bins, stints) returns whole
      and share_bins(bins_of(crews, bins), stints_in(crews, stints)) returns theirs {
    same_paid_stints(crews, whole, theirs, stints, bins, stints)
  }
}

// No stint runs backwards, and each of a picker's has ended by the start of their next. The
// database sees to that, for stints that are listed in order.
pub spec fn are_apart(stints: [Stint]) -> Bool {
  stints.all(stint => stint.started_at <= (stint.ended_at else stint.started_at))
    and every at, later in stints {
      every earlier in stints[..at] {
        earlier.picker_id != later.picker_id
          or (earlier.ended_at is some(end) and end <= later.started_at)
      }
    }
}

// Shares go to stints, but nobody gets two of one bin, even if they leave and come back as it's
// filled.
pub proof fn nobody_is_present_twice(picker_id: Int, bin: Bin, stints: [Stint]) {
  require are_apart(stints)
  claim stints.count(stint => stint.picker_id == picker_id and stint.was_present_for(bin)) <= 1
}
