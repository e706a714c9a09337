// The lemmas behind the claims about shares.
part of shares

// ## Why shares that are dealt in turn are equal

spec fn are_equal_shares(own: [Share], stint: Stint, bins: [Bin], stints: [Stint]) -> Bool {
  own.map(share => share.bin_id)
      == bins.filter(bin => stint.was_present_for(bin)).map(bin => bin.id)
    and every share in own {
      any bin in bins { is_equal_share(share, bin, stints) }
    }
}

proof fn dealt_shares_are_equal(
  own: [Share],
  stint: Stint,
  ahead: [Stint],
  bins: [Bin],
  stints: [Stint],
) {
  require stints.has(stint) and are_shares_of(own, stint, ahead, bins, stints)
  claim are_equal_shares(own, stint, bins, stints)
  decreases bins.size

  bin = bins.last() else return
  earlier_shares = if stint.was_present_for(bin) { own[..own.size - 1] } else { own }
  dealt_shares_are_equal(earlier_shares, stint, ahead, bins[..bins.size - 1], stints)
}

// ## Why one crew's shares don't depend on another's log

proof fn same_people_are_present(crews: [Int], bin: Bin, stints: [Stint]) {
  require crews.has(bin.crew_id)
  claim present_for(bin, stints_in(crews, stints)) == present_for(bin, stints)
  claim awaits_check_out(bin, stints_in(crews, stints)) == awaits_check_out(bin, stints)
}

proof fn same_pesos_were_shared(crews: [Int], crew_id: Int, bins: [Bin]) {
  require crews.has(crew_id)
  claim shared_by(crew_id, bins_of(crews, bins)) == shared_by(crew_id, bins)
}

// For one stint, a bin at a time.
proof fn same_shares(
  crews: [Int],
  whole: [Share],
  theirs: [Share],
  stint: Stint,
  ahead: [Stint],
  bins: [Bin],
  stints: [Stint],
) {
  require crews.has(stint.crew_id)
  require are_shares_of(whole, stint, ahead, bins, stints)
  require are_shares_of(
    theirs,
    stint,
    stints_in(crews, ahead),
    bins_of(crews, bins),
    stints_in(crews, stints),
  )
  claim identical(theirs, whole)
  decreases bins.size

  bin = bins.last() else return
  earlier = bins[..bins.size - 1]
  if stint.was_present_for(bin) {
    same_people_are_present(crews, bin, ahead)
    same_people_are_present(crews, bin, stints)
    same_pesos_were_shared(crews, bin.crew_id, earlier)
    same_shares(
      crews,
      whole[..whole.size - 1],
      theirs[..theirs.size - 1],
      stint,
      ahead,
      earlier,
      stints,
    )
  } else {
    same_shares(crews, whole, theirs, stint, ahead, earlier, stints)
  }
}

// For the first of the day's stints, which are `listed`, a stint at a time.
proof fn same_paid_stints(
  crews: [Int],
  whole: [PaidStint],
  theirs: [PaidStint],
  listed: [Stint],
  bins: [Bin],
  stints: [Stint],
) {
  require are_paid(whole, listed, bins, stints)
  require are_paid(theirs, stints_in(crews, listed), bins_of(crews, bins), stints_in(crews, stints))
  claim identical(theirs, whole.filter(each => crews.has(each.stint.crew_id)))
  decreases listed.size

  stint = listed.last() else return
  at = listed.size - 1
  ahead = listed[..at]
  if crews.has(stint.crew_id) {
    their_at = theirs.size - 1
    same_shares(crews, whole[at].shares, theirs[their_at].shares, stint, ahead, bins, stints)
    same_paid_stints(crews, whole[..at], theirs[..their_at], ahead, bins, stints)
  } else {
    same_paid_stints(crews, whole[..at], theirs, ahead, bins, stints)
  }
}

spec fn are_paid(paid: [PaidStint], listed: [Stint], bins: [Bin], stints: [Stint]) -> Bool {
  paid.size == listed.size and every at, each in paid {
    each.stint == listed[at] and are_shares_of(each.shares, listed[at], listed[..at], bins, stints)
  }
}
