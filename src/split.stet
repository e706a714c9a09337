// Divides whole pesos so that none is lost.

// What the person at `place` is dealt. The odd pesos go to those whose turns come first.
pub spec fn dealt_to(place: Int, pesos: Int, count: Int, dealt: Int) -> Int {
  opaque

  claim if count > 0 { pesos / count <= result <= pesos / count + 1 }

  if count <= 0 { return 0 }
  next = dealt % count
  turn = if place >= next { place - next } else { place - next + count }
  pesos / count + if turn < pesos % count { 1 } else { 0 }
}

// Deals `pesos` to `count` people one at a time, as cards are dealt, carrying on from where an
// earlier `dealt` pesos left off. So over a run of amounts, the odd pesos go to each person in
// turn.
pub fn evenly(pesos: Size, count: Size, dealt: Size) -> List<Size> {
  require count > 0
  claim result.size == count and result.sum() == pesos
  claim every share in result { pesos / count <= share <= pesos / count + 1 }
  claim every place, share in result { share == dealt_to(place, pesos, count, dealt) }

  base = pesos / count
  first = dealt % count
  past_last = first + pesos % count  // If this is past the last person, it goes round again.
  var shares = List<Size>()
  for at in 0..count {
    invariant shares.sum()
      == at * base + max(min(at, past_last) - first, 0) + max(min(at, past_last - count), 0)

    gets_odd_peso = first <= at < past_last or at < past_last - count
    shares.push(if gets_odd_peso { base + 1 } else { base })
  }

  shares
}

// Divides `pesos` in proportion to `weights`, of which one at least has to be above zero.
pub fn by_weight(pesos: Size, weights: [Size]) -> List<Size> {
  require weights.sum() > 0
  claim result.size == weights.size and result.sum() == pesos

  // Each share is less than a peso away from its exact part.
  claim every at, share in result {
    (share - 1) * weights.sum() < pesos * weights[at] < (share + 1) * weights.sum()
  }

  claim every at, share in result {
    if weights[at] == 0 { share == 0 }
  }

  whole = weights.sum()
  var shares = List<Size>(), carry = 0
  for at, weight in weights {
    invariant 0 <= carry < whole and shares.sum() * whole + carry == pesos * weights[..at].sum()

    due = pesos * weight + carry
    shares.push(due / whole)
    carry = due % whole
  }

  shares
}
