// Where the loop is open, and which floors may be out of reach there.
part of diagnosis

// An opening in the loop. Every break is between these two boards, and none stands for the
// controller. Any boards in there can't be reached, and are on the floors in `unreachable`.
pub data Opening { below: Size?, above: Size?, unreachable: Span }

// Whether the count allows the board at `at` to be below this floor.
spec fn may_be_below(census: Census, at: Size, floor: Int) -> Bool {
  if whereabouts(census, at) is some(span) { span.low < floor }
}

spec fn may_be_above(census: Census, at: Size, floor: Int) -> Bool {
  if whereabouts(census, at) is some(span) { span.high > floor }
}

// Whether the count allows this floor to be between the two sides of the opening.
spec fn may_be_in_gap(census: Census, gap: Size, floor: Int) -> Bool {
  0 <= floor < census.floor_count and every at in 0..census.boards.size {
    if at < gap { may_be_below(census, at, floor) } else { may_be_above(census, at, floor) }
  }
}

pub fn opening(census: Census) -> Opening? {
  claim (result is none) == (census.gap is none)

  // The stretch to inspect runs from the last node that's heard from below to the last from above.
  claim if result is some(open) and census.gap is some(gap) {
    (if gap == 0 { open.below is none } else { open.below is some(at) and at == gap - 1 })
      and if gap < census.boards.size { open.above == gap } else { open.above is none }
  }

  // Every floor that may be in it is called unreachable.
  claim if result is some(open) and census.gap is some(gap) {
    every floor: Int {
      if may_be_in_gap(census, gap, floor) { open.unreachable.has(floor) }
    }
  }

  // No floor is, unless it may be past the node on each side.
  claim if result is some(open) and open.below is some(at) {
    may_be_below(census, at, open.unreachable.low)
  }

  claim if result is some(open) and open.above is some(at) {
    may_be_above(census, at, open.unreachable.high)
  }

  claim if result is some(open) and open.below is none { open.unreachable.low == 0 }
  claim if result is some(open) and open.above is none {
    open.unreachable.high == census.floor_count - 1
  }

  claim if result is some(open) {
    open.unreachable.low >= 0 and open.unreachable.high < census.floor_count
  }

  // They stop short of every floor that's in service, on each side.
  claim if result is some(open) and census.gap is some(gap) {
    every at, board in census.boards {
      if board.landing.status is :decided(:serves(floor)) {
        if at < gap { floor < open.unreachable.low } else { floor > open.unreachable.high }
      }
    }
  }

  gap = try census.gap

  // The nearest board may be in more doubt than those behind it, so each of them narrows this.
  var unreachable = Span { low: 0, high: census.floor_count - 1 }
  for at in 0..gap {
    if whereabouts(census, at) is some(span) {
      unreachable.low = max(unreachable.low, span.low + 1)
    }
  }

  for at in gap..census.boards.size {
    if whereabouts(census, at) is some(span) {
      unreachable.high = min(unreachable.high, span.high - 1)
    }
  }

  above: Size? = if gap < census.boards.size { gap } else { none }
  Opening { below: Size.of(gap - 1), above, unreachable }
}
