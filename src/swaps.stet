// Finds the boards that are, or may be, in each other's places.
part of diagnosis

// Whether the board at `at` remembers a floor, and the one at `other` may be on it.
spec fn may_belong_at(census: Census, at: Size, other: Size) -> Bool {
  census.boards[at].landing.memory is some(floor)
    and if whereabouts(census, other) is some(span) {
      span.low <= floor <= span.high and not census.skips.has(floor)
    }
}

// Whether the board at `at` remembers a floor, and it's the only one that `other` can be on.
spec fn belongs_at(census: Census, at: Size, other: Size) -> Bool {
  census.boards[at].landing.memory is some(floor)
    and whereabouts(census, other) is some(span)
    and span.is_only(floor)
    and not census.skips.has(floor)
}

// Whether `pairs` has the board at `lower` with each higher one that it's surely swapped with.
spec fn has_sure_swaps(pairs: [(Size, Size)], census: Census, lower: Size) -> Bool {
  every upper in lower + 1..census.boards.size {
    if belongs_at(census, lower, upper) and belongs_at(census, upper, lower) {
      pairs.has((lower, upper))
    }
  }
}

// Whether these two are surely swapped, or at least neither has the memory that `in_order` gives
// it.
spec fn has_grounds(census: Census, in_order: [Size?], lower: Size, upper: Size) -> Bool {
  opaque
  lower < upper < census.boards.size
    and in_order.size == census.boards.size
    and ((belongs_at(census, lower, upper) and belongs_at(census, upper, lower))
      or (in_order[lower] != census.boards[lower].landing.memory
        and in_order[upper] != census.boards[upper].landing.memory))
}

// Returns each pair of boards that are or may be in each other's places, with the lower one first.
pub fn swapped_pairs(census: Census) -> List<(Size, Size)> {
  // No board is sent to the place of one that can't be on its floor.
  claim every (lower, upper) in result {
    lower < upper < census.boards.size
      and may_belong_at(census, lower, upper)
      and may_belong_at(census, upper, lower)
  }

  // If two boards each have one floor and remember the other's, nothing else can hide the swap.
  claim every lower in 0..census.boards.size { has_sure_swaps(result, census, lower) }

  // Any other pair is of two boards that putting the remembered floors in order would change.
  claim every (lower, upper) in result {
    has_grounds(census, census.roll().in_order(), lower, upper)
  }

  roll = census.roll()
  in_order = roll.in_order()
  spans = List.filled_by(census.boards.size, at => whereabouts(census, at))
  var pairs = List<(Size, Size)>()
  for lower in 0..census.boards.size {
    for upper in lower + 1..census.boards.size {
      invariant every done in 0..lower { has_sure_swaps(pairs, census, done) }
      invariant every done in lower + 1..upper {
        if belongs_at(census, lower, done) and belongs_at(census, done, lower) {
          pairs.has((lower, done))
        }
      }

      invariant every (a, b) in pairs {
        a < b < census.boards.size and may_belong_at(census, a, b) and may_belong_at(census, b, a)
      }

      invariant every (a, b) in pairs { has_grounds(census, in_order, a, b) }

      if not may_be_on(spans[lower], roll.memories[upper], roll.skips) { continue }
      if not may_be_on(spans[upper], roll.memories[lower], roll.skips) { continue }

      // Sorting the memories is only a guide for boards whose floors are in doubt, since a
      // second-hand or blank board shifts the rest.
      are_located = is_one_floor(spans[lower]) and is_one_floor(spans[upper])
      sorting_exchanges_them = roll.memories[lower] == in_order[upper]
        and roll.memories[upper] == in_order[lower]
        and roll.memories[lower] != roll.memories[upper]
        and is_disputed(census, lower)
        and is_disputed(census, upper)
      if are_located or sorting_exchanges_them { pairs.push((lower, upper)) }
    }
  }

  pairs
}

// Returns whether one of the swapped pairs is sure, which takes a single floor for each board.
pub fn is_sure_swap(census: Census, lower: Size, upper: Size) -> Bool {
  // Each of them then remembers the other's floor.
  claim if swapped_pairs(census).has((lower, upper)) {
    result == (belongs_at(census, lower, upper) and belongs_at(census, upper, lower))
  }

  is_one_floor(whereabouts(census, lower)) and is_one_floor(whereabouts(census, upper))
}

// Returns whether a board with these whereabouts may be on a floor that another remembers.
fn may_be_on(floors: Span?, memory: Size?, skips: Skips) -> Bool {
  floor = memory else return false
  span = floors else return true
  span.has(floor) and not skips.has(floor)
}

fn is_one_floor(floors: Span?) -> Bool { floors is some(span) and span.low == span.high }

fn is_disputed(census: Census, at: Size) -> Bool {
  census.boards[at].landing.status is :decided(:disputed(_))
}
