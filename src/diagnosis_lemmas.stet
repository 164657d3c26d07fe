// What follows from a diagnosis, if the boards' verdicts came from the same count. Nothing here
// runs.
part of diagnosis

// Whether each board that has a verdict made it from this count.
spec fn has_true_verdicts(census: Census) -> Bool {
  every at in 0..census.boards.size {
    census.roll().decide(at) returns _
      and if census.boards[at].landing.status is :decided(verdict) {
        verdict == census.roll().decide(at)
      }
  }
}

// ---- The rows

// `actual` has the floors that the boards in reach are really on. A single floor that's given for a
// board, as at either end of the stretch to inspect, is the right one.
pub proof fn whereabouts_are_true(census: Census, actual: [Int], at: Size) {
  require at < census.boards.size, placement.is_layout(census.roll(), actual)
  require placement.known_are_at_home(census.roll(), actual)
    or census.boards.size == census.roll().rank_count()
  require has_true_verdicts(census)

  claim whereabouts(census, at) is some(span) and span.has(actual[at])

  spec served = served_floors(census)
  prove every other, service in served {
    if service is some(floor) { floor == actual[other] }
  } by {
    placement.the_true_floor_is_never_ruled_out(census.roll(), actual, other)
  }

  placement.the_true_floor_fits(census.roll(), served, actual, at)
  placement.the_true_floor_is_never_ruled_out(census.roll(), actual, at)
}

// The row of a board that's out of service has just those of its own floors that fit the boards in
// service.
pub proof fn a_row_keeps_just_what_fits(census: Census, at: Size, floor: Size) {
  require at < census.boards.size, census.boards[at].landing.status is not :decided(:serves(_))
  require not census.skips.has(floor)
  claim if whereabouts(census, at) returns row {
    (row is some(span) and span.has(floor))
      == (own_span(census, at).has(floor)
        and placement.fits_among(census.roll(), served_floors(census), at, floor))
  }
}

// No board's row offers a floor that another board serves, whatever the boards remember.
pub proof fn no_row_offers_a_served_floor(census: Census, at: Size, other: Size, floor: Size) {
  require at < census.boards.size, other < census.boards.size, at != other
  require has_true_verdicts(census)

  require census.boards[other].landing.status == :decided(:serves(floor))
  claim if whereabouts(census, at) is some(span) { not span.has(floor) }

  placement.no_floor_is_served_twice(census.roll(), min(at, other), max(at, other))
  prove not placement.fits_among(census.roll(), served_floors(census), at, floor)
}

// When the count is full, the boards in service narrow no row.
pub proof fn a_full_count_is_not_narrowed(census: Census, at: Size) {
  require at < census.boards.size, census.boards.size == census.roll().rank_count()
  require has_true_verdicts(census)
  claim if whereabouts(census, at) returns row { row == own_span(census, at) }

  spec own = own_span(census, at)
  prove own.low == own.high and own.low >= 0 and not census.skips.has(own.low)
  prove placement.fits_among(census.roll(), served_floors(census), at, own.low)
}

// ---- The opening and the log

// A floor that's really between the two sides of the opening is called unreachable. It isn't called
// bypassed, working or faulty, and no board is placed on it.
pub proof fn a_hidden_floor_is_only_called_unreachable(
  census: Census,
  actual: [Int],
  gap: Size,
  floor: Size,
) {
  require census.gap == gap, gap <= census.boards.size, floor < census.floor_count
  require placement.is_layout(census.roll(), actual)
  require placement.known_are_at_home(census.roll(), actual)
  require has_true_verdicts(census)

  require every at, home in actual {
    if at < gap { home < floor } else { home > floor }
  }

  claim if opening(census) returns found { found is some(open) and open.unreachable.has(floor) }
  claim not bypassed_floors(census).has(floor)
  claim not working_floors(census).has(floor) and not faulty_floors(census).has(floor)
  claim every board in census.boards { board.landing.status != :decided(:serves(floor)) }
  claim not is_sound(census)

  prove every at in 0..census.boards.size {
    whereabouts(census, at) is some(span) and span.has(actual[at])
  } by {
    whereabouts_are_true(census, actual, at)
  }

  prove may_be_in_gap(census, gap, floor)
}

// Each floor that isn't skipped is on exactly one of the log's lines, and a skipped one is on none.
pub proof fn the_log_agrees_with_the_count(census: Census, floor: Int) {
  require if census.gap is some(gap) { gap <= census.boards.size }
  require has_true_verdicts(census)

  claim if working_floors(census) returns working
      and faulty_floors(census) returns faulty
      and unreachable_floors(census) returns unreachable {
    Int(working.has(floor)) + Int(faulty.has(floor)) + Int(unreachable.has(floor))
      == Int(0 <= floor < census.floor_count and not census.skips.has(floor))
  }

  // No board in service is missed, since none serves a floor that's beyond the list.
  claim working_floors(census).has(floor) == is_in_service(census, floor)
}

// ---- The swaps

// Exchanging the boards of a sure swap puts both on the floors that they remember, unless a known
// neighbor is in the wrong place while a landing is missing.
pub proof fn a_sure_swap_is_real(census: Census, actual: [Int], lower: Size, upper: Size) {
  require lower < upper < census.boards.size, placement.is_layout(census.roll(), actual)
  require placement.known_are_at_home(census.roll(), actual)
    or census.boards.size == census.roll().rank_count()
  require has_true_verdicts(census)

  claim if swapped_pairs(census).has((lower, upper)) and is_sure_swap(census, lower, upper) {
    census.boards[lower].landing.memory is some(lower_home)
      and lower_home == actual[upper]
      and census.boards[upper].landing.memory is some(upper_home)
      and upper_home == actual[lower]
  }

  whereabouts_are_true(census, actual, lower)  // Each board's single floor is its true one.
  whereabouts_are_true(census, actual, upper)  // The same goes for the other.
}

// Whether the boards in service have taken a floor out of this one's row.
spec fn is_narrowed(census: Census, at: Size) -> Bool {
  whereabouts(census, at) is some(span) and span != own_span(census, at)
}

// A board in a pair is never a known neighbor, unless the swap is sure and only the boards in
// service show that.
pub proof fn a_swapped_board_is_not_trusted(census: Census, lower: Size, upper: Size) {
  require lower < upper < census.boards.size, swapped_pairs(census).has((lower, upper))
  require has_true_verdicts(census)
  require not (belongs_at(census, lower, upper) and belongs_at(census, upper, lower))
    or not (is_narrowed(census, lower) or is_narrowed(census, upper))

  claim census.boards[lower].landing.memory is some(floor)
    and not placement.is_known(census.roll(), lower, floor)
  claim census.boards[upper].landing.memory is some(floor)
    and not placement.is_known(census.roll(), upper, floor)

  spec roll = census.roll()

  // A known board is in order and alone with its floor, so only a full count could pair it.
  if roll.memories[lower] is some(floor) {
    placement.a_known_board_is_alone_and_in_order(roll, lower, floor)
  }

  if roll.memories[upper] is some(floor) {
    placement.a_known_board_is_alone_and_in_order(roll, upper, floor)
  }
}

spec fn remembers_rank(census: Census, at: Size, rank: Int) -> Bool {
  census.boards[at].landing.memory is some(floor)
    and not census.skips.has(floor)
    and rank_of(census.skips, floor) == rank
}

// When the count is full, a board's position in it is its floor's rank. The pairs are then just
// the boards in each other's places, so exchanging one puts both on the floors that they remember.
pub proof fn a_full_count_names_just_the_swaps(census: Census, lower: Size, upper: Size) {
  require lower < upper < census.boards.size, census.boards.size == census.roll().rank_count()
  require has_true_verdicts(census)

  claim swapped_pairs(census).has((lower, upper))
    == (remembers_rank(census, lower, upper) and remembers_rank(census, upper, lower))

  // None of them is only possibly swapped.
  claim if is_sure_swap(census, lower, upper) returns is_sure { is_sure }

  a_full_count_is_not_narrowed(census, lower)
  a_full_count_is_not_narrowed(census, upper)
  skips.ranks_rise(census.skips)
}
