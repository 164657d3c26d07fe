// What follows from the rule in placement.stet, for a whole count and for the real shaft behind it.
// Nothing here runs.
part of placement

// Whether the roll's boards could really be on these floors. A skipped one is an unlisted landing.
pub spec fn is_layout(roll: Roll, actual: [Int]) -> Bool {
  actual.size == roll.memories.size
    and every at in 0..actual.size {
      0 <= actual[at] < roll.floor_count and not roll.skips.has(actual[at])
    }
    and every at in 1..actual.size { actual[at - 1] < actual[at] }
}

proof fn all_floors_rise(actual: [Int]) {
  require every at in 1..actual.size { actual[at - 1] < actual[at] }
  claim every upper in 0..actual.size {
    every lower in 0..=upper { actual[upper] - actual[lower] >= upper - lower }
  }
}

// The ranks of a layout's floors leave room for every board.
proof fn layout_has_room(roll: Roll, actual: [Int]) {
  require is_layout(roll, actual)
  claim every upper in 0..actual.size {
    every lower in 0..=upper {
      rank_of(roll.skips, actual[upper]) - rank_of(roll.skips, actual[lower]) >= upper - lower
    }
  }

  claim every at in 0..actual.size { is_counted(roll, at, rank_of(roll.skips, actual[at])) }

  skips.ranks_rise(roll.skips)
}

// Whether every floor that isn't skipped has one of the boards on it.
spec fn only_skipped_are_missing(roll: Roll, actual: [Int]) -> Bool {
  every floor in 0..roll.floor_count { roll.skips.has(floor) or actual.has(floor) }
}

// The board at `at` is then on the floor with that rank, and the count is full.
proof fn ranks_are_filled(roll: Roll, actual: [Int], at: Int) {
  require is_layout(roll, actual), only_skipped_are_missing(roll, actual), 0 <= at <= actual.size
  claim rank_of(roll.skips, if at < actual.size { actual[at] } else { roll.floor_count }) <= at

  all_floors_rise(actual)
  if at > 0 { ranks_are_filled(roll, actual, at - 1) }
}

// If exactly the skipped floors don't answer and no landing is unlisted, then whatever the boards
// remember, none serves a wrong floor, and every one that's at home serves.
pub proof fn true_skips_mislead_no_board(roll: Roll, actual: [Int], at: Size) {
  require at < roll.memories.size, is_layout(roll, actual), only_skipped_are_missing(roll, actual)
  claim if roll.decide(at) is :serves(floor) { floor == actual[at] }
  claim if roll.memories[at] is some(floor) and floor == actual[at] {
    roll.decide(at) == :serves(floor)
  }

  claim roll.memories.size == roll.rank_count()

  ranks_are_filled(roll, actual, actual.size)
  layout_has_room(roll, actual)
  skips.ranks_rise(roll.skips)
}

// This holds whatever the boards remember.
pub proof fn no_floor_is_served_twice(roll: Roll, lower: Size, upper: Size) {
  require lower < upper < roll.memories.size
  claim if roll.decide(lower) is :serves(floor) { roll.decide(upper) != :serves(floor) }

  if roll.decide(lower) is :serves(floor) and roll.decide(upper) == :serves(floor) {
    spec known = roll.known_ranks()
    spec rank = rank_of(roll.skips, floor)
    prove if is_possible(roll, known, lower, rank) and is_possible(roll, known, upper, rank) {
      is_possible(roll, known, lower, rank - 1) or is_possible(roll, known, upper, rank + 1)
    }
  }
}

// With too many boards, any two in service have a board between them for each floor between theirs.
pub proof fn a_long_count_leaves_no_floor_bare(roll: Roll, lower: Size, upper: Size) {
  require lower < upper < roll.memories.size, roll.memories.size > roll.rank_count()
  claim if roll.decide(lower) is :serves(low) and roll.decide(upper) is :serves(high) {
    rank_of(roll.skips, high) - rank_of(roll.skips, low) <= upper - lower
  }
}

// Otherwise, any two in service have a floor between theirs for each board between them. So
// whatever they remember, the floors that are served could all be true at once.
pub proof fn served_floors_leave_room(roll: Roll, lower: Size, upper: Size) {
  require lower < upper < roll.memories.size, roll.memories.size <= roll.rank_count()
  claim if roll.decide(lower) is :serves(low) and roll.decide(upper) is :serves(high) {
    rank_of(roll.skips, high) - rank_of(roll.skips, low) >= upper - lower
  }

  if roll.memories.size < roll.rank_count()
      and roll.decide(lower) is :serves(low)
      and roll.decide(upper) is :serves(high) {
    spec known = roll.known_ranks()
    grounds_for_serving(roll, lower, low)
    grounds_for_serving(roll, upper, high)
    if known[lower] is none and known[upper] is none {
      spec least = rank_of(roll.skips, low) + (upper - lower)
      prove if rank_of(roll.skips, high) < least { has_room(roll, known, upper, least) }
    }
  }
}

// In a short count, a board serves as a known neighbor that no other contradicts, or else because
// it has just one possibility.
proof fn grounds_for_serving(roll: Roll, at: Size, floor: Size) {
  require at < roll.memories.size < roll.rank_count(), roll.decide(at) == :serves(floor)
  claim if roll.known_ranks()[at] is some(remembered) {
    remembered == rank_of(roll.skips, floor)
      and missing_could_explain(roll, roll.known_ranks(), at, remembered)
  } else {
    every other: Int {
      is_possible(roll, roll.known_ranks(), at, other) == (other == rank_of(roll.skips, floor))
    }
  }
}

// Whether the boards that have a memory remember higher and higher floors.
spec fn memories_rise(memories: [Size?]) -> Bool {
  every upper in 0..memories.size {
    every lower in 0..upper {
      if memories[lower] is some(low) and memories[upper] is some(high) { low < high }
    }
  }
}

proof fn rising_memories_are_in_order(memories: [Size?], at: Int, floor: Int) {
  require 0 <= at < memories.size,
    memories[at] is some(own) and own == floor,
    memories_rise(memories)
  claim sorts_to(memories, at, floor)
  claim memories.count(memory => memory is some(other) and other == floor) == 1
}

// If the boards that remember a floor are on it, each is a known neighbor and stays in service,
// however many landings are missing. The one exception is a board beside an opening, with a bypass
// behind it.
pub proof fn a_board_at_home_is_trusted(roll: Roll, actual: [Int], at: Size, floor: Size) {
  require at < roll.memories.size, roll.memories[at] == floor, is_layout(roll, actual)
  require every other, memory in roll.memories {
    if memory is some(home) { home == actual[other] }
  }

  claim is_suspect(roll, at, floor)
    or (is_known(roll, at, floor) and roll.decide(at) == :serves(floor))

  all_floors_rise(actual)
  layout_has_room(roll, actual)
  rising_memories_are_in_order(roll.memories, at, floor)
}

// Unlisted landings with new boards stop no other board. `places` has each rank's position in the
// roll.
pub proof fn an_unlisted_landing_stops_no_other(roll: Roll, places: [Int], at: Size, floor: Size) {
  require at < roll.memories.size, roll.memories[at] == floor
  require places.size == roll.rank_count(), roll.rank_count() < roll.memories.size
  require every place in places { 0 <= place < roll.memories.size }
  require every home in 1..places.size { places[home - 1] < places[home] }
  require every other, memory in roll.memories {
    if memory is some(home) {
      not roll.skips.has(home)
        and rank_of(roll.skips, home) < places.size
        and places[rank_of(roll.skips, home)] == other
    }
  }

  claim roll.decide(at) == :serves(floor)

  all_floors_rise(places)
  skips.ranks_rise(roll.skips)
  rising_memories_are_in_order(roll.memories, at, floor)
}

// When the count is full, swapped boards and second-hand copies of boards that are at home
// don't keep a new board from its floor.
pub proof fn swaps_and_copies_stop_no_new_board(roll: Roll, at: Size) {
  require at < roll.memories.size,
    roll.memories[at] is none,
    roll.memories.size == roll.rank_count()
  require every other, memory in roll.memories {
    if memory is some(floor) {
      not roll.skips.has(floor)
        and rank_of(roll.skips, floor) < roll.memories.size
        and roll.memories[rank_of(roll.skips, floor)] is some(there)
        and (rank_of(roll.skips, there) == other or there == floor)
    }
  }

  claim roll.decide(at) is :serves(floor) and rank_of(roll.skips, floor) == at

  skips.ranks_rise(roll.skips)
  spec known = roll.known_ranks()
  prove every other, neighbor in known {
    if neighbor is some(rank) { rank == other }
  }

  prove not remembers_a_skip(roll)
  prove is_possible(roll, known, at, at)
  prove every memory in roll.memories {
    if memory is some(floor) { rank_of(roll.skips, floor) != at }
  }

  spec own = roll.skips.floor_at(at)
  prove own < roll.floor_count and not roll.memories.has(Size(own))
}

// Whether every known neighbor is on the floor that it remembers. Other boards may remember
// anything.
pub spec fn known_are_at_home(roll: Roll, actual: [Int]) -> Bool {
  actual.size == roll.memories.size and every at, memory in roll.memories {
    if memory is some(floor) and is_known(roll, at, floor) { floor == actual[at] }
  }
}

// No board serves a wrong floor, and no verdict rules out its true one, unless a known neighbor is
// in the wrong place while a landing is missing.
pub proof fn the_true_floor_is_never_ruled_out(roll: Roll, actual: [Int], at: Size) {
  require at < roll.memories.size, is_layout(roll, actual)
  require known_are_at_home(roll, actual) or roll.memories.size == roll.rank_count()

  claim roll.counted_span(at).has(actual[at])
  claim if roll.decide(at) is :serves(floor) { floor == actual[at] }
  claim if roll.decide(at) is :ambiguous(span) | :disputed(span) { span.has(actual[at]) }

  layout_has_room(roll, actual)
  skips.ranks_rise(roll.skips)
  if roll.memories.size != roll.rank_count() {
    spec known = roll.known_ranks()

    prove is_possible(roll, known, at, rank_of(roll.skips, actual[at]))
  }
}

// If the boards in service are on their floors, every board's true floor fits among them.
pub proof fn the_true_floor_fits(roll: Roll, served: [Size?], actual: [Int], at: Size) {
  require at < roll.memories.size, is_layout(roll, actual), served.size == actual.size
  require every other, service in served {
    if service is some(floor) { floor == actual[other] }
  }

  claim fits_among(roll, served, at, actual[at])

  layout_has_room(roll, actual)
}

// Whether `memories` is `homes` with the boards that have a memory moved among themselves.
spec fn is_shuffle(memories: [Size?], homes: [Size?]) -> Bool {
  memories.size == homes.size
    and is_permutation(memories, homes)
    and every at, home in homes { (home is none) == (memories[at] is none) }
}

proof fn same_blanks(memories: [Size?], homes: [Size?], end: Int) {
  require memories.size == homes.size, 0 <= end <= homes.size
  require every at, home in homes { (home is none) == (memories[at] is none) }
  claim remembering(memories[..end]) == remembering(homes[..end])

  if end > 0 { same_blanks(memories, homes, end - 1) }
}

// However the remembering boards in a count have been swapped about, one that's moved is never a
// known neighbor. So `the_true_floor_is_never_ruled_out` applies to a short count, and with too
// many boards a moved one doesn't serve.
pub proof fn a_shuffle_misleads_no_board(roll: Roll, homes: [Size?], at: Size, floor: Size) {
  require at < roll.memories.size, roll.memories[at] == floor
  require memories_rise(homes), is_shuffle(roll.memories, homes)

  claim if is_known(roll, at, floor) { homes[at] == floor }
  claim if roll.memories.size > roll.rank_count() and roll.decide(at) is :serves(_) {
    homes[at] == floor
  }

  if homes[at] is some(home) {
    rising_memories_are_in_order(homes, at, home)
    same_blanks(roll.memories, homes, at)

    // Sorting gives each place its own floor back, so only a board that's at home is left alone.
    sorts_to_one_floor(roll.memories, at, floor, home)
  }
}
