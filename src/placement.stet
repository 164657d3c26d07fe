// The rule by which a board works out its floor. Floors are positions in the building's floor list,
// from 0 at the bottom.
part neighbors

// The boards that answered one count, from the bottom up, with the floor that each remembers. A
// landing that's bypassed or out of reach isn't in it, so there may be fewer boards than floors.
// If the loop is open, `gap` says how many of them are below the opening.
pub data Roll { floor_count: Size, memories: List<Size?>, gap: Size? = none }

// The floors from low to high. There are none if low is above high.
pub data Span { low: Int, high: Int }

pub fn Span.has(self, floor: Int) -> Bool { @low <= floor <= @high }
pub fn Span.is_empty(self) -> Bool { @low > @high }
pub fn Span.is_only(self, floor: Int) -> Bool { @low == floor and @high == floor }

pub type Verdict =
  | serves(Size)
  | ambiguous(Span)     // It's new, and could be on any of these floors.
  | counts_conflict     // It's new, and there are more boards than floors.
  | neighbors_conflict  // It's new, and what the others remember leaves it no floor.
  | disputed(Span)      // It remembers a floor that can't be confirmed, and is within this span.

// Whether the board at `at` could be on this floor. No floor is possible while the known neighbors
// contradict each other.
spec fn is_possible(roll: Roll, known: [Size?], at: Int, floor: Int) -> Bool {
  has_room(roll, known, at, floor) and are_in_agreement(roll, known)
}

// The boards below the one at `at` and above it need a floor each.
spec fn is_counted(roll: Roll, at: Int, floor: Int) -> Bool {
  floor >= at and roll.floor_count - 1 - floor >= roll.memories.size - 1 - at
}

// So do the ones between it and any board whose floor is known.
spec fn has_room(roll: Roll, known: [Size?], at: Int, floor: Int) -> Bool {
  is_counted(roll, at, floor)
    and every other in 0..known.size { leaves_room(known[other], at - other, floor) }
}

spec fn leaves_room(neighbor: Size?, boards_up: Int, floor: Int) -> Bool {
  some(from) = neighbor else return true
  (boards_up < 0 or floor - from >= boards_up) and (boards_up > 0 or floor - from <= boards_up)
}

// Whether the known neighbors leave room for each other. One whose floor the counts rule out casts
// no doubt on the rest, though it holds back every new board.
spec fn are_in_agreement(roll: Roll, known: [Size?]) -> Bool {
  every upper in 0..known.size {
    every lower in 0..upper {
      if known[lower] is some(low) and known[upper] is some(high) {
        if is_counted(roll, lower, low) and is_counted(roll, upper, high) {
          high - low >= upper - lower
        }
      }
    }
  }
}

// Whether the counts allow every known neighbor the floor that it remembers.
spec fn are_all_counted(roll: Roll, known: [Size?]) -> Bool {
  every at, memory in known {
    if memory is some(floor) { is_counted(roll, at, floor) }
  }
}

// Returns the floors that leave room for the boards counted below and above the one at `at`.
pub fn Roll.counted_span(self, at: Size) -> Span {
  Span { low: at, high: @floor_count - (@memories.size - at) }
}

// Narrows the counted span, to leave room for the boards between this one and each known neighbor.
fn Roll.possible_span(self, known: [Size?], at: Size) -> Span {
  claim every floor: Int {
    (result.low <= floor <= result.high) == has_room(self, known, at, floor)
  }

  claim result.low >= at and result.high <= @floor_count - (@memories.size - at)
  claim every other, memory in known {
    if other == at and memory is some(floor) { result.high <= floor <= result.low }
  }

  var span = @counted_span(at)
  for other, memory in known {
    // The span has just the floors that the neighbors so far leave possible.
    invariant every floor: Int {
      (span.low <= floor <= span.high) == has_room(self, known[..other], at, floor)
    }

    some(floor) = memory else continue
    if other <= at { span.low = max(span.low, floor + (at - other)) }
    if other >= at { span.high = min(span.high, floor - (other - at)) }
  }

  span
}

// Going up the shaft, the number of landings that are missing below each board can only grow.
fn Roll.neighbors_agree(self, known: [Size?]) -> Bool {
  claim result == are_in_agreement(self, known)

  var missing = 0
  for at, memory in known {
    // The boards so far agree, and `missing` is the most that any of them needs below it.
    invariant are_in_agreement(self, known[..at])
    invariant every lower in 0..at {
      if known[lower] is some(low) and is_counted(self, lower, low) { low - lower <= missing }
    }

    invariant missing == 0 or any lower in 0..at {
      known[lower] is some(low) and is_counted(self, lower, low) and low - lower == missing
    }

    some(floor) = memory else continue
    if not @counted_span(at).has(floor) { continue }
    if floor - at < missing { return false }
    missing = floor - at
  }

  true
}

fn Roll.counts_allow_all(self, known: [Size?]) -> Bool {
  claim result == are_all_counted(self, known)

  for at, memory in known {
    if memory is some(floor) and not @counted_span(at).has(floor) { return false }
  }

  true
}

fn Roll.decide_new(self, known: [Size?], at: Size) -> Verdict {
  if @memories.size > @floor_count { return :counts_conflict }

  // It may be the count that's wrong and not the neighbor, and a learned floor is kept for good.
  if not @counts_allow_all(known) { return :neighbors_conflict }
  span = @possible_span(known, at)
  if span.is_empty() or not @neighbors_agree(known) { return :neighbors_conflict }
  if span.low < span.high { return :ambiguous(span) }

  // A board that's out of order may still be the one that belongs there.
  floor = Size(span.low)
  if @memories.has(floor) { :neighbors_conflict } else { :serves(floor) }
}

// With too many boards, returns whether the one at `at` leaves a board for every floor below this
// one, and for every floor above it.
fn Roll.leaves_enough(self, at: Size, floor: Size) -> Bool {
  floor <= at and @floor_count - floor <= @memories.size - at
}

// With too many boards, returns whether unlisted landings alone could explain why the one at `at`
// is on this floor. If two known boards have too few between them, either may have been moved.
fn Roll.fits_long_count(self, known: [Size?], at: Size, floor: Size) -> Bool {
  claim result
    == (floor < @floor_count and @leaves_enough(at, floor) and every other, memory in known {
      if memory is some(other_floor) and @leaves_enough(other, other_floor) {
        (floor - other_floor).abs() <= (at - other).abs()
      }
    })

  if floor >= @floor_count or not @leaves_enough(at, floor) { return false }
  for other, memory in known {
    some(other_floor) = memory else continue
    has_too_few_between = (floor - other_floor).abs() > (at - other).abs()
    if has_too_few_between and @leaves_enough(other, other_floor) { return false }
  }

  true
}

// With no more boards than floors, returns whether missing landings alone could explain why the one
// at `at` is on this floor. If two known boards have too many between them, either may have been
// moved.
fn Roll.fits_short_count(self, known: [Size?], at: Size, floor: Size) -> Bool {
  claim result
    == (is_counted(self, at, floor) and every other, memory in known {
      if memory is some(other_floor) and is_counted(self, other, other_floor) {
        leaves_room(memory, at - other, floor)
      }
    })

  if not @counted_span(at).has(floor) { return false }
  for other, memory in known {
    some(other_floor) = memory else continue
    if not @counted_span(other).has(other_floor) { continue }
    if other <= at and floor - other_floor < at - other { return false }
    if other >= at and other_floor - floor < other - at { return false }
  }

  true
}

fn Roll.decide_remembering(self, known: [Size?], at: Size, floor: Size) -> Verdict {
  counted = @counted_span(at)
  possible = @possible_span(known, at)

  // One extra board doesn't stop the whole shaft, though the counts contradict each other.
  fits_counts = if counted.is_empty() {
    @fits_long_count(known, at, floor)
  } else {
    @fits_short_count(known, at, floor)
  }

  span = if possible.is_empty() or not @neighbors_agree(known) { counted } else { possible }
  if (known[at] is not none and fits_counts) or span.is_only(floor) {
    :serves(floor)
  } else {
    :disputed(span)
  }
}

// Decides for the board at position `at` of the roll.
pub fn Roll.decide(self, at: Size) -> Verdict {
  require at < @memories.size

  // A new board takes a floor only if it's the one possibility, and nobody else remembers it.
  claim if @memories[at] is none and result is :serves(served) {
    not @memories.has(served) and every floor: Int {
      is_possible(self, @known_floors(), at, floor) == (floor == served)
    }
  }

  // None takes a floor from a count that rules out a known neighbor's, wherever that one is.
  claim if @memories[at] is none and not are_all_counted(self, @known_floors()) {
    result is :neighbors_conflict | :counts_conflict
  }

  // Otherwise it only waits if there are too many boards, no free possibility, or several.
  claim (result is :counts_conflict) == (@memories[at] is none and @memories.size > @floor_count)
  claim if result is :neighbors_conflict and are_all_counted(self, @known_floors()) {
    every floor: Size {
      not is_possible(self, @known_floors(), at, floor) or @memories.has(floor)
    }
  }

  // Several possibilities are never called a conflict, even if other boards remember them all.
  claim if result is :neighbors_conflict and are_all_counted(self, @known_floors()) {
    every floor: Int {
      not is_possible(self, @known_floors(), at, floor)
        or not is_possible(self, @known_floors(), at, floor + 1)
    }
  }

  claim if result is :ambiguous(span) {
    span.low < span.high and every floor: Int {
      (span.low <= floor <= span.high) == is_possible(self, @known_floors(), at, floor)
    }
  }

  // A board with a memory serves that floor or none.
  claim if @memories[at] is some(floor) { result == :serves(floor) or result is :disputed(_) }
  claim if result is :disputed(_) { @memories[at] is not none }
  claim if result is :serves(floor) { floor < @floor_count }

  // When every landing has answered, no memory, however wrong, can lead a board astray.
  claim if @memories.size == @floor_count and result is :serves(floor) { floor == at }
  claim if @memories.size == @floor_count and result is :disputed(span) { span.is_only(at) }

  // With too many, only a known board serves, and it leaves no floor below or above it bare.
  claim if @memories.size > @floor_count and result is :serves(floor) {
    at >= floor and @memories.size - 1 - at >= @floor_count - 1 - floor
  }

  claim if @memories.size > @floor_count and @memories[at] is some(floor) {
    (result is :serves(_))
      == (@known_floors()[at] == floor and @fits_long_count(@known_floors(), at, floor))
  }

  // One that isn't a known neighbor is placed by the counts and by those that are.
  claim if @memories[at] is some(floor) and not is_known(self, at, floor) {
    every other: Int {
      if is_possible(self, @known_floors(), at, other) {
        if result is :disputed(span) { span.has(other) } else { other == floor }
      }
    }
  }

  // A known neighbor serves its floor whenever the counts and the others allow it.
  claim if @memories[at] is some(floor) and is_known(self, at, floor) {
    if @fits_short_count(@known_floors(), at, floor) {
      result == :serves(floor)
    } else {
      result is :serves(_) or result == :disputed(@counted_span(at))
    }
  }

  known = @known_floors()
  match @memories[at] {
    some(floor) => @decide_remembering(known, at, floor)
    none => @decide_new(known, at)
  }
}

// Whether the roll's boards could really be on these floors.
pub spec fn is_layout(roll: Roll, actual: [Int]) -> Bool {
  actual.size == roll.memories.size
    and every at in 0..actual.size { 0 <= actual[at] < roll.floor_count }
    and every at in 1..actual.size { actual[at - 1] < actual[at] }
}

proof fn floors_rise(actual: [Int], lower: Int, upper: Int) {
  require 0 <= lower <= upper < actual.size
  require every at in 1..actual.size { actual[at - 1] < actual[at] }
  claim actual[upper] - actual[lower] >= upper - lower

  if lower < upper { floors_rise(actual, lower, upper - 1) }
}

proof fn all_floors_rise(actual: [Int]) {
  require every at in 1..actual.size { actual[at - 1] < actual[at] }
  claim every upper in 0..actual.size {
    every lower in 0..=upper { actual[upper] - actual[lower] >= upper - lower }
  }
}

// However many landings are bypassed or out of reach, if the boards that remember a floor are on
// it, then no board serves a floor that it isn't on.
pub proof fn never_the_wrong_floor(roll: Roll, actual: [Int], at: Size) {
  require at < roll.memories.size, is_layout(roll, actual)
  require every other, memory in roll.memories {
    if memory is some(floor) { floor == actual[other] }
  }

  claim if roll.decide(at) is :serves(floor) { floor == actual[at] }

  floors_rise(actual, 0, at)
  floors_rise(actual, at, actual.size - 1)
}

// This holds whatever the boards remember.
pub proof fn no_floor_is_served_twice(roll: Roll, lower: Size, upper: Size) {
  require lower < upper < roll.memories.size
  claim if roll.decide(lower) is :serves(floor) { roll.decide(upper) != :serves(floor) }

  if roll.decide(lower) is :serves(floor) and roll.decide(upper) == :serves(floor) {
    spec known = roll.known_floors()
    prove if is_possible(roll, known, lower, floor) and is_possible(roll, known, upper, floor) {
      is_possible(roll, known, lower, floor - 1) or is_possible(roll, known, upper, floor + 1)
    }
  }
}

// With too many boards, any two in service have a board between them for each floor between theirs.
pub proof fn a_long_count_skips_no_floor(roll: Roll, lower: Size, upper: Size) {
  require lower < upper < roll.memories.size, roll.memories.size > roll.floor_count
  claim if roll.decide(lower) is :serves(low) and roll.decide(upper) is :serves(high) {
    high - low <= upper - lower
  }
}

// Otherwise, any two in service have a floor between theirs for each board between them. So
// whatever they remember, the floors that are served could all be true at once.
pub proof fn served_floors_leave_room(roll: Roll, lower: Size, upper: Size) {
  require lower < upper < roll.memories.size, roll.memories.size <= roll.floor_count
  claim if roll.decide(lower) is :serves(low) and roll.decide(upper) is :serves(high) {
    high - low >= upper - lower
  }

  if roll.memories.size < roll.floor_count
      and roll.decide(lower) is :serves(low)
      and roll.decide(upper) is :serves(high) {
    spec known = roll.known_floors()
    grounds_for_serving(roll, lower, low)
    grounds_for_serving(roll, upper, high)
    if known[lower] is none and known[upper] is none {
      prove if high - low < upper - lower { has_room(roll, known, upper, low + (upper - lower)) }
    }
  }
}

// In a short count, a board serves as a known neighbor that no other contradicts, or else because
// it has just one possibility.
proof fn grounds_for_serving(roll: Roll, at: Size, floor: Size) {
  require at < roll.memories.size < roll.floor_count, roll.decide(at) == :serves(floor)
  claim if roll.known_floors()[at] is some(remembered) {
    remembered == floor and roll.fits_short_count(roll.known_floors(), at, floor)
  } else {
    every other: Int {
      is_possible(roll, roll.known_floors(), at, other) == (other == floor)
    }
  }
}

// Whether the boards that have a memory remember higher and higher floors.
spec fn memories_rise(memories: [Size?]) -> Bool {
  every upper in 0..memories.size {
    every lower in 0..upper {
      if memories[lower] is some(low) and memories[upper] is some(high) { low < high }
    }
  }
}

proof fn rising_memories_are_in_order(memories: [Size?], at: Int, floor: Int) {
  require 0 <= at < memories.size,
    memories[at] is some(own) and own == floor,
    memories_rise(memories)
  claim sorts_to(memories, at, floor)
  claim memories.count(memory => memory is some(other) and other == floor) == 1
}

// If the boards that remember a floor are on it, each is a known neighbor and stays in service,
// however many landings are missing. The one exception is a board beside an opening, with a bypass
// behind it.
pub proof fn a_board_at_home_is_trusted(roll: Roll, actual: [Int], at: Size, floor: Size) {
  require at < roll.memories.size, roll.memories[at] == floor, is_layout(roll, actual)
  require every other, memory in roll.memories {
    if memory is some(home) { home == actual[other] }
  }

  claim is_suspect(roll, at, floor)
    or (is_known(roll, at, floor) and roll.decide(at) == :serves(floor))

  floors_rise(actual, 0, at)
  floors_rise(actual, at, actual.size - 1)
  rising_memories_are_in_order(roll.memories, at, floor)
}

// Unlisted landings with new boards stop no other board. `places` has each floor's position in the
// roll.
pub proof fn an_unlisted_landing_stops_no_other(roll: Roll, places: [Int], at: Size, floor: Size) {
  require at < roll.memories.size, roll.memories[at] == floor
  require places.size == roll.floor_count, roll.floor_count < roll.memories.size
  require every place in places { 0 <= place < roll.memories.size }
  require every home in 1..places.size { places[home - 1] < places[home] }
  require every other, memory in roll.memories {
    if memory is some(home) { home < places.size and places[home] == other }
  }

  claim roll.decide(at) == :serves(floor)

  all_floors_rise(places)
  rising_memories_are_in_order(roll.memories, at, floor)
}

// When every landing answers, swapped boards and second-hand copies of boards that are at home
// don't keep a new board from its floor.
pub proof fn swaps_and_copies_stop_no_new_board(roll: Roll, at: Size) {
  require at < roll.memories.size, roll.memories[at] is none, roll.memories.size == roll.floor_count
  require every other, memory in roll.memories {
    if memory is some(floor) {
      floor < roll.floor_count
        and roll.memories[floor] is some(there)
        and (there == other or there == floor)
    }
  }

  claim roll.decide(at) == :serves(at)
}

// Whether every known neighbor is on the floor that it remembers. Other boards may remember
// anything.
pub spec fn known_are_at_home(roll: Roll, actual: [Int]) -> Bool {
  actual.size == roll.memories.size and every at, memory in roll.memories {
    if memory is some(floor) and is_known(roll, at, floor) { floor == actual[at] }
  }
}

// No verdict rules out the floor that a board is really on, unless a known neighbor is in the wrong
// place while a landing is missing.
pub proof fn the_true_floor_is_never_ruled_out(roll: Roll, actual: [Int], at: Size) {
  require at < roll.memories.size, is_layout(roll, actual)
  require known_are_at_home(roll, actual) or roll.memories.size == roll.floor_count

  claim roll.counted_span(at).has(actual[at])
  claim if roll.decide(at) is :serves(floor) { floor == actual[at] }
  claim if roll.decide(at) is :ambiguous(span) | :disputed(span) { span.has(actual[at]) }

  all_floors_rise(actual)
  if roll.memories.size != roll.floor_count {
    spec known = roll.known_floors()

    prove is_possible(roll, known, at, actual[at])
  }
}

// Whether `memories` is `homes` with the boards that have a memory moved among themselves.
spec fn is_shuffle(memories: [Size?], homes: [Size?]) -> Bool {
  memories.size == homes.size
    and is_permutation(memories, homes)
    and every at, home in homes { (home is none) == (memories[at] is none) }
}

proof fn same_blanks(memories: [Size?], homes: [Size?], end: Int) {
  require memories.size == homes.size, 0 <= end <= homes.size
  require every at, home in homes { (home is none) == (memories[at] is none) }
  claim remembering(memories[..end]) == remembering(homes[..end])

  if end > 0 { same_blanks(memories, homes, end - 1) }
}

// However the remembering boards in a count have been swapped about, one that's moved is never a
// known neighbor. So the lemma above applies to a short count, and with too many boards it doesn't
// serve.
pub proof fn a_shuffle_misleads_no_board(roll: Roll, homes: [Size?], at: Size, floor: Size) {
  require at < roll.memories.size, roll.memories[at] == floor
  require memories_rise(homes), is_shuffle(roll.memories, homes)

  claim if is_known(roll, at, floor) { homes[at] == floor }
  claim if roll.memories.size > roll.floor_count and roll.decide(at) is :serves(_) {
    homes[at] == floor
  }

  if homes[at] is some(home) {
    rising_memories_are_in_order(homes, at, home)
    same_blanks(roll.memories, homes, at)

    // Sorting gives each place its own floor back, so only a board that's at home is left alone.
    sorts_to_one_floor(roll.memories, at, floor, home)
  }
}
