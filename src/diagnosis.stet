// What the controller can conclude from a count. Boards are named by their positions in it.
import ./placement { Span }
import ./relay { Census }
import ./skips { Skips, rank_of }

// An opening in the loop. Every break is between these two boards, and none stands for the
// controller. Any boards in there can't be reached, and are on the floors in `unreachable`.
pub data Opening { below: Size?, above: Size?, unreachable: Span }

// Returns the floors that a board may be on, or none if the count says nothing about that. It can't
// be on a skipped one among them.
pub fn whereabouts(census: Census, at: Size) -> Span? {
  own = own_span(census, at)
  if census.boards[at].landing.status is :decided(:serves(_)) { return own }

  // A board that can't rely on its known neighbors goes by the counts alone, which may allow it
  // floors that others serve.
  room = census.roll().span_among(served_floors(census), at)
  span = Span { low: max(own.low, room.low), high: min(own.high, room.high) }
  if span.is_empty() { none } else { span }
}

// Returns the floors that a board's own verdict leaves it.
fn own_span(census: Census, at: Size) -> Span {
  match census.boards[at].landing.status {
    :decided(:serves(floor)) => Span { low: floor, high: floor }
    :decided(:ambiguous(floors) | :disputed(floors)) => floors
    :decided(:counts_conflict | :neighbors_conflict) | :counting | :cut_off =>
      census.roll().counted_span(at)
  }
}

// Returns the floor that each board serves.
fn served_floors(census: Census) -> List<Size?> {
  claim result.size == census.boards.size
  claim every at, board in census.boards {
    if board.landing.status is :decided(:serves(floor)) {
      result[at] == floor
    } else {
      result[at] is none
    }
  }

  census.boards.map(board => {
    if board.landing.status is :decided(:serves(floor)) { floor } else { none }
  })
}

// Whether each board that has a verdict made it from this count.
spec fn has_true_verdicts(census: Census) -> Bool {
  every at in 0..census.boards.size {
    census.roll().decide(at) returns _
      and if census.boards[at].landing.status is :decided(verdict) {
        verdict == census.roll().decide(at)
      }
  }
}

// Whether the count allows the board at `at` to be below this floor.
spec fn may_be_below(census: Census, at: Size, floor: Int) -> Bool {
  if whereabouts(census, at) is some(span) { span.low < floor }
}

spec fn may_be_above(census: Census, at: Size, floor: Int) -> Bool {
  if whereabouts(census, at) is some(span) { span.high > floor }
}

// Whether the count allows this floor to be between the two sides of the opening.
spec fn may_be_in_gap(census: Census, gap: Size, floor: Int) -> Bool {
  0 <= floor < census.floor_count and every at in 0..census.boards.size {
    if at < gap { may_be_below(census, at, floor) } else { may_be_above(census, at, floor) }
  }
}

pub fn opening(census: Census) -> Opening? {
  claim (result is none) == (census.gap is none)

  // The stretch to inspect runs from the last node that's heard from below to the last from above.
  claim if result is some(open) and census.gap is some(gap) {
    (if gap == 0 { open.below is none } else { open.below is some(at) and at == gap - 1 })
      and if gap < census.boards.size { open.above == gap } else { open.above is none }
  }

  // Every floor that may be in it is called unreachable.
  claim if result is some(open) and census.gap is some(gap) {
    every floor: Int {
      if may_be_in_gap(census, gap, floor) { open.unreachable.has(floor) }
    }
  }

  // No floor is, unless it may be past the node on each side.
  claim if result is some(open) and open.below is some(at) {
    may_be_below(census, at, open.unreachable.low)
  }

  claim if result is some(open) and open.above is some(at) {
    may_be_above(census, at, open.unreachable.high)
  }

  claim if result is some(open) and open.below is none { open.unreachable.low == 0 }
  claim if result is some(open) and open.above is none {
    open.unreachable.high == census.floor_count - 1
  }

  claim if result is some(open) {
    open.unreachable.low >= 0 and open.unreachable.high < census.floor_count
  }

  // They stop short of every floor that's in service, on each side.
  claim if result is some(open) and census.gap is some(gap) {
    every at, board in census.boards {
      if board.landing.status is :decided(:serves(floor)) {
        if at < gap { floor < open.unreachable.low } else { floor > open.unreachable.high }
      }
    }
  }

  gap = try census.gap

  // The nearest board may be in more doubt than those behind it, so each of them narrows this.
  var unreachable = Span { low: 0, high: census.floor_count - 1 }
  for at in 0..gap {
    if whereabouts(census, at) is some(span) {
      unreachable.low = max(unreachable.low, span.low + 1)
    }
  }

  for at in gap..census.boards.size {
    if whereabouts(census, at) is some(span) {
      unreachable.high = min(unreachable.high, span.high - 1)
    }
  }

  above: Size? = if gap < census.boards.size { gap } else { none }
  Opening { below: Size.of(gap - 1), above, unreachable }
}

// Returns the floors that no board in the count can be on, apart from those that are skipped or out
// of reach.
pub fn bypassed_floors(census: Census) -> List<Int> {
  claim every floor in result {
    not census.skips.has(floor)
      and (if opening(census) is some(open) { not open.unreachable.has(floor) })
      and every at in 0..census.boards.size {
        whereabouts(census, at) is some(span) and not span.has(floor)
      }
  }

  // Every other floor is skipped or unreachable, or may have one of the boards on it.
  claim every floor in 0..census.floor_count {
    result.has(floor)
      or census.skips.has(floor)
      or (opening(census) is some(open) and open.unreachable.has(floor))
      or any at in 0..census.boards.size {
        if whereabouts(census, at) is some(span) { span.has(floor) }
      }
  }

  var spans = List.filled_by(census.boards.size, at => whereabouts(census, at))
  if opening(census) is some(open) { spans.push(open.unreachable) }
  List
    .filled_by(census.floor_count, floor => floor)
    .filter(floor => not census.skips.has(floor))
    .filter(floor => spans.all(span => span is some(floors) and not floors.has(floor)))
}

// Returns the skipped floors, apart from those that are out of reach and may hold a dead board.
pub fn skipped_floors(census: Census) -> List<Size> {
  claim every floor: Size {
    result.has(floor)
      == (census.skips.has(floor)
        and if opening(census) is some(open) { not open.unreachable.has(floor) })
  }

  open = opening(census) else return census.skips.floors
  census.skips.floors.filter(floor => not open.unreachable.has(floor))
}

// Whether a board in the count is in service on this floor.
spec fn is_in_service(census: Census, floor: Int) -> Bool {
  any board in census.boards {
    board.landing.status is :decided(:serves(own)) and own == floor
  }
}

// Whether the lowest comes first, and none is there twice.
pub spec fn are_rising(floors: [Int]) -> Bool {
  every upper in 0..floors.size {
    every lower in 0..upper { floors[lower] < floors[upper] }
  }
}

// Returns the floors that are in service, from the bottom up.
pub fn working_floors(census: Census) -> List<Int> {
  claim are_rising(result)
  claim every floor: Int {
    result.has(floor) == (0 <= floor < census.floor_count and is_in_service(census, floor))
  }

  List.filled_by(census.floor_count, floor => floor).filter(floor => is_served(census, floor))
}

// Returns the floors that aren't in service, from the bottom up, apart from those that are skipped
// or out of reach. A board between two breaks may well be sound, so it's never called faulty.
pub fn faulty_floors(census: Census) -> List<Int> {
  claim are_rising(result)
  claim every floor: Int {
    result.has(floor)
      == (0 <= floor < census.floor_count
        and not is_in_service(census, floor)
        and not census.skips.has(floor)
        and if opening(census) is some(open) { not open.unreachable.has(floor) })
  }

  unreachable = opening(census)?.unreachable
  List
    .filled_by(census.floor_count, floor => floor)
    .filter(floor => not is_served(census, floor) and not census.skips.has(floor))
    .filter(floor => not (unreachable is some(span) and span.has(floor)))
}

// Returns the floors that are out of reach, from the bottom up, apart from those that are skipped.
pub fn unreachable_floors(census: Census) -> List<Int> {
  claim are_rising(result)
  claim every floor: Int {
    result.has(floor)
      == (opening(census) is some(open)
        and open.unreachable.has(floor)
        and not census.skips.has(floor))
  }

  open = opening(census) else return []
  List
    .filled_by(census.floor_count, floor => floor)
    .filter(floor => open.unreachable.has(floor) and not census.skips.has(floor))
}

fn is_served(census: Census, floor: Int) -> Bool {
  census.boards.any(board => board.landing.status is :decided(:serves(served)) and served == floor)
}

// No floor is both working and faulty, and one that's skipped or called unreachable is neither.
// Each that isn't skipped is on exactly one of the log's lines, and a skipped one is on none.
pub proof fn the_log_agrees_with_the_count(census: Census, floor: Int) {
  require if census.gap is some(gap) { gap <= census.boards.size }
  require has_true_verdicts(census)

  claim not (working_floors(census).has(floor) and faulty_floors(census).has(floor))
  claim if census.skips.has(floor)
      or (opening(census) is some(open) and open.unreachable.has(floor)) {
    not working_floors(census).has(floor) and not faulty_floors(census).has(floor)
  }

  claim if working_floors(census) returns working
      and faulty_floors(census) returns faulty
      and unreachable_floors(census) returns unreachable {
    Int(working.has(floor)) + Int(faulty.has(floor)) + Int(unreachable.has(floor))
      == Int(0 <= floor < census.floor_count and not census.skips.has(floor))
  }

  // No board in service is missed, since none serves a floor that's beyond the list.
  claim working_floors(census).has(floor) == is_in_service(census, floor)
}

// `actual` has the floors that the boards in reach are really on. A single floor that's given for a
// board, as at either end of the stretch to inspect, is the right one.
pub proof fn whereabouts_are_true(census: Census, actual: [Int], at: Size) {
  require at < census.boards.size, placement.is_layout(census.roll(), actual)
  require placement.known_are_at_home(census.roll(), actual)
    or census.boards.size == census.roll().rank_count()
  require has_true_verdicts(census)

  claim whereabouts(census, at) is some(span) and span.has(actual[at])

  spec served = served_floors(census)
  prove every other, service in served {
    if service is some(floor) { floor == actual[other] }
  } by {
    placement.the_true_floor_is_never_ruled_out(census.roll(), actual, other)
  }

  placement.the_true_floor_fits(census.roll(), served, actual, at)
  placement.the_true_floor_is_never_ruled_out(census.roll(), actual, at)
}

// The row of a board that's out of service has just those of its own floors that fit the boards in
// service.
pub proof fn a_row_keeps_just_what_fits(census: Census, at: Size, floor: Size) {
  require at < census.boards.size, census.boards[at].landing.status is not :decided(:serves(_))
  require not census.skips.has(floor)
  claim if whereabouts(census, at) returns row {
    (row is some(span) and span.has(floor))
      == (own_span(census, at).has(floor)
        and placement.fits_among(census.roll(), served_floors(census), at, floor))
  }
}

// No board's row offers a floor that another board serves, whatever the boards remember.
pub proof fn no_row_offers_a_served_floor(census: Census, at: Size, other: Size, floor: Size) {
  require at < census.boards.size, other < census.boards.size, at != other
  require has_true_verdicts(census)

  require census.boards[other].landing.status == :decided(:serves(floor))
  claim if whereabouts(census, at) is some(span) { not span.has(floor) }

  placement.no_floor_is_served_twice(census.roll(), min(at, other), max(at, other))
  prove not placement.fits_among(census.roll(), served_floors(census), at, floor)
}

// A floor that's really between the two sides of the opening is called unreachable. It isn't called
// bypassed, working or faulty, and no board is placed on it.
pub proof fn a_hidden_floor_is_only_called_unreachable(
  census: Census,
  actual: [Int],
  gap: Size,
  floor: Size,
) {
  require census.gap == gap, gap <= census.boards.size, floor < census.floor_count
  require placement.is_layout(census.roll(), actual)
  require placement.known_are_at_home(census.roll(), actual)
  require has_true_verdicts(census)

  require every at, home in actual {
    if at < gap { home < floor } else { home > floor }
  }

  claim if opening(census) returns found { found is some(open) and open.unreachable.has(floor) }
  claim not bypassed_floors(census).has(floor)
  claim not working_floors(census).has(floor) and not faulty_floors(census).has(floor)
  claim every board in census.boards { board.landing.status != :decided(:serves(floor)) }
  claim not is_sound(census)

  prove every at in 0..census.boards.size {
    whereabouts(census, at) is some(span) and span.has(actual[at])
  } by {
    whereabouts_are_true(census, actual, at)
  }

  prove may_be_in_gap(census, gap, floor)
}

// Whether the board at `at` remembers a floor, and the one at `other` may be on it.
spec fn may_belong_at(census: Census, at: Size, other: Size) -> Bool {
  census.boards[at].landing.memory is some(floor)
    and if whereabouts(census, other) is some(span) {
      span.low <= floor <= span.high and not census.skips.has(floor)
    }
}

// Whether the board at `at` remembers a floor, and it's the only one that `other` can be on.
spec fn belongs_at(census: Census, at: Size, other: Size) -> Bool {
  census.boards[at].landing.memory is some(floor)
    and whereabouts(census, other) is some(span)
    and span.is_only(floor)
    and not census.skips.has(floor)
}

// Whether `pairs` has the board at `lower` with each higher one that it's surely swapped with.
spec fn has_sure_swaps(pairs: [(Size, Size)], census: Census, lower: Size) -> Bool {
  every upper in lower + 1..census.boards.size {
    if belongs_at(census, lower, upper) and belongs_at(census, upper, lower) {
      pairs.has((lower, upper))
    }
  }
}

// Whether these two are surely swapped, or at least neither has the memory that `in_order` gives
// it.
spec fn has_grounds(census: Census, in_order: [Size?], lower: Size, upper: Size) -> Bool {
  opaque
  lower < upper < census.boards.size
    and in_order.size == census.boards.size
    and ((belongs_at(census, lower, upper) and belongs_at(census, upper, lower))
      or (in_order[lower] != census.boards[lower].landing.memory
        and in_order[upper] != census.boards[upper].landing.memory))
}

// Returns each pair of boards that are or may be in each other's places, with the lower one first.
pub fn swapped_pairs(census: Census) -> List<(Size, Size)> {
  // No board is sent to the place of one that can't be on its floor.
  claim every (lower, upper) in result {
    lower < upper < census.boards.size
      and may_belong_at(census, lower, upper)
      and may_belong_at(census, upper, lower)
  }

  // If two boards each have one floor and remember the other's, nothing else can hide the swap.
  claim every lower in 0..census.boards.size { has_sure_swaps(result, census, lower) }

  // Any other pair is of two boards that putting the remembered floors in order would change.
  claim every (lower, upper) in result {
    has_grounds(census, census.roll().in_order(), lower, upper)
  }

  roll = census.roll()
  in_order = roll.in_order()
  spans = List.filled_by(census.boards.size, at => whereabouts(census, at))
  var pairs = List<(Size, Size)>()
  for lower in 0..census.boards.size {
    for upper in lower + 1..census.boards.size {
      invariant every done in 0..lower { has_sure_swaps(pairs, census, done) }
      invariant every done in lower + 1..upper {
        if belongs_at(census, lower, done) and belongs_at(census, done, lower) {
          pairs.has((lower, done))
        }
      }

      invariant every (a, b) in pairs {
        a < b < census.boards.size and may_belong_at(census, a, b) and may_belong_at(census, b, a)
      }

      invariant every (a, b) in pairs { has_grounds(census, in_order, a, b) }

      if not may_be_on(spans[lower], roll.memories[upper], roll.skips) { continue }
      if not may_be_on(spans[upper], roll.memories[lower], roll.skips) { continue }

      // Sorting the memories is only a guide for boards whose floors are in doubt, since a
      // second-hand or blank board shifts the rest.
      are_located = is_one_floor(spans[lower]) and is_one_floor(spans[upper])
      sorting_exchanges_them = roll.memories[lower] == in_order[upper]
        and roll.memories[upper] == in_order[lower]
        and roll.memories[lower] != roll.memories[upper]
        and is_disputed(census, lower)
        and is_disputed(census, upper)
      if are_located or sorting_exchanges_them { pairs.push((lower, upper)) }
    }
  }

  pairs
}

// Returns whether one of the swapped pairs is sure, which takes a single floor for each board.
pub fn is_sure_swap(census: Census, lower: Size, upper: Size) -> Bool {
  // Each of them then remembers the other's floor.
  claim if swapped_pairs(census).has((lower, upper)) {
    result == (belongs_at(census, lower, upper) and belongs_at(census, upper, lower))
  }

  is_one_floor(whereabouts(census, lower)) and is_one_floor(whereabouts(census, upper))
}

// Returns whether a board with these whereabouts may be on a floor that another remembers.
fn may_be_on(floors: Span?, memory: Size?, skips: Skips) -> Bool {
  floor = memory else return false
  span = floors else return true
  span.has(floor) and not skips.has(floor)
}

fn is_one_floor(floors: Span?) -> Bool { floors is some(span) and span.low == span.high }

fn is_disputed(census: Census, at: Size) -> Bool {
  census.boards[at].landing.status is :decided(:disputed(_))
}

// Exchanging the boards of a sure swap puts both on the floors that they remember, unless a known
// neighbor is in the wrong place while a landing is missing.
pub proof fn a_sure_swap_is_real(census: Census, actual: [Int], lower: Size, upper: Size) {
  require lower < upper < census.boards.size, placement.is_layout(census.roll(), actual)
  require placement.known_are_at_home(census.roll(), actual)
    or census.boards.size == census.roll().rank_count()
  require has_true_verdicts(census)

  claim if swapped_pairs(census).has((lower, upper)) and is_sure_swap(census, lower, upper) {
    census.boards[lower].landing.memory is some(lower_home)
      and lower_home == actual[upper]
      and census.boards[upper].landing.memory is some(upper_home)
      and upper_home == actual[lower]
  }

  whereabouts_are_true(census, actual, lower)  // Each board's single floor is its true one.
  whereabouts_are_true(census, actual, upper)  // The same goes for the other.
}

// Whether the boards in service have taken a floor out of this one's row.
spec fn is_narrowed(census: Census, at: Size) -> Bool {
  whereabouts(census, at) is some(span) and span != own_span(census, at)
}

// A board in a pair is never a known neighbor, unless the swap is sure and only the boards in
// service show that.
pub proof fn a_swapped_board_is_not_trusted(census: Census, lower: Size, upper: Size) {
  require lower < upper < census.boards.size, swapped_pairs(census).has((lower, upper))
  require has_true_verdicts(census)
  require not (belongs_at(census, lower, upper) and belongs_at(census, upper, lower))
    or not (is_narrowed(census, lower) or is_narrowed(census, upper))

  claim census.boards[lower].landing.memory is some(floor)
    and not placement.is_known(census.roll(), lower, floor)
  claim census.boards[upper].landing.memory is some(floor)
    and not placement.is_known(census.roll(), upper, floor)

  spec roll = census.roll()

  // A known board is in order and alone with its floor, so only a full count could pair it.
  if roll.memories[lower] is some(floor) {
    placement.a_known_board_is_alone_and_in_order(roll, lower, floor)
  }

  if roll.memories[upper] is some(floor) {
    placement.a_known_board_is_alone_and_in_order(roll, upper, floor)
  }
}

// When the count is full, the boards in service narrow no row.
pub proof fn a_full_count_is_not_narrowed(census: Census, at: Size) {
  require at < census.boards.size, census.boards.size == census.roll().rank_count()
  require has_true_verdicts(census)
  claim if whereabouts(census, at) returns row { row == own_span(census, at) }

  spec own = own_span(census, at)
  prove own.low == own.high and own.low >= 0 and not census.skips.has(own.low)
  prove placement.fits_among(census.roll(), served_floors(census), at, own.low)
}

spec fn remembers_rank(census: Census, at: Size, rank: Int) -> Bool {
  census.boards[at].landing.memory is some(floor)
    and not census.skips.has(floor)
    and rank_of(census.skips, floor) == rank
}

// When the count is full, a board's position in it is its floor's rank. The pairs are then just
// the boards in each other's places, so exchanging one puts both on the floors that they remember.
pub proof fn a_full_count_names_just_the_swaps(census: Census, lower: Size, upper: Size) {
  require lower < upper < census.boards.size, census.boards.size == census.roll().rank_count()
  require has_true_verdicts(census)

  claim swapped_pairs(census).has((lower, upper))
    == (remembers_rank(census, lower, upper) and remembers_rank(census, upper, lower))

  // None of them is only possibly swapped.
  claim if is_sure_swap(census, lower, upper) returns is_sure { is_sure }

  a_full_count_is_not_narrowed(census, lower)
  a_full_count_is_not_narrowed(census, upper)
  skips.ranks_rise(census.skips)
}

// Returns whether the loop is closed, with one board for each floor that isn't skipped and all of
// them in service.
pub fn is_sound(census: Census) -> Bool {
  census.gap is none
    and census.boards.size == census.roll().rank_count()
    and census.boards.all(board => board.landing.status is :decided(:serves(_)))
}
