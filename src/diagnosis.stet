// What the controller can conclude from a count. Boards are named by their positions in it.
import ./placement { Span }
import ./relay { Census }

// An opening in the loop. Every break is between these two boards, and none stands for the
// controller. Any boards in there can't be reached, and are on the floors in `unreachable`.
pub data Opening { below: Size?, above: Size?, unreachable: Span }

// Returns the floors that a board may be on, or none if the count says nothing about that.
pub fn whereabouts(census: Census, at: Size) -> Span? {
  span = match census.boards[at].landing.status {
    :decided(:serves(floor)) => Span { low: floor, high: floor }
    :decided(:ambiguous(floors) | :disputed(floors)) => floors
    :decided(:counts_conflict | :neighbors_conflict) | :counting | :cut_off =>
      census.roll().counted_span(at)
  }

  if span.is_empty() { none } else { span }
}

pub fn opening(census: Census) -> Opening? {
  gap = try census.gap

  // Where the nearest boards are in doubt, this keeps every floor that may be beyond them.
  var unreachable = Span { low: 0, high: census.floor_count - 1 }
  for at in 0..gap {
    if whereabouts(census, at) is some(span) { unreachable.low = span.low + 1 }
  }

  for at in reverse gap..census.boards.size {
    if whereabouts(census, at) is some(span) { unreachable.high = span.high - 1 }
  }

  above: Size? = if gap < census.boards.size { gap } else { none }
  Opening { below: Size.of(gap - 1), above, unreachable }
}

// Returns the floors that no board in the count can be on, apart from those that are out of reach.
pub fn bypassed_floors(census: Census) -> List<Int> {
  var spans = List.filled_by(census.boards.size, at => whereabouts(census, at))
  if opening(census) is some(open) { spans.push(open.unreachable) }
  List
    .filled_by(census.floor_count, floor => floor)
    .filter(floor => spans.all(span => span is some(floors) and not floors.has(floor)))
}

// Whether the board at `at` remembers a floor, and the one at `other` may be on it.
spec fn may_belong_at(census: Census, at: Size, other: Size) -> Bool {
  census.boards[at].landing.memory is some(floor)
    and if whereabouts(census, other) is some(span) { span.low <= floor <= span.high }
}

// Returns each pair of boards that remember each other's floors, with the lower board first.
pub fn swapped_pairs(census: Census) -> List<(Size, Size)> {
  // No board is sent to the place of one that can't be on its floor.
  claim every (lower, upper) in result {
    lower < upper < census.boards.size
      and may_belong_at(census, lower, upper)
      and may_belong_at(census, upper, lower)
  }

  // If two boards each have one floor and remember the other's, nothing else can hide the swap.
  claim every upper in 0..census.boards.size {
    every lower in 0..upper {
      if whereabouts(census, lower) is some(below)
          and whereabouts(census, upper) is some(above)
          and census.boards[lower].landing.memory is some(lower_memory)
          and census.boards[upper].landing.memory is some(upper_memory)
          and below.is_only(upper_memory)
          and above.is_only(lower_memory) {
        result.has((lower, upper))
      }
    }
  }

  roll = census.roll()
  in_order = roll.in_order()
  var pairs = List<(Size, Size)>()
  for lower in 0..census.boards.size {
    for upper in lower + 1..census.boards.size {
      if roll.memories[lower] == in_order[upper]
          and roll.memories[upper] == in_order[lower]
          and roll.memories[lower] != roll.memories[upper]
          and is_disputed(census, lower)
          and is_disputed(census, upper) {
        pairs.push((lower, upper))
      }
    }
  }

  pairs
}

// When every landing answers, a board's position in the count is its floor. The pairs are then just
// the boards in each other's places, so exchanging one puts both on the floors that they remember.
pub proof fn a_full_count_names_just_the_swaps(census: Census, lower: Size, upper: Size) {
  require lower < upper < census.boards.size, census.boards.size == census.floor_count
  require every at, board in census.boards {
    if board.landing.status is :decided(verdict) { verdict == census.roll().decide(at) }
  }

  claim swapped_pairs(census).has((lower, upper))
    == (census.boards[lower].landing.memory == upper
      and census.boards[upper].landing.memory == lower)
}

fn is_disputed(census: Census, at: Size) -> Bool {
  census.boards[at].landing.status is :decided(:disputed(_))
}

// Returns whether the loop is closed, with one board for each floor and all of them in service.
pub fn is_sound(census: Census) -> Bool {
  census.gap is none
    and census.boards.size == census.floor_count
    and census.boards.all(board => board.landing.status is :decided(:serves(_)))
}
