// The rule by which a board works out its floor. Floors are positions in the building's floor list,
// from 0 at the bottom. A board is judged as if the list didn't have the skipped floors, so the
// rule counts in ranks, which leave those out. Memories, verdicts and a `Span` hold floors, while
// a `Rank` and `Ranks` are only for working them out.
part neighbors, placement_lemmas

import ./skips { Rank, Skips, rank_of }

// The boards that answered one count, from the bottom up, with the floor that each remembers. A
// landing that's bypassed or out of reach isn't in it, so there may be fewer boards than floors.
// If the loop is open, `gap` says how many of them are below the opening.
pub data Roll {
  floor_count: Size,
  memories: List<Size?>,
  gap: Size? = none,
  skips: Skips = Skips {},
}

// Returns how many floors aren't skipped, which is how many boards a full count has.
pub fn Roll.rank_count(self) -> Size { @skips.rank(@floor_count) }

// The floors from low to high. There are none if low is above high. A board's span never ends at a
// skipped floor, and the board can't be on one that's inside it.
pub data Span { low: Int, high: Int }

pub fn Span.has(self, floor: Int) -> Bool { @low <= floor <= @high }
pub fn Span.is_empty(self) -> Bool { @low > @high }
pub fn Span.is_only(self, floor: Int) -> Bool { @low == floor and @high == floor }

// The ranks from low to high. There are none if low is above high.
type Ranks { low: Int, high: Int }

fn Ranks.has(self, rank: Int) -> Bool { @low <= rank <= @high }
fn Ranks.is_empty(self) -> Bool { @low > @high }

pub type Verdict =
  | serves(Size)
  | ambiguous(Span)     // It's new, and could be on any of these floors.
  | counts_conflict     // It's new, and there are more boards than floors.
  | neighbors_conflict  // It's new, and what the others remember leaves it no floor.
  | disputed(Span)      // It remembers a floor that can't be confirmed, and is within this span.

// Whether the board at `at` could be on the floor with this rank. `known` has the ranks of the
// known neighbors, and no floor is possible while they contradict each other.
spec fn is_possible(roll: Roll, known: [Rank?], at: Int, rank: Int) -> Bool {
  has_room(roll, known, at, rank) and are_in_agreement(roll, known)
}

// The boards below the one at `at` and above it need a floor each.
spec fn is_counted(roll: Roll, at: Int, rank: Int) -> Bool {
  rank >= at and roll.rank_count() - 1 - rank >= roll.memories.size - 1 - at
}

// So do the ones between it and any board whose floor is known.
spec fn has_room(roll: Roll, known: [Rank?], at: Int, rank: Int) -> Bool {
  is_counted(roll, at, rank) and every other in 0..known.size {
    if known[other] is some(from) { leaves_room(from, at - other, rank) }
  }
}

// `from` is the rank of the other board, and this one is `boards_up` places above it.
spec fn leaves_room(from: Int, boards_up: Int, rank: Int) -> Bool {
  (boards_up < 0 or rank - from >= boards_up) and (boards_up > 0 or rank - from <= boards_up)
}

// Whether the known neighbors leave room for each other. One whose floor the counts rule out casts
// no doubt on the rest, though it holds back every new board.
spec fn are_in_agreement(roll: Roll, known: [Rank?]) -> Bool {
  every upper in 0..known.size {
    every lower in 0..upper {
      if known[lower] is some(low) and known[upper] is some(high) {
        if is_counted(roll, lower, low) and is_counted(roll, upper, high) {
          high - low >= upper - lower
        }
      }
    }
  }
}

// Whether the counts allow every known neighbor the floor that it remembers.
spec fn are_all_counted(roll: Roll, known: [Rank?]) -> Bool {
  every at, neighbor in known {
    if neighbor is some(rank) { is_counted(roll, at, rank) }
  }
}

// Whether any board remembers a floor that's skipped.
pub spec fn remembers_a_skip(roll: Roll) -> Bool {
  any memory in roll.memories { memory is some(floor) and roll.skips.has(floor) }
}

// Whether nothing in the count holds back every new board.
spec fn may_teach(roll: Roll) -> Bool {
  are_all_counted(roll, roll.known_ranks()) and not remembers_a_skip(roll)
}

spec fn ends_are_not_skipped(roll: Roll, floors: Span) -> Bool {
  floors.low >= 0 and not roll.skips.has(floors.low) and not roll.skips.has(floors.high)
}

// Whether one of these floors has this rank.
spec fn has_rank(roll: Roll, floors: Span, rank: Int) -> Bool {
  rank_of(roll.skips, floors.low) <= rank <= rank_of(roll.skips, floors.high)
}

// Returns the ranks that leave room for the boards counted below and above the one at `at`.
fn Roll.counted_ranks(self, at: Size) -> Ranks {
  Ranks { low: at, high: @rank_count() - (@memories.size - at) }
}

// Returns the floors that have those ranks.
pub fn Roll.counted_span(self, at: Size) -> Span {
  require at < @memories.size
  claim never panics
  claim result.is_empty() == (@memories.size > @rank_count())
  claim if not result.is_empty() {
    ends_are_not_skipped(self, result)
      and rank_of(@skips, result.low) == at
      and rank_of(@skips, result.high) == @rank_count() - (@memories.size - at)
  }

  @floors_at(@counted_ranks(at))
}

fn Roll.floors_at(self, ranks: Ranks) -> Span {
  require ranks.is_empty() or (0 <= ranks.low and ranks.high < @rank_count())
  claim never panics
  claim result.is_empty() == ranks.is_empty()
  claim (result.low == result.high) == (ranks.low == ranks.high)
  claim if not ranks.is_empty() {
    ends_are_not_skipped(self, result)
      and rank_of(@skips, result.low) == ranks.low
      and rank_of(@skips, result.high) == ranks.high
  }

  // An empty span's ends aren't floors, and only their order matters.
  if ranks.is_empty() { return Span { low: ranks.low, high: ranks.high } }
  Span { low: @skips.floor_at(Size(ranks.low)), high: @skips.floor_at(Size(ranks.high)) }
}

// Narrows the counted ranks, to leave room for the boards between this one and each known neighbor.
fn Roll.possible_ranks(self, known: [Rank?], at: Size) -> Ranks {
  claim every rank: Int {
    (result.low <= rank <= result.high) == has_room(self, known, at, rank)
  }

  claim result.low >= at and result.high <= @rank_count() - (@memories.size - at)
  claim every other, neighbor in known {
    if other == at and neighbor is some(rank) { result.high <= rank <= result.low }
  }

  var ranks = @counted_ranks(at)
  for other, neighbor in known {
    // These are just the ones that the neighbors so far leave possible.
    invariant every rank: Int {
      (ranks.low <= rank <= ranks.high) == has_room(self, known[..other], at, rank)
    }

    some(rank) = neighbor else continue
    if other <= at { ranks.low = max(ranks.low, rank + (at - other)) }
    if other >= at { ranks.high = min(ranks.high, rank - (other - at)) }
  }

  ranks
}

// Whether the board at `at` could be on this floor, with a floor for each board between it and one
// that's in service. `served` has the floor that each board serves.
pub spec fn fits_among(roll: Roll, served: [Size?], at: Int, floor: Int) -> Bool {
  rank = rank_of(roll.skips, floor)
  is_counted(roll, at, rank) and every other, service in served {
    if service is some(own) { leaves_room(rank_of(roll.skips, own), at - other, rank) }
  }
}

// Returns the floors that fit like that. It's only for the report, and no verdict depends on it.
pub fn Roll.span_among(self, served: [Size?], at: Size) -> Span {
  require at < @memories.size
  claim result.is_empty() or ends_are_not_skipped(self, result)
  claim every floor: Int {
    if floor >= 0 and not @skips.has(floor) {
      result.has(floor) == fits_among(self, served, at, floor)
    }
  }

  proof skips.ranks_rise(@skips)
  ranks = served.map(service => service.map(floor => @skips.rank(floor)))
  @floors_at(@possible_ranks(ranks, at))
}

// Going up the shaft, the number of landings that are missing below each board can only grow.
fn Roll.neighbors_agree(self, known: [Rank?]) -> Bool {
  claim result == are_in_agreement(self, known)

  var missing = 0
  for at, neighbor in known {
    // The boards so far agree, and `missing` is the most that any of them needs below it.
    invariant are_in_agreement(self, known[..at])
    invariant every lower in 0..at {
      if known[lower] is some(low) and is_counted(self, lower, low) { low - lower <= missing }
    }

    invariant missing == 0 or any lower in 0..at {
      known[lower] is some(low) and is_counted(self, lower, low) and low - lower == missing
    }

    some(rank) = neighbor else continue
    if not @counted_ranks(at).has(rank) { continue }
    if rank - at < missing { return false }
    missing = rank - at
  }

  true
}

fn Roll.counts_allow_all(self, known: [Rank?]) -> Bool {
  claim result == are_all_counted(self, known)

  for at, neighbor in known {
    if neighbor is some(rank) and not @counted_ranks(at).has(rank) { return false }
  }

  true
}

fn Roll.has_skipped_memory(self) -> Bool {
  claim result == remembers_a_skip(self)

  @memories.any(memory => memory is some(floor) and @skips.has(floor))
}

fn Roll.decide_new(self, known: [Rank?], at: Size) -> Verdict {
  if @memories.size > @rank_count() { return :counts_conflict }

  // It may be the count that's wrong and not the neighbor, and a learned floor is kept for good.
  if not @counts_allow_all(known) { return :neighbors_conflict }

  // Likewise, the wrong floor may have been skipped.
  if @has_skipped_memory() { return :neighbors_conflict }
  ranks = @possible_ranks(known, at)
  if ranks.is_empty() or not @neighbors_agree(known) { return :neighbors_conflict }
  if ranks.low < ranks.high { return :ambiguous(@floors_at(ranks)) }

  // A board that's out of order may still be the one that belongs there.
  floor = Size(@skips.floor_at(Size(ranks.low)))
  if @memories.has(floor) { :neighbors_conflict } else { :serves(floor) }
}

// With too many boards, whether the one at `at` leaves a board for every rank below this one, and
// for every rank above it.
spec fn has_enough_boards(roll: Roll, at: Int, rank: Int) -> Bool {
  rank <= at and roll.rank_count() - rank <= roll.memories.size - at
}

fn Roll.leaves_enough(self, at: Size, rank: Rank) -> Bool {
  claim result == has_enough_boards(self, at, rank)

  rank <= at and @rank_count() - rank <= @memories.size - at
}

// With too many boards, whether unlisted landings alone could explain why the one at `at` has this
// rank. If two known boards have too few between them, either may have been moved.
spec fn unlisted_could_explain(roll: Roll, known: [Rank?], at: Int, rank: Int) -> Bool {
  rank < roll.rank_count()
    and has_enough_boards(roll, at, rank)
    and every other, neighbor in known {
      if neighbor is some(other_rank) and has_enough_boards(roll, other, other_rank) {
        (rank - other_rank).abs() <= (at - other).abs()
      }
    }
}

fn Roll.fits_long_count(self, known: [Rank?], at: Size, rank: Rank) -> Bool {
  claim result == unlisted_could_explain(self, known, at, rank)

  if rank >= @rank_count() or not @leaves_enough(at, rank) { return false }
  for other, neighbor in known {
    some(other_rank) = neighbor else continue
    has_too_few_between = (rank - other_rank).abs() > (at - other).abs()
    if has_too_few_between and @leaves_enough(other, other_rank) { return false }
  }

  true
}

// With no more boards than floors, whether missing landings alone could explain why the one at `at`
// has this rank. If two known boards have too many between them, either may have been moved.
spec fn missing_could_explain(roll: Roll, known: [Rank?], at: Int, rank: Int) -> Bool {
  is_counted(roll, at, rank) and every other, neighbor in known {
    if neighbor is some(other_rank) and is_counted(roll, other, other_rank) {
      leaves_room(other_rank, at - other, rank)
    }
  }
}

fn Roll.fits_short_count(self, known: [Rank?], at: Size, rank: Rank) -> Bool {
  claim result == missing_could_explain(self, known, at, rank)

  if not @counted_ranks(at).has(rank) { return false }
  for other, neighbor in known {
    some(other_rank) = neighbor else continue
    if not @counted_ranks(other).has(other_rank) { continue }
    if other <= at and rank - other_rank < at - other { return false }
    if other >= at and other_rank - rank < other - at { return false }
  }

  true
}

fn Roll.decide_remembering(self, known: [Rank?], at: Size, floor: Size) -> Verdict {
  rank = @skips.rank(floor)
  counted = @counted_ranks(at)
  possible = @possible_ranks(known, at)

  // One extra board doesn't stop the whole shaft, though the counts contradict each other.
  fits_counts = if counted.is_empty() {
    @fits_long_count(known, at, rank)
  } else {
    @fits_short_count(known, at, rank)
  }

  ranks = if possible.is_empty() or not @neighbors_agree(known) { counted } else { possible }
  span = @floors_at(ranks)
  if (known[at] is not none and fits_counts) or span.is_only(floor) {
    :serves(floor)
  } else {
    :disputed(span)
  }
}

// Decides for the board at position `at` of the roll.
pub fn Roll.decide(self, at: Size) -> Verdict {
  require at < @memories.size

  // No board serves a skipped floor, and no span ends at one.
  claim if result is :serves(floor) { floor < @floor_count and not @skips.has(floor) }
  claim if result is :ambiguous(span) | :disputed(span) {
    span.is_empty() or ends_are_not_skipped(self, span)
  }

  // A new board takes a floor only if it's the one possibility, and nobody else remembers it.
  claim if @memories[at] is none and result is :serves(served) {
    not @memories.has(served) and every rank: Int {
      is_possible(self, @known_ranks(), at, rank) == (rank == rank_of(@skips, served))
    }
  }

  // None takes a floor from a count that rules out a known neighbor's, wherever that one is, or in
  // which any board remembers a skipped floor.
  claim if @memories[at] is none and not may_teach(self) {
    result is :neighbors_conflict | :counts_conflict
  }

  // Otherwise it only waits if there are too many boards, no free possibility, or several.
  claim (result is :counts_conflict) == (@memories[at] is none and @memories.size > @rank_count())
  claim if result is :neighbors_conflict and may_teach(self) {
    every floor: Size {
      @skips.has(floor)
        or not is_possible(self, @known_ranks(), at, rank_of(@skips, floor))
        or @memories.has(floor)
    }
  }

  // Several possibilities are never called a conflict, even if other boards remember them all.
  claim if result is :neighbors_conflict and may_teach(self) {
    every rank: Int {
      not is_possible(self, @known_ranks(), at, rank)
        or not is_possible(self, @known_ranks(), at, rank + 1)
    }
  }

  claim if result is :ambiguous(span) {
    span.low < span.high and every rank: Int {
      has_rank(self, span, rank) == is_possible(self, @known_ranks(), at, rank)
    }
  }

  // A board with a memory serves that floor or none.
  claim if @memories[at] is some(floor) { result == :serves(floor) or result is :disputed(_) }
  claim if result is :disputed(_) { @memories[at] is not none }

  // When the count is full, no memory, however wrong, can lead a board astray or stop one at home.
  claim if @memories.size == @rank_count() and result is :serves(floor) {
    rank_of(@skips, floor) == at
  }

  claim if @memories.size == @rank_count() and result is :disputed(span) {
    span.low == span.high
      and rank_of(@skips, span.low) == at
      and not (@memories[at] is some(floor) and floor == span.low)
  }

  // With too many, only a known board serves, and it leaves no floor below or above it bare.
  claim if @memories.size > @rank_count() and result is :serves(floor) {
    at >= rank_of(@skips, floor)
      and @memories.size - 1 - at >= @rank_count() - 1 - rank_of(@skips, floor)
  }

  claim if @memories.size > @rank_count() and @memories[at] is some(floor) {
    (result is :serves(_))
      == (is_known(self, at, floor)
        and unlisted_could_explain(self, @known_ranks(), at, rank_of(@skips, floor)))
  }

  // One that isn't a known neighbor is placed by the counts and by those that are.
  claim if @memories[at] is some(floor) and not is_known(self, at, floor) {
    every rank: Int {
      if is_possible(self, @known_ranks(), at, rank) {
        if result is :disputed(span) {
          not span.is_empty() and has_rank(self, span, rank)
        } else {
          rank == rank_of(@skips, floor)
        }
      }
    }
  }

  // A known neighbor serves its floor whenever the counts and the others allow it.
  claim if @memories[at] is some(floor) and is_known(self, at, floor) {
    if missing_could_explain(self, @known_ranks(), at, rank_of(@skips, floor)) {
      result == :serves(floor)
    } else {
      result is :serves(_) or result == :disputed(@counted_span(at))
    }
  }

  proof skips.ranks_rise(@skips)
  known = @known_ranks()
  match @memories[at] {
    some(floor) => @decide_remembering(known, at, floor)
    none => @decide_new(known, at)
  }
}
