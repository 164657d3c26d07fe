// The rule by which a board works out its floor. Floors are positions in the building's floor list,
// from 0 at the bottom.

// The boards that answered one count, from the bottom up, with the floor that each remembers. A
// landing that's bypassed or out of reach isn't in it, so there may be fewer boards than floors.
pub data Roll { floor_count: Size, memories: List<Size?> }

// The floors from low to high. There are none if low is above high.
pub data Span { low: Int, high: Int }

pub fn Span.has(self, floor: Int) -> Bool { @low <= floor <= @high }
pub fn Span.is_empty(self) -> Bool { @low > @high }
pub fn Span.is_only(self, floor: Int) -> Bool { @low == floor and @high == floor }

pub type Verdict =
  | serves(Size)
  | ambiguous(Span)     // It's new, and could be on any of these floors.
  | counts_conflict     // It's new, and there are more boards than floors.
  | neighbors_conflict  // It's new, and what the others remember leaves it no floor.
  | disputed(Span)      // It remembers a floor that can't be confirmed, and is within this span.

// Returns the floors that leave room for the boards counted below and above the one at `at`.
pub fn Roll.counted_span(self, at: Size) -> Span {
  Span { low: at, high: @floor_count - (@memories.size - at) }
}

// Narrows the counted span, to leave room for the boards between this one and each known neighbor.
fn Roll.possible_span(self, known: [Size?], at: Size) -> Span {
  var span = @counted_span(at)
  for other, memory in known {
    some(floor) = memory else continue
    if other <= at { span.low = max(span.low, floor + (at - other)) }
    if other >= at { span.high = min(span.high, floor - (other - at)) }
  }

  span
}

// Returns the memories as they'd be if the boards that have one were put back in order.
pub fn Roll.in_order(self) -> List<Size?> {
  var descending = @memories.filter_map(memory => memory).sorted().reversed()
  @memories.map(memory => if memory is none { none } else { descending.pop() })
}

// Returns the memories that others may rely on. Swaps only move the remembered floors about, so a
// board that sorting would leave alone is at home. Of two that remember one floor, neither is
// known.
fn Roll.known_floors(self) -> List<Size?> {
  var known = @in_order(), holders = Map<Size, Int>()
  for memory in @memories {
    if memory is some(floor) { holders.increment(floor) }
  }

  for at, memory in @memories {
    is_known = memory is some(floor) and known[at] == memory and holders.get(floor) == 1
    if not is_known { known[at] = none }
  }

  known
}

fn Roll.decide_new(self, known: [Size?], at: Size) -> Verdict {
  if @memories.size > @floor_count { return :counts_conflict }
  span = @possible_span(known, at)
  if span.is_empty() { return :neighbors_conflict }
  if span.low < span.high { return :ambiguous(span) }

  // A board that's out of order may still be the one that belongs there.
  floor = Size(span.low)
  if @memories.has(floor) { :neighbors_conflict } else { :serves(floor) }
}

fn Roll.decide_remembering(self, known: [Size?], at: Size, floor: Size) -> Verdict {
  counted = @counted_span(at)
  possible = @possible_span(known, at)

  // Counts that contradict each other say nothing, so one extra board doesn't stop the whole shaft.
  fits_counts = if counted.is_empty() { floor < @floor_count } else { counted.has(floor) }
  span = if possible.is_empty() { counted } else { possible }
  if (known[at] is not none and fits_counts) or span.is_only(floor) {
    :serves(floor)
  } else {
    :disputed(span)
  }
}

// Decides for the board at position `at` of the roll.
pub fn Roll.decide(self, at: Size) -> Verdict {
  require at < @memories.size

  known = @known_floors()
  match @memories[at] {
    some(floor) => @decide_remembering(known, at, floor)
    none => @decide_new(known, at)
  }
}
