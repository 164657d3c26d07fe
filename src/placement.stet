// The rule by which a board works out its floor. Floors are positions in the building's floor list,
// from 0 at the bottom.

// The boards that answered one count, from the bottom up, with the floor that each remembers. A
// landing that's bypassed or out of reach isn't in it, so there may be fewer boards than floors.
pub data Roll { floor_count: Size, memories: List<Size?> }

// The floors from low to high. There are none if low is above high.
pub data Span { low: Int, high: Int }

pub fn Span.has(self, floor: Int) -> Bool { @low <= floor <= @high }
pub fn Span.is_empty(self) -> Bool { @low > @high }
pub fn Span.is_only(self, floor: Int) -> Bool { @low == floor and @high == floor }

pub type Verdict =
  | serves(Size)
  | ambiguous(Span)     // It's new, and could be on any of these floors.
  | counts_conflict     // It's new, and there are more boards than floors.
  | neighbors_conflict  // It's new, and what the others remember leaves it no floor.

// Returns the floors that leave room for the boards counted below and above the one at `at`.
fn Roll.counted_span(self, at: Size) -> Span {
  Span { low: at, high: @floor_count - (@memories.size - at) }
}

// Narrows the counted span, to leave room for the boards between this one and each known neighbor.
fn Roll.possible_span(self, known: [Size?], at: Size) -> Span {
  var span = @counted_span(at)
  for other, memory in known {
    some(floor) = memory else continue
    if other <= at { span.low = max(span.low, floor + (at - other)) }
    if other >= at { span.high = min(span.high, floor - (other - at)) }
  }

  span
}

// Decides for the board at position `at` of the roll.
pub fn Roll.decide(self, at: Size) -> Verdict {
  require at < @memories.size

  if @memories[at] is some(floor) { return :serves(floor) }
  if @memories.size > @floor_count { return :counts_conflict }
  span = @possible_span(@memories, at)
  if span.is_empty() { return :neighbors_conflict }
  if span.low < span.high { return :ambiguous(span) }
  :serves(span.low)
}
