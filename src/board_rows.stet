// The floors that each board may be on, as its row in the table gives them.
part of diagnosis

// Returns the floors that a board may be on, or none if the count says nothing about that. It can't
// be on a skipped one among them.
pub fn whereabouts(census: Census, at: Size) -> Span? {
  own = own_span(census, at)
  if census.boards[at].landing.status is :decided(:serves(_)) { return own }

  // A board that can't rely on its known neighbors goes by the counts alone, which may allow it
  // floors that others serve.
  room = census.roll().span_among(served_floors(census), at)
  span = Span { low: max(own.low, room.low), high: min(own.high, room.high) }
  if span.is_empty() { none } else { span }
}

// Returns the floors that a board's own verdict leaves it.
fn own_span(census: Census, at: Size) -> Span {
  match census.boards[at].landing.status {
    :decided(:serves(floor)) => Span { low: floor, high: floor }
    :decided(:ambiguous(floors) | :disputed(floors)) => floors
    :decided(:counts_conflict | :neighbors_conflict) | :counting | :cut_off =>
      census.roll().counted_span(at)
  }
}

// Returns the floor that each board serves.
fn served_floors(census: Census) -> List<Size?> {
  claim result.size == census.boards.size
  claim every at, board in census.boards {
    if board.landing.status is :decided(:serves(floor)) {
      result[at] == floor
    } else {
      result[at] is none
    }
  }

  census.boards.map(board => {
    if board.landing.status is :decided(:serves(floor)) { floor } else { none }
  })
}
