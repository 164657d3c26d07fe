// Sorts the floors by their state, for the table's rows with no board and for the site log.
part of diagnosis

// What the skips and the opening say of a floor, before any board is looked at.
type Reach =
  | in_reach
  | unreachable
  | skipped
  | skipped_and_unreachable  // It may hold a dead board, but the log leaves it out.

fn reach_of(floor: Int, skips: Skips, open: Opening?) -> Reach {
  is_unreachable = open is some(inside) and inside.unreachable.has(floor)
  match (skips.has(floor), is_unreachable) {
    (false, false) => :in_reach
    (false, true) => :unreachable
    (true, false) => :skipped
    (true, true) => :skipped_and_unreachable
  }
}

// Returns the floors that have this reach, from the bottom up.
fn floors_that_are(reach: Reach, census: Census) -> List<Int> {
  open = opening(census)
  List
    .filled_by(census.floor_count, floor => floor)
    .filter(floor => reach_of(floor, census.skips, open) == reach)
}

// Returns the floors that no board in the count can be on, apart from those that are skipped or out
// of reach.
pub fn bypassed_floors(census: Census) -> List<Int> {
  claim every floor in result {
    not census.skips.has(floor)
      and (if opening(census) is some(open) { not open.unreachable.has(floor) })
      and every at in 0..census.boards.size {
        whereabouts(census, at) is some(span) and not span.has(floor)
      }
  }

  // Every other floor is skipped or unreachable, or may have one of the boards on it.
  claim every floor in 0..census.floor_count {
    result.has(floor)
      or census.skips.has(floor)
      or (opening(census) is some(open) and open.unreachable.has(floor))
      or any at in 0..census.boards.size {
        if whereabouts(census, at) is some(span) { span.has(floor) }
      }
  }

  spans = List.filled_by(census.boards.size, at => whereabouts(census, at))
  floors_that_are(:in_reach, census)
    .filter(floor => spans.all(span => span is some(floors) and not floors.has(floor)))
}

// Returns the skipped floors, apart from those that are out of reach and may hold a dead board.
pub fn skipped_floors(census: Census) -> List<Size> {
  claim every floor: Size {
    result.has(floor)
      == (census.skips.has(floor)
        and if opening(census) is some(open) { not open.unreachable.has(floor) })
  }

  open = opening(census)
  census.skips.floors.filter(floor => reach_of(floor, census.skips, open) is :skipped)
}

// Whether a board in the count is in service on this floor.
spec fn is_in_service(census: Census, floor: Int) -> Bool {
  any board in census.boards {
    board.landing.status is :decided(:serves(own)) and own == floor
  }
}

// Whether the lowest comes first, and none is there twice.
pub spec fn are_rising(floors: [Int]) -> Bool {
  every upper in 0..floors.size {
    every lower in 0..upper { floors[lower] < floors[upper] }
  }
}

// Returns the floors that are in service, from the bottom up.
pub fn working_floors(census: Census) -> List<Int> {
  claim are_rising(result)
  claim every floor: Int {
    result.has(floor) == (0 <= floor < census.floor_count and is_in_service(census, floor))
  }

  served = served_floors(census)
  List.filled_by(census.floor_count, floor => floor).filter(floor => served.has(Size(floor)))
}

// Returns the floors that aren't in service, from the bottom up, apart from those that are skipped
// or out of reach. A board between two breaks may well be sound, so it's never called faulty.
pub fn faulty_floors(census: Census) -> List<Int> {
  claim are_rising(result)
  claim every floor: Int {
    result.has(floor)
      == (0 <= floor < census.floor_count
        and not is_in_service(census, floor)
        and not census.skips.has(floor)
        and if opening(census) is some(open) { not open.unreachable.has(floor) })
  }

  served = served_floors(census)
  floors_that_are(:in_reach, census).filter(floor => not served.has(Size(floor)))
}

// Returns the floors that are out of reach, from the bottom up, apart from those that are skipped.
pub fn unreachable_floors(census: Census) -> List<Int> {
  claim are_rising(result)
  claim every floor: Int {
    result.has(floor)
      == (opening(census) is some(open)
        and open.unreachable.has(floor)
        and not census.skips.has(floor))
  }

  floors_that_are(:unreachable, census)
}
