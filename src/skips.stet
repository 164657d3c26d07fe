// The floors that the controller has been told to skip. A floor is a position in the whole floor
// list, and its rank is its position once the skipped floors are taken out.

// The lowest comes first.
pub data Skips { floors: List<Size> = [] } where are_ascending(floors)

fn are_ascending(floors: [Size]) -> Bool {
  every at in 1..floors.size { floors[at - 1] < floors[at] }
}

// The floors may be in any order, and may be repeated.
pub fn Skips.of(floors: [Size]) -> Skips {
  var ascending = floors.sorted()
  ascending.dedup()
  Skips { floors: ascending }
}

pub fn Skips.is_empty(self) -> Bool { @floors.is_empty() }
pub fn Skips.has(self, floor: Int) -> Bool { @floors.any(skipped => skipped == floor) }

// Returns how many of the floors below this one aren't skipped.
pub fn Skips.rank(self, floor: Size) -> Size {
  Size(floor - @floors.partition_point(skipped => skipped < floor))
}

// Returns the floor that has this rank and isn't skipped.
pub fn Skips.floor_at(self, rank: Size) -> Size {
  var floor = rank
  for skipped in @floors {
    if skipped <= floor { floor += 1 }
  }

  floor
}
