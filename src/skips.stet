// The floors that the controller has been told to skip. A floor is a position in the whole floor
// list, and its rank is its position once the skipped floors are taken out.

// Marks a number that's a rank and not a floor.
pub type Rank = Size

// The lowest comes first.
pub data Skips { floors: List<Size> = [] } where are_ascending(floors)

fn are_ascending(floors: [Size]) -> Bool {
  every at in 1..floors.size { floors[at - 1] < floors[at] }
}

// The floors may be in any order, and may be repeated.
pub fn Skips.of(floors: [Size]) -> Skips {
  var ascending = floors.sorted()
  ascending.dedup()
  Skips { floors: ascending }
}

pub fn Skips.is_empty(self) -> Bool { @floors.is_empty() }
pub fn Skips.has(self, floor: Int) -> Bool { @floors.any(skipped => skipped == floor) }

// A floor's rank, which is how many floors below it aren't skipped. Claims always use this
// definition, and code uses `Skips.rank`, which is proved to agree with it.
pub spec fn rank_of(skips: Skips, floor: Int) -> Int {
  opaque

  claim 0 <= result <= max(floor, 0)

  if floor <= 0 { return 0 }
  rank_of(skips, floor - 1) + if skips.has(floor - 1) { 0 } else { 1 }
}

pub fn Skips.rank(self, floor: Size) -> Rank {
  claim never panics
  claim result == rank_of(self, floor)

  below = @floors.partition_point(skipped => skipped < floor)
  proof rank_past_skips(self, floor, below)
  Size(floor - below)
}

// Returns the floor that has this rank and isn't skipped.
pub fn Skips.floor_at(self, rank: Rank) -> Int {
  claim never panics
  claim result >= 0 and not @has(result) and rank_of(self, result) == rank

  var below = 0
  while below < @floors.size and @floors[below] <= rank + below { below += 1 }

  proof rank_past_skips(self, rank + below, below)
  rank + below
}

// A floor with just the first few skips below it has moved down by that many.
proof fn rank_past_skips(skips: Skips, floor: Int, below: Int) {
  require 0 <= floor, 0 <= below <= skips.floors.size
  require below == 0 or skips.floors[below - 1] < floor
  require below == skips.floors.size or skips.floors[below] >= floor
  claim rank_of(skips, floor) == floor - below

  if floor > 0 {
    if below > 0 and skips.floors[below - 1] == floor - 1 {
      rank_past_skips(skips, floor - 1, below - 1)
    } else {
      rank_past_skips(skips, floor - 1, below)
    }
  }
}

// The floors that aren't skipped are in the same order as their ranks.
pub proof fn ranks_rise(skips: Skips) {
  claim every low: Int, high: Int {
    if 0 <= low < high and not skips.has(low) { rank_of(skips, low) < rank_of(skips, high) }
  }

  claim every low: Int, high: Int {
    if 0 <= low <= high { rank_of(skips, low) <= rank_of(skips, high) }
  }
}
