// Chooses the known neighbors: the boards whose memories the others may rely on.
part of placement

// How many of these boards have a memory.
spec fn remembering(memories: [Size?]) -> Int { memories.count(memory => memory is not none) }

// How many of them remember a floor below this one.
spec fn remembering_below(memories: [Size?], floor: Int) -> Int {
  memories.count(memory => memory is some(other) and other < floor)
}

// Whether putting the remembered floors in order would give this one to the board at `at`.
spec fn sorts_to(memories: [Size?], at: Int, floor: Int) -> Bool {
  0 <= at < memories.size
    and remembering_below(memories, floor) <= remembering(memories[..at])
    and remembering(memories[..at]) < remembering_below(memories, floor + 1)
}

proof fn blanks_are_not_counted(memories: [Size?], floor: Int) {
  claim memories.filter_map(memory => memory).size == remembering(memories)
  claim memories.filter_map(memory => memory).count(other => other < floor)
    == remembering_below(memories, floor)
}

proof fn sorted_position(floors: [Size], at: Int) {
  require 0 <= at < floors.size, floors.is_sorted()
  claim floors.count(other => other < floors[at])
    <= at
    < floors.count(other => other < floors[at] + 1)
}

// Returns the memories as they'd be if the boards that have one were put back in order.
pub fn Roll.in_order(self) -> List<Size?> {
  claim never panics
  claim result.size == @memories.size
  claim every at, memory in result {
    (memory is none) == (@memories[at] is none)
      and if memory is some(floor) { sorts_to(@memories, at, floor) }
  }

  ascending = @memories.filter_map(memory => memory).sorted()
  var ordered = copy @memories, used = 0
  for at, memory in @memories {
    invariant used == remembering(@memories[..at]) and ordered.size == @memories.size
    invariant every other in 0..ordered.size {
      (ordered[other] is none) == (@memories[other] is none)
    }

    invariant every done in 0..at {
      if ordered[done] is some(floor) { sorts_to(@memories, done, floor) }
    }

    if memory is none { continue }
    prove used < ascending.size by {
      blanks_are_not_counted(@memories, 0)
      prove @memories == @memories[..at + 1] + @memories[at + 1..]
      prove remembering(@memories[..at + 1]) == used + 1
    }

    floor = ascending[used]
    prove sorts_to(@memories, at, floor) by {
      sorted_position(ascending, used)
      blanks_are_not_counted(@memories, floor)
      blanks_are_not_counted(@memories, floor + 1)
    }

    ordered[at] = floor
    used += 1
  }

  ordered
}

// Returns the floors that more than one board remembers.
fn Roll.repeated_floors(self) -> Set<Size> {
  claim every upper in 0..@memories.size {
    every lower in 0..upper {
      if @memories[upper] is some(floor) and @memories[lower] == floor { result.has(floor) }
    }
  }

  claim every floor in result { @memories.count(memory => memory == floor) > 1 }

  var seen = Set<Size>(), repeated = Set<Size>()
  for at, memory in @memories {
    invariant every lower in 0..at {
      if @memories[lower] is some(floor) { seen.has(floor) }
    }

    invariant every upper in 0..at {
      every lower in 0..upper {
        if @memories[upper] is some(floor) and @memories[lower] == floor { repeated.has(floor) }
      }
    }

    invariant every floor in seen { @memories[..at].count(other => other == floor) > 0 }
    invariant every floor in repeated { @memories[..at].count(other => other == floor) > 1 }

    some(floor) = memory else continue
    if seen.has(floor) { repeated.add(floor) } else { seen.add(floor) }
  }

  repeated
}

// Whether none of the boards from `low` up to `high`, but not including it, has a memory.
spec fn are_new(memories: [Size?], low: Int, high: Int) -> Bool {
  every at, memory in memories {
    if low <= at < high { memory is none }
  }
}

// Whether the board at `at` remembers a floor that sorting would leave alone, and that has a rank
// of its own to measure from.
spec fn is_unmoved(roll: Roll, at: Int, floor: Int) -> Bool {
  sorts_to(roll.memories, at, floor) and not roll.skips.has(floor)
}

// Whether none of the boards from `low` up to `high` does.
spec fn none_in_order(roll: Roll, low: Int, high: Int) -> Bool {
  every at, memory in roll.memories {
    if low <= at < high and memory is some(floor) { not is_unmoved(roll, at, floor) }
  }
}

// Whether this rank is too high for the board at `at` unless a landing is missing between it and
// the next board down that's in order, or the bottom of the shaft. The memory of a board that's out
// of order says nothing about its place.
spec fn needs_bypass_below(roll: Roll, at: Int, rank: Int) -> Bool {
  (rank > at or not none_in_order(roll, 0, at)) and every other, memory in roll.memories {
    if other < at and memory is some(behind) and is_unmoved(roll, other, behind) {
      if none_in_order(roll, other + 1, at) { rank - rank_of(roll.skips, behind) > at - other }
    }
  }
}

spec fn needs_bypass_above(roll: Roll, at: Int, rank: Int) -> Bool {
  (roll.rank_count() - rank > roll.memories.size - at
      or not none_in_order(roll, at + 1, roll.memories.size))
    and every other, memory in roll.memories {
      if other > at and memory is some(behind) and is_unmoved(roll, other, behind) {
        if none_in_order(roll, at + 1, other) { rank_of(roll.skips, behind) - rank > other - at }
      }
    }
}

// Whether the board at `at` may have changed places with an unreachable one. Such a board is the
// last with a memory before the opening, and it remembers a floor farther on than the boards behind
// it account for. A bypass just behind it looks the same.
spec fn is_suspect(roll: Roll, at: Int, floor: Size) -> Bool {
  gap = roll.gap else return false
  rank = rank_of(roll.skips, floor)
  roll.memories.size < roll.rank_count()
    and if at < gap {
      are_new(roll.memories, at + 1, gap) and needs_bypass_below(roll, at, rank)
    } else {
      are_new(roll.memories, gap, at) and needs_bypass_above(roll, at, rank)
    }
}

// Returns the memories that sorting would leave alone, apart from those of skipped floors.
fn Roll.unmoved_floors(self) -> List<Size?> {
  claim are_unmoved(result, self)

  in_order = @in_order()
  List.filled_by(@memories.size, at => {
    floor = try @memories[at]
    if in_order[at] == floor and not @skips.has(floor) { floor } else { none }
  })
}

spec fn are_unmoved(unmoved: [Size?], roll: Roll) -> Bool {
  unmoved.size == roll.memories.size and every at, memory in roll.memories {
    if memory is some(floor) and is_unmoved(roll, at, floor) {
      unmoved[at] == memory
    } else {
      unmoved[at] is none
    }
  }
}

fn Roll.is_suspect_at_gap(self, unmoved: [Size?], at: Size, floor: Size) -> Bool {
  require at < @memories.size
  proved require are_unmoved(unmoved, self)
  claim result == is_suspect(self, at, floor)

  gap = @gap else return false
  if @memories.size >= @rank_count() { return false }

  rank = @skips.rank(floor)
  if at < gap {
    if @memories[at + 1..min(gap, @memories.size)].any(memory => memory is not none) {
      return false
    }

    for other in reverse 0..at {
      if unmoved[other] is some(behind) { return rank - @skips.rank(behind) > at - other }
    }

    rank > at
  } else {
    if @memories[gap..at].any(memory => memory is not none) { return false }
    for other in at + 1..@memories.size {
      if unmoved[other] is some(behind) { return @skips.rank(behind) - rank > other - at }
    }

    @rank_count() - rank > @memories.size - at
  }
}

// Returns whether there's a board for each floor, and this one and another are in each other's
// places.
fn Roll.has_changed_places(self, at: Size) -> Bool {
  floor = @memories[at] else return false
  rank = @skips.rank(floor)
  @memories.size == @rank_count()
    and rank != at
    and @memories.get(rank) is some(some(other))
    and not @skips.has(other)
    and @skips.rank(other) == at
}

// Whether the board at `at` is a known neighbor, if it remembers this floor. Swaps only move the
// remembered floors about, so a board that sorting would leave alone is at home, unless a
// second-hand or new one has shifted the order. Of two that remember one floor, neither is known.
pub spec fn is_known(roll: Roll, at: Int, floor: Size) -> Bool {
  sorts_to(roll.memories, at, floor)
    and not roll.skips.has(floor)
    and roll.memories.count(memory => memory is some(other) and other == floor) == 1
    and not is_suspect(roll, at, floor)
    and not is_exchanged(roll, at, floor)
}

// Whether the count is full, and the board on this floor remembers the one at `at`.
spec fn is_exchanged(roll: Roll, at: Int, floor: Size) -> Bool {
  rank = rank_of(roll.skips, floor)
  roll.memories.size == roll.rank_count()
    and rank != at
    and 0 <= rank < roll.memories.size
    and roll.memories[rank] is some(other)
    and not roll.skips.has(other)
    and rank_of(roll.skips, other) == at
}

proof fn sorts_to_one_floor(memories: [Size?], at: Int, first: Int, second: Int) {
  claim if sorts_to(memories, at, first) and sorts_to(memories, at, second) { first == second }
}

// Returns the memories that others may rely on.
fn Roll.known_floors(self) -> List<Size?> {
  claim result.size == @memories.size
  claim every at, floor in result { floor is none or floor == @memories[at] }
  claim every at, floor in result {
    floor is none or every other, memory in @memories { other == at or memory != floor }
  }

  claim every at, memory in @memories {
    if memory is some(floor) { (result[at] is not none) == is_known(self, at, floor) }
  }

  unmoved = @unmoved_floors()
  repeated = @repeated_floors()
  var known = copy @memories
  for at, memory in @memories {
    invariant every later in at..known.size { known[later] == @memories[later] }
    invariant every done in 0..at {
      if @memories[done] is some(floor) { (known[done] is not none) == is_known(self, done, floor) }
    }

    some(floor) = memory else continue
    prove repeated.has(floor)
      == (@memories.count(each_one => each_one is some(other) and other == floor) != 1)
    is_in_doubt = unmoved[at] is none
      or repeated.has(floor)
      or @is_suspect_at_gap(unmoved, at, floor)
      or @has_changed_places(at)
    if is_in_doubt { known[at] = none }
  }

  known
}

fn Roll.known_ranks(self) -> List<Rank?> {
  claim result.size == @memories.size
  claim every at, memory in @memories {
    if memory is some(floor) and is_known(self, at, floor) {
      result[at] is some(rank) and rank == rank_of(@skips, floor)
    } else {
      result[at] is none
    }
  }

  @known_floors().map(memory => memory.map(floor => @skips.rank(floor)))
}

pub proof fn a_known_board_is_alone_and_in_order(roll: Roll, at: Size, floor: Size) {
  require at < roll.memories.size, roll.memories[at] == floor
  claim if is_known(roll, at, floor) {
    roll.in_order()[at] == floor
      and every other, memory in roll.memories { other == at or memory != floor }
  }
}
