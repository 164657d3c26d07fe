// Chooses the known neighbors: the boards whose memories the others may rely on.
part of placement

// How many of these boards have a memory.
spec fn remembering(memories: [Size?]) -> Int { memories.count(memory => memory is not none) }

// How many of them remember a floor below this one.
spec fn remembering_below(memories: [Size?], floor: Int) -> Int {
  memories.count(memory => memory is some(other) and other < floor)
}

// Whether putting the remembered floors in order would give this one to the board at `at`.
spec fn sorts_to(memories: [Size?], at: Int, floor: Int) -> Bool {
  0 <= at < memories.size
    and remembering_below(memories, floor) <= remembering(memories[..at])
    and remembering(memories[..at]) < remembering_below(memories, floor + 1)
}

proof fn blanks_are_not_counted(memories: [Size?], floor: Int) {
  claim memories.filter_map(memory => memory).size == remembering(memories)
  claim memories.filter_map(memory => memory).count(other => other < floor)
    == remembering_below(memories, floor)
}

proof fn sorted_position(floors: [Size], at: Int) {
  require 0 <= at < floors.size, floors.is_sorted()
  claim floors.count(other => other < floors[at])
    <= at
    < floors.count(other => other < floors[at] + 1)
}

// Returns the memories as they'd be if the boards that have one were put back in order.
pub fn Roll.in_order(self) -> List<Size?> {
  claim never panics
  claim result.size == @memories.size
  claim every at, memory in result {
    (memory is none) == (@memories[at] is none)
      and if memory is some(floor) { sorts_to(@memories, at, floor) }
  }

  ascending = @memories.filter_map(memory => memory).sorted()
  var ordered = copy @memories, used = 0
  for at, memory in @memories {
    invariant used == remembering(@memories[..at]) and ordered.size == @memories.size
    invariant every other in 0..ordered.size {
      (ordered[other] is none) == (@memories[other] is none)
    }

    invariant every done in 0..at {
      if ordered[done] is some(floor) { sorts_to(@memories, done, floor) }
    }

    if memory is none { continue }
    prove used < ascending.size by {
      blanks_are_not_counted(@memories, 0)
      prove @memories == @memories[..at + 1] + @memories[at + 1..]
      prove remembering(@memories[..at + 1]) == used + 1
    }

    floor = ascending[used]
    prove sorts_to(@memories, at, floor) by {
      sorted_position(ascending, used)
      blanks_are_not_counted(@memories, floor)
      blanks_are_not_counted(@memories, floor + 1)
    }

    ordered[at] = floor
    used += 1
  }

  ordered
}

// Returns the floors that more than one board remembers.
fn Roll.repeated_floors(self) -> Set<Size> {
  claim every upper in 0..@memories.size {
    every lower in 0..upper {
      if @memories[upper] is some(floor) and @memories[lower] == floor { result.has(floor) }
    }
  }

  claim every floor in result { @memories.count(memory => memory == floor) > 1 }

  var seen = Set<Size>(), repeated = Set<Size>()
  for at, memory in @memories {
    invariant every lower in 0..at {
      if @memories[lower] is some(floor) { seen.has(floor) }
    }

    invariant every upper in 0..at {
      every lower in 0..upper {
        if @memories[upper] is some(floor) and @memories[lower] == floor { repeated.has(floor) }
      }
    }

    invariant every floor in seen { @memories[..at].count(other => other == floor) > 0 }
    invariant every floor in repeated { @memories[..at].count(other => other == floor) > 1 }

    some(floor) = memory else continue
    if seen.has(floor) { repeated.add(floor) } else { seen.add(floor) }
  }

  repeated
}

// Whether none of the boards from `low` up to `high`, but not including it, has a memory.
spec fn are_new(memories: [Size?], low: Int, high: Int) -> Bool {
  every at, memory in memories {
    if low <= at < high { memory is none }
  }
}

// Whether none of them has a memory that sorting would leave alone.
spec fn none_in_order(memories: [Size?], low: Int, high: Int) -> Bool {
  every at, memory in memories {
    if low <= at < high and memory is some(floor) { not sorts_to(memories, at, floor) }
  }
}

// Whether this floor is too high for the board at `at` unless a landing is missing between it and
// the next board down that's in order, or the bottom of the shaft. The memory of a board that's out
// of order says nothing about its place.
spec fn needs_bypass_below(roll: Roll, at: Int, floor: Int) -> Bool {
  (floor > at or not none_in_order(roll.memories, 0, at)) and every other, memory in roll.memories {
    if other < at and memory is some(behind) and sorts_to(roll.memories, other, behind) {
      if none_in_order(roll.memories, other + 1, at) { floor - behind > at - other }
    }
  }
}

spec fn needs_bypass_above(roll: Roll, at: Int, floor: Int) -> Bool {
  (roll.floor_count - floor > roll.memories.size - at
      or not none_in_order(roll.memories, at + 1, roll.memories.size))
    and every other, memory in roll.memories {
      if other > at and memory is some(behind) and sorts_to(roll.memories, other, behind) {
        if none_in_order(roll.memories, at + 1, other) { behind - floor > other - at }
      }
    }
}

// Whether the board at `at` may have changed places with an unreachable one. Such a board is the
// last with a memory before the opening, and it remembers a floor farther on than the boards behind
// it account for. A bypass just behind it looks the same.
spec fn is_suspect(roll: Roll, at: Int, floor: Int) -> Bool {
  gap = roll.gap else return false
  roll.memories.size < roll.floor_count
    and if at < gap {
      are_new(roll.memories, at + 1, gap) and needs_bypass_below(roll, at, floor)
    } else {
      are_new(roll.memories, gap, at) and needs_bypass_above(roll, at, floor)
    }
}

// Returns the memories that sorting would leave alone.
fn Roll.unmoved_floors(self) -> List<Size?> {
  claim are_unmoved(result, @memories)

  in_order = @in_order()
  List.filled_by(@memories.size, at => if in_order[at] == @memories[at] {
    @memories[at]
  } else {
    none
  })
}

spec fn are_unmoved(unmoved: [Size?], memories: [Size?]) -> Bool {
  unmoved.size == memories.size and every at, memory in memories {
    if memory is some(floor) and sorts_to(memories, at, floor) {
      unmoved[at] == memory
    } else {
      unmoved[at] is none
    }
  }
}

fn Roll.is_suspect_at_gap(self, unmoved: [Size?], at: Size, floor: Size) -> Bool {
  require at < @memories.size
  proved require are_unmoved(unmoved, @memories)
  claim result == is_suspect(self, at, floor)

  gap = @gap else return false
  if @memories.size >= @floor_count { return false }

  if at < gap {
    if @memories[at + 1..min(gap, @memories.size)].any(memory => memory is not none) {
      return false
    }

    for other in reverse 0..at {
      if unmoved[other] is some(behind) { return floor - behind > at - other }
    }

    floor > at
  } else {
    if @memories[gap..at].any(memory => memory is not none) { return false }
    for other in at + 1..@memories.size {
      if unmoved[other] is some(behind) { return behind - floor > other - at }
    }

    @floor_count - floor > @memories.size - at
  }
}

// Returns whether there's a board for each floor, and this one and another are in each other's
// places.
fn Roll.has_changed_places(self, at: Size) -> Bool {
  floor = @memories[at] else return false
  @memories.size == @floor_count
    and floor != at
    and @memories.get(floor) is some(other)
    and other == at
}

// Whether the board at `at` is a known neighbor, if it remembers this floor. Swaps only move the
// remembered floors about, so a board that sorting would leave alone is at home, unless a
// second-hand or new one has shifted the order. Of two that remember one floor, neither is known.
pub spec fn is_known(roll: Roll, at: Int, floor: Int) -> Bool {
  sorts_to(roll.memories, at, floor)
    and roll.memories.count(memory => memory is some(other) and other == floor) == 1
    and not is_suspect(roll, at, floor)
    and not is_exchanged(roll, at, floor)
}

// Whether every landing answered, and the board on this floor remembers the one at `at`.
spec fn is_exchanged(roll: Roll, at: Int, floor: Int) -> Bool {
  roll.memories.size == roll.floor_count
    and floor != at
    and 0 <= floor < roll.memories.size
    and roll.memories[floor] is some(other)
    and other == at
}

proof fn sorts_to_one_floor(memories: [Size?], at: Int, first: Int, second: Int) {
  claim if sorts_to(memories, at, first) and sorts_to(memories, at, second) { first == second }
}

// Returns the memories that others may rely on.
fn Roll.known_floors(self) -> List<Size?> {
  claim result.size == @memories.size
  claim every at, floor in result { floor is none or floor == @memories[at] }
  claim every at, floor in result {
    floor is none or every other, memory in @memories { other == at or memory != floor }
  }

  claim every at, memory in @memories {
    if memory is some(floor) { (result[at] is not none) == is_known(self, at, floor) }
  }

  unmoved = @unmoved_floors()
  repeated = @repeated_floors()
  var known = copy @memories
  for at, memory in @memories {
    invariant every later in at..known.size { known[later] == @memories[later] }
    invariant every done in 0..at {
      if @memories[done] is some(floor) { (known[done] is not none) == is_known(self, done, floor) }
    }

    some(floor) = memory else continue
    prove repeated.has(floor)
      == (@memories.count(each_one => each_one is some(other) and other == floor) != 1)
    is_in_doubt = unmoved[at] is none
      or repeated.has(floor)
      or @is_suspect_at_gap(unmoved, at, floor)
      or @has_changed_places(at)
    if is_in_doubt { known[at] = none }
  }

  known
}

pub proof fn a_known_board_is_alone_and_in_order(roll: Roll, at: Size, floor: Size) {
  require at < roll.memories.size, roll.memories[at] == floor
  claim if is_known(roll, at, floor) {
    roll.in_order()[at] == floor
      and every other, memory in roll.memories { other == at or memory != floor }
  }
}
