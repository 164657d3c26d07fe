// Chooses the known neighbors: the boards whose memories the others may rely on.
part of placement

// How many of these boards have a memory.
spec fn remembering(memories: [Size?]) -> Int { memories.count(memory => memory is not none) }

// How many of them remember a floor below this one.
spec fn remembering_below(memories: [Size?], floor: Int) -> Int {
  memories.count(memory => memory is some(other) and other < floor)
}

// Whether putting the remembered floors in order would give this one to the board at `at`.
spec fn sorts_to(memories: [Size?], at: Int, floor: Int) -> Bool {
  0 <= at < memories.size
    and remembering_below(memories, floor) <= remembering(memories[..at])
    and remembering(memories[..at]) < remembering_below(memories, floor + 1)
}

proof fn blanks_are_not_counted(memories: [Size?], floor: Int) {
  claim memories.filter_map(memory => memory).size == remembering(memories)
  claim memories.filter_map(memory => memory).count(other => other < floor)
    == remembering_below(memories, floor)
}

proof fn sorted_position(floors: [Size], at: Int) {
  require 0 <= at < floors.size, floors.is_sorted()
  claim floors.count(other => other < floors[at])
    <= at
    < floors.count(other => other < floors[at] + 1)

  prove floors == floors[..at] + floors[at..]
  prove floors[at..].count(other => other < floors[at]) == 0
  prove floors == floors[..at + 1] + floors[at + 1..]
  prove floors[..at + 1].count(other => other < floors[at] + 1) == at + 1
}

// Returns the memories as they'd be if the boards that have one were put back in order.
pub fn Roll.in_order(self) -> List<Size?> {
  claim never panics
  claim result.size == @memories.size
  claim every at, memory in result {
    (memory is none) == (@memories[at] is none)
      and if memory is some(floor) { sorts_to(@memories, at, floor) }
  }

  ascending = @memories.filter_map(memory => memory).sorted()
  var ordered = copy @memories, used = 0
  for at, memory in @memories {
    invariant used == remembering(@memories[..at]) and ordered.size == @memories.size
    invariant every other in 0..ordered.size {
      (ordered[other] is none) == (@memories[other] is none)
    }

    invariant every done in 0..at {
      if ordered[done] is some(floor) { sorts_to(@memories, done, floor) }
    }

    if memory is none { continue }
    prove used < ascending.size by {
      blanks_are_not_counted(@memories, 0)
      prove @memories == @memories[..at + 1] + @memories[at + 1..]
      prove remembering(@memories[..at + 1]) == used + 1
    }

    floor = ascending[used]
    prove sorts_to(@memories, at, floor) by {
      sorted_position(ascending, used)
      blanks_are_not_counted(@memories, floor)
      blanks_are_not_counted(@memories, floor + 1)
    }

    ordered[at] = floor
    used += 1
  }

  ordered
}

// Returns the floors that more than one board remembers.
fn Roll.repeated_floors(self) -> Set<Size> {
  claim every upper in 0..@memories.size {
    every lower in 0..upper {
      if @memories[upper] is some(floor) and @memories[lower] == floor { result.has(floor) }
    }
  }

  claim every floor in result { @memories.count(memory => memory == floor) > 1 }

  var seen = Set<Size>(), repeated = Set<Size>()
  for at, memory in @memories {
    invariant every lower in 0..at {
      if @memories[lower] is some(floor) { seen.has(floor) }
    }

    invariant every upper in 0..at {
      every lower in 0..upper {
        if @memories[upper] is some(floor) and @memories[lower] == floor { repeated.has(floor) }
      }
    }

    invariant every floor in seen { @memories[..at].count(other => other == floor) > 0 }
    invariant every floor in repeated { @memories[..at].count(other => other == floor) > 1 }

    some(floor) = memory else continue
    if seen.has(floor) { repeated.add(floor) } else { seen.add(floor) }
  }

  repeated
}

// Returns the positions of the boards that may have changed places with an unreachable one. Such a
// board is the last with a memory before the opening, and it remembers a floor farther on than the
// boards behind it account for. A bypass just behind it looks the same.
fn Roll.suspects_at_gap(self) -> List<Int> {
  var suspects = List<Int>()
  gap = @gap else return suspects
  if @memories.size >= @floor_count { return suspects }

  // For each board with a memory, how many landings would have to be missing below it.
  var lower = List<(Int, Int)>(), upper = List<(Int, Int)>()
  for at, memory in @memories {
    some(floor) = memory else continue
    if at < gap { lower.push((at, floor - at)) } else { upper.push((at, floor - at)) }
  }

  if lower.pop() is some((at, missing)) and missing > (lower.last()?.1 else 0) { suspects.push(at) }
  all_missing = @floor_count - @memories.size
  if upper.first() is some((at, missing)) and missing < (upper.get(1)?.1 else all_missing) {
    suspects.push(at)
  }

  suspects
}

// Returns whether there's a board for each floor, and this one and another are in each other's
// places.
fn Roll.has_changed_places(self, at: Size) -> Bool {
  floor = @memories[at] else return false
  @memories.size == @floor_count
    and floor != at
    and @memories.get(floor) is some(other)
    and other == at
}

// Returns the memories that others may rely on. Swaps only move the remembered floors about, so a
// board that sorting would leave alone is at home, unless a second-hand or new one has shifted the
// order. Of two that remember one floor, neither is known.
fn Roll.known_floors(self) -> List<Size?> {
  claim result.size == @memories.size
  claim every at, floor in result { floor is none or floor == @memories[at] }
  claim every at, floor in result {
    floor is none or every other, memory in @memories { other == at or memory != floor }
  }

  var known = @in_order()
  repeated = @repeated_floors()
  suspects = @suspects_at_gap()
  for at, memory in @memories {
    is_known = memory is some(floor) and known[at] == memory and not repeated.has(floor)
    if not is_known or suspects.has(at) or @has_changed_places(at) { known[at] = none }
  }

  known
}
