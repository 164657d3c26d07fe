// Decides for every board. `boards` has a digit for each remembered floor, or ? for a new board.
fn verdicts(floor_count: Size, boards: Str, skipped: [Size] = []) -> List<Verdict> {
  memories = boards.bytes.map(byte => if byte == '?' { none } else { Size.of(byte - '0') })
  roll = Roll { floor_count, memories, skips: Skips.of(skipped) }
  List.filled_by(boards.size, at => roll.decide(at))
}

fn between(low: Int, high: Int) -> Span { Span { low, high } }

test "a full count gives every new board its floor" {
  expect verdicts(1, "?") == [:serves(0)]
  expect verdicts(3, "???") == [:serves(0), :serves(1), :serves(2)]
}

test "a short count alone leaves every new board in doubt" {
  expect verdicts(3, "??") == [:ambiguous(between(0, 1)), :ambiguous(between(1, 2))]
}

test "known neighbors settle a short count, unless the missing landing is between them" {
  expect verdicts(5, "0?24")[1] == :serves(1)
  expect verdicts(5, "02?4")[2] == :serves(3)
  expect verdicts(5, "?134")[0] == :serves(0)
  expect verdicts(5, "013?")[3] == :serves(4)
  expect verdicts(6, "0??35")[2] == :serves(2)
  expect verdicts(5, "0?34")[1] == :ambiguous(between(1, 2))
}

test "too many boards leave a new one unassigned, even between known neighbors" {
  expect verdicts(4, "0?2?3")
    == [:serves(0), :counts_conflict, :serves(2), :counts_conflict, :serves(3)]
}

test "neighbors that leave no room are a conflict" {
  expect verdicts(5, "0?14")[1] == :neighbors_conflict
  expect verdicts(4, "02?3")[2] == :neighbors_conflict
}

test "swapped boards serve nothing, and a new board between them still finds its floor" {
  expect verdicts(5, "03?14")
    == [:serves(0), :disputed(between(1, 1)), :serves(2), :disputed(between(3, 3)), :serves(4)]
}

test "a swapped board isn't a known neighbor" {
  // Trusting the 3 or the 2 would put the new board on 4, though it may be on 3.
  expect verdicts(6, "032?5")[3] == :ambiguous(between(3, 4))
}

test "a second-hand board doesn't unseat the one that belongs on its floor" {
  expect verdicts(6, "03234")
    == [:serves(0), :disputed(between(1, 1)), :serves(2), :serves(3), :serves(4)]
}

test "neither of two boards serves a floor that either could be on" {
  expect verdicts(4, "11") == [:disputed(between(0, 2)), :disputed(between(1, 3))]
}

test "a new board doesn't take a floor that another remembers" {
  expect verdicts(4, "0?21")[1] == :neighbors_conflict
}

test "a floor that isn't in the list is never served" {
  expect verdicts(2, "07")[1] == :disputed(between(1, 1))
  expect verdicts(1, "07")[1] is :disputed(_)
}

// Returns every way to put this many boards on different floors, in order.
fn layouts(floor_count: Size, board_count: Size) -> List<List<Size>> {
  if board_count == 0 { return [[]] }
  if floor_count == 0 { return [] }
  top = floor_count - 1
  layouts(top, board_count) + layouts(top, board_count - 1).map(below => below + [top])
}

// Returns the landings whose bit is set.
fn landings_in(bits: Int) -> List<Size> {
  List.filled_by(6, floor => Size(floor)).filter(floor => ((bits >> floor) & 1) == 1)
}

test "in every shaft of six floors, a new board gets just the floors that some layout gives it" {
  for fitted in 1..64 {
    actual = landings_in(fitted)
    for blank in 0..(1 << actual.size) {
      memories: List<Size?> =
        List.filled_by(actual.size, at => if ((blank >> at) & 1) == 1 { none } else { actual[at] })
      possible = layouts(6, actual.size).filter(layout => {
        every at, memory in memories { memory is none or memory == layout[at] }
      })

      for at in 0..actual.size {
        floors = Set.of(possible.map(layout => layout[at])).keys().sorted()
        expected: Verdict = match floors {
          [floor] => :serves(floor)
          else => :ambiguous(between(floors[0], floors[floors.size - 1]))
        }

        expect Roll { floor_count: 6, memories }.decide(at) == expected
      }
    }
  }
}

type Position = Int where 0 <= it < 6

test "however the remembering boards are shuffled, none serves a wrong floor" (
  bypassed: List<Position>,
  blank: List<Position>,
  swaps: List<(Position, Position)>,
) {
  actual = landings_in(63).filter(floor => not bypassed.first_items(2).has(floor))
  var memories: List<Size?> =
    actual.map(floor => if blank.first_items(2).has(floor) { none } else { floor })
  for (first, second) in swaps {
    a = first % actual.size
    b = second % actual.size
    if memories[a] is not none and memories[b] is not none { memories.swap(a, b) }
  }

  for at, floor in actual {
    verdict = Roll { floor_count: 6, memories }.decide(at)
    if verdict is :serves(served) { expect served == floor }
    if verdict is :disputed(span) { expect span.has(floor) }
    if memories[at] is some(remembered) { expect (verdict is :serves(_)) == (remembered == floor) }
  }
}

test "a board beside an opening isn't trusted if it may belong beyond it" {
  // The 3 may be on floor 1, with the board that remembers 1 out of reach on floor 3.
  roll = Roll { floor_count: 6, memories: [0, 3, none, 5], gap: 3 }
  expect roll.decide(1) == :disputed(between(1, 3))
  expect roll.decide(2) == :ambiguous(between(2, 4))
  expect Roll { ..roll, gap: none }.decide(2) == :serves(4)
  expect Roll { floor_count: 5, memories: [0, 1, 4], gap: 1 }.decide(1) == :disputed(between(1, 3))
}

test "with no bypass, swaps among the boards in reach cost no board at home its trust" (
  blank: List<Position>,
  swaps: List<(Position, Position)>,
) {
  gap = each(0..6)
  hidden = each(1..=6 - gap)
  actual = landings_in(63).filter(floor => floor < gap or floor >= gap + hidden)
  var memories: List<Size?> =
    actual.map(floor => if blank.first_items(2).has(floor) { none } else { floor })
  for (first, second) in swaps.first_items(3) {
    if memories.get(first) is some(some(_)) and memories.get(second) is some(some(_)) {
      memories.swap(first, second)
    }
  }

  possible = layouts(6, actual.size).filter(layout => {
    every at, floor in actual { memories[at] != floor or layout[at] == floor }
  })

  for at, floor in actual {
    verdict = Roll { floor_count: 6, memories, gap }.decide(at)
    is_certain = possible.all(layout => layout[at] == floor)
    if memories[at] == floor or (memories[at] is none and is_certain) {
      expect verdict == :serves(floor)
    } else {
      expect verdict is not :serves(_)
    }
  }
}

test "a swap behind a board beside an opening doesn't hide that it may belong beyond it" {
  // The 4 may be on floor 3, though it's no farther from the 2 than that one's place allows.
  expect Roll { floor_count: 6, memories: [2, 1, 0, 4, 5], gap: 4 }.decide(3)
    == :disputed(between(3, 4))
}

test "a bypass farther from the opening costs no board its floor" {
  roll = Roll { floor_count: 8, memories: [0, 2, 3, 4, 5, 7], gap: 3 }
  for at, memory in roll.memories { expect roll.decide(at) is :serves(floor) and floor == memory }
}

test "with too many boards, one that leaves too few for the other floors serves nothing" {
  // Only two boards are below the 3, and only one is above the 0.
  expect verdicts(4, "0?3??")[2] is :disputed(_)
  expect verdicts(3, "??0?")[2] is :disputed(_)
  expect verdicts(4, "0?3??")[0] == :serves(0)

  // No board is between the 1 and the 3 for floor 2, so one of them has been moved.
  expect verdicts(4, "0?13?").map(verdict => verdict is :serves(_))
    == [true, false, false, false, false]
}

// Returns every way to wire four floors with this many unlisted landings, which are none.
fn long_shafts(unlisted: Size) -> List<List<Size?>> {
  layouts(4 + unlisted, 4).map(places => List.filled_by(4 + unlisted, at => places.find(at)))
}

fn is_unmixed(memories: [Size?], landings: [Size?]) -> Bool {
  every at, memory in memories { memory is none or memory == landings[at] }
}

test "with too many boards, one wrong memory is only served if the count shows no sign of it" {
  shafts = long_shafts(each(1, 2))
  for landings in shafts {
    for blank in 0..16 {
      at_home: List<Size?> = landings.map(landing => {
        if landing is some(floor) and landings_in(blank).has(floor) { none } else { landing }
      })

      for place in 0..landings.size {
        for remembered in 0..4 {
          var memories = copy at_home
          memories[place] = remembered
          roll = Roll { floor_count: 4, memories }
          looks_unmixed = shafts.any(other => is_unmixed(memories, other))
          for at, memory in memories {
            if roll.decide(at) is :serves(floor) {
              expect floor == memory and (floor == landings[at] or looks_unmixed)
            } else {
              expect memory is none or not looks_unmixed
            }
          }
        }
      }
    }
  }
}

test "in a short count, one wrong memory only misleads a board if the count shows no sign of it" {
  shafts = layouts(6, each(1..6))
  for actual in shafts {
    for blank in 0..(1 << actual.size) {
      at_home: List<Size?> =
        List.filled_by(actual.size, at => if ((blank >> at) & 1) == 1 { none } else { actual[at] })
      for place in 0..actual.size {
        for remembered in 0..6 {
          var memories = copy at_home
          memories[place] = remembered
          looks_unmixed = shafts.any(other => {
            every at, memory in memories { memory is none or memory == other[at] }
          })

          if looks_unmixed { continue }
          for at, floor in actual {
            verdict = Roll { floor_count: 6, memories }.decide(at)
            if verdict is :serves(served) { expect served == floor }
            if verdict is :ambiguous(span) | :disputed(span) { expect span.has(floor) }
          }
        }
      }
    }
  }
}

// Returns every way for this many boards to be new, or to remember one of five floors.
fn all_memories(board_count: Size) -> List<List<Size?>> {
  if board_count == 0 { return [[]] }
  choices: List<Size?> = [none, 0, 1, 2, 3, 4]
  all_memories(board_count - 1).flat_map(below => choices.map(memory => below + [memory]))
}

test "in every full count of five, swapped boards and spare copies cost no new board its floor" {
  for memories in all_memories(5) {
    is_explained = every at, memory in memories {
      if memory is some(floor) { memories[floor] == at or memories[floor] == floor }
    }

    for at, memory in memories {
      if is_explained and memory is none {
        expect Roll { floor_count: 5, memories }.decide(at) == :serves(at)
      }
    }
  }
}

test "whatever the others remember, a new board goes by the layouts that fit every known neighbor" {
  board_count = each(1..=5)
  gap: Size? = if board_count < 5 and each(false, true) {
    Size(each(0..=board_count))
  } else {
    none
  }

  shafts = layouts(5, board_count)
  for memories in all_memories(board_count) {
    roll = Roll { floor_count: 5, memories, gap }
    known = roll.known_floors()
    possible = shafts.filter(layout => {
      every at, memory in known { memory is none or memory == layout[at] }
    })

    for at, memory in memories {
      if memory is not none { continue }
      floors = Set.of(possible.map(layout => layout[at])).keys().sorted()
      expected: Verdict = match floors {
        [] => :neighbors_conflict
        [floor] => if memories.has(floor) { :neighbors_conflict } else { :serves(floor) }
        else => :ambiguous(between(floors[0], floors[floors.size - 1]))
      }

      expect roll.decide(at) == expected
    }
  }
}

test "a floor that's learned can put a misplaced board in order, which then holds back the rest" {
  // The 6 is on floor 4, and isn't a known neighbor until a board remembers 5.
  expect verdicts(9, "0?276??7?")[1] == :serves(1)
  expect verdicts(9, "0?276??7?")[5] == :serves(5)
  expect verdicts(9, "0?2765?7?")[1] == :neighbors_conflict
}

test "a skipped floor isn't a missing landing" {
  expect verdicts(6, "????", skipped: [0, 3]) == [:serves(1), :serves(2), :serves(4), :serves(5)]
  expect verdicts(5, "0?4", skipped: [2]) == [:serves(0), :ambiguous(between(1, 3)), :serves(4)]
  expect verdicts(3, "0?2", skipped: [1]) == [:serves(0), :counts_conflict, :serves(2)]
}

test "a board that remembers a skipped floor serves nothing, and holds back every new board" {
  expect verdicts(5, "?23?", skipped: [2])
    == [:neighbors_conflict, :disputed(between(1, 1)), :serves(3), :neighbors_conflict]
  expect verdicts(3, "01?", skipped: [1])[2] == :counts_conflict
}

test "a board that remembers a skipped floor isn't a known neighbor" {
  expect verdicts(6, "02", skipped: [2]) == [:serves(0), :disputed(between(1, 5))]
}

test "a swap with a board that remembers a skipped floor is noticed" {
  expect verdicts(4, "0213", skipped: [2]).map(verdict => verdict is :serves(_))
    == [true, false, false, true]
}

test "a board beside an opening isn't measured from one that remembers a skipped floor" {
  roll = Roll { floor_count: 7, memories: [2, 3, 6], gap: 2, skips: Skips.of([2]) }
  expect roll.decide(1) == :disputed(between(1, 5))
}

// Renumbers a verdict's floors, from their positions in `listed`.
fn renumbered(verdict: Verdict, listed: [Size]) -> Verdict {
  match verdict {
    :serves(floor) => :serves(listed[floor])
    :ambiguous(span) => :ambiguous(between(listed[span.low], listed[span.high]))
    :disputed(span) if not span.is_empty() =>
      :disputed(between(listed[span.low], listed[span.high]))
    else => verdict
  }
}

test "boards that remember no skipped floor are judged as if the list didn't have those floors" {
  listed = landings_in(each(0b000001, 0b011010, 0b011110, 0b101101, 0b110011))
  skips = Skips.of(landings_in(63).filter(floor => not listed.has(floor)))
  board_count = each(1..=5)
  gap: Size? = if each(false, true) { Size(each(0..=board_count)) } else { none }
  for positions in all_memories(board_count) {
    if positions.any(memory => memory is some(floor) and floor >= listed.size) { continue }
    plain = Roll { floor_count: listed.size, memories: positions, gap }
    memories = positions.map(memory => memory.map(floor => listed[floor]))
    roll = Roll { floor_count: 6, memories, gap, skips }
    for at in 0..board_count {
      expect roll.decide(at) == renumbered(plain.decide(at), listed)
    }
  }
}

test "if just the skipped floors are missing, none serves a wrong floor and all at home serve" {
  actual = landings_in(each(1..32))
  skips = Skips.of(landings_in(31).filter(floor => not actual.has(floor)))
  gap: Size? = if each(false, true) { Size(each(0..=actual.size)) } else { none }
  for memories in all_memories(actual.size) {
    is_borrowed = memories.any(memory => memory is some(floor) and not actual.has(floor))
    for at, floor in actual {
      verdict = Roll { floor_count: 5, memories, gap, skips }.decide(at)
      if memories[at] == floor {
        expect verdict == :serves(floor)
      } else if memories[at] is not none {
        expect verdict == :disputed(between(floor, floor))
      } else {
        expect verdict == :neighbors_conflict or (verdict == :serves(floor) and not is_borrowed)
      }
    }
  }
}
