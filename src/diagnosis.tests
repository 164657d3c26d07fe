import ./mechanic { Cable, Place, floors }
import ./shaft { Shaft }

fn settled(edit shaft: Shaft) -> Census { shaft.settle() else panic("a quiet loop settles") }

test "one or two breaks are located exactly, with just the boards between them unreachable" {
  lower = each(0..=floors)
  upper = each(lower..=floors)
  var shaft = Shaft.new(floors, 1)
  shaft.set_cut(lower, true)
  shaft.set_cut(upper, true)
  census = settled(edit shaft)
  expect opening(census) == Opening {
    below: Size.of(lower - 1),
    above: if upper < floors { lower } else { none },
    unreachable: Span { low: lower, high: upper - 1 },
  }

  expect census.boards.size == floors - (upper - lower)
  expect bypassed_floors(census) == []
  expect not is_sound(census)
}

type Few<T> = List<T> where it.size <= 3

test "whatever else is new or bypassed, the stretch to inspect holds every break" (
  cuts: Few<Cable>,
  replaced: Few<Place>,
  bypassed: Few<Place>,
) {
  var shaft = Shaft.new(floors, 1)
  for cable in cuts { shaft.set_cut(cable, true) }
  for place in replaced { shaft.fit(place, none) }
  for place in bypassed { shaft.bypass(place) }
  census = settled(edit shaft)
  for floor in bypassed_floors(census) { expect bypassed.has(floor) }
  expect (opening(census) is none) == cuts.is_empty()

  some(open) = opening(census) else return
  fitted = List.filled_by(floors, place => place).filter(place => not bypassed.has(place))
  reached = fitted.filter(place => cuts.all(cut => cut > place) or cuts.all(cut => cut <= place))
  expect census.boards.size == reached.size
  for cable in cuts {
    if open.below is some(at) { expect reached[at] < cable }
    if open.above is some(at) { expect cable <= reached[at] }
  }

  for place in fitted { expect reached.has(place) or open.unreachable.has(place) }
}

test "any two swapped boards are named, even with a landing bypassed" {
  lower = each(0..floors - 1)
  upper = each(lower + 1..floors)
  var shaft = Shaft.new(floors + 1, 1)
  shaft.swap(lower, upper)
  if each(true, false) { shaft.bypass(floors) }
  expect swapped_pairs(settled(edit shaft)) == [(lower, upper)]
}

test "any two swapped boards are named, even if the count leaves their floors in doubt" {
  lower = each(0..floors - 1)
  upper = each(lower + 1..floors)
  var shaft = Shaft.new(floors, 1)
  shaft.swap(lower, upper)
  other = each(0..floors)
  if other == lower or other == upper or each(true, false) {
    shaft.splice(other)
  } else {
    shaft.bypass(other)
  }

  census = settled(edit shaft)
  memories = census.roll().memories
  named = swapped_pairs(census).map(((below, above)) => (memories[below], memories[above]))
  expect named == [(upper, lower)]
}

test "a board in doubt isn't paired with one whose floor it can't be on" {
  var shaft = Shaft.new(4, 1)
  shaft.fit(0, 3)
  shaft.kill(2)
  census = settled(edit shaft)
  expect census.roll().memories[..2] == census.roll().in_order()[..2].reversed()
  expect whereabouts(census, 1) == Span { low: 1, high: 2 }
  expect swapped_pairs(census) == []
}

test "three boards moved round aren't called a pair" {
  var shaft = Shaft.new(floors, 1)
  shaft.swap(0, 1)
  shaft.swap(1, 2)
  census = settled(edit shaft)
  expect swapped_pairs(census) == []
  expect not is_sound(census)
}

test "a bypass is found between boards that know their floors" {
  var shaft = Shaft.new(floors, 1)
  expect is_sound(settled(edit shaft))
  shaft.bypass(2)
  census = settled(edit shaft)
  expect bypassed_floors(census) == [2]
  expect not is_sound(census)
}

fn working_and_faulty(edit shaft: Shaft) -> (List<Int>, List<Int>) {
  census = settled(edit shaft)
  (working_floors(census), faulty_floors(census))
}

test "floors whose boards are swapped or taken out are faulty, and the rest are working" {
  var shaft = Shaft.new(floors, 1)
  expect working_and_faulty(edit shaft) == ([0, 1, 2, 3, 4], [])
  shaft.swap(0, 2)
  expect working_and_faulty(edit shaft) == ([1, 3, 4], [0, 2])
  shaft.bypass(4)
  expect working_and_faulty(edit shaft) == ([1, 3], [0, 2, 4])
}

test "both floors of an ambiguous board are faulty, until the bypassed one is skipped" {
  var shaft = Shaft.new(floors, 1)
  shaft.bypass(1)
  shaft.fit(2, none)
  expect working_and_faulty(edit shaft) == ([0, 3, 4], [1, 2])
  shaft.set_skips(Skips.of([1]))
  expect working_and_faulty(edit shaft) == ([0, 2, 3, 4], [])
}

test "a floor between two breaks is neither working nor faulty" {
  lower = each(0..=floors)
  upper = each(lower..=floors)
  var shaft = Shaft.new(floors, 1)
  if each(true, false) { _ = settled(edit shaft) }
  shaft.set_cut(lower, true)
  shaft.set_cut(upper, true)
  reached = List.filled_by(floors, floor => floor).filter(floor => floor < lower or floor >= upper)
  expect working_and_faulty(edit shaft) == (reached, [])
}

test "a floor that may be out of reach isn't faulty, even if a board in reach may be on it" {
  var shaft = Shaft.new(floors, 1)
  shaft.swap(1, 3)
  shaft.kill(3)
  expect whereabouts(settled(edit shaft), 2) == Span { low: 2, high: 3 }
  expect working_and_faulty(edit shaft) == ([0, 4], [1, 2])
}
