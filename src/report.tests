import ./shaft { Shaft }

const names: List<Text> = ["B", "G", "1", "2", "3"]

fn report_after<E>(work: fn(edit Shaft) fails E) -> Text {
  var shaft = Shaft.new(names.size, 1)
  work(edit shaft)
  census = shaft.settle() else panic("a quiet loop settles")
  text(census, names)
}

test "a replacement's floor is listed with the others" {
  expect report_after((edit shaft) => shaft.fit(2, none)) == """
    Floor  Board  State
    3      #5     in service
    2      #4     in service
    1      #6     in service
    G      #2     in service
    B      #1     in service
    The loop is closed, and every floor is in service.

    """
}

test "swapped boards and a break are reported together" {
  page = report_after((edit shaft) => {
    shaft.swap(1, 3)
    shaft.set_cut(1, true)
  })

  expect page == """
    Floor  Board  State
    3      #5     in service
    2      #2     out of service: remembers floor G
    1      #3     in service
    G      #4     out of service: remembers floor 2
                  -- break --
    B      #1     in service
    Swapped: boards #4 and #2, which belong on floors 2 and G.
    Inspect the cable between floor B and floor G.

    """
}

test "two breaks hide the boards between them, and leave a replacement beside them in doubt" {
  page = report_after((edit shaft) => {
    shaft.fit(1, none)
    shaft.set_cut(2, true)
    shaft.set_cut(4, true)
  })

  expect page == """
    Floor          Board  State
    3              #5     in service
    1 to 2         ?      unreachable, condition unknown
    one of G to 2  #6     unassigned: its floor is ambiguous
    B              #1     in service
    Short count: 3 boards answered for a list of 5 floors.
    Inspect the cable between board #6 and floor 3. It may have more than one break, or a dead board.

    """
}

test "contradictory counts are reported" {
  expect report_after((edit shaft) => shaft.splice(2)) == """
    Floor  Board  State
    3      #5     in service
    2      #4     in service
    1      #3     in service
    ?      #6     unassigned: contradictory counts, 2 below and 3 above
    G      #2     in service
    B      #1     in service
    Contradictory counts: 6 boards answered for a list of 5 floors. Look for an unlisted landing.

    """
}

test "a board that was moved down to fill a gap contradicts the new one above it" {
  page = report_after((edit shaft) => {
    shaft.swap(1, 2)
    shaft.fit(2, none)
  })

  expect page == """
    Floor  Board  State
    3      #5     in service
    2      #4     in service
    1      #6     unassigned: its count contradicts what others remember
    G      #3     out of service: remembers floor 1
    B      #1     in service
    Misplaced: board #3 remembers floor 1, but the count puts it on G.
    Contradiction: the floors that other boards remember leave none for board #6.

    """
}

test "bypassed floors are listed in their places" {
  page = report_after((edit shaft) => {
    for place in [0, 2, 4] { shaft.bypass(place) }
  })

  expect page == """
    Floor  Board  State
    3      -      no board on the loop
    2      #4     in service
    1      -      no board on the loop
    G      #2     in service
    B      -      no board on the loop
    Short count: 2 boards answered for a list of 5 floors.

    """
}

fn last_line_with_cuts(cables: [Size]) -> Text {
  page = report_after((edit shaft) => for cable in cables { shaft.set_cut(cable, true) })
  page.lines().last() else panic("a report has lines")
}

test "the cables at the controller have their own names" {
  more = "It may have more than one break, or a dead board."
  expect last_line_with_cuts([0]) == "Inspect the cable between the controller and floor B."
  expect last_line_with_cuts([5]) == "Inspect the return cable, from floor 3 down."
  expect last_line_with_cuts([3, 5])
    == "Inspect the cable above floor 1, and the return cable. {more}"
  expect last_line_with_cuts([0, 5])
    == "Inspect the whole loop, starting with both cables at the controller. {more}"
}

type Place = Int where 0 <= it < 5
type Cable = Int where 0 <= it <= 5
type MixUp = swap(Place, Place) | spare(Place, Place) | replace(Place)
type MixUps = List<MixUp> where it.size <= 8

data Fitted { serial: Int, memory: Size? }

test "with every landing in reach, just the boards in each other's places are called swapped" (
  mix_ups: MixUps,
  cut: Cable?,
) {
  var boards = List.filled_by(names.size, place => Fitted { serial: place + 1, memory: place })
  var last_serial = names.size
  page = report_after((edit shaft) => {
    if cut is some(cable) { shaft.set_cut(cable, true) }
    for mix_up in mix_ups {
      match mix_up {
        :swap(first, second) => {
          shaft.swap(first, second)
          boards.swap(first, second)
        }
        :spare(place, memory) => {
          shaft.fit(place, memory)
          last_serial += 1
          boards[place] = Fitted { serial: last_serial, memory }
        }
        :replace(place) => {
          shaft.fit(place, none)
          last_serial += 1
          boards[place] = Fitted { serial: last_serial, memory: none }
        }
      }
    }
  })

  var swapped = List<Text>(), misplaced = List<Text>()
  for place, board in boards {
    some(home) = board.memory else continue
    if boards[home].memory != Size(place) {
      memory = "board #{board.serial} remembers floor {names[home]}"
      misplaced.push("Misplaced: {memory}, but the count puts it on {names[place]}.")
    } else if place < home {
      pair = "boards #{board.serial} and #{boards[home].serial}"
      swapped.push("Swapped: {pair}, which belong on floors {names[home]} and {names[place]}.")
    }
  }

  lines = page.lines().filter(line => line.starts_with("Swapped") or line.starts_with("Misplaced"))
  expect lines.join("\n") == (swapped + misplaced).join("\n")
}
