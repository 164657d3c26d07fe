import ./frame
import ./mechanic { Cable, Place, Site, Work }
import ./shaft { Shaft }

const names: List<Text> = ["B", "G", "1", "2", "3"]

fn settled(edit shaft: Shaft) -> Census {
  shaft.settle() else panic("a loop with this little noise settles")
}

fn report_after<E>(work: fn(edit Shaft) fails E) -> Text {
  var shaft = Shaft.new(names.size, 1)
  work(edit shaft)
  text(settled(edit shaft), names)
}

fn Site.report(edit self) -> Text { text(settled(edit @shaft), names) }

test "a replacement's floor is listed with the others" {
  expect report_after((edit shaft) => shaft.fit(2, none)) == """
    Floor  Board  State
    3      #5     in service
    2      #4     in service
    1      #6     in service
    G      #2     in service
    B      #1     in service
    The loop is closed, and every floor is in service.

    """
}

test "swapped boards and a break are reported together" {
  page = report_after((edit shaft) => {
    shaft.swap(1, 3)
    shaft.set_cut(1, true)
  })

  expect page == """
    Floor  Board  State
    3      #5     in service
    2      #2     out of service: remembers floor G
    1      #3     in service
    G      #4     out of service: remembers floor 2
                  -- break --
    B      #1     in service
    Swapped: boards #4 and #2, which belong on floors 2 and G.
    Inspect the cable between floor B and floor G.

    """
}

test "two breaks hide the boards between them, and leave a replacement beside them in doubt" {
  page = report_after((edit shaft) => {
    shaft.fit(1, none)
    shaft.set_cut(2, true)
    shaft.set_cut(4, true)
  })

  expect page == """
    Floor          Board  State
    3              #5     in service
    1 to 2         ?      unreachable, condition unknown
    one of G to 2  #6     unassigned: its floor is ambiguous
    B              #1     in service
    Short count: 3 boards answered for a list of 5 floors.
    Inspect the cable between board #6 and floor 3. It may have more than one break, or a dead board.

    """
}

test "contradictory counts are reported" {
  expect report_after((edit shaft) => shaft.splice(2)) == """
    Floor  Board  State
    3      #5     in service
    2      #4     in service
    1      #3     in service
    ?      #6     unassigned: contradictory counts, 2 below and 3 above
    G      #2     in service
    B      #1     in service
    Contradictory counts: 6 boards answered for a list of 5 floors. Look for an unlisted landing.

    """
}

test "a board that was moved down to fill a gap contradicts the new one above it" {
  page = report_after((edit shaft) => {
    shaft.swap(1, 2)
    shaft.fit(2, none)
  })

  expect page == """
    Floor  Board  State
    3      #5     in service
    2      #4     in service
    1      #6     unassigned: its count contradicts what others remember
    G      #3     out of service: remembers floor 1
    B      #1     in service
    Misplaced: board #3 remembers floor 1, but the count puts it on G.
    Contradiction: the floors that other boards remember leave none for board #6.

    """
}

test "bypassed floors are listed in their places" {
  page = report_after((edit shaft) => {
    for place in [0, 2, 4] { shaft.bypass(place) }
  })

  expect page == """
    Floor  Board  State
    3      -      no board on the loop
    2      #4     in service
    1      -      no board on the loop
    G      #2     in service
    B      -      no board on the loop
    Short count: 2 boards answered for a list of 5 floors.

    """
}

fn last_line_with_cuts(cables: [Size]) -> Text {
  page = report_after((edit shaft) => for cable in cables { shaft.set_cut(cable, true) })
  page.lines().last() else panic("a report has lines")
}

test "the cables at the controller have their own names" {
  more = "It may have more than one break, or a dead board."
  expect last_line_with_cuts([0]) == "Inspect the cable between the controller and floor B."
  expect last_line_with_cuts([5]) == "Inspect the return cable, from floor 3 down."
  expect last_line_with_cuts([3, 5])
    == "Inspect the cable above floor 1, and the return cable. {more}"
  expect last_line_with_cuts([0, 5])
    == "Inspect the whole loop, starting with both cables at the controller. {more}"
}

// Each landing is left with a board, which may be from anywhere.
type Refit = Work where it is :swap(_, _) | :spare(_, _) | :replace(_)
type Refits = List<Refit> where it.size <= 8

test "with every landing in reach, just the boards in each other's places are called swapped" (
  refits: Refits,
  cut: Cable?,
) {
  var site = Site.new()
  if cut is some(cable) { site.undergo(:cut(cable)) }
  for work in refits { site.undergo(work) }
  page = site.report()

  boards = site.sockets.filter_map(socket => if socket is :live(board) { board } else { none })
  var swapped = List<Text>(), misplaced = List<Text>()
  for place, board in boards {
    some(home) = board.memory else continue
    if boards[home].memory != Size(place) {
      memory = "board #{board.serial} remembers floor {names[home]}"
      misplaced.push("Misplaced: {memory}, but the count puts it on {names[place]}.")
    } else if place < home {
      pair = "boards #{board.serial} and #{boards[home].serial}"
      swapped.push("Swapped: {pair}, which belong on floors {names[home]} and {names[place]}.")
    }
  }

  lines = page.lines().filter(line => line.starts_with("Swapped") or line.starts_with("Misplaced"))
  expect lines.join("\n") == (swapped + misplaced).join("\n")
}

// The tests below read a report as a mechanic would, and compare it with the real shaft.

// A dead board is a break in each of its cables.
fn Site.breaks(self) -> List<Int> {
  List
    .filled_by(@is_cut.size, cable => cable)
    .filter(
      cable => @is_cut[cable] or [cable - 1, cable].any(end => @sockets.get(end) is some(:dead))
    )
}

fn Site.is_hidden(self, place: Int) -> Bool {
  @breaks().any(cable => cable <= place) and @breaks().any(cable => cable > place)
}

fn Site.reached(self) -> List<Int> {
  List
    .filled_by(@sockets.size, place => place)
    .filter(place => @sockets[place] is :live(_) and not @is_hidden(place))
}

// Returns the place that a report means, where the controller is just below the first.
fn Site.find(self, landmark: Str) -> Int {
  if landmark == "the controller" { return -1 }
  place = if landmark.strip_prefix("floor ") is some(name) {
    @landings.find_where(landing => landing is some(floor) and names[floor] == name)
  } else {
    @sockets.find_where(socket => socket is :live(board) and landmark == "board #{board.serial}")
  }

  place else panic("the report names something that isn't in the shaft")
}

// Returns the first and last cable that a line sends the mechanic to.
fn Site.stretch(self, line: Str) -> (Int, Int) {
  return_cable = @sockets.size
  sentence = line.cut('.').0
  if sentence.strip_prefix("Inspect the cable between ") is some(ends) {
    (lower, some(upper)) = ends.cut_text(" and ") else panic("a stretch has two ends")
    (@find(lower) + 1, @find(upper))
  } else if sentence.strip_prefix("Inspect the cable above ") is some(rest) {
    (@find(rest.trim_suffix(", and the return cable")) + 1, return_cable)
  } else if sentence.strip_prefix("Inspect the return cable, from ") is some(rest) {
    expect @find(rest.trim_suffix(" down")) + 1 == return_cable
    (return_cable, return_cable)
  } else {
    expect sentence == "Inspect the whole loop, starting with both cables at the controller"
    (0, return_cable)
  }
}

// The stretch holds every break, and ends at the nearest boards that answered.
fn Site.expect_stretch(self, page: Str) {
  lines = page.lines().filter(line => line.starts_with("Inspect"))
  expect lines.size == min(@breaks().size, 1)
  line = lines.first() else return
  (first, last) = @stretch(line)
  for cable in @breaks() { expect first <= cable <= last }
  reached = @reached()
  expect first == 0 or reached.has(first - 1)
  expect last == @sockets.size or reached.has(last)
  expect reached.all(place => place < first or place >= last)
}

// Returns the floors in a row of the table that begins as "G" or "G to 2" do.
fn floors_in(row: Str) -> List<Text> {
  (low, high) = row.cut_text("  ").0.cut_text(" to ")
  first = names.find(low) else panic("a row begins with a floor")
  last = names.find(high else low) else panic("a range ends with a floor")
  copy names[first..last + 1]
}

// A hidden landing is in the unreachable row, and nothing else is said of it or its board.
fn Site.expect_unreachable(self, page: Str) {
  rows = page.lines().filter(line => line.ends_with("?      unreachable, condition unknown"))
  expect rows.size <= min(@breaks().size, 1)
  unreachable = rows.flat_map(row => floors_in(row))
  for place, landing in @landings {
    if not @is_hidden(place) { continue }
    name = names[landing else panic("the report can't name an unlisted landing")]
    expect unreachable.has(name)
    expect page.lines().all(line => not line.starts_with("{name}  ") or rows.has(line))
  }

  named =
    page.words().filter_map(word => word.strip_prefix("#")?.trim_chars(ascii_set(",.")).to_int())
  answered = @reached()
    .filter_map(place => if @sockets[place] is :live(board) { board.serial } else { none })
  expect Set.of(named) == Set.of(answered)

  // With nothing else amiss, no other floor is called unreachable.
  in_service = page.lines().count(line => line.ends_with("in service"))
  if in_service == answered.size and not @sockets.has(:bypassed) {
    expect unreachable.all(name => @is_hidden(@find("floor {name}")))
  }
}

// No board is moved, and no landing is unlisted.
type Breakdown = Work where it is :cut(_) | :kill(_) | :bypass(_) | :replace(_)
type Breakdowns = List<Breakdown> where it.size <= 6
type Noise = Int where 0 <= it <= 40

test "the report sends the mechanic to every break, and calls the landings between unreachable" (
  first: Place,
  second: Place,
  breakdowns: Breakdowns,
  is_running: Bool,
  noise: Noise,
) {
  var site = Site.new(noise: noise)
  if is_running { _ = site.shaft.settle() }
  site.undergo(:swap(first, second))
  swapped: List<Place> = if first == second { [] } else { [first, second] }
  for work in breakdowns {
    // Taking out one of the swapped boards would leave the other as a combined fault.
    if work is :bypass(place) | :replace(place) and swapped.has(place) { continue }
    site.undergo(work)
  }

  page = site.report()
  site.expect_stretch(page)
  site.expect_unreachable(page)
}

test "the report finds a lone break however the boards are mixed up" (refits: Refits, cut: Cable) {
  var site = Site.new()
  site.undergo(:cut(cut))
  for work in refits { site.undergo(work) }

  page = site.report()
  site.expect_stretch(page)
  site.expect_unreachable(page)
  expect not page.contains("unreachable")
}

test "the report finds a lone break beside an unlisted landing" {
  var site = Site.new()
  site.undergo(:replace(each(0..5)))
  site.undergo(:unlisted(each(0..=5)))
  site.set_cut(each(0..=6), true)
  page = site.report()
  site.expect_stretch(page)
}

test "a floor that's in service isn't also called unreachable" {
  floors: List<Text> = ["G", "1", "2", "3", "4", "5", "6"]
  var shaft = Shaft.new(floors.size, 1)
  for place in [0, 1] { shaft.bypass(place) }
  shaft.fit(4, none)
  shaft.fit(6, 4)
  shaft.set_cut(5, true)
  expect text(settled(edit shaft), floors).lines()[..7].join("\n") == """
    Floor  Board  State
    6      #9     out of service: remembers floor 4
    5      #6     in service
                  -- break --
    4      #8     unassigned: its count contradicts what others remember
    3      #4     in service
    2      #3     in service
    """
}

type Trouble = Work
  where it is :swap(_, _)
    | :spare(_, _)
    | :replace(_)
    | :cut(_)
    | :kill(_)
    | :bypass(_)
    | :unlisted(_)

type Troubles = List<Trouble> where it.size <= 4

// Returns what the table has in the Floor column for a board, such as "#4".
fn floor_shown(page: Str, board: Str) -> Text {
  row = page.lines().first_where(line => line.contains("  {board}  "))
    else panic("every board in a count has a row")
  row.cut_text("  ").0
}

test "whatever is wrong, a swap is only stated as a fact if the table shows both boards' floors" (
  first: Place,
  second: Place,
  troubles: Troubles,
) {
  var site = Site.new()
  site.undergo(:swap(first, second))
  for work in troubles { site.undergo(work) }
  census = settled(edit site.shaft)
  page = text(census, names)

  var expected = List<Text>()
  for (lower, upper) in diagnosis.swapped_pairs(census) {
    boards = [lower, upper].map(at => serial(census, at))
    memories = [lower, upper].map(at => remembered(census, at, names))
    shown = boards.map(board => floor_shown(page, board))
    (pair, floors) = (boards.join(" and "), memories.join(" and "))
    if shown.all(floor => names.has(floor)) {
      expect shown == memories.reversed()
      expected.push("Swapped: boards {pair}, which belong on floors {floors}.")
    } else {
      advice = "Check which floor each is on before moving either."
      expected.push("Possibly swapped: boards {pair} remember floors {floors}. {advice}")
    }

    for board in boards { expect not page.contains(": board {board} ") }
  }

  expect page.lines().filter(line => line.contains("wapped")).join("\n") == expected.join("\n")
}

test "after one swap, no missing landings make the report send a board away from its home" {
  lower = each(0..4)
  upper = each(lower + 1..5)
  page = report_after((edit shaft) => {
    shaft.swap(lower, upper)
    dead = each(0..=5)
    bypassed = each(0..=5)
    if dead < 5 { shaft.kill(dead) }
    if bypassed < 5 { shaft.bypass(bypassed) }
  })

  for line in page.lines().filter(line => line.starts_with("Swapped")) {
    expect line.starts_with("Swapped: boards #{upper + 1} and #{lower + 1},")
  }
}

test "a skipped floor goes below the lowest row that starts higher, or else at the top" {
  page = report_after((edit shaft) => {
    for place in [0, 1, 4] { shaft.bypass(place) }
    shaft.set_skips(Skips.of([0, 4]))
  })

  expect page == """
    Floor  Board  State
    3      -      skipped
    2      #4     in service
    1      #3     in service
    G      -      no board on the loop
    B      -      skipped
    Short count: 2 boards answered for a list of 5 floors, with 2 skipped.

    """
}

test "a skipped floor goes above a `?`, which starts at no floor" {
  page = report_after((edit shaft) => {
    shaft.set_skips(Skips.of([2]))
    shaft.fit(3, none)
    shaft.set_cut(1, true)
  })

  expect page == """
    Floor  Board  State
    3      #5     in service
    1      -      skipped
    ?      #6     unassigned: contradictory counts, 3 below and 1 above
    ?      #3     out of service: remembers floor 1, which is skipped
    G      #2     in service
                  -- break --
    B      #1     in service
    Contradictory counts: 5 boards answered for a list of 5 floors, with 1 skipped. Look for an unlisted landing, or a board on a skipped floor.
    Skipped floor: board #3 remembers floor 1. Unskip that floor if the board is on it, or else wipe the board.
    Inspect the cable between floor B and floor G.

    """
}

test "a row of three or more floors names its two ends, which aren't skipped" {
  page = report_after((edit shaft) => {
    for place in [0, 2, 3, 4] { shaft.bypass(place) }
    shaft.fit(1, none)
    shaft.set_skips(Skips.of([2, 4]))
  })

  expect page == """
    Floor          Board  State
    3              -      skipped
    1              -      skipped
    one of B to 2  #6     unassigned: its floor is ambiguous
    Short count: 1 board answered for a list of 5 floors, with 2 skipped.

    """
}

test "a board isn't paired with one whose row only passes over its skipped floor" {
  page = report_after((edit shaft) => {
    shaft.swap(1, 2)
    shaft.swap(2, 3)
    for place in [0, 2] { shaft.bypass(place) }
    shaft.set_skips(Skips.of([2]))
  })

  expect page == """
    Floor   Board  State
    3       #5     in service
    1       -      skipped
    G or 2  #2     out of service: remembers floor G
    B or G  #3     out of service: remembers floor 1, which is skipped
    Short count: 3 boards answered for a list of 5 floors, with 1 skipped.
    Skipped floor: board #3 remembers floor 1. Unskip that floor if the board is on it, or else wipe the board.
    Unconfirmed: board #2 remembers floor G, but the boards in reach leave that in doubt.

    """
}

test "whatever is wrong, a skipped floor is called skipped or unreachable, and nothing else" (
  first: Place,
  second: Place,
  troubles: Troubles,
) {
  var site = Site.new()
  site.undergo(:bypass(first))
  site.undergo(:skip_two(first, second))
  for work in troubles { site.undergo(work) }
  page = site.report()

  skips = Skips.of([first, second])
  hidden = page.lines().filter(line => line.ends_with("unreachable, condition unknown"))
  unreachable = hidden.flat_map(row => floors_in(row))
  for floor, name in names {
    rows =
      page.lines().filter(line => line.cut_text("  ").0.words().has(name) and line.contains("  "))
    skipped = rows.filter(row => row.words().list()[1..] == ["-", "skipped"])
    expect skipped.size == Int(skips.has(floor) and not unreachable.has(name))
    if skips.has(floor) { expect rows.all(row => skipped.has(row) or hidden.has(row)) }
  }
}

test "with true skips, the report still sends the mechanic to every break and hidden landing" {
  skipped = each(0..5)
  var site = Site.new()
  for cable in [each(0..=5), each(0..=5)] { site.undergo(:cut(cable)) }
  site.undergo(:replace(each(0..5)))
  site.undergo(each(Work.bypass(skipped), :kill(skipped)))
  site.undergo(:skip_one(skipped))

  page = site.report()
  site.expect_stretch(page)
  site.expect_unreachable(page)
}

test "a line of the log counts its floors, and gives three or more in a row as their ends" {
  expect log_line("Faulty", [], names) == "Faulty (0): none\n"
  expect log_line("Faulty", [2], names) == "Faulty (1): 1\n"
  expect log_line("Faulty", [0, 1], names) == "Faulty (2): B, G\n"
  expect log_line("Faulty", [0, 2, 4], names) == "Faulty (3): B, 1, 3\n"
  expect log_line("Working", [0, 1, 3, 4], names) == "Working (4): B, G, 2, 3\n"
  expect log_line("Working", [0, 1, 2, 4], names) == "Working (4): B to 1, 3\n"
  expect log_line("Working", [0, 2, 3, 4], names) == "Working (4): B, 1 to 3\n"
  expect log_line("Working", [0, 1, 2, 3, 4], names) == "Working (5): B to 3\n"
}

// Reads a line of the site log back into its floors, and checks the number that it gives.
fn floors_logged(line: Str, label: Str) -> List<Text> {
  (heading, some(listing)) = line.cut_text(": ") else panic("a line of the log has a heading")
  var floors = List<Text>()
  if listing != "none" {
    for part in listing.split_text(", ") { floors.append(floors_in(part)) }
  }

  expect heading == "{label} ({floors.size})"
  floors
}

// Returns the floors in the table's rows that have this state.
fn floors_with_state(page: Str, state: Str) -> List<Text> {
  page.lines().filter(line => line.ends_with("  {state}")).flat_map(row => floors_in(row))
}

type Skipped = List<Place> where it.size <= 2

test "whatever is wrong, the log has the floors that a mechanic would pick out of the table" (
  bypassed: Skipped,
  wrongly_skipped: Place?,
  troubles: Troubles,
  is_running: Bool,
  noise: Noise,
) {
  var site = Site.new(noise: noise), skipped = List<Size>()
  if is_running { _ = site.shaft.settle() }
  for place in bypassed {
    site.undergo(:bypass(place))
    skipped.push(place)
  }

  if wrongly_skipped is some(floor) { skipped.push(floor) }
  site.shaft.set_skips(Skips.of(skipped))
  for work in troubles { site.undergo(work) }
  census = settled(edit site.shaft)

  page = text(census, names)
  in_service = floors_with_state(page, "in service")
  hidden = floors_with_state(page, "unreachable, condition unknown")
  left_out = floors_with_state(page, "skipped") + hidden

  log = site_log(census, names)
  lines = log.lines()
  [working, faulty, ..] = lines else panic("the log has at least two lines")
  expect floors_logged(working, "Working") == names.filter(name => in_service.has(name))
  expect floors_logged(working, "Working").size == in_service.size
  expect floors_logged(working, "Working").all(name => not left_out.has(name))
  expect floors_logged(faulty, "Faulty")
    == names.filter(name => not in_service.has(name) and not left_out.has(name))

  // Each floor that isn't skipped is on exactly one line.
  logged = lines.flat_map(line => floors_logged(line, line.cut(' ').0))
  for floor, name in names {
    expect logged.count(other => other == name) == Int(not skipped.has(floor))
  }

  unreachable = hidden.filter(name => not skipped.any(floor => names[floor] == name))
  expect lines.size == if unreachable.is_empty() { 2 } else { 3 }
  if lines.get(2) is some(line) { expect floors_logged(line, "Unreachable") == unreachable }
}

// Returns the count that boards with these memories would settle on.
fn census_of(memories: List<Size?>, gap: Size?, skips: Skips) -> Census {
  roll = placement.Roll { floor_count: names.size, memories, gap, skips }
  boards = List.filled_by(memories.size, at => relay.Member {
    identity: frame.Identity { serial: at + 1, boot: 0 },
    landing: frame.Landing { memory: memories[at], status: :decided(roll.decide(at)) },
  })

  Census { floor_count: names.size, boards, gap, skips }
}

// A slow model of a board's row: the floors of its own verdict that fit each board in service.
fn floors_that_fit(census: Census, at: Size) -> List<Int> {
  listed = List.filled_by(names.size, floor => floor).filter(floor => not census.skips.has(floor))
  span = match census.boards[at].landing.status {
    :decided(:serves(floor)) => return [floor]
    :decided(:ambiguous(floors) | :disputed(floors)) => floors
    else => census.roll().counted_span(at)
  }

  var fitting = listed.filter(floor => span.has(floor))
  for other, board in census.boards {
    :decided(:serves(served)) = board.landing.status else continue
    fitting.retain(floor => {
      (low, high) = if other < at { (Int(served), floor) } else { (floor, Int(served)) }
      low < high and listed.count(between => low < between < high) >= (at - other).abs() - 1
    })
  }

  // Only too many boards leave a board with no floor at all.
  expect fitting.is_empty() == (census.boards.size > listed.size)
  fitting
}

fn expect_rows_to_fit(census: Census) {
  page = text(census, names)
  for at in 0..census.boards.size {
    row: Text = match floors_that_fit(census, at).map(floor => names[floor]) {
      [] => "?"
      [only] => only
      [low, high] => "{low} or {high}"
      several => "one of {several[0]} to {several[several.size - 1]}"
    }

    board = serial(census, at)
    expect floor_shown(page, board) == row
    for line in page.lines().filter(line => line.starts_with("Misplaced: board {board} ")) {
      expect line.ends_with("the count puts it on {row}.")
    }
  }
}

test "in every count of four boards, a row has just the floors that fit the boards in service" {
  for choice in 0..(names.size + 1).pow(4) {
    digits = List.filled_by(4, at => choice / (names.size + 1).pow(at) % (names.size + 1))
    expect_rows_to_fit(census_of(digits.map(digit => Size.of(digit - 1)), none, Skips {}))
  }
}

type Memories = List<Place?> where it.size <= 6

test "with skips or an opening too, a row has just the floors that fit the boards in service" (
  memories: Memories,
  below: Cable?,
  skipped: Skipped,
) {
  gap = below.map(count => Size(min(count, memories.size)))
  skips = Skips.of(skipped.map(floor => Size(floor)))
  expect_rows_to_fit(
    census_of(memories.map(memory => memory.map(floor => Size(floor))), gap, skips)
  )
}
