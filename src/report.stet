// Words a count for a mechanic. `names` is the building's floor list, from the bottom up.
import unicode
import ./diagnosis { Opening }
import ./placement { Span }
import ./relay { Census }
import ./skips { Skips }

// Returns a table of the shaft from the top down, and then a line for each thing to look at.
pub fn text(census: Census, names: [Text]) -> Text {
  header: List<Text> = ["Floor", "Board", "State"]
  cells = rows(census, names).reversed().map(row => row.cells)
  var page = unicode.format_table([header] + cells, [])
  for line in findings(census, names) { page.add("{line}\n") }
  page
}

// `start` is the lowest floor that the row names, if it names any.
type Row { start: Int?, cells: List<Text> }

// Returns the table's rows from the bottom up. A floor with no board goes just below the lowest row
// that starts at a higher floor, or else at the top.
fn rows(census: Census, names: [Text]) -> List<Row> {
  boardless = boardless_rows(census, names)
  var rows = List<Row>(), placed = 0
  for row in take loop_rows(census, names) {
    while placed < boardless.size and row.starts_above(boardless[placed]) {
      rows.push(boardless[placed])
      placed += 1
    }

    rows.push(row)
  }

  rows.extend(boardless[placed..])
  rows
}

fn Row.starts_above(self, other: Row) -> Bool {
  @start is some(own) and other.start is some(floor) and own > floor
}

// Returns a row for each board and for any opening, in their order on the loop.
fn loop_rows(census: Census, names: [Text]) -> List<Row> {
  var rows = List.filled_by(census.boards.size, at => board_row(census, at, names))
  if census.gap is some(gap) and diagnosis.opening(census) is some(open) {
    rows.insert(gap, opening_row(open, names))
  }

  rows
}

// Returns a row for each floor that's bypassed or skipped, from the bottom up.
fn boardless_rows(census: Census, names: [Text]) -> List<Row> {
  bypassed = diagnosis.bypassed_floors(census).map(floor => (floor, "no board on the loop"))
  skipped = diagnosis.skipped_floors(census).map(floor => (Int(floor), "skipped"))
  (bypassed + skipped).sorted()
    .map(((floor, reason)) => Row { start: floor, cells: [names[floor], "-", reason] })
}

fn board_row(census: Census, at: Size, names: [Text]) -> Row {
  span = diagnosis.whereabouts(census, at)
  Row {
    start: span?.low,
    cells: [one_of(span, census.skips, names), serial(census, at), state(census, at, names)],
  }
}

fn opening_row(open: Opening, names: [Text]) -> Row {
  if open.unreachable.is_empty() { return Row { start: none, cells: ["", "", "-- break --"] } }
  Row {
    start: open.unreachable.low,
    cells: [all_of(open.unreachable, names), "?", "unreachable, condition unknown"],
  }
}

fn state(census: Census, at: Size, names: [Text]) -> Text {
  landing = census.boards[at].landing
  match landing.status {
    :decided(:serves(_)) => "in service"
    :decided(:ambiguous(_)) => "unassigned: its floor is ambiguous"
    :decided(:counts_conflict) => {
      above = census.boards.size - 1 - at
      "unassigned: contradictory counts, {at} below and {above} above"
    }
    :decided(:neighbors_conflict) => "unassigned: its count contradicts what others remember"
    :decided(:disputed(_)) if remembers_skipped(census, at) =>
      "out of service: remembers floor {remembered(census, at, names)}, which is skipped"
    :decided(:disputed(_)) => "out of service: remembers floor {remembered(census, at, names)}"
    :counting | :cut_off => "still counting"
  }
}

fn findings(census: Census, names: [Text]) -> List<Text> {
  if diagnosis.is_sound(census) {
    floors = if census.skips.is_empty() { "every floor" } else { "every floor that isn't skipped" }
    return ["The loop is closed, and {floors} is in service."]
  }

  var lines = List<Text>()
  if count_finding(census) is some(line) { lines.push(line) }

  pairs = diagnosis.swapped_pairs(census)
  for (lower, upper) in pairs { lines.push(swap_finding(census, lower, upper, names)) }

  for at in 0..census.boards.size {
    is_paired = pairs.any(((lower, upper)) => at == lower or at == upper)
    if not is_paired and misfit(census, at, names) is some(line) { lines.push(line) }
  }

  if diagnosis.opening(census) is some(open) { lines.push(inspection(census, open, names)) }
  lines
}

// Describes a count that has too many boards, or too few, for the floors that aren't skipped.
fn count_finding(census: Census) -> Text? {
  answered = census.boards.size
  var counts =
    "{answered.with_noun("board")} answered for a list of {census.floor_count.with_noun("floor")}"
  var causes = "an unlisted landing"
  if not census.skips.is_empty() {
    counts.add(", with {census.skips.floors.size} skipped")
    causes.add(", or a board on a skipped floor")
  }

  expected = census.roll().rank_count()
  if answered > expected { return "Contradictory counts: {counts}. Look for {causes}." }
  if answered < expected { "Short count: {counts}." } else { none }
}

// Describes a pair of boards. If either one's floor is in doubt, one of the two may be at home.
fn swap_finding(census: Census, lower: Size, upper: Size, names: [Text]) -> Text {
  claim result.starts_with("Swapped") == diagnosis.is_sure_swap(census, lower, upper)

  boards = "{serial(census, lower)} and {serial(census, upper)}"
  floors = "{remembered(census, lower, names)} and {remembered(census, upper, names)}"
  if diagnosis.is_sure_swap(census, lower, upper) {
    "Swapped: boards {boards}, which belong on floors {floors}."
  } else {
    advice = "Check which floor each is on before moving either."
    "Possibly swapped: boards {boards} remember floors {floors}. {advice}"
  }
}

// Describes a board that's at odds with its count.
fn misfit(census: Census, at: Size, names: [Text]) -> Text? {
  landing = census.boards[at].landing
  board = "board {serial(census, at)}"
  if landing.status is :decided(:neighbors_conflict) {
    return "Contradiction: the floors that other boards remember leave none for {board}."
  }

  if landing.status is not :decided(:disputed(_)) { return none }
  memory = "{board} remembers floor {remembered(census, at, names)}"
  if remembers_skipped(census, at) {
    "Skipped floor: {memory}. Unskip that floor if the board is on it, or else wipe the board."
  } else if diagnosis.whereabouts(census, at) is some(span)
      and not (landing.memory is some(floor) and span.has(floor)) {
    "Misplaced: {memory}, but the count puts it on {one_of(span, census.skips, names)}."
  } else {
    "Unconfirmed: {memory}, but the boards in reach leave that in doubt."
  }
}

fn inspection(census: Census, open: Opening, names: [Text]) -> Text {
  lower = if open.below is some(at) { landmark(census, at, names) } else { "the controller" }
  stretch = match (open.below, open.above) {
    (_, some(at)) => "the cable between {lower} and {landmark(census, at, names)}"
    (some(_), none) if open.unreachable.is_empty() => "the return cable, from {lower} down"
    (some(_), none) => "the cable above {lower}, and the return cable"
    (none, none) => "the whole loop, starting with both cables at the controller"
  }

  if open.unreachable.is_empty() { return "Inspect {stretch}." }
  "Inspect {stretch}. It may have more than one break, or a dead board."
}

fn landmark(census: Census, at: Size, names: [Text]) -> Text {
  if diagnosis.whereabouts(census, at) is some(span) and span.low == span.high {
    "floor {names[span.low]}"
  } else {
    "board {serial(census, at)}"
  }
}

fn serial(census: Census, at: Size) -> Text { "#{census.boards[at].identity.serial}" }

fn remembered(census: Census, at: Size, names: [Text]) -> Text {
  floor = census.boards[at].landing.memory else panic("only a board with a memory is disputed")
  names[floor]
}

fn remembers_skipped(census: Census, at: Size) -> Bool {
  census.boards[at].landing.memory is some(floor) and census.skips.has(floor)
}

fn all_of(span: Span, names: [Text]) -> Text {
  if span.low == span.high { names[span.low] } else { "{names[span.low]} to {names[span.high]}" }
}

fn one_of(floors: Span?, skips: Skips, names: [Text]) -> Text {
  span = floors else return "?"
  match skips.rank(Size(span.high)) - skips.rank(Size(span.low)) {
    0 => names[span.low]
    1 => "{names[span.low]} or {names[span.high]}"
    else => "one of {all_of(span, names)}"
  }
}

// Returns the lines for the mechanic's site log. The third is left out if it would have no floors.
pub fn site_log(census: Census, names: [Text]) -> Text {
  var log = log_line("Working", diagnosis.working_floors(census), names)
    + log_line("Faulty", diagnosis.faulty_floors(census), names)
  unreachable = diagnosis.unreachable_floors(census)
  if not unreachable.is_empty() { log.add(log_line("Unreachable", unreachable, names)) }
  log
}

fn log_line(label: Str, floors: [Int], names: [Text]) -> Text {
  proved require diagnosis.are_rising(floors)

  parts = runs(floors).map(run => {
    if run.high - run.low == 1 { "{names[run.low]}, {names[run.high]}" } else { all_of(run, names) }
  })

  listing: Text = if parts.is_empty() { "none" } else { parts.join(", ") }
  "{label} ({floors.size}): {listing}\n"
}

// Groups ascending floors into runs that follow each other in the floor list.
fn runs(floors: [Int]) -> List<Span> {
  proved require diagnosis.are_rising(floors)

  // The runs have just these floors.
  claim every floor: Int {
    floors.has(floor) == any run in result { run.has(floor) }
  }

  claim every run in result { run.low <= run.high }

  // They go from the bottom up, and no two overlap or could be joined.
  claim every at in 1..result.size { result[at - 1].high + 1 < result[at].low }

  var runs = List<Span>()
  for floor in floors {
    if edit runs.last() is some(run) and run.high + 1 == floor {
      run.high = floor
    } else {
      runs.push(Span { low: floor, high: floor })
    }
  }

  runs
}
