// Words a count for a mechanic. `names` is the building's floor list, from the bottom up.
import unicode
import ./diagnosis { Opening }
import ./placement { Span }
import ./relay { Census }

// Returns a table of the shaft from the top down, and then a line for each thing to look at.
pub fn text(census: Census, names: [Text]) -> Text {
  header: List<Text> = ["Floor", "Board", "State"]
  var page = unicode.format_table([header] + rows(census, names).reversed(), [])
  for line in findings(census, names) { page.add("{line}\n") }
  page
}

fn rows(census: Census, names: [Text]) -> List<List<Text>> {
  var rows = List<List<Text>>(), bypassed = diagnosis.bypassed_floors(census).reversed()
  for at in 0..=census.boards.size {
    if census.gap == Size(at) and diagnosis.opening(census) is some(open) {
      add_bypassed(edit rows, edit bypassed, open.unreachable.low, names)
      rows.push(opening_row(open, names))
    }

    if at == census.boards.size { break }
    span = diagnosis.whereabouts(census, at)
    if span is some(floors) { add_bypassed(edit rows, edit bypassed, floors.low, names) }
    rows.push([one_of(span, names), serial(census, at), state(census, at, names)])
  }

  add_bypassed(edit rows, edit bypassed, names.size, names)
  rows
}

// Moves the floors below `limit` from `bypassed`, which has the lowest last, to the rows.
fn add_bypassed(edit rows: List<List<Text>>, edit bypassed: List<Int>, limit: Int, names: [Text]) {
  while bypassed.last() is some(floor) and floor < limit {
    rows.push([names[floor], "-", "no board on the loop"])
    _ = bypassed.pop()
  }
}

fn opening_row(open: Opening, names: [Text]) -> List<Text> {
  if open.unreachable.is_empty() { return ["", "", "-- break --"] }
  [all_of(open.unreachable, names), "?", "unreachable, condition unknown"]
}

fn state(census: Census, at: Size, names: [Text]) -> Text {
  landing = census.boards[at].landing
  match landing.status {
    :decided(:serves(_)) => "in service"
    :decided(:ambiguous(_)) => "unassigned: its floor is ambiguous"
    :decided(:counts_conflict) => {
      above = census.boards.size - 1 - at
      "unassigned: contradictory counts, {at} below and {above} above"
    }
    :decided(:neighbors_conflict) => "unassigned: its count contradicts what others remember"
    :decided(:disputed(_)) => "out of service: remembers floor {remembered(census, at, names)}"
    :counting | :cut_off => "still counting"
  }
}

fn findings(census: Census, names: [Text]) -> List<Text> {
  if diagnosis.is_sound(census) {
    return ["The loop is closed, and every floor is in service."]
  }

  var lines = List<Text>()
  counts =
    "{census.boards.size.with_noun("board")} answered for a list of {names.size.with_noun("floor")}"
  if census.boards.size > names.size {
    lines.push("Contradictory counts: {counts}. Look for an unlisted landing.")
  } else if census.boards.size < names.size {
    lines.push("Short count: {counts}.")
  }

  pairs = diagnosis.swapped_pairs(census)
  for (lower, upper) in pairs { lines.push(swap_finding(census, lower, upper, names)) }

  for at in 0..census.boards.size {
    is_paired = pairs.any(((lower, upper)) => at == lower or at == upper)
    if not is_paired and misfit(census, at, names) is some(line) { lines.push(line) }
  }

  if diagnosis.opening(census) is some(open) { lines.push(inspection(census, open, names)) }
  lines
}

// Describes a pair of boards. If either one's floor is in doubt, one of the two may be at home.
fn swap_finding(census: Census, lower: Size, upper: Size, names: [Text]) -> Text {
  claim result.starts_with("Swapped") == diagnosis.is_sure_swap(census, lower, upper)

  boards = "{serial(census, lower)} and {serial(census, upper)}"
  floors = "{remembered(census, lower, names)} and {remembered(census, upper, names)}"
  if diagnosis.is_sure_swap(census, lower, upper) {
    "Swapped: boards {boards}, which belong on floors {floors}."
  } else {
    advice = "Check which floor each is on before moving either."
    "Possibly swapped: boards {boards} remember floors {floors}. {advice}"
  }
}

// Describes a board that's at odds with its count.
fn misfit(census: Census, at: Size, names: [Text]) -> Text? {
  landing = census.boards[at].landing
  board = "board {serial(census, at)}"
  if landing.status is :decided(:neighbors_conflict) {
    return "Contradiction: the floors that other boards remember leave none for {board}."
  }

  :decided(:disputed(span)) = landing.status else return none
  memory = "{board} remembers floor {remembered(census, at, names)}"
  if span.is_empty() or (landing.memory is some(floor) and span.has(floor)) {
    "Unconfirmed: {memory}, but the boards in reach leave that in doubt."
  } else {
    "Misplaced: {memory}, but the count puts it on {one_of(span, names)}."
  }
}

fn inspection(census: Census, open: Opening, names: [Text]) -> Text {
  lower = if open.below is some(at) { landmark(census, at, names) } else { "the controller" }
  stretch = match (open.below, open.above) {
    (_, some(at)) => "the cable between {lower} and {landmark(census, at, names)}"
    (some(_), none) if open.unreachable.is_empty() => "the return cable, from {lower} down"
    (some(_), none) => "the cable above {lower}, and the return cable"
    (none, none) => "the whole loop, starting with both cables at the controller"
  }

  if open.unreachable.is_empty() { return "Inspect {stretch}." }
  "Inspect {stretch}. It may have more than one break, or a dead board."
}

fn landmark(census: Census, at: Size, names: [Text]) -> Text {
  if diagnosis.whereabouts(census, at) is some(span) and span.low == span.high {
    "floor {names[span.low]}"
  } else {
    "board {serial(census, at)}"
  }
}

fn serial(census: Census, at: Size) -> Text { "#{census.boards[at].identity.serial}" }

fn remembered(census: Census, at: Size, names: [Text]) -> Text {
  floor = census.boards[at].landing.memory else panic("only a board with a memory is disputed")
  names[floor]
}

fn all_of(span: Span, names: [Text]) -> Text {
  if span.low == span.high { names[span.low] } else { "{names[span.low]} to {names[span.high]}" }
}

fn one_of(floors: Span?, names: [Text]) -> Text {
  span = floors else return "?"
  match span.high - span.low {
    0 => names[span.low]
    1 => "{names[span.low]} or {names[span.high]}"
    else => "one of {all_of(span, names)}"
  }
}
