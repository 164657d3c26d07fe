// Decides for every board. `boards` has a digit for each remembered floor, or ? for a new board.
fn verdicts(floor_count: Size, boards: Str) -> List<Verdict> {
  memories = boards.bytes.map(byte => if byte == '?' { none } else { Size.of(byte - '0') })
  roll = Roll { floor_count, memories }
  List.filled_by(boards.size, at => roll.decide(at))
}

fn between(low: Int, high: Int) -> Span { Span { low, high } }

test "a full count gives every new board its floor" {
  expect verdicts(1, "?") == [:serves(0)]
  expect verdicts(3, "???") == [:serves(0), :serves(1), :serves(2)]
}

test "a short count alone leaves every new board in doubt" {
  expect verdicts(3, "??") == [:ambiguous(between(0, 1)), :ambiguous(between(1, 2))]
}

test "known neighbors settle a short count, unless the missing landing is between them" {
  expect verdicts(5, "0?24")[1] == :serves(1)
  expect verdicts(5, "02?4")[2] == :serves(3)
  expect verdicts(5, "?134")[0] == :serves(0)
  expect verdicts(5, "013?")[3] == :serves(4)
  expect verdicts(6, "0??35")[2] == :serves(2)
  expect verdicts(5, "0?34")[1] == :ambiguous(between(1, 2))
}

test "too many boards leave a new one unassigned, even between known neighbors" {
  expect verdicts(4, "0?2?3")
    == [:serves(0), :counts_conflict, :serves(2), :counts_conflict, :serves(3)]
}

test "neighbors that leave no room are a conflict" {
  expect verdicts(5, "0?14")[1] == :neighbors_conflict
  expect verdicts(4, "02?3")[2] == :neighbors_conflict
}
