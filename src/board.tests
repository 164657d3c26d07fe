import ./relay { patience }
import ./skips { Skips }

// Wires the board to a controller by both of its cables.
fn count_alone(edit board: Board, floor_count: Size) {
  var controller = Relay.new(Identity { serial: 0, boot: 0 }, :controller(floor_count, Skips {}))
  for _ in 0..6 {
    from_board = board.relay.sending
    _ = board.tick(Frames { below: controller.sending.above, above: controller.sending.below })
    _ = controller.receive(Frames { below: from_board.above, above: from_board.below })
  }
}

test "a learned floor survives a reboot, but is only served after another count" {
  var board = Board.new(1, none)
  count_alone(edit board, 1)
  expect board.floor() == 0

  board.reboot()
  expect board.landing == Landing { memory: 0, status: :counting }
  count_alone(edit board, 1)
  expect board.floor() == 0
}

test "a board in doubt remembers nothing" {
  var board = Board.new(1, none)
  count_alone(edit board, 2)
  expect board.landing.status is :decided(:ambiguous(_))
  expect board.landing.memory is none
}

test "a board from another floor keeps its memory until it's wiped" {
  var board = Board.new(1, 5)
  count_alone(edit board, 1)
  expect board.floor() is none and board.landing.memory == 5

  board.wipe()
  count_alone(edit board, 1)
  expect board.floor() == 0
}

test "a board that hears nothing stops serving, and keeps its memory" {
  var board = Board.new(1, 0)
  count_alone(edit board, 1)
  for _ in 1..patience { _ = board.tick(Frames {}) }
  expect board.floor() == 0
  _ = board.tick(Frames {})
  expect board.landing == Landing { memory: 0, status: :cut_off }
}
