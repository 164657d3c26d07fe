// Returns the floor that each place's buttons really ask for, with - for none.
fn Shaft.served(self) -> Text {
  @sockets
    .map(socket => {
      if socket is :live(board) and board.floor() is some(floor) { "{floor}" } else { "-" }
    })
    .join("")
}

fn Shaft.served_once_settled(edit self) -> Text {
  expect @settle() is not none
  @served()
}

test "a shaft of new boards counts itself through noise, with or without a break" {
  var shaft = Shaft.new(5, each(1, 2))
  shaft.noise = each(0, 50)
  for place in 0..5 { shaft.fit(place, none) }
  cable = each(0..7)
  if cable < 6 { shaft.set_cut(cable, true) }
  expect shaft.served_once_settled() == "01234"
}

test "a replacement beside a bypass waits until the bypass is filled" {
  var shaft = Shaft.new(5, 1)
  shaft.bypass(2)
  shaft.fit(3, none)
  expect shaft.served_once_settled() == "01--4"
  shaft.fit(2, none)
  expect shaft.served_once_settled() == "01234"
}

test "an unlisted landing stops new boards, and no others" {
  var shaft = Shaft.new(4, 1)
  shaft.fit(3, none)
  shaft.splice(1)
  expect shaft.served_once_settled() == "0-12-"
  shaft.bypass(1)
  expect shaft.served_once_settled() == "0-123"
}

test "swapped boards serve again once they're put back or wiped" {
  var shaft = Shaft.new(5, 1)
  shaft.swap(1, 3)
  expect shaft.served_once_settled() == "0-2-4"
  if each(true, false) {
    shaft.swap(1, 3)
  } else {
    shaft.wipe(1)
    shaft.wipe(3)
  }

  expect shaft.served_once_settled() == "01234"
}

test "a dead board stops only its own landing" {
  var shaft = Shaft.new(4, 1)
  shaft.kill(1)
  expect shaft.served_once_settled() == "0-23"
  expect shaft.reboot(1) fails NoLiveBoard { place: 1 }
}

test "a reboot doesn't interrupt the other landings" {
  var shaft = Shaft.new(4, 1)
  shaft.set_cut(2, each(true, false))
  _ = shaft.settle()
  shaft.reboot(1)
  for _ in 0..2 * patience {
    _ = shaft.tick()
    expect ["0-23", "0123"].has(shaft.served())
  }

  expect shaft.served() == "0123"
}

test "a loop that's nearly all noise doesn't settle" {
  var shaft = Shaft.new(12, 1)
  shaft.noise = 92
  expect shaft.settle() is none
}
