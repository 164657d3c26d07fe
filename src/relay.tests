fn new_node(serial: Size) -> Relay {
  role: Role = if serial == 0 {
    :controller(3, Skips {})
  } else {
    :board(Landing { memory: none, status: :counting })
  }

  Relay.new(Identity { serial, boot: 1 }, role)
}

fn new_loop() -> List<Relay> { List.filled_by(4, serial => new_node(Size(serial))) }

// Runs a loop in which the cable above each position in `cuts` carries nothing.
fn run(edit nodes: List<Relay>, ticks: Int, cuts: [Int] = []) {
  for _ in 0..ticks {
    sent = nodes.map(node => node.sending)
    for at in 0..nodes.size {
      lower = (at + nodes.size - 1) % nodes.size
      var heard = Frames {}
      if not cuts.has(lower) { heard.below = sent[lower].above }
      if not cuts.has(at) { heard.above = sent[(at + 1) % nodes.size].below }
      _ = nodes[at].receive(heard)
    }
  }
}

fn seen_by(node: Relay) -> Text {
  :agreed(census) = node.outlook else return node.outlook.name
  serials = census.boards.map(board => board.identity.serial)
  if census.gap is some(gap) { "{serials[..gap]} | {serials[gap..]}" } else { "{serials}" }
}

test "on a closed loop, every node comes to see the same order" {
  var nodes = new_loop()
  run(edit nodes, 10)
  expect nodes.all(node => seen_by(node) == "[1, 2, 3]")
}

test "one break leaves the order whole, and every node knows where it is" {
  cut = each(0..4)
  var nodes = new_loop()
  run(edit nodes, each(0, 10))
  run(edit nodes, 2 * patience + 10, [cut])
  expected = ["[] | [1, 2, 3]", "[1] | [2, 3]", "[1, 2] | [3]", "[1, 2, 3] | []"][cut]
  expect nodes.all(node => seen_by(node) == expected)
}

test "two breaks cut off the boards between them, until one is mended" {
  var nodes = new_loop()
  run(edit nodes, 2 * patience + 10, [1, 3])
  expect nodes.map(seen_by) == ["[1] | []", "[1] | []", "cut_off", "cut_off"]
  run(edit nodes, patience + 10, [1])
  expect nodes.all(node => seen_by(node) == "[1] | [2, 3]")
}

test "nothing is believed while a cable is neither heard nor given up on" {
  var nodes = new_loop()
  run(edit nodes, patience - 1, [2])
  expect nodes.all(node => node.outlook is :unsure)
}

test "a board and its replacement are never counted together" {
  var nodes = new_loop()
  run(edit nodes, 10)
  nodes[2] = new_node(9)
  for _ in 0..12 {
    run(edit nodes, 1)
    for node in nodes {
      if node.outlook is :agreed(census) { expect census.boards.size == 3 }
    }
  }

  expect nodes.all(node => seen_by(node) == "[1, 9, 3]")
}

test "a controller with no boards hears only itself" {
  var nodes: List<Relay> = [new_node(0)]
  run(edit nodes, 2)
  expect seen_by(nodes[0]) == "[]"
}

test "an open loop is only believed once it has been seen for as long as a break takes" {
  var nodes = new_loop()
  run(edit nodes, 3 * patience, [1])
  nodes[3] = new_node(9)
  run(edit nodes, patience, [1])
  expect nodes.all(node => node.outlook is :unsure)
  run(edit nodes, 10, [1])
  expect nodes.all(node => seen_by(node) == "[1] | [2, 9]")
}

test "a signature is no good once the loop has changed, even if it has changed back" {
  var nodes = new_loop()
  run(edit nodes, 3 * patience, [0])
  earlier = nodes[2].own.signature
  if each(true, false) {
    run(edit nodes, 1)
  } else {
    nodes.insert(3, new_node(9))
    run(edit nodes, 1, [0])
    _ = nodes.remove(3)
  }

  run(edit nodes, 3 * patience, [0])
  expect nodes.all(node => seen_by(node) == "[] | [1, 2, 3]")
  expect nodes.all(node => node.own.signature != earlier)
}

test "a second break that passes doesn't make an open loop wait again" {
  var nodes = new_loop()
  run(edit nodes, 3 * patience, [0])
  run(edit nodes, patience + 5, [0, 2])
  expect nodes[0].outlook is :unsure
  run(edit nodes, 10, [0])
  expect nodes.all(node => seen_by(node) == "[] | [1, 2, 3]")
}
