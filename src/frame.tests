fn sample() -> List<u8> {
  landing = Landing { memory: 3, status: :decided(:serves(3)) }
  encode([
    Entry { identity: Identity { serial: 0, boot: 1 }, role: :controller(6), signature: 77 },
    Entry { identity: Identity { serial: 4, boot: 2 }, role: :board(landing), signature: none },
  ])
}

test "a trail reads back as it was written" (trail: List<Entry>) {
  expect decode(encode(trail)) == trail
}

test "a frame with any one byte changed is refused" {
  frame = sample()
  for at in 0..frame.size {
    for flipped in 1..=255 {
      var damaged = copy frame
      damaged[at] ^= u8(flipped)
      expect decode(damaged) is none
    }
  }
}

test "a frame that's cut short is refused" {
  frame = sample()
  for size in 0..frame.size { expect decode(frame[..size]) is none }
}
