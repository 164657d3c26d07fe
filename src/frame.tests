import codec

fn sample_trail(skipped: [Size]) -> List<Entry> {
  controller = Role.controller(6, Skips.of(skipped))
  landing = Landing { memory: 3, status: :decided(:serves(3)) }
  [
    Entry { identity: Identity { serial: 0, boot: 1 }, role: controller, signature: 77, spells: 2 },
    Entry { identity: Identity { serial: 4, boot: 2 }, role: :board(landing), signature: none },
  ]
}

fn sample() -> List<u8> { encode(sample_trail([])) }

fn expect_frame(trail: List<Entry>, hex: Str) {
  expect codec.hex(encode(trail)) == hex
  expect codec.from_hex(hex) is some(frame) and decode(frame) == trail
}

test "a controller's frames are those that earlier releases wrote, with or without skips" {
  start = "a204c636e63dde9d3ba2184d"
  rest = "82b4164171000102e0c1b911824775a4cd03c1cc46c1c97e0382b4164171040200"
  expect_frame(sample_trail([]), "{start}c1e49806{rest}c1e511d4")
  expect_frame(sample_trail([1, 4]), "{start}c200cb06819210420104{rest}b6fa2603")
}

test "a trail reads back as it was written" (trail: List<Entry>) {
  expect decode(encode(trail)) == trail
}

test "a frame with any one byte changed is refused" {
  frame = sample()
  for at in 0..frame.size {
    for flipped in 1..=255 {
      var damaged = copy frame
      damaged[at] ^= u8(flipped)
      expect decode(damaged) is none
    }
  }
}

test "a frame that's cut short is refused" {
  frame = sample()
  for size in 0..frame.size { expect decode(frame[..size]) is none }
}
