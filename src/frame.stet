// What a node says to its neighbor, and how that's written on the cable.
import bytes { Bytes }
import crc
import ./placement { Verdict }
import ./skips { Skips }

// One power-up of one node. A board can't be moved without a reboot, so this names a place too.
pub data Identity { serial: Size, boot: Size }

pub fn Identity.rebooted(self) -> Identity { Identity { ..self, boot: @boot + 1 } }

pub type Status =
  | counting  // It hasn't been in an agreed count since it booted.
  | cut_off   // The nodes that it can reach don't include the controller.
  | decided(Verdict)

pub data Landing { memory: Size?, status: Status }

pub type Role = controller(floor_count: Size, skips: Skips) | board(Landing)

// How a role is written on the cable. A controller only mentions skips if it has some, so other
// shafts' frames don't carry them.
type WrittenRole =
  | controller(floor_count: Size)
  | board(Landing)
  | skipping_controller(floor_count: Size, skips: Skips)

Role is StandIn {
  fn stand_in(self) -> WrittenRole {
    match self {
      :controller(floor_count, skips) if skips.is_empty() => :controller(floor_count)
      :controller(floor_count, skips) => :skipping_controller(floor_count, skips)
      :board(landing) => :board(landing)
    }
  }

  fn from_stand_in(take written: WrittenRole) -> Role? {
    match take written {
      :controller(floor_count) => :controller(floor_count, Skips {})
      :skipping_controller(floor_count, skips) => :controller(floor_count, skips)
      :board(landing) => :board(landing)
    }
  }
}

// What one node says of itself. `signature` is a digest of the nodes that it sees, once it's sure
// enough of them. `spells` tells this time that it has its neighbors or breaks from an earlier one.
pub data Entry { identity: Identity, role: Role, signature: u64?, spells: Size = 0 }

Entry is Bytes

const checksum_size = 4

// A frame holds a trail: the entries of the nodes that it has come through, ending with the sender.
// So its length is the count, and the remembered floors travel with it.
pub fn encode(trail: List<Entry>) -> List<u8> {
  var frame = bytes.encode(trail)
  frame.put_be32(crc.crc32c(0, frame))
  frame
}

// Returns none if the frame was damaged.
pub fn decode(frame: [u8]) -> List<Entry>? {
  body_size = frame.size - checksum_size
  checksum = try frame.be32(body_size)
  body = frame[..body_size]
  if checksum != crc.crc32c(0, body) { return none }
  bytes.try_decode<List<Entry>>(body)
}
