// The rules that a landing board follows.
import ./frame { Identity, Landing, Status }
import ./placement { Verdict }
import ./relay { Census, Frames, Outlook, Relay }

// A board keeps its identity and its memory in flash. A reboot loses everything else.
pub type Board {
  pub readonly identity: Identity,
  pub readonly landing: Landing,
  pub readonly relay: Relay,
}
  // Its buttons only ever ask for the floor that it remembers.
  claim if @landing.status is :decided(:serves(floor)) { @landing.memory == floor }

  // What it tells the others, and so the report, is what it really remembers and serves.
  claim @relay.own.identity == @identity and @relay.own.role == :board(@landing)

  // Only a wipe changes a floor that it has learned, and only a count gives it one or starts its
  // buttons.
  claim every method except [wipe] {
    old @landing.memory is none or @landing.memory == old @landing.memory
  }
  claim every method except [tick] {
    (@landing.memory is none or @landing.memory == old @landing.memory)
      and (@landing.status is not :decided(_) or @landing.status == old @landing.status)
  }

fn power_up(identity: Identity, memory: Size?) -> Board {
  // It may have been moved while it was off, so it serves no floor until it has been counted.
  landing = Landing { memory, status: :counting }
  Board { identity, landing, relay: Relay.new(identity, :board(landing)) }
}

pub fn Board.new(serial: Size, memory: Size?) -> Board {
  claim result.landing.memory == memory and result.floor() is none

  power_up(Identity { serial, boot: 0 }, memory)
}

pub fn Board.reboot(edit self) {
  claim @landing.memory == old @landing.memory and @floor() is none

  self = power_up(@identity.rebooted(), @landing.memory)
}

// Makes it a new board again, as a mechanic's reset button would.
pub fn Board.wipe(edit self) {
  claim @landing.memory is none and @floor() is none

  self = power_up(@identity.rebooted(), none)
}

// Returns the floor that its call buttons ask for, if they work.
pub fn Board.floor(self) -> Size? {
  if @landing.status is :decided(:serves(floor)) { floor } else { none }
}

// Returns what a relay makes of one tick's frames, or none if they're no news. Only claims use it.
fn news(relay: Relay, heard: Frames) -> Outlook? {
  var listener = copy relay
  if listener.receive(heard) { listener.outlook } else { none }
}

// Whether this is the verdict that the count gives the board, at its own place and with its own
// memory.
spec fn is_own_verdict(
  census: Census,
  identity: Identity,
  memory: Size?,
  verdict: Verdict,
) -> Bool {
  any at, board in census.boards {
    board.identity == identity
      and board.landing.memory == memory
      and verdict == census.roll().decide(at)
  }
}

// Takes one tick's frames, and returns whether there was news.
pub fn Board.tick(edit self, heard: Frames) -> Bool {
  // Nothing that a board hears can change a floor that it has learned.
  claim old @landing.memory is none or @landing.memory == old @landing.memory

  // In an agreed count it takes the verdict for its own place, and its buttons follow that.
  claim if news(old @relay, heard) is some(:agreed(census)) {
    @landing.status is :decided(verdict)
      and is_own_verdict(census, @identity, old @landing.memory, verdict)
      and if verdict is :serves(floor) {
        @floor() == floor and @landing.memory == floor
      } else {
        @floor() is none and @landing.memory == old @landing.memory
      }
  }

  // It serves no floor that's skipped in that count, and learns none if a board remembers one.
  claim if news(old @relay, heard) is some(:agreed(census)) {
    (if @floor() is some(floor) { not census.skips.has(floor) })
      and if placement.remembers_a_skip(census.roll()) { @landing.memory == old @landing.memory }
  }

  // Otherwise it learns nothing. It stops serving if it's cut off, or else carries on as it was.
  claim if news(old @relay, heard) is some(:cut_off) {
    @floor() is none and @landing.memory == old @landing.memory
  }

  claim if news(old @relay, heard) is none | some(:unsure) { @landing == old @landing }
  claim @identity == old @identity

  if not @relay.receive(heard) { return false }
  @landing = updated(@landing, @identity, @relay.outlook)
  @relay.announce(:board(@landing))
  true
}

fn updated(landing: Landing, identity: Identity, outlook: Outlook) -> Landing {
  status: Status = match outlook {
    // A neighbor's reboot mustn't take this landing out of service.
    :unsure => landing.status
    :cut_off => :cut_off
    :agreed(census) => {
      at = census.boards.find_where(board => board.identity == identity)
        else panic("a board is always in its own census")
      :decided(census.roll().decide(at))
    }
  }

  if landing.memory is none and status is :decided(:serves(floor)) {
    Landing { memory: floor, status }
  } else {
    Landing { ..landing, status }
  }
}
