// The rules that a landing board follows.
import ./frame { Identity, Landing, Status }
import ./relay { Frames, Outlook, Relay }

// A board keeps its identity and its memory in flash. A reboot loses everything else.
pub type Board {
  pub readonly identity: Identity,
  pub readonly landing: Landing,
  pub readonly relay: Relay,
}

fn power_up(identity: Identity, memory: Size?) -> Board {
  // It may have been moved while it was off, so it serves no floor until it has been counted.
  landing = Landing { memory, status: :counting }
  Board { identity, landing, relay: Relay.new(identity, :board(landing)) }
}

pub fn Board.new(serial: Size, memory: Size?) -> Board {
  power_up(Identity { serial, boot: 0 }, memory)
}

pub fn Board.reboot(edit self) {
  claim @landing.memory == old @landing.memory and @floor() is none

  self = power_up(@identity.rebooted(), @landing.memory)
}

// Makes it a new board again, as a mechanic's reset button would.
pub fn Board.wipe(edit self) { self = power_up(@identity.rebooted(), none) }

// Returns the floor that its call buttons ask for, if they work.
pub fn Board.floor(self) -> Size? {
  if @landing.status is :decided(:serves(floor)) { floor } else { none }
}

// Takes one tick's frames, and returns whether there was news.
pub fn Board.tick(edit self, heard: Frames) -> Bool {
  // Nothing that a board hears can change a floor that it has learned.
  claim old @landing.memory is none or @landing.memory == old @landing.memory

  if not @relay.receive(heard) { return false }
  @landing = updated(@landing, @identity, @relay.outlook)
  @relay.announce(:board(@landing))
  true
}

fn updated(landing: Landing, identity: Identity, outlook: Outlook) -> Landing {
  status: Status = match outlook {
    // A neighbor's reboot mustn't take this landing out of service.
    :unsure => landing.status
    :cut_off => :cut_off
    :agreed(census) => {
      at = census.boards.find_where(board => board.identity == identity)
        else panic("a board is always in its own census")
      :decided(census.roll().decide(at))
    }
  }

  if landing.memory is none and status is :decided(:serves(floor)) {
    Landing { memory: floor, status }
  } else {
    Landing { ..landing, status }
  }
}
