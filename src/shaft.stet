// The simulated network: a shaft's boards and cables, with noise, and what a mechanic can do to
// them. Only this module knows where the boards really are. They learn nothing except by frames.
import random
import ./board { Board }
import ./frame { Identity }
import ./relay { Census, Frames, Relay, patience }
import ./skips { Skips }

pub type Percent = Int where 0 <= it <= 100

// A bypassed socket has its two cables joined, and passes frames on. A dead board passes nothing.
type Socket = bypassed | live(Board) | dead

// Places and cables are numbered from 0 at the bottom. Cable n is below place n, so the first comes
// from the controller, and the last is the return cable.
pub type Shaft {
  floor_count: Size,
  skips: Skips = Skips {},  // The controller keeps these in flash, with its floor list.
  controller: Relay,
  sockets: List<Socket>,
  is_cut: List<Bool>,
  next_serial: Size,
  rng: random.Rng,
  pub noise: Percent = 0,  // the chance that a frame is lost or damaged on its way
  pub readonly ticks: Size = 0,
}

pub type NoLiveBoard { pub place: Size }

// Starts with a board on each floor that remembers it. Their serial numbers go up from 1.
pub fn Shaft.new(floor_count: Size, seed: Int) -> Shaft {
  Shaft {
    floor_count,
    controller: start_controller(Identity { serial: 0, boot: 0 }, floor_count, Skips {}),
    sockets: List.filled_by(floor_count, floor => Socket.live(Board.new(floor + 1, floor))),
    is_cut: List.filled(floor_count + 1, false),
    next_serial: floor_count + 1,
    rng: random.new(seed),
  }
}

// Fits a board in place of whatever is there. It's a new one unless it has a memory.
pub fn Shaft.fit(edit self, place: Size, memory: Size?) {
  @sockets[place] = :live(Board.new(@next_serial, memory))
  @next_serial += 1
}

// Adds a landing that isn't in the floor list, with a new board and a sound cable below it. The
// places from there on move up by one.
pub fn Shaft.splice(edit self, place: Size) {
  @sockets.insert(place, :bypassed)
  @is_cut.insert(place, false)
  @fit(place, none)
}

pub fn Shaft.bypass(edit self, place: Size) { @sockets[place] = :bypassed }

pub fn Shaft.set_cut(edit self, cable: Size, is_cut: Bool) { @is_cut[cable] = is_cut }

// Exchanges whatever is at two places. A board loses power when it's unplugged.
pub fn Shaft.swap(edit self, first: Size, second: Size) {
  @sockets.swap(first, second)
  for place in [first, second] {
    if edit @sockets[place] is :live(board) { board.reboot() }
  }
}

fn Shaft.board_at(edit self, place: Size) -> edit Board fails NoLiveBoard {
  if edit @sockets[place] is :live(board) { return board }
  fail NoLiveBoard { place }
}

pub fn Shaft.reboot(edit self, place: Size) { @board_at(place).reboot() }
pub fn Shaft.wipe(edit self, place: Size) { @board_at(place).wipe() }

pub fn Shaft.kill(edit self, place: Size) {
  if @sockets[place] is not :live(_) { fail NoLiveBoard { place } }
  @sockets[place] = :dead
}

// Tells the controller all the floors to skip. Signatures only cover identities, so it takes a
// reboot to keep these out of a count that began without them.
pub fn Shaft.set_skips(edit self, take skips: Skips) {
  @skips = skips
  @reboot_controller()
}

fn Shaft.reboot_controller(edit self) {
  @controller = start_controller(@controller.own.identity.rebooted(), @floor_count, @skips)
}

fn start_controller(identity: Identity, floor_count: Size, take skips: Skips) -> Relay {
  Relay.new(identity, :controller(floor_count, skips))
}

// Returns what comes out at the far end of a cable.
fn through_noise(take frame: List<u8>, noise: Percent, edit rng: random.Rng) -> List<u8> {
  if frame.is_empty() or rng.below(100) >= noise { return frame }
  match rng.below(3) {
    0 => frame.clear()
    1 => frame.truncate(rng.below(frame.size))
    else => {
      at = rng.below(frame.size)
      frame[at] ^= u8(rng.between(1, 255))
    }
  }

  frame
}

// Returns what reaches each place on this tick, followed by what reaches the controller.
fn Shaft.arrivals(self) -> List<Frames> {
  top = @sockets.size
  var heard = List.filled(top + 1, Frames {})

  var rising = @controller.sending.above
  for place in 0..=top {
    if @is_cut[place] { rising = [] }
    if place < top and @sockets[place] is :bypassed { continue }
    heard[place].below = replace(edit rising, @sent_from(place).above)
  }

  var falling = @controller.sending.below
  for cable in reverse 0..=top {
    place = if cable == 0 { top } else { cable - 1 }
    if @is_cut[cable] { falling = [] }
    if place < top and @sockets[place] is :bypassed { continue }
    heard[place].above = replace(edit falling, @sent_from(place).below)
  }

  heard
}

fn Shaft.sent_from(self, place: Size) -> Frames {
  if @sockets.get(place) is some(:live(board)) { board.relay.sending } else { Frames {} }
}

// Carries one frame each way over every cable, and returns whether any node had news.
pub fn Shaft.tick(edit self) -> Bool {
  var is_news = false
  for place, arrived in take @arrivals() {
    heard = Frames {
      below: through_noise(take arrived.below, @noise, edit @rng),
      above: through_noise(take arrived.above, @noise, edit @rng),
    }

    if place == @sockets.size {
      if @controller.receive(heard) { is_news = true }
    } else if edit @sockets[place] is :live(board) {
      if board.tick(heard) { is_news = true }
    }
  }

  @ticks += 1
  is_news
}

// Runs one tick on bad power, in which each node has a chance of 1 in 50 of rebooting.
pub fn Shaft.flicker(edit self) {
  if @rng.below(50) == 0 { @reboot_controller() }
  for edit socket in @sockets {
    if edit socket is :live(board) and @rng.below(50) == 0 { board.reboot() }
  }

  _ = @tick()
}

// Runs until nothing changes any more, and returns the count as the controller has it. Returns none
// if noise keeps that from happening, in about ten times as long as it takes on a quiet loop.
pub fn Shaft.settle(edit self) -> Census? {
  var quiet_ticks = 0
  for _ in 0..40 * (@sockets.size + patience) {
    quiet_ticks = if @tick() { 0 } else { quiet_ticks + 1 }

    // In that time, every cable has either delivered its latest frame or been given up on.
    if quiet_ticks > patience and @controller.outlook is :agreed(census) { return census }
  }

  none
}
