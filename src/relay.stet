// The rules that every node on the loop follows, whether it's a board or the controller.
//
// On each tick, a node passes what it last heard from below upward, and what it last heard from
// above downward, with its own entry added. Repeating it all needs no acknowledgments, and makes a
// lost frame or a reboot only a delay.
//
// A trail can be out of date, though, and hold both a board and its replacement. So each node signs
// the list of nodes that it sees, and a list is only believed once everyone in it has signed it.
// Each of them has then seen all the others, which shows that they were all plugged in at one
// moment. On a closed loop, news of each has also crossed every cable while it was plugged in.
// An open loop takes a wait as well, which is in open_loop.stet.
part open_loop

import bytes
import crc
import ./frame { Entry, Identity, Landing, Role }
import ./placement { Roll }
import ./skips { Skips }

// How many ticks without a sound frame it takes for a cable to count as broken.
pub const patience = 32

// A frame for each of a node's two cables. An empty one stands for silence.
pub data Frames { below: List<u8> = [], above: List<u8> = [] }

pub data Member { identity: Identity, landing: Landing }

// An agreed count. The boards are in order from the bottom up. If the loop is open, `gap` says how
// many of them are below the opening, and the rest are reached by the return cable.
pub data Census { floor_count: Size, boards: List<Member>, gap: Size?, skips: Skips }

pub fn Census.roll(self) -> Roll {
  claim result.floor_count == @floor_count and result.gap == @gap and result.skips == @skips
  claim result.memories.size == @boards.size
  claim every at, board in @boards { result.memories[at] == board.landing.memory }

  Roll {
    floor_count: @floor_count,
    memories: @boards.map(board => board.landing.memory),
    gap: @gap,
    skips: @skips,
  }
}

pub type Outlook = unsure | cut_off | agreed(Census)

type LinkState = listening | connected | broken

// One cable's end. The trail has the farthest node first, and `frame` is what it was read from.
type Link {
  state: LinkState = :listening,
  trail: List<Entry> = [],
  frame: List<u8> = [],
  silent_ticks: Size = 0,
  spells: Spells = Spells {},
}

spec fn leaves_out(trail: [Entry], serial: Size) -> Bool {
  every entry in trail { entry.identity.serial != serial }
}

// Returns whether there's news.
fn Link.receive(edit self, heard: [u8], own_serial: Size) -> Bool {
  claim if leaves_out(old @trail, own_serial) { leaves_out(@trail, own_serial) }

  if @state is :connected and heard == @frame {
    @silent_ticks = 0
    return false
  }

  var trail = frame.decode(heard) else return @wait()

  // On a closed loop the trail has been here before, and only its latest lap is kept.
  if trail.find_last_where(entry => entry.identity.serial == own_serial) is some(at) {
    trail.remove_range(0, at + 1)
  }

  is_news = @state is not :connected or trail != @trail
  @spells.hear(trail.last()?.identity)
  self = Link { state: :connected, trail, frame: copy heard, spells: @spells }
  is_news
}

// Returns whether the cable has just come to count as broken.
fn Link.wait(edit self) -> Bool {
  if @state is :broken { return false }
  @silent_ticks += 1
  if @silent_ticks < patience { return false }
  @spells.begin()
  self = Link { state: :broken, spells: @spells }
  true
}

// Returns a frame of the trail with this entry added. It's added in place, to save a long copy.
fn Link.pass_on(edit self, own: Entry) -> List<u8> {
  claim self == old self

  @trail.push(own)
  encoded = frame.encode(@trail)
  _ = @trail.pop()
  encoded
}

pub type Relay {
  pub readonly own: Entry,
  below: Link = Link {},
  above: Link = Link {},
  watch: Watch = Watch {},
  pub readonly outlook: Outlook = :unsure,
  pub readonly sending: Frames = Frames {},
}
  // Nothing that it hears passes for its own entry.
  claim leaves_out(@below.trail, @own.identity.serial)
    and leaves_out(@above.trail, @own.identity.serial)

// Whether any agreed count has this node only as it describes itself.
pub spec fn is_true_to(outlook: Outlook, identity: Identity, role: Role) -> Bool {
  if outlook is :agreed(census) {
    every board in census.boards {
      if board.identity == identity { role == :board(board.landing) }
    }
  }
}

// Starts with nothing heard, as after a reboot.
pub fn Relay.new(identity: Identity, role: Role) -> Relay {
  claim result.own.identity == identity and result.own.role == role

  var relay = Relay { own: Entry { identity, role, signature: none } }
  relay.refresh()
  relay
}

// Takes one tick's frames, and returns whether there's news.
pub fn Relay.receive(edit self, heard: Frames) -> Bool {
  claim @own.identity == old @own.identity and @own.role == old @own.role
  claim if result { is_true_to(@outlook, @own.identity, @own.role) }

  is_news_below = @below.receive(heard.below, @own.identity.serial)
  is_news_above = @above.receive(heard.above, @own.identity.serial)
  is_time_to_sign = @watch.tick()
  is_news = is_news_below or is_news_above or is_time_to_sign
  if is_news { @refresh() }
  is_news
}

// Changes what this node says of itself.
pub fn Relay.announce(edit self, role: Role) {
  claim @own.identity == old @own.identity and @own.role == role

  if role == @own.role { return }
  @own.role = role
  @refresh()
}

// Works out afresh what this node signs, believes and sends.
fn Relay.refresh(edit self) {
  claim @own.identity == old @own.identity and @own.role == old @own.role
  claim is_true_to(@outlook, @own.identity, @own.role)

  @own.spells = @below.spells.sum_with(@above.spells)
  chain = @chain()
  @own.signature = @watch.sign(chain)
  @outlook = if chain is some(seen) and @have_all_signed() { seen.outlook() } else { :unsure }
  @sending = Frames { below: @above.pass_on(@own), above: @below.pass_on(@own) }
}

// Returns whether this node has signed a list, and every node that it hears of has signed the same.
fn Relay.have_all_signed(self) -> Bool {
  signature = @own.signature else return false
  @below.trail.all(entry => entry.signature == signature)
    and @above.trail.all(entry => entry.signature == signature)
}

// The nodes that one node sees, in upward order, starting at the controller if it's among them. If
// the loop is open, `gap` is the number of nodes before the opening.
type Chain { nodes: List<Entry>, gap: Size? }

// Joins the two trails, unless a cable is still in doubt or they tell different stories.
fn Relay.chain(self) -> Chain? {
  claim if result is some(chain) {
    every entry in chain.nodes {
      if entry.identity == @own.identity { entry.role == @own.role }
    }
  }

  if @below.state is :listening or @above.state is :listening { return none }
  lower = @below.trail
  upper = @above.trail
  is_closed =
    @below.state is :connected and @above.state is :connected and are_mirrored(lower, upper)
  if not is_closed and have_a_node_in_common(lower, upper) { return none }

  var nodes = lower + [@own]
  if not is_closed { nodes.append(upper.reversed()) }
  if nodes.find_where(entry => entry.role is :controller(_, _)) is some(start) {
    nodes.rotate_left(start)
    return Chain { gap: if is_closed { none } else { nodes.size - start }, nodes }
  }

  Chain { gap: nodes.size, nodes }
}

// Returns whether the trails have the same nodes in opposite orders, as they do on a closed loop.
fn are_mirrored(lower: [Entry], upper: [Entry]) -> Bool {
  lower.size == upper.size
    and every at, entry in lower { entry.identity == upper[upper.size - 1 - at].identity }
}

fn have_a_node_in_common(lower: [Entry], upper: [Entry]) -> Bool {
  serials = Set.of(lower.map(entry => entry.identity.serial))
  upper.any(entry => serials.has(entry.identity.serial))
}

// This leaves out what the boards remember, so that one's learning doesn't restart the count.
fn Chain.digest(self) -> u64 {
  nodes = @nodes.map(entry => (entry.identity.serial, entry.identity.boot))
  opening = @gap.map(gap => (gap, @nodes.map(entry => entry.spells)))
  crc.crc64(0, bytes.encode((nodes, opening)))
}

fn Chain.outlook(self) -> Outlook {
  claim if result is :agreed(census) {
    census.boards.size == @nodes.size - 1 and every at, board in census.boards {
      @nodes[at + 1].identity == board.identity and @nodes[at + 1].role == :board(board.landing)
    }
  }

  // The count has just the floors and the skips that its own controller sent.
  claim if result is :agreed(census) {
    @nodes[0].role == :controller(census.floor_count, census.skips)
  }

  :controller(floor_count, skips) = @nodes[0].role else return :cut_off
  boards = @nodes[1..].map(entry => {
    :board(landing) = entry.role else panic("a loop has only one controller")
    Member { identity: entry.identity, landing }
  })

  :agreed(Census { floor_count, boards, gap: @gap.map(nodes => Size(nodes - 1)), skips })
}
