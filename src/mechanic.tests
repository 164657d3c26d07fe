// What can be done to a shaft, for the tests that draw a mechanic's work at random.
import ./shaft { Shaft }
import ./skips { Skips }

pub const floors = 5

pub type Place = Int where 0 <= it < floors
pub type Cable = Int where 0 <= it <= floors

// A test narrows this with a `where`, to the kinds of work that its rule has to survive. Each
// case is drawn equally often. A skip takes the place of all earlier ones.
pub type Work =
  | replace(Place)
  | spare(Place, memory: Place)
  | swap(Place, Place)
  | wipe(Place)
  | bypass(Place)
  | kill(Place)
  | unlisted(Cable)
  | cut(Cable)
  | mend(Cable)
  | skip_none
  | skip_one(Place)
  | skip_two(Place, Place)
  | flicker

pub const flicker_ticks = 20

// `memory` is what the board was fitted with, or none once it's wiped. It may have learned since.
pub data Fitted { serial: Int, memory: Size? }

pub type Socket = live(Fitted) | bypassed | dead

// A shaft, with the mechanic's own record of it. The record is never read from the shaft, so tests
// can hold the boards and the report to it.
pub data Site {
  shaft: Shaft,
  landings: List<Size?>,  // each place's floor, or none if it's unlisted
  sockets: List<Socket>,
  is_cut: List<Bool>,
  last_serial: Int,
}

pub fn Site.new(seed: Int = 1, noise: shaft.Percent = 0) -> Site {
  var site = Site {
    shaft: Shaft.new(floors, seed),
    landings: List.filled_by(floors, floor => some(Size(floor))),
    sockets: List.filled_by(floors, floor => Socket.live(Fitted {
      serial: floor + 1,
      memory: floor,
    })),
    is_cut: List.filled(floors + 1, false),
    last_serial: floors,
  }

  site.shaft.noise = noise
  site
}

pub fn Site.undergo(edit self, work: Work) {
  match work {
    :replace(place) => @fit(place, none)
    :spare(place, memory) => @fit(place, memory)
    :swap(first, second) => {
      @shaft.swap(first, second)
      @sockets.swap(first, second)
    }
    :wipe(place) => if edit @sockets[place] is :live(board) {
      @shaft.wipe(place)
      board.memory = none
    }
    :bypass(place) => {
      @shaft.bypass(place)
      @sockets[place] = :bypassed
    }
    :kill(place) => {
      if @sockets[place] is not :live(_) { @fit(place, none) }
      @shaft.kill(place)
      @sockets[place] = :dead
    }
    :unlisted(place) => {
      @shaft.splice(place)
      @landings.insert(place, none)
      @sockets.insert(place, @next_board(none))
      @is_cut.insert(place, false)
    }
    :cut(cable) => @set_cut(cable, true)
    :mend(cable) => @set_cut(cable, false)
    :skip_none => @shaft.set_skips(Skips {})
    :skip_one(floor) => @shaft.set_skips(Skips.of([floor]))
    :skip_two(first, second) => @shaft.set_skips(Skips.of([first, second]))
    :flicker => for _ in 0..flicker_ticks { @shaft.flicker() }
  }
}

fn Site.fit(edit self, place: Size, memory: Size?) {
  @shaft.fit(place, memory)
  @sockets[place] = @next_board(memory)
}

fn Site.next_board(edit self, memory: Size?) -> Socket {
  @last_serial += 1
  :live(Fitted { serial: @last_serial, memory })
}

// Unlike `Work`, this reaches the cables that unlisted landings add.
pub fn Site.set_cut(edit self, cable: Size, is_cut: Bool) {
  @shaft.set_cut(cable, is_cut)
  @is_cut[cable] = is_cut
}
