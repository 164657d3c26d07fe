// Returns the floor that each place's buttons really ask for, with - for none.
fn Shaft.served(self) -> Text {
  @sockets
    .map(socket => {
      if socket is :live(board) and board.floor() is some(floor) { "{floor}" } else { "-" }
    })
    .join("")
}

fn Shaft.served_once_settled(edit self) -> Text {
  census = @settle()
  expect census is not none
  if census is some(count) { @expect_true_count(count) }
  @served()
}

// The proofs about a report suppose that its count is true, and that each verdict was made from it.
fn Shaft.expect_true_count(self, census: Census) {
  breaks = List
    .filled_by(@is_cut.size, cable => cable)
    .filter(
      cable => @is_cut[cable]
        or @sockets.get(cable) is some(:dead)
        or @sockets.get(cable - 1) is some(:dead)
    )
  var reached = List<relay.Member>(), below = 0
  for place, socket in @sockets {
    :live(board) = socket else continue
    is_below = breaks.all(cable => cable > place)
    if is_below or breaks.all(cable => cable <= place) {
      reached.push(relay.Member { identity: board.identity, landing: board.landing })
      below += Int(is_below)
    } else {
      expect board.landing.status is :cut_off
    }
  }

  gap: Size? = if breaks.is_empty() { none } else { Size(below) }
  expect census == Census { floor_count: @floor_count, boards: reached, gap, skips: @skips }
  for at, board in reached {
    expect board.landing.status == :decided(census.roll().decide(at))
    if board.landing.status is :decided(:serves(floor)) { expect not @skips.has(floor) }
  }
}

test "a shaft of new boards counts itself through noise, with or without a break" {
  var shaft = Shaft.new(5, each(1, 2))
  shaft.noise = each(0, 50)
  for place in 0..5 { shaft.fit(place, none) }
  cable = each(0..7)
  if cable < 6 { shaft.set_cut(cable, true) }
  expect shaft.served_once_settled() == "01234"
}

test "a replacement beside a bypass waits until the bypass is filled" {
  var shaft = Shaft.new(5, 1)
  shaft.bypass(2)
  shaft.fit(3, none)
  expect shaft.served_once_settled() == "01--4"
  shaft.fit(2, none)
  expect shaft.served_once_settled() == "01234"
}

test "an unlisted landing stops new boards, and no others" {
  var shaft = Shaft.new(4, 1)
  shaft.fit(3, none)
  shaft.splice(1)
  expect shaft.served_once_settled() == "0-12-"
  shaft.bypass(1)
  expect shaft.served_once_settled() == "0-123"
}

test "swapped boards serve again once they're put back or wiped" {
  var shaft = Shaft.new(5, 1)
  shaft.swap(1, 3)
  expect shaft.served_once_settled() == "0-2-4"
  if each(true, false) {
    shaft.swap(1, 3)
  } else {
    shaft.wipe(1)
    shaft.wipe(3)
  }

  expect shaft.served_once_settled() == "01234"
}

test "a dead board stops only its own landing" {
  var shaft = Shaft.new(4, 1)
  shaft.kill(1)
  expect shaft.served_once_settled() == "0-23"
  expect shaft.reboot(1) fails NoLiveBoard { place: 1 }
}

test "a swap and a dead board don't stop the landings between them" {
  var shaft = Shaft.new(6, 1)
  shaft.swap(0, 1)
  shaft.fit(2, none)
  shaft.kill(4)
  expect shaft.served_once_settled() == "--23-5"
}

test "a reboot doesn't interrupt the other landings" {
  var shaft = Shaft.new(4, 1)
  shaft.set_cut(2, each(true, false))
  _ = shaft.settle()
  shaft.reboot(1)
  for _ in 0..3 * patience {
    _ = shaft.tick()
    expect ["0-23", "0123"].has(shaft.served())
  }

  expect shaft.served() == "0123"
}

test "twelve new boards settle through 80% noise, with or without a break" {
  var shaft = Shaft.new(12, each(1..=10))
  shaft.noise = 80
  for place in 0..12 { shaft.fit(place, none) }
  shaft.set_cut(6, each(true, false))
  expect shaft.served_once_settled() == "01234567891011"
}

test "a loop that's nearly all noise doesn't settle" {
  var shaft = Shaft.new(12, 1)
  shaft.noise = 92
  expect shaft.settle() is none
}

// The tests below act at any moment of a count, and compare every tick with where the boards are.
const floors = 5

type Place = Int where 0 <= it < floors
type Cable = Int where 0 <= it <= floors
type Pause = Int where 0 <= it <= 3 * patience
type Noise = Int where 0 <= it <= 50

type Action = replace(Place) | bypass(Place) | kill(Place) | cut(Cable) | mend(Cable) | flicker

type Steps = List<(Action, Pause)> where it.size <= 16

fn Shaft.act(edit self, action: Action) {
  match action {
    :replace(place) => @fit(place, none)
    :bypass(place) => @bypass(place)
    :kill(place) => if @sockets[place] is :live(_) { @kill(place) }
    :cut(cable) => @set_cut(cable, true)
    :mend(cable) => @set_cut(cable, false)
    :flicker => for _ in 0..20 {
      @flicker()
      @expect_no_wrong_floor()
    }
  }
}

fn Shaft.expect_no_wrong_floor(self) {
  for place, socket in @sockets {
    if socket is :live(board) and board.floor() is some(floor) { expect floor == place }
  }
}

fn Shaft.run_and_watch(edit self, ticks: Int) {
  for _ in 0..ticks {
    _ = @tick()
    @expect_no_wrong_floor()
  }
}

test "no button ever calls the wrong floor, and all work once the shaft is repaired" (
  steps: Steps,
  noise: Noise,
  seed: Int,
) {
  var shaft = Shaft.new(floors, seed)
  shaft.noise = noise
  for (action, pause) in steps {
    shaft.act(action)
    shaft.run_and_watch(pause)
  }

  for cable in 0..=floors { shaft.set_cut(cable, false) }
  for place in 0..floors {
    if shaft.sockets[place] is not :live(_) { shaft.fit(place, none) }
  }

  expect shaft.served_once_settled() == "01234"
}

test "a board that has been taken out doesn't make up for a bypass in a later count" {
  var shaft = Shaft.new(floors, each(1, 2))
  shaft.noise = each(0, 40)
  for place in 0..floors { shaft.fit(place, none) }
  shaft.bypass(each(0..floors))
  shaft.run_and_watch(each(1, 3, 20))

  // This moves the bypass, so there are never enough boards at one time.
  bypassed = shaft.sockets.find_where(socket => socket is :bypassed) else panic("one is bypassed")
  shaft.bypass((bypassed + each(1..floors)) % floors)
  shaft.fit(bypassed, none)
  shaft.run_and_watch(40)
  expect shaft.served_once_settled() == "-----"
}

type MixUp = swap(Place, Place) | spare(Place, Place) | replace(Place) | wipe(Place) | flicker
type MixUps = List<(MixUp, Pause)> where it.size <= 16

fn Shaft.mix_up(edit self, mix_up: MixUp) {
  match mix_up {
    :swap(first, second) => @swap(first, second)
    :spare(place, memory) => @fit(place, memory)
    :replace(place) => @fit(place, none)
    :wipe(place) => @wipe(place)
    :flicker => @act(:flicker)
  }
}

test "with every landing in reach, no mix-up of boards makes a button call the wrong floor" (
  steps: MixUps,
  cut: Cable?,
  noise: Noise,
  seed: Int,
) {
  var shaft = Shaft.new(floors, seed)
  shaft.noise = noise
  if cut is some(cable) { shaft.set_cut(cable, true) }
  for (mix_up, pause) in steps {
    shaft.mix_up(mix_up)
    shaft.run_and_watch(pause)
  }

  for place in 0..floors { shaft.wipe(place) }
  expect shaft.served_once_settled() == "01234"
}

test "reboots never hide an unlisted landing from new boards" (
  unlisted: Cable,
  cut: Cable?,
  noise: Noise,
  seed: Int,
) {
  var shaft = Shaft.new(floors, seed)
  shaft.noise = noise
  for place in 0..floors { shaft.fit(place, none) }
  shaft.splice(unlisted)
  if cut is some(cable) { shaft.set_cut(cable, true) }
  for _ in 0..100 { shaft.flicker() }
  expect shaft.served_once_settled() == "------"
  expect shaft.sockets.all(socket => socket is :live(board) and board.landing.memory is none)
}

test "no button calls the wrong floor after a swap, even if breaks hide one of the two boards" {
  first = each(0..floors - 1)
  lower_cut = each(0..floors)
  var shaft = Shaft.new(floors, 1)
  second = each(first + 1..floors)
  shaft.swap(first, second)
  shaft.set_cut(lower_cut, true)
  shaft.set_cut(each(lower_cut + 1..=floors), true)
  replaced = each(0..floors)
  if replaced != first and replaced != second { shaft.fit(replaced, none) }
  shaft.run_and_watch(3 * patience)
}

test "with too many boards, no button calls the wrong floor after a swap of remembering boards" (
  unlisted: Cable,
  first: Place,
  second: Place,
  replaced: Place,
  cut: Cable?,
  noise: Noise,
  seed: Int,
) {
  var shaft = Shaft.new(floors, seed)
  shaft.noise = noise
  shaft.swap(first, second)
  if replaced != first and replaced != second { shaft.fit(replaced, none) }
  shaft.splice(unlisted)
  if cut is some(cable) { shaft.set_cut(cable, true) }
  for _ in 0..100 {
    shaft.flicker()
    for place, socket in shaft.sockets {
      if socket is :live(board) and board.floor() is some(floor) {
        expect place == if floor < unlisted { floor } else { floor + 1 }
      }
    }
  }

  in_service = shaft.served_once_settled().bytes.count(byte => byte != '-')
  expect in_service == floors - Set.of([first, second, replaced]).size + Int(first == second)
}

test "a moved board doesn't serve its old floor just because there are too many boards" {
  var shaft = Shaft.new(5, 1)
  shaft.swap(3, 4)
  shaft.fit(4, none)
  shaft.splice(1)
  expect shaft.served_once_settled() == "0-----"
  shaft.bypass(1)
  expect shaft.served_once_settled() == "0-12--"
}

test "a moved board doesn't serve its old floor just because a landing is missing elsewhere" {
  // The 2 and the 3 have a new board between them, so they can't both be right.
  var shaft = Shaft.new(6, 1)
  shaft.swap(1, 2)
  shaft.fit(2, none)
  if each(true, false) { shaft.bypass(4) } else { shaft.kill(4) }
  expect shaft.served_once_settled() == "0----5"
}

test "a new board learns no floor from known neighbors that contradict each other" {
  var shaft = Shaft.new(6, 1)
  shaft.swap(1, 2)
  for place in [2, 4] { shaft.fit(place, none) }
  shaft.bypass(5)
  _ = shaft.settle()
  expect shaft.memories()[4] is none
  shaft.wipe(1)
  shaft.fit(5, none)
  expect shaft.served_once_settled() == "012345"
}

// Rule 3 in NOTES.md names this limit.
test "a board that changes places with an unlisted neighbor can't be told from one that didn't" {
  var unmixed = Shaft.new(3, 1), mixed = Shaft.new(3, 1)
  unmixed.splice(1)
  mixed.splice(0)
  mixed.swap(0, 1)
  for place in 0..2 { unmixed.reboot(place) }
  expect mixed.settle() == unmixed.settle()
}

test "a swapped board doesn't keep a new one from its floor" {
  // The second-hand board puts the 3 second in order, which is where it sits.
  var shaft = Shaft.new(5, 1)
  shaft.swap(1, 3)
  shaft.fit(0, 4)
  shaft.fit(2, none)
  expect shaft.served_once_settled() == "--2-4"
}

// Returns whether the notes make the board at `place` a known neighbor though it's on the wrong
// floor, when every landing answers.
fn is_misplaced_neighbor(memories: [Size?], place: Size) -> Bool {
  floor = memories[place] else return false
  is_shared = memories.count(memory => memory == floor) > 1
  is_swapped = memories[floor] == place
  is_in_order = memories[..place].count(memory => memory is not none)
    == memories.count(memory => memory is some(other) and other < floor)
  floor != place and is_in_order and not is_shared and not is_swapped
}

fn Shaft.memories(self) -> List<Size?> {
  @sockets.map(socket => if socket is :live(board) { board.landing.memory } else { none })
}

test "among moved and second-hand boards, a new one takes its floor unless another is in the way" (
  steps: MixUps,
  replaced: Place,
  cut: Cable?,
  noise: Noise,
  seed: Int,
) {
  var shaft = Shaft.new(floors, seed)
  shaft.noise = noise
  if cut is some(cable) { shaft.set_cut(cable, true) }

  // A count that began while a board's floor was free may still give it that floor.
  var had_free_floor = Set<(Int, Int)>()
  for (mix_up, _) in steps {
    for place in 0..floors {
      if mix_up is :flicker and not shaft.memories().has(Size(place)) {
        had_free_floor.add((place, shaft.board_at(place).identity.serial))
      }
    }

    shaft.mix_up(mix_up)
  }

  shaft.fit(replaced, none)
  before = shaft.memories()
  served = shaft.served_once_settled()
  after = shaft.memories()
  shaft.expect_no_wrong_floor()
  for place, memory in before {
    if memory is not none {
      expect after[place] == memory
    } else if after[place] is none {
      expect after.has(place) or any other in 0..floors { is_misplaced_neighbor(after, other) }
    } else {
      expect after[place] == place and served[place] != '-'
      expect not before.has(place)
        or had_free_floor.has((place, shaft.board_at(place).identity.serial))
    }
  }

  // Only a flicker can have begun a count without the misplaced board in it.
  if steps.all(((mix_up, _)) => mix_up is not :flicker) {
    if any place in 0..floors { is_misplaced_neighbor(before, place) } { expect after == before }
  }
}

test "a count that's under way can give a new board its floor before it hears of a spare" {
  var shaft = Shaft.new(floors, 1)
  shaft.set_cut(3, true)
  shaft.fit(3, none)
  while shaft.board_at(3).relay.own.signature is none { _ = shaft.tick() }
  for _ in 0..4 { _ = shaft.tick() }  // The last signature is now on its way round.
  shaft.fit(0, 3)
  shaft.fit(1, none)
  expect shaft.memories()[3] is none

  while shaft.memories()[3] is none and shaft.ticks < 200 { _ = shaft.tick() }
  expect shaft.board_at(3).relay.outlook is :agreed(census)
    and census.boards.map(board => board.identity.serial) == [1, 2, 3, 6, 5]
  expect shaft.served_once_settled() == "-1234"
}

type Trouble = act(Action) | mix_up(MixUp) | unlisted(Cable) | skip(List<Place>)
type Troubles = List<(Trouble, Pause)> where it.size <= 12

test "after any trouble, even combined faults, the controller has the true count and verdicts" (
  troubles: Troubles,
  noise: Noise,
  seed: Int,
) {
  var shaft = Shaft.new(floors, seed)
  shaft.noise = noise
  for (trouble, pause) in troubles {
    match trouble {
      :act(:flicker) | :mix_up(:flicker) => for _ in 0..20 { shaft.flicker() }
      :mix_up(:wipe(place)) => if shaft.sockets[place] is :live(_) { shaft.wipe(place) }
      :act(action) => shaft.act(action)
      :mix_up(mix_up) => shaft.mix_up(mix_up)
      :unlisted(place) => shaft.splice(place)
      :skip(skipped) => shaft.set_skips(Skips.of(skipped.first_items(2).map(floor => Size(floor))))
    }

    for _ in 0..pause { _ = shaft.tick() }
  }

  _ = shaft.served_once_settled()
}

test "new boards wait until a misplaced known neighbor is wiped, replaced or put back" {
  var shaft = Shaft.new(floors, 1)
  shaft.swap(1, 2)
  for place in [1, 3] { shaft.fit(place, none) }
  expect shaft.served_once_settled() == "0---4"
  expect shaft.memories() == [0, none, 1, none, 4]
  match each("wipe", "replace", "put back") {
    "wipe" => shaft.wipe(2)
    "replace" => shaft.fit(2, none)
    else => shaft.swap(1, 2)
  }

  expect shaft.served_once_settled() == "01234"
}

test "new boards count past skipped floors, through noise, reboots and a break" {
  var shaft = Shaft.new(5, 1)
  shaft.noise = each(0, 50)
  for place in 0..5 { shaft.fit(place, none) }
  for place in [0, 3] { shaft.bypass(place) }
  cable = each(0..7)
  if cable < 6 { shaft.set_cut(cable, true) }
  expect shaft.served_once_settled() == "-----"

  shaft.set_skips(Skips.of([0, 3]))
  shaft.reboot_controller()
  for _ in 0..100 { shaft.flicker() }
  expect shaft.served_once_settled() == "-12-4"
}

test "a board only hears of a skip over the cables, and serves again once it's taken back" {
  var shaft = Shaft.new(5, 1)
  _ = shaft.settle()
  shaft.set_skips(Skips.of([2]))
  for _ in 0..2 {
    _ = shaft.tick()
    expect shaft.board_at(2).relay.outlook is :agreed(census) and census.skips.is_empty()
  }

  expect shaft.served_once_settled() == "01-34"
  shaft.set_skips(Skips {})
  expect shaft.served_once_settled() == "01234"
}

// A floor is skipped just while its board is out, so each count is exact.
type Upkeep = mix_up(MixUp) | take_out_and_skip(Place)
type Upkeeps = List<(Upkeep, Pause)> where it.size <= 16

fn Shaft.skip_just_the_bypassed(edit self) {
  places = List.filled_by(floors, place => Size(place))
  skips = Skips.of(places.filter(place => @sockets[place] is :bypassed))
  if skips != @skips { @set_skips(skips) }
}

test "while just the bypassed floors are skipped, no mix-up makes a button call the wrong floor" (
  steps: Upkeeps,
  cut: Cable?,
  noise: Noise,
  seed: Int,
) {
  var shaft = Shaft.new(floors, seed)
  shaft.noise = noise
  if cut is some(cable) { shaft.set_cut(cable, true) }
  for (upkeep, pause) in steps {
    match upkeep {
      :mix_up(:wipe(place)) => if shaft.sockets[place] is :live(_) { shaft.wipe(place) }
      :mix_up(mix_up) => shaft.mix_up(mix_up)
      :take_out_and_skip(place) => shaft.bypass(place)
    }

    shaft.skip_just_the_bypassed()
    shaft.run_and_watch(pause)
  }

  served = shaft.served_once_settled()
  for place, memory in shaft.memories() { expect (served[place] != '-') == (memory == Size(place)) }

  for place in 0..floors {
    if shaft.sockets[place] is :live(_) { shaft.wipe(place) }
  }

  _ = shaft.served_once_settled()
  for place, socket in shaft.sockets {
    if socket is :live(board) { expect board.floor() == Size(place) }
  }
}

// Rule 3 in NOTES.md names this limit.
test "a wrong skip can teach a new board a wrong floor, until it's put right and the board wiped" {
  var shaft = Shaft.new(4, 1)
  shaft.bypass(1)
  shaft.fit(2, none)
  shaft.set_skips(Skips.of([2]))
  expect shaft.served_once_settled() == "0-13"
  shaft.set_skips(Skips.of([1]))
  expect shaft.served_once_settled() == "0--3"
  shaft.wipe(2)
  expect shaft.served_once_settled() == "0-23"
}

// Rule 13 in NOTES.md names this limit.
test "one break and a bypass hold up a replacement, until the bypassed floor is skipped" {
  var shaft = Shaft.new(5, 1)
  shaft.bypass(1)
  shaft.fit(3, none)
  shaft.set_cut(3, true)
  expect shaft.served_once_settled() == "0---4"
  shaft.set_skips(Skips.of([1]))
  expect shaft.served_once_settled() == "0-234"
}

// Rule 12 in NOTES.md names this limit.
test "a second-hand board on an unlisted landing stops those above it, until it's wiped" {
  var shaft = Shaft.new(5, 1)
  shaft.splice(1)
  shaft.fit(1, 4)
  expect shaft.served_once_settled() == "0-----"
  shaft.wipe(1)
  expect shaft.served_once_settled() == "0-1234"
}

// In the tests below, a shaft has one break and one other fault at most. Each step repairs one of
// the two, and may bring another in its place at the same moment.
type Fault =
  | second_break(Cable)
  | dead(Place)
  | bypassed(Place)
  | unlisted(Cable)
  | wrong_skip(Place)
  | second_hand(Place, Place)

data Condition { cut: Cable? = none, fault: Fault? = none }

type Change = cut(Cable?) | fault(Fault?)
type History = List<(Change, Pause)> where it.size <= 8

// A burst of noise hides each repair, and is just too short to count as a break.
type Disturbance = noise(Noise) | burst(Burst)
type Burst = Int where 0 <= it < patience

fn Shaft.begin(edit self, fault: Fault) {
  match fault {
    :second_break(_) => {}
    :dead(place) => @kill(place)
    :bypassed(place) => @bypass(place)
    :unlisted(place) => @splice(place)
    :wrong_skip(floor) => @set_skips(Skips.of([floor]))
    :second_hand(place, memory) => @fit(place, memory)
  }
}

// The cables of a break or a dead board stay silent until the caller mends them.
fn Shaft.repair(edit self, fault: Fault) {
  match fault {
    :second_break(_) => {}
    :dead(place) => {
      @fit(place, none)
      for cable in [place, place + 1] { @set_cut(cable, true) }
    }
    :bypassed(place) | :second_hand(place, _) => @fit(place, none)
    :unlisted(place) => {
      _ = @sockets.remove(place)
      _ = @is_cut.remove(place)
    }
    :wrong_skip(_) => @set_skips(Skips {})
  }
}

// Returns where a listed landing, or the cable below it, is now.
fn Condition.place_of(self, listed: Int) -> Int {
  if @fault is some(:unlisted(place)) and place <= listed { listed + 1 } else { listed }
}

fn Condition.breaks(self, cable: Int) -> Bool {
  (@cut is some(cut) and @place_of(cut) == cable)
    or (@fault is some(:second_break(cut)) and cut == cable)
}

fn Shaft.run_in(edit self, condition: Condition, ticks: Int) {
  for _ in 0..ticks {
    _ = @tick()
    for place, socket in @sockets {
      if socket is :live(board) and board.floor() is some(floor) {
        expect condition.place_of(floor) == place
      }
    }
  }
}

// Starts with new boards, and checks every button on every tick.
fn expect_no_wrong_floor_in(history: [(Change, Pause)], disturbance: Disturbance, seed: Int) {
  var shaft = Shaft.new(floors, seed), condition = Condition {}
  for place in 0..floors { shaft.fit(place, none) }
  if disturbance is :noise(percent) { shaft.noise = percent }
  for (change, pause) in history {
    match change {
      :cut(cable) => condition.cut = cable
      :fault(fault) => {
        if condition.fault is some(earlier) { shaft.repair(earlier) }
        if fault is some(later) { shaft.begin(later) }
        condition.fault = fault
      }
    }

    for cable, edit is_cut in shaft.is_cut { is_cut = is_cut or condition.breaks(cable) }
    if disturbance is :burst(ticks) and pause > 0 { shaft.run_in(condition, ticks) }
    for cable, edit is_cut in shaft.is_cut { is_cut = condition.breaks(cable) }
    shaft.run_in(condition, pause)
  }

  shaft.run_in(condition, 3 * patience)
}

test "a missing landing doesn't combine with a fault that comes just before or after it" {
  missing = each(Fault.second_break(2), :second_break(4), :dead(0), :dead(3), :bypassed(2))
  other = each(Fault.unlisted(0), :unlisted(5), :wrong_skip(1), :second_hand(1, 2))
  cut: Cable? = if each(true, false) { 3 } else { none }
  (earlier, later) = if each(true, false) { (missing, other) } else { (other, missing) }
  history: History = [(Change.cut(cut), 0), (:fault(earlier), each(2, 50, 90)), (:fault(later), 90)]
  expect_no_wrong_floor_in(history, :burst(patience - 1), 1)
}

test "faults that are never there together never make a button call the wrong floor" (
  history: History,
  disturbance: Disturbance,
  seed: Int,
) {
  expect_no_wrong_floor_in(history, disturbance, seed)
}
