import ./mechanic { Cable, Place, Site, Work, floors }

// Returns the floor that each place's buttons really ask for, with - for none.
fn Shaft.served(self) -> Text {
  @sockets
    .map(socket => {
      if socket is :live(board) and board.floor() is some(floor) { "{floor}" } else { "-" }
    })
    .join("")
}

fn Shaft.served_once_settled(edit self) -> Text {
  census = @settle()
  expect census is not none
  if census is some(count) { @expect_true_count(count) }
  @served()
}

// The proofs about a report suppose that its count is true, and that each verdict was made from it.
fn Shaft.expect_true_count(self, census: Census) {
  breaks = List
    .filled_by(@is_cut.size, cable => cable)
    .filter(
      cable => @is_cut[cable]
        or @sockets.get(cable) is some(:dead)
        or @sockets.get(cable - 1) is some(:dead)
    )
  var reached = List<relay.Member>(), below = 0
  for place, socket in @sockets {
    :live(board) = socket else continue
    is_below = breaks.all(cable => cable > place)
    if is_below or breaks.all(cable => cable <= place) {
      reached.push(relay.Member { identity: board.identity, landing: board.landing })
      below += Int(is_below)
    } else {
      expect board.landing.status is :cut_off
    }
  }

  gap: Size? = if breaks.is_empty() { none } else { Size(below) }
  expect census == Census { floor_count: @floor_count, boards: reached, gap, skips: @skips }
  for at, board in reached {
    expect board.landing.status == :decided(census.roll().decide(at))
    if board.landing.status is :decided(:serves(floor)) { expect not @skips.has(floor) }
  }
}

test "a shaft of new boards counts itself through noise, with or without a break" {
  var shaft = Shaft.new(5, each(1, 2))
  shaft.noise = each(0, 50)
  for place in 0..5 { shaft.fit(place, none) }
  cable = each(0..7)
  if cable < 6 { shaft.set_cut(cable, true) }
  expect shaft.served_once_settled() == "01234"
}

test "a replacement beside a bypass waits until the bypass is filled" {
  var shaft = Shaft.new(5, 1)
  shaft.bypass(2)
  shaft.fit(3, none)
  expect shaft.served_once_settled() == "01--4"
  shaft.fit(2, none)
  expect shaft.served_once_settled() == "01234"
}

test "an unlisted landing stops new boards, and no others" {
  var shaft = Shaft.new(4, 1)
  shaft.fit(3, none)
  shaft.splice(1)
  expect shaft.served_once_settled() == "0-12-"
  shaft.bypass(1)
  expect shaft.served_once_settled() == "0-123"
}

test "swapped boards serve again once they're put back or wiped" {
  var shaft = Shaft.new(5, 1)
  shaft.swap(1, 3)
  expect shaft.served_once_settled() == "0-2-4"
  if each(true, false) {
    shaft.swap(1, 3)
  } else {
    shaft.wipe(1)
    shaft.wipe(3)
  }

  expect shaft.served_once_settled() == "01234"
}

test "a dead board stops only its own landing" {
  var shaft = Shaft.new(4, 1)
  shaft.kill(1)
  expect shaft.served_once_settled() == "0-23"
  expect shaft.reboot(1) fails NoLiveBoard { place: 1 }
}

test "a swap and a dead board don't stop the landings between them" {
  var shaft = Shaft.new(6, 1)
  shaft.swap(0, 1)
  shaft.fit(2, none)
  shaft.kill(4)
  expect shaft.served_once_settled() == "--23-5"
}

test "a reboot doesn't interrupt the other landings" {
  var shaft = Shaft.new(4, 1)
  shaft.set_cut(2, each(true, false))
  _ = shaft.settle()
  shaft.reboot(1)
  for _ in 0..3 * patience {
    _ = shaft.tick()
    expect ["0-23", "0123"].has(shaft.served())
  }

  expect shaft.served() == "0123"
}

test "twelve new boards settle through 80% noise, with or without a break" {
  var shaft = Shaft.new(12, each(1..=10))
  shaft.noise = 80
  for place in 0..12 { shaft.fit(place, none) }
  shaft.set_cut(6, each(true, false))
  expect shaft.served_once_settled() == "01234567891011"
}

test "a loop that's nearly all noise doesn't settle" {
  var shaft = Shaft.new(12, 1)
  shaft.noise = 92
  expect shaft.settle() is none
}

// The tests below act at any moment of a count, and compare every tick with where the boards are.
type Pause = Int where 0 <= it <= 3 * patience
type Noise = Int where 0 <= it <= 50

fn Site.expect_no_wrong_floor(self) {
  for place, socket in @shaft.sockets {
    if socket is :live(board) and board.floor() is some(floor) { expect @landings[place] == floor }
  }
}

fn Site.run_and_watch(edit self, ticks: Int) {
  for _ in 0..ticks {
    _ = @shaft.tick()
    @expect_no_wrong_floor()
  }
}

fn Site.flicker_and_watch(edit self, ticks: Int) {
  for _ in 0..ticks {
    @shaft.flicker()
    @expect_no_wrong_floor()
  }
}

fn Site.undergo_and_watch(edit self, work: Work) {
  if work is :flicker { @flicker_and_watch(mechanic.flicker_ticks) } else { @undergo(work) }
}

// Landings may go missing, but no board is moved and none is unlisted.
type Wear = Work where it is :replace(_) | :bypass(_) | :kill(_) | :cut(_) | :mend(_) | :flicker

type Steps<T> = List<(T, Pause)> where it.size <= 16

// Gives each of two kinds of work half of the draws, so that a narrow kind still piles up.
type Evenly<A, B> = one(A) | other(B)

test "no button ever calls the wrong floor, and all work once the shaft is repaired" (
  steps: Steps<Wear>,
  noise: Noise,
  seed: Int,
) {
  var site = Site.new(seed, noise)
  for (work, pause) in steps {
    site.undergo_and_watch(work)
    site.run_and_watch(pause)
  }

  for cable in 0..=floors { site.undergo(:mend(cable)) }
  for place in 0..floors {
    if site.sockets[place] is not :live(_) { site.undergo(:replace(place)) }
  }

  expect site.shaft.served_once_settled() == "01234"
}

test "a board that has been taken out doesn't make up for a bypass in a later count" {
  var site = Site.new(seed: each(1, 2), noise: each(0, 40))
  for place in 0..floors { site.undergo(:replace(place)) }
  bypassed = each(0..floors)
  site.undergo(:bypass(bypassed))
  site.run_and_watch(each(1, 3, 20))

  // This moves the bypass, so there are never enough boards at one time.
  site.undergo(:bypass((bypassed + each(1..floors)) % floors))
  site.undergo(:replace(bypassed))
  site.run_and_watch(40)
  expect site.shaft.served_once_settled() == "-----"
}

// Boards may end up anywhere, but every landing keeps one.
type MixUp = Work where it is :swap(_, _) | :spare(_, _) | :replace(_) | :wipe(_) | :flicker

test "with every landing in reach, no mix-up of boards makes a button call the wrong floor" (
  steps: Steps<MixUp>,
  cut: Cable?,
  noise: Noise,
  seed: Int,
) {
  var site = Site.new(seed, noise)
  if cut is some(cable) { site.undergo(:cut(cable)) }
  for (work, pause) in steps {
    site.undergo_and_watch(work)
    site.run_and_watch(pause)
  }

  for place in 0..floors { site.undergo(:wipe(place)) }
  expect site.shaft.served_once_settled() == "01234"
}

test "reboots never hide an unlisted landing from new boards" (
  unlisted: Cable,
  cut: Cable?,
  noise: Noise,
  seed: Int,
) {
  var shaft = Shaft.new(floors, seed)
  shaft.noise = noise
  for place in 0..floors { shaft.fit(place, none) }
  shaft.splice(unlisted)
  if cut is some(cable) { shaft.set_cut(cable, true) }
  for _ in 0..100 { shaft.flicker() }
  expect shaft.served_once_settled() == "------"
  expect shaft.sockets.all(socket => socket is :live(board) and board.landing.memory is none)
}

test "no button calls the wrong floor after a swap, even if breaks hide one of the two boards" {
  first = each(0..floors - 1)
  lower_cut = each(0..floors)
  var site = Site.new()
  second = each(first + 1..floors)
  site.undergo(:swap(first, second))
  site.undergo(:cut(lower_cut))
  site.undergo(:cut(each(lower_cut + 1..=floors)))
  replaced = each(0..floors)
  if replaced != first and replaced != second { site.undergo(:replace(replaced)) }
  site.run_and_watch(3 * patience)
}

test "with too many boards, no button calls the wrong floor after a swap of remembering boards" (
  unlisted: Cable,
  first: Place,
  second: Place,
  replaced: Place,
  cut: Cable?,
  noise: Noise,
  seed: Int,
) {
  var site = Site.new(seed, noise)
  site.undergo(:swap(first, second))
  if replaced != first and replaced != second { site.undergo(:replace(replaced)) }
  site.undergo(:unlisted(unlisted))
  if cut is some(cable) { site.undergo(:cut(cable)) }
  site.flicker_and_watch(100)

  in_service = site.shaft.served_once_settled().bytes.count(byte => byte != '-')
  expect in_service == floors - Set.of([first, second, replaced]).size + Int(first == second)
}

test "a moved board doesn't serve its old floor just because there are too many boards" {
  var shaft = Shaft.new(5, 1)
  shaft.swap(3, 4)
  shaft.fit(4, none)
  shaft.splice(1)
  expect shaft.served_once_settled() == "0-----"
  shaft.bypass(1)
  expect shaft.served_once_settled() == "0-12--"
}

test "a moved board doesn't serve its old floor just because a landing is missing elsewhere" {
  // The 2 and the 3 have a new board between them, so they can't both be right.
  var shaft = Shaft.new(6, 1)
  shaft.swap(1, 2)
  shaft.fit(2, none)
  if each(true, false) { shaft.bypass(4) } else { shaft.kill(4) }
  expect shaft.served_once_settled() == "0----5"
}

test "a new board learns no floor from known neighbors that contradict each other" {
  var shaft = Shaft.new(6, 1)
  shaft.swap(1, 2)
  for place in [2, 4] { shaft.fit(place, none) }
  shaft.bypass(5)
  _ = shaft.settle()
  expect shaft.memories()[4] is none
  shaft.wipe(1)
  shaft.fit(5, none)
  expect shaft.served_once_settled() == "012345"
}

// Rule 3 in NOTES.md names this limit.
test "a board that changes places with an unlisted neighbor can't be told from one that didn't" {
  var unmixed = Shaft.new(3, 1), mixed = Shaft.new(3, 1)
  unmixed.splice(1)
  mixed.splice(0)
  mixed.swap(0, 1)
  for place in 0..2 { unmixed.reboot(place) }
  expect mixed.settle() == unmixed.settle()
}

test "a swapped board doesn't keep a new one from its floor" {
  // The second-hand board puts the 3 second in order, which is where it sits.
  var shaft = Shaft.new(5, 1)
  shaft.swap(1, 3)
  shaft.fit(0, 4)
  shaft.fit(2, none)
  expect shaft.served_once_settled() == "--2-4"
}

// Returns whether the notes make the board at `place` a known neighbor though it's on the wrong
// floor, when every landing answers.
fn is_misplaced_neighbor(memories: [Size?], place: Size) -> Bool {
  floor = memories[place] else return false
  is_shared = memories.count(memory => memory == floor) > 1
  is_swapped = memories[floor] == place
  is_in_order = memories[..place].count(memory => memory is not none)
    == memories.count(memory => memory is some(other) and other < floor)
  floor != place and is_in_order and not is_shared and not is_swapped
}

fn Shaft.memories(self) -> List<Size?> {
  @sockets.map(socket => if socket is :live(board) { board.landing.memory } else { none })
}

test "among moved and second-hand boards, a new one takes its floor unless another is in the way" (
  steps: Steps<MixUp>,
  replaced: Place,
  cut: Cable?,
  noise: Noise,
  seed: Int,
) {
  var site = Site.new(seed, noise)
  if cut is some(cable) { site.undergo(:cut(cable)) }

  // A count that began while a board's floor was free may still give it that floor.
  var had_free_floor = Set<(Int, Int)>()
  for (work, _) in steps {
    for place in 0..floors {
      if work is :flicker and not site.shaft.memories().has(Size(place)) {
        had_free_floor.add((place, site.shaft.board_at(place).identity.serial))
      }
    }

    site.undergo_and_watch(work)
  }

  site.undergo(:replace(replaced))
  before = site.shaft.memories()
  served = site.shaft.served_once_settled()
  after = site.shaft.memories()
  site.expect_no_wrong_floor()
  for place, memory in before {
    if memory is not none {
      expect after[place] == memory
    } else if after[place] is none {
      expect after.has(place) or any other in 0..floors { is_misplaced_neighbor(after, other) }
    } else {
      expect after[place] == place and served[place] != '-'
      expect not before.has(place)
        or had_free_floor.has((place, site.shaft.board_at(place).identity.serial))
    }
  }

  // Only a flicker can have begun a count without the misplaced board in it.
  if steps.all(((work, _)) => work is not :flicker) {
    if any place in 0..floors { is_misplaced_neighbor(before, place) } { expect after == before }
  }
}

test "a count that's under way can give a new board its floor before it hears of a spare" {
  var shaft = Shaft.new(floors, 1)
  shaft.set_cut(3, true)
  shaft.fit(3, none)
  while shaft.board_at(3).relay.own.signature is none { _ = shaft.tick() }
  for _ in 0..4 { _ = shaft.tick() }  // The last signature is now on its way round.
  shaft.fit(0, 3)
  shaft.fit(1, none)
  expect shaft.memories()[3] is none

  while shaft.memories()[3] is none and shaft.ticks < 200 { _ = shaft.tick() }
  expect shaft.board_at(3).relay.outlook is :agreed(census)
    and census.boards.map(board => board.identity.serial) == [1, 2, 3, 6, 5]
  expect shaft.served_once_settled() == "-1234"
}

type Miscount = Work where it is :unlisted(_) | :skip_two(_, _)
type AnySteps = Steps<Evenly<Work, Miscount>> where it.size <= 12

test "after any trouble, even combined faults, the controller has the true count and verdicts" (
  steps: AnySteps,
  noise: Noise,
  seed: Int,
) {
  var site = Site.new(seed, noise)
  for (step, pause) in steps {
    match step {
      :one(work) => site.undergo(work)
      :other(work) => site.undergo(work)
    }

    for _ in 0..pause { _ = site.shaft.tick() }
  }

  _ = site.shaft.served_once_settled()
}

test "new boards wait until a misplaced known neighbor is wiped, replaced or put back" {
  var shaft = Shaft.new(floors, 1)
  shaft.swap(1, 2)
  for place in [1, 3] { shaft.fit(place, none) }
  expect shaft.served_once_settled() == "0---4"
  expect shaft.memories() == [0, none, 1, none, 4]
  match each("wipe", "replace", "put back") {
    "wipe" => shaft.wipe(2)
    "replace" => shaft.fit(2, none)
    else => shaft.swap(1, 2)
  }

  expect shaft.served_once_settled() == "01234"
}

test "new boards count past skipped floors, through noise, reboots and a break" {
  var shaft = Shaft.new(5, 1)
  shaft.noise = each(0, 50)
  for place in 0..5 { shaft.fit(place, none) }
  for place in [0, 3] { shaft.bypass(place) }
  cable = each(0..7)
  if cable < 6 { shaft.set_cut(cable, true) }
  expect shaft.served_once_settled() == "-----"

  shaft.set_skips(Skips.of([0, 3]))
  shaft.reboot_controller()
  for _ in 0..100 { shaft.flicker() }
  expect shaft.served_once_settled() == "-12-4"
}

test "a board only hears of a skip over the cables, and serves again once it's taken back" {
  var shaft = Shaft.new(5, 1)
  _ = shaft.settle()
  shaft.set_skips(Skips.of([2]))
  for _ in 0..2 {
    _ = shaft.tick()
    expect shaft.board_at(2).relay.outlook is :agreed(census) and census.skips.is_empty()
  }

  expect shaft.served_once_settled() == "01-34"
  shaft.set_skips(Skips {})
  expect shaft.served_once_settled() == "01234"
}

type Bypass = Work where it is :bypass(_)

// A floor is skipped just while its board is out, so each count is exact.
fn Shaft.skip_just_the_bypassed(edit self) {
  places = List.filled_by(floors, place => Size(place))
  skips = Skips.of(places.filter(place => @sockets[place] is :bypassed))
  if skips != @skips { @set_skips(skips) }
}

test "while just the bypassed floors are skipped, no mix-up makes a button call the wrong floor" (
  steps: Steps<Evenly<MixUp, Bypass>>,
  cut: Cable?,
  noise: Noise,
  seed: Int,
) {
  var site = Site.new(seed, noise)
  if cut is some(cable) { site.undergo(:cut(cable)) }
  for (step, pause) in steps {
    match step {
      :one(work) => site.undergo_and_watch(work)
      :other(work) => site.undergo(work)
    }

    site.shaft.skip_just_the_bypassed()
    site.run_and_watch(pause)
  }

  served = site.shaft.served_once_settled()
  for place, memory in site.shaft.memories() {
    expect (served[place] != '-') == (memory == Size(place))
  }

  for place in 0..floors { site.undergo(:wipe(place)) }
  _ = site.shaft.served_once_settled()
  for place, socket in site.shaft.sockets {
    if socket is :live(board) { expect board.floor() == Size(place) }
  }
}

// Rule 3 in NOTES.md names this limit.
test "a wrong skip can teach a new board a wrong floor, until it's put right and the board wiped" {
  var shaft = Shaft.new(4, 1)
  shaft.bypass(1)
  shaft.fit(2, none)
  shaft.set_skips(Skips.of([2]))
  expect shaft.served_once_settled() == "0-13"
  shaft.set_skips(Skips.of([1]))
  expect shaft.served_once_settled() == "0--3"
  shaft.wipe(2)
  expect shaft.served_once_settled() == "0-23"
}

// Rule 13 in NOTES.md names this limit.
test "one break and a bypass hold up a replacement, until the bypassed floor is skipped" {
  var shaft = Shaft.new(5, 1)
  shaft.bypass(1)
  shaft.fit(3, none)
  shaft.set_cut(3, true)
  expect shaft.served_once_settled() == "0---4"
  shaft.set_skips(Skips.of([1]))
  expect shaft.served_once_settled() == "0-234"
}

// Rule 12 in NOTES.md names this limit.
test "a second-hand board on an unlisted landing stops those above it, until it's wiped" {
  var shaft = Shaft.new(5, 1)
  shaft.splice(1)
  shaft.fit(1, 4)
  expect shaft.served_once_settled() == "0-----"
  shaft.wipe(1)
  expect shaft.served_once_settled() == "0-1234"
}

// In the tests below, a shaft has one break and one other fault at most. Each step repairs one of
// the two, and may bring another in its place at the same moment.
type Fault = Work
  where it is :cut(_) | :kill(_) | :bypass(_) | :unlisted(_) | :skip_one(_) | :spare(_, _)

data Condition { cut: Cable? = none, fault: Fault? = none }

type Change = cut(Cable?) | fault(Fault?)
type History = List<(Change, Pause)> where it.size <= 8

// A burst of noise hides each repair, and is just too short to count as a break.
type Disturbance = noise(Noise) | burst(Burst)
type Burst = Int where 0 <= it < patience

// The cables of a break or a dead board stay silent until the caller mends them.
fn Site.repair(edit self, fault: Fault) {
  match fault {
    :cut(_) => {}
    :kill(place) => {
      @undergo(:replace(place))
      for cable in [place, place + 1] { @set_cut(cable, true) }
    }
    :bypass(place) | :spare(place, _) => @undergo(:replace(place))
    :unlisted(place) => @remove_landing(place)
    :skip_one(_) => @undergo(:skip_none)
    else => panic("no other work is a fault")
  }
}

// No scenario can do this, but it keeps the places in range from one fault to the next.
fn Site.remove_landing(edit self, place: Size) {
  _ = @shaft.sockets.remove(place)
  _ = @shaft.is_cut.remove(place)
  _ = @landings.remove(place)
  _ = @sockets.remove(place)
  _ = @is_cut.remove(place)
}

fn Condition.breaks(self, cable: Int) -> Bool {
  if @fault is some(:cut(second_break)) and second_break == cable { return true }
  cut = @cut else return false
  is_moved_up = @fault is some(:unlisted(place)) and place <= cut
  cable == cut + Int(is_moved_up)
}

// Starts with new boards, and checks every button on every tick.
fn expect_no_wrong_floor_in(history: [(Change, Pause)], disturbance: Disturbance, seed: Int) {
  var site = Site.new(seed), condition = Condition {}
  for place in 0..floors { site.undergo(:replace(place)) }
  if disturbance is :noise(percent) { site.shaft.noise = percent }
  for (change, pause) in history {
    match change {
      :cut(cable) => condition.cut = cable
      :fault(fault) => {
        if condition.fault is some(earlier) { site.repair(earlier) }
        if fault is some(later) { site.undergo(later) }
        condition.fault = fault
      }
    }

    cables = site.is_cut.size
    for cable in 0..cables {
      site.set_cut(cable, site.is_cut[cable] or condition.breaks(cable))
    }

    if disturbance is :burst(ticks) and pause > 0 { site.run_and_watch(ticks) }
    for cable in 0..cables { site.set_cut(cable, condition.breaks(cable)) }
    site.run_and_watch(pause)
  }

  site.run_and_watch(3 * patience)
}

test "a missing landing doesn't combine with a fault that comes just before or after it" {
  missing = each(Work.cut(2), :cut(4), :kill(0), :kill(3), :bypass(2))
  other = each(Work.unlisted(0), :unlisted(5), :skip_one(1), :spare(1, 2))
  cut: Cable? = if each(true, false) { 3 } else { none }
  (earlier, later) = if each(true, false) { (missing, other) } else { (other, missing) }
  history: History = [(Change.cut(cut), 0), (:fault(earlier), each(2, 50, 90)), (:fault(later), 90)]
  expect_no_wrong_floor_in(history, :burst(patience - 1), 1)
}

test "faults that are never there together never make a button call the wrong floor" (
  history: History,
  disturbance: Disturbance,
  seed: Int,
) {
  expect_no_wrong_floor_in(history, disturbance, seed)
}
