// The wait before a node signs an open loop's list.
//
// An opening is only known by its silence, which noise can prolong after a repair. So a node signs
// an open loop's list only once it has seen it for `patience` ticks, and the signature covers the
// spell that each cable is in. If all sign, there was one stretch of that length in which they were
// all plugged in, none heard a new neighbor, and both sides of the opening were silent.
part of relay

// Numbers the spells on one cable. Each break and each new neighbor begins one, with a higher
// number. The last neighbor's spell resumes if it's heard again, so that a burst of noise doesn't
// make the whole loop sign afresh.
type Spells {
  count: Size = 0,             // how many have begun, which is the highest number so far
  current: Size = 0,           // the number of the one that the cable is in
  neighbor: Identity? = none,  // the other node that the last sound frame came from, if any
  neighbor_spell: Size = 0,    // the number to resume if that node is heard again
}

fn Spells.begin(edit self) {
  @count += 1
  @current = @count
}

fn Spells.hear(edit self, neighbor: Identity?) {
  if neighbor != @neighbor {
    @begin()
    @neighbor = neighbor
    @neighbor_spell = @current
  }

  @current = @neighbor_spell
}

// Returns one number for the spells on a node's two cables. A sum is enough, since it's only signed
// together with the list of nodes, which says who's on each cable or that it's broken. When a cable
// comes back to the same neighbor or to a break, its number is the same as before or higher. So if
// the list is the same at two times, neither number has fallen, and the sum is the same only if
// both spells are.
fn Spells.sum_with(self, other: Spells) -> Size { @current + other.current }

// Times how long a node has seen an open loop's list, which it knows by its digest.
type Watch {
  digest: u64? = none,  // the list that it's waiting on, if any
  ticks: Size = 0,      // how long it has seen that one
  passed: u64? = none,  // the last one that it saw for long enough
}

// Returns the signature for the list that the node now sees, or none if it sees none or has to
// wait. The wait starts again whenever the list changes.
fn Watch.sign(edit self, chain: Chain?) -> u64? {
  digest = chain.map(seen => seen.digest())
  has_to_wait = chain is some(seen) and seen.is_open_count() and digest != @passed
  awaited = if has_to_wait { digest } else { none }
  if awaited != @digest { self = Watch { digest: awaited, passed: @passed } }
  if has_to_wait { none } else { digest }
}

// Returns whether the list has just been seen for long enough.
fn Watch.tick(edit self) -> Bool {
  if @digest is none { return false }
  @ticks += 1
  if @ticks < patience { return false }
  @passed = @digest
  true
}

// Boards that are cut off from the controller learn nothing, so they needn't wait to agree on that.
fn Chain.is_open_count(self) -> Bool { @gap is not none and @nodes[0].role is :controller(_, _) }
