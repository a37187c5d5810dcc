// Tells when a search by waves has reached far more nodes than its answer is known to need.
//
// A wave's span is a guess. If it's much too long, the waves spread through nodes that are farther
// than any vehicle that's wanted. Only once the queue's least time has passed a wave's horizon is
// it certain that Dijkstra's search would have expanded that wave too.
//
// That gives the bound in rule 9 of NOTES.md. A node has four ports, so expanding n nodes that are
// joined up reaches at most 3n + 2. If the answer needs n nodes, `needed` is at most that, since it
// includes their neighbors. So the allowance is at most 12n + 1,008, and one more wave reaches
// 36n + 3,026.

// A search may reach this many nodes, and this many more for each that's known to be needed.
const nodes_to_start = 1000
const nodes_per_needed = 4

// How many nodes some waves had reached, and the farthest of their horizons.
data Checkpoint { reached: Size = 0, horizon: Int = 0 }

pub type Overshoot {
  needed: Size = 0,
  unconfirmed: Checkpoint = Checkpoint {},
  farthest_horizon: Int = 0,
  // Whether the search has to rank its vehicles as soon as it has new ones. While that's put off,
  // it may be past the last one that's wanted.
  pub readonly is_ranking_urgent: Bool = false,
  // What `needed` was when a ranking last became urgent.
  needed_when_urgent: Size = 0,
}

pub fn Overshoot.new() -> Overshoot { Overshoot {} }

// Call this as each wave is taken, with the number of nodes that the earlier ones reached.
pub fn Overshoot.note_wave(edit self, earliest: Int, horizon: Int, reached: Size) {
  if earliest >= @unconfirmed.horizon {
    @needed = @unconfirmed.reached
    @unconfirmed = Checkpoint { reached, horizon: @farthest_horizon }
  }

  @farthest_horizon = max(@farthest_horizon, horizon)

  // Nodes that were counted while a ranking was put off may not be needed, so the search has to
  // rank before it uses the allowance that they gave it.
  if reached > allowance(@needed_when_urgent) {
    @is_ranking_urgent = true
    @needed_when_urgent = @needed
  }
}

pub fn Overshoot.note_ranking(edit self) { @is_ranking_urgent = false }

pub fn Overshoot.allows(self, reached: Size) -> Bool { reached <= allowance(@needed) }

fn allowance(needed: Size) -> Int { nodes_to_start + nodes_per_needed * needed }

test "nodes are needed only once the least time has passed every horizon that led to them" {
  var overshoot = Overshoot.new()
  overshoot.note_wave(0, 900, 1)
  overshoot.note_wave(10, 20, 500)
  overshoot.note_wave(899, 910, 700)
  expect overshoot.needed == 1
  overshoot.note_wave(900, 920, 800)
  expect overshoot.needed == 500
}

test "a ranking is urgent from when the search outgrows its old allowance until one is made" {
  var overshoot = Overshoot.new()
  overshoot.note_wave(0, 10, 500)
  overshoot.note_wave(10, 20, 1000)
  expect not overshoot.is_ranking_urgent
  overshoot.note_wave(20, 30, 1001)
  overshoot.note_wave(30, 40, 1002)
  expect overshoot.is_ranking_urgent
  overshoot.note_ranking()
  overshoot.note_wave(40, 50, 5000)
  expect not overshoot.is_ranking_urgent
  overshoot.note_wave(50, 60, 5001)
  expect overshoot.is_ranking_urgent
}
