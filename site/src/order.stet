// The order in which to move the screens from one arrangement to another.
import ./desk { Desk }
import ./move { Hit, Move, Obstacle, Sweep }

// `screen` makes this hit while those in `moved` stand in their new poses.
pub data Obstruction { moved: List<Size>, screen: Size, hit: Hit }

// `screens` are those that move, and `first_hit` is in the first move that's blocked.
pub data Order { screens: List<Size> = [], blocked_moves: Int = 0, first_hit: Obstruction? = none }

// What one screen's move would hit, by itself and with each neighbor in its old or its new pose.
// `ends_on` has the neighbors whose old poses clash with its new one.
data Hazards { alone: Sweep, with_old: List<Sweep>, with_new: List<Sweep>, ends_on: List<Size> }

// A move is the same in every order, so it's followed past each obstacle just once.
pub type Crossing {
  pub readonly desk: Desk,
  pub readonly moves: List<Move>,
  hazards: List<Hazards>,
}

pub fn Crossing.new(desk: Desk, take moves: List<Move>) -> Crossing {
  hazards = List.filled_by(moves.size, screen => hazards_of(desk, moves, screen))
  Crossing { desk, moves, hazards }
}

const untried = Sweep { hit: none, looks: 0 }

fn hazards_of(desk: Desk, moves: [Move], screen: Size) -> Hazards {
  move = moves[screen]
  var found = Hazards { alone: untried, with_old: [], with_new: [], ends_on: [] }
  if move.is_still() { return found }

  found.alone = move.sweep(:wall_and_itself(desk))
  for other, neighbor in moves {
    is_itself = other == screen
    before = Obstacle.neighbor(neighbor.screen, neighbor.from.rig)
    after = Obstacle.neighbor(neighbor.screen, neighbor.to.rig)
    found.with_old.push(if is_itself { untried } else { move.sweep(before) })
    found.with_new.push(if is_itself or neighbor.is_still() { untried } else { move.sweep(after) })
    if not is_itself and not move.clashes(move.to.rig, before).is_empty() {
      found.ends_on.push(other)
    }
  }

  found
}

pub fn Crossing.looks(self) -> Int {
  @hazards.sum(it => {
    it.alone.looks + it.with_old.sum(sweep => sweep.looks) + it.with_new.sum(sweep => sweep.looks)
  })
}

// The first of those with the fewest blocked moves.
pub fn Crossing.best_order(self) -> Order {
  var best: Order? = none
  @complete(Order {}, edit best)
  best else panic("the screens can move in some order")
}

fn Crossing.complete(self, so_far: Order, edit best: Order?) {
  if best is some(found) and found.blocked_moves <= so_far.blocked_moves { return }
  if @moves.size.all_below(screen => not @is_waiting(so_far, screen)) {
    best = so_far
    return
  }

  for screen in 0..@moves.size {
    if @is_waiting(so_far, screen) { @complete(@extended(so_far, screen), edit best) }
  }
}

fn Crossing.is_waiting(self, so_far: Order, screen: Size) -> Bool {
  not @moves[screen].is_still() and not so_far.screens.has(screen)
}

fn Crossing.extended(self, so_far: Order, screen: Size) -> Order {
  moved = so_far.screens
  var next = copy so_far
  next.screens.push(screen)
  if @first_hit(moved, screen) is some(hit) {
    next.blocked_moves += 1
    if so_far.first_hit is none { next.first_hit = Obstruction { moved, screen, hit } }
  } else if moved.any(done => @hazards[done].ends_on.any(other => not moved.has(other))) {
    // An earlier move, which was blocked too, has left two screens standing in a clash.
    next.blocked_moves += 1
  }

  next
}

fn Crossing.first_hit(self, moved: [Size], screen: Size) -> Hit? {
  Hazards { alone, with_old, with_new, .. } = @hazards[screen]
  var first = alone.hit
  for other in 0..@moves.size {
    sweep = if moved.has(other) { with_new[other] } else { with_old[other] }
    hit = sweep.hit else continue
    if first is some(earlier) and earlier.share <= hit.share { continue }
    first = hit
  }

  first
}
