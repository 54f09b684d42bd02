// The order in which to move the screens from one arrangement to another.
import ./desk { Desk }
import ./move { Hit, Move, Obstacle, Sweep }

// `screen` makes this hit while those in `moved` stand in their new poses.
pub data Obstruction { moved: List<Size>, screen: Size, hit: Hit }

// `screens` are those that move, and `first_hit` is in the first move that's blocked.
pub data Order { screens: List<Size> = [], blocked_moves: Int = 0, first_hit: Obstruction? = none }

// Each screen that has to move does so once, and hits nothing as the others stand at its turn.
pub spec fn is_clear_order(desk: Desk, moves: [Move], screens: [Size]) -> Bool {
  moves_each_once(moves, screens) and is_clear_so_far(desk, moves, screens)
}

// It lists each screen that has to move, once, and no other.
spec fn moves_each_once(moves: [Move], screens: [Size]) -> Bool {
  (every screen, move in moves { screens.has(screen) != move.is_still() })
    and every step, screen in screens { screen < moves.size and not screens[..step].has(screen) }
}

spec fn is_clear_so_far(desk: Desk, moves: [Move], screens: [Size]) -> Bool {
  every step, screen in screens { is_clear_move(desk, moves, screens[..step], screen) }
}

spec fn is_clear_move(desk: Desk, moves: [Move], moved: [Size], screen: Size) -> Bool {
  screen < moves.size
    and moves[screen].gets_past(:wall_and_itself(desk))
    and every other, neighbor in moves {
      other == screen or moves[screen].gets_past(standing(neighbor, moved.has(other)))
    }
}

pub spec fn Obstruction.is_real(self, desk: Desk, moves: [Move]) -> Bool {
  is_real_hit(desk, moves, @moved, @screen, @hit)
}

spec fn is_real_hit(desk: Desk, moves: [Move], moved: [Size], screen: Size, hit: Hit) -> Bool {
  screen < moves.size
    and (moves[screen].makes(hit, :wall_and_itself(desk)) or any other, neighbor in moves {
      other != screen and moves[screen].makes(hit, standing(neighbor, moved.has(other)))
    })
}

fn standing(neighbor: Move, has_moved: Bool) -> Obstacle {
  :neighbor(neighbor.screen, if has_moved { neighbor.to.rig } else { neighbor.from.rig })
}

// What one screen's move would hit, by itself and with each neighbor in its old or its new pose.
// `ends_on` has the neighbors whose old poses clash with its new one.
data Hazards { alone: Sweep, with_old: List<Sweep>, with_new: List<Sweep>, ends_on: List<Size> }

// A move is the same in every order, so it's followed past each obstacle just once.
pub type Crossing {
  pub readonly desk: Desk,
  pub readonly moves: List<Move>,
  hazards: List<Hazards>,
}
  claim @hazards.size == @moves.size
  claim every screen, move in @moves {
    move.is_still() or @hazards[screen].are_those_of(@desk, @moves, screen)
  }

spec fn Hazards.are_those_of(self, desk: Desk, moves: [Move], screen: Size) -> Bool {
  require screen < moves.size

  move = moves[screen]
  reports(@alone, move, :wall_and_itself(desk))
    and @with_old.size == moves.size
    and @with_new.size == moves.size
    and every other, neighbor in moves {
      if other == screen {
        @with_old[other].hit is none and @with_new[other].hit is none
      } else {
        reports(@with_old[other], move, standing(neighbor, false))
          and (neighbor.is_still() or reports(@with_new[other], move, standing(neighbor, true)))
      }
    }
}

spec fn reports(sweep: Sweep, move: Move, obstacle: Obstacle) -> Bool {
  if sweep.hit is some(hit) { move.makes(hit, obstacle) } else { move.gets_past(obstacle) }
}

pub fn Crossing.new(desk: Desk, take moves: List<Move>) -> Crossing {
  claim result.desk == desk and identical(result.moves, old moves)

  hazards = List.filled_by(moves.size, screen => hazards_of(desk, moves, screen))
  Crossing { desk, moves, hazards }
}

const untried = Sweep { hit: none, looks: 0 }

fn hazards_of(desk: Desk, moves: [Move], screen: Size) -> Hazards {
  require screen < moves.size
  claim moves[screen].is_still() or result.are_those_of(desk, moves, screen)

  move = moves[screen]
  var found = Hazards { alone: untried, with_old: [], with_new: [], ends_on: [] }
  if move.is_still() { return found }

  found.alone = move.sweep(:wall_and_itself(desk))
  for other, neighbor in moves {
    is_itself = other == screen
    (before, after) = (standing(neighbor, false), standing(neighbor, true))
    found.with_old.push(if is_itself { untried } else { move.sweep(before) })
    found.with_new.push(if is_itself or neighbor.is_still() { untried } else { move.sweep(after) })
    if not is_itself and not move.clashes(move.to.rig, before).is_empty() {
      found.ends_on.push(other)
    }
  }

  found
}

pub fn Crossing.looks(self) -> Int {
  @hazards.sum(it => {
    it.alone.looks + it.with_old.sum(sweep => sweep.looks) + it.with_new.sum(sweep => sweep.looks)
  })
}

// The first of those with the fewest blocked moves.
pub fn Crossing.best_order(self) -> Order {
  claim match result.first_hit {
    some(first) => first.is_real(@desk, @moves)
    none => is_clear_order(@desk, @moves, result.screens)
  }

  var best: Order? = none
  @complete(Order {}, edit best)
  best else panic("the screens can move in some order")
}

// Its moves so far are clear, or else its first hit is real.
spec fn Order.is_borne_out(self, desk: Desk, moves: [Move]) -> Bool {
  (every step, screen in @screens {
    screen < moves.size and not moves[screen].is_still() and not @screens[..step].has(screen)
  })
    and match @first_hit {
      some(first) => first.is_real(desk, moves)
      none => is_clear_so_far(desk, moves, @screens)
    }
}

spec fn Crossing.could_be_best(self, best: Order?) -> Bool {
  if best is some(found) {
    found.is_borne_out(@desk, @moves) and moves_each_once(@moves, found.screens)
  }
}

fn Crossing.complete(self, so_far: Order, edit best: Order?) {
  proved require so_far.is_borne_out(@desk, @moves) and @could_be_best(best)
  claim @could_be_best(best)

  if best is some(found) and found.blocked_moves <= so_far.blocked_moves { return }
  if @moves.size.all_below(screen => not @is_waiting(so_far, screen)) {
    best = so_far
    return
  }

  for screen in 0..@moves.size {
    if @is_waiting(so_far, screen) { @complete(@extended(so_far, screen), edit best) }
  }
}

fn Crossing.is_waiting(self, so_far: Order, screen: Size) -> Bool {
  not @moves[screen].is_still() and not so_far.screens.has(screen)
}

fn Crossing.extended(self, so_far: Order, screen: Size) -> Order {
  proved require so_far.is_borne_out(@desk, @moves)
  require screen < @moves.size, @is_waiting(so_far, screen)
  claim result.is_borne_out(@desk, @moves)

  moved = so_far.screens
  var next = copy so_far
  next.screens.push(screen)
  if @first_hit(moved, screen) is some(hit) {
    next.blocked_moves += 1
    if so_far.first_hit is none { next.first_hit = Obstruction { moved, screen, hit } }
  } else if moved.any(done => @hazards[done].ends_on.any(other => not moved.has(other))) {
    // An earlier move, which was blocked too, has left two screens standing in a clash.
    next.blocked_moves += 1
  }

  next
}

fn Crossing.first_hit(self, moved: [Size], screen: Size) -> Hit? {
  proved require screen < @moves.size and not @moves[screen].is_still()
  proved require every done in moved { done < @moves.size and not @moves[done].is_still() }
  claim match result {
    some(hit) => is_real_hit(@desk, @moves, moved, screen, hit)
    none => is_clear_move(@desk, @moves, moved, screen)
  }

  Hazards { alone, with_old, with_new, .. } = @hazards[screen]
  var first = alone.hit
  for other in 0..@moves.size {
    invariant if first is some(hit) { is_real_hit(@desk, @moves, moved, screen, hit) }
    invariant first is not none or alone.hit is none
    invariant first is not none or every done in 0..other {
      done == screen or @moves[screen].gets_past(standing(@moves[done], moved.has(done)))
    }

    sweep = if moved.has(other) { with_new[other] } else { with_old[other] }
    hit = sweep.hit else continue
    if first is some(earlier) and earlier.share <= hit.share { continue }
    first = hit
  }

  first
}
