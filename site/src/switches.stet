// How the artist gets from each arrangement to each other one.
import ./move { Move, Stance }
import ./order { Crossing, Obstruction, Order }
import ./plan { Plan }
import ./scene { Solved }

pub type Way =
  | direct(screens: List<Size>)
  | by_way_of(stops: List<Size>)
  | blocked(Obstruction)
  | not_checked

pub data Switch { from: Size, to: Size, way: Way }

// `orders[later][earlier]` is the best order from one arrangement straight to another, if both
// are clear at rest. Like a Solved, it keeps what it was worked out from.
pub type Switches { pub readonly solved: Solved, orders: List<List<Order?>> }
  claim @orders.size == @solved.scenes.size
  claim every later, row in @orders {
    row.size == later
      and every earlier, order in row { is_order_for(order, @solved, earlier, later) }
  }

spec fn is_order_for(best: Order?, solved: Solved, from: Size, to: Size) -> Bool {
  require from < to < solved.scenes.size

  (best is not none)
      == (solved.scenes[from].is_clear_at_rest() and solved.scenes[to].is_clear_at_rest())
    and if best is some(found) {
      match found.first_hit {
        some(first) => is_real_hit(solved, from, to, first)
        none => is_clear_order(solved, from, to, found.screens)
      }
    }
}

spec fn is_real_hit(solved: Solved, from: Size, to: Size, first: Obstruction) -> Bool {
  if moves(solved, from, to) returns all { first.is_real(solved.plan.desk, all) }
}

spec fn is_clear_order(solved: Solved, from: Size, to: Size, screens: [Size]) -> Bool {
  if moves(solved, from, to) returns all { order.is_clear_order(solved.plan.desk, all, screens) }
}

// Both are clear at rest, and some order of moves from the earlier to the later hits nothing.
spec fn has_clear_switch(solved: Solved, one: Size, other: Size) -> Bool {
  (from, to) = (min(one, other), max(one, other))
  from < to < solved.scenes.size
    and solved.scenes[from].is_clear_at_rest()
    and solved.scenes[to].is_clear_at_rest()
    and any screens: List<Size> { is_clear_order(solved, from, to, screens) }
}

spec fn leads_to(solved: Solved, from: Size, stops: [Size], to: Size) -> Bool {
  next = stops.first() else return has_clear_switch(solved, from, to)
  has_clear_switch(solved, from, next) and leads_to(solved, next, stops[1..], to)
}

// The artist can get from one arrangement to the other and back, by clear switches.
pub spec fn are_joined(solved: Solved, from: Size, to: Size) -> Bool {
  any stops: List<Size> { leads_to(solved, from, stops, to) }
}

pub spec fn Way.is_true_of(self, solved: Solved, from: Size, to: Size) -> Bool {
  from < to < solved.scenes.size and match self {
    :direct(screens) => is_clear_order(solved, from, to, screens) and are_joined(solved, from, to)
    :by_way_of(stops) => leads_to(solved, from, stops, to) and are_joined(solved, from, to)
    :blocked(first) => is_real_hit(solved, from, to, first)
    :not_checked =>
      not solved.scenes[from].is_clear_at_rest() or not solved.scenes[to].is_clear_at_rest()
  }
}

pub fn Switches.new(take solved: Solved) -> Switches {
  claim identical(result.solved, old solved)

  orders = List.filled_by(solved.scenes.size, later => {
    List.filled_by(later, earlier => straight_order(solved, earlier, later))
  })

  Switches { solved, orders }
}

fn straight_order(solved: Solved, from: Size, to: Size) -> Order? {
  require from < to < solved.scenes.size
  claim is_order_for(result, solved, from, to)

  if not solved.scenes[from].is_clear_at_rest() or not solved.scenes[to].is_clear_at_rest() {
    return none
  }

  Crossing(solved.plan.desk, moves(solved, from, to)).best_order()
}

fn moves(solved: Solved, from: Size, to: Size) -> List<Move> {
  (before, after) = (solved.scenes[from].rigs, solved.scenes[to].rigs)
  List.filled_by(before.size, it => Move(solved.plan, it, from, before[it], to, after[it]))
}

// Each pair once, from the earlier arrangement to the later.
pub fn Switches.all(self) -> List<Switch> {
  claim every switch in result { switch.way.is_true_of(@solved, switch.from, switch.to) }
  claim every from in 0..@solved.scenes.size {
    every to in from + 1..@solved.scenes.size {
      any switch in result { switch.from == from and switch.to == to }
    }
  }

  var found = List<Switch>()
  for from in 0..@orders.size {
    for to in from + 1..@orders.size { found.push(Switch { from, to, way: @way_on(from, to) }) }
  }

  found
}

pub fn Switches.leaving(self, from: Size) -> List<Switch> {
  var found = List<Switch>()
  for to in 0..@orders.size {
    if to != from { found.push(Switch { from, to, way: @way(from, to) }) }
  }

  found
}

// The way back is the reverse of the way on. A blocked one has the same first hit both ways.
pub fn Switches.way(self, from: Size, to: Size) -> Way {
  require from != to

  if from < to { return @way_on(from, to) }
  way = @way_on(to, from)
  match way {
    :direct(screens) => :direct(screens.reversed())
    :by_way_of(stops) => :by_way_of(stops.reversed())
    :blocked(_) | :not_checked => way
  }
}

fn Switches.way_on(self, from: Size, to: Size) -> Way {
  require from < to < @orders.size
  claim result.is_true_of(@solved, from, to)

  order = @orders[to][from] else return :not_checked
  obstruction = order.first_hit else return :direct(order.screens)
  if @detour(from, to) is some(stops) { :by_way_of(stops) } else { :blocked(obstruction) }
}

fn Switches.is_clear(self, one: Size, other: Size) -> Bool {
  claim if result { has_clear_switch(@solved, one, other) }

  if one == other { return false }
  order = @orders[max(one, other)][min(one, other)] else return false
  order.first_hit is none
}

// The stops of each length are tried in turn, with the earliest arrangements first.
fn Switches.detour(self, from: Size, to: Size) -> List<Size>? {
  claim if result is some(stops) { leads_to(@solved, from, stops, to) }

  for count in 1..@orders.size - 1 {
    if @stops_between(from, to, count) is some(stops) { return stops }
  }

  none
}

fn Switches.stops_between(self, from: Size, to: Size, count: Size) -> List<Size>? {
  claim if result is some(stops) { leads_to(@solved, from, stops, to) }

  if count == 0 {
    return if @is_clear(from, to) { some([]) } else { none }
  }

  for stop in 0..@orders.size {
    if not @is_clear(from, stop) { continue }
    if @stops_between(stop, to, count - 1) is some(rest) { return [Size(stop)] + rest }
  }

  none
}

// How all the screens stand after each move, if the switch is clear or goes by way of others.
pub fn Switches.stages(self, from: Size, to: Size) -> List<List<Stance>>? {
  if from == to { return some([]) }

  var found = List<List<Stance>>()
  match @way(from, to) {
    :direct(screens) => for count in 1..=screens.size {
      found.push(@stances(from, to, screens[..count]))
    }
    :by_way_of(stops) => {
      path = [from] + stops + [to]
      for leg in 1..path.size { found.append(try @stages(path[leg - 1], path[leg])) }
    }
    :blocked(_) | :not_checked => return none
  }

  found
}

// How all the screens stand at a blocked switch's first hit.
pub fn Switches.stances_at_hit(self, from: Size, to: Size, first: Obstruction) -> List<Stance> {
  var stances = @stances(from, to, first.moved)
  stances[first.screen] = moves(@solved, from, to)[first.screen].stance_at(first.hit.share)
  stances
}

fn Switches.stances(self, from: Size, to: Size, moved: [Size]) -> List<Stance> {
  moves(@solved, from, to).map(it => {
    if moved.has(it.screen) { it.to.stance() } else { it.from.stance() }
  })
}

pub fn Switch.describe(self, plan: Plan) -> Text {
  how = match @way {
    :direct([]) => "nothing moves"
    :direct(screens) => screens.map(it => plan.screens[it].panel.name).join(", then ")
    :by_way_of(stops) => "by way of " + stops.map(it => plan.arrangements[it].name).join(", then ")
    :blocked(_) => "blocked"
    :not_checked => "not checked"
  }

  "{plan.arrangements[@from].name} to {plan.arrangements[@to].name}: {how}."
}
