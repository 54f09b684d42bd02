// A plan is all that the technician enters for one desk.
import json { Json }
import ./arm { Arm, Weight }
import ./desk { Clamp, Desk, Edge }
import ./reach { Place }
import ./spans

// The solver tries both sides for every elbow, so each screen doubles its work.
pub const max_screens = 4
pub const max_arrangements = 6

pub type Name = Text where not it.is_blank() and it.size <= 80
pub type PanelSize = Int where spans.panel_size.low <= it <= spans.panel_size.high

pub data Panel is Json { name: Name, width: PanelSize, height: PanelSize, weight: Weight }

// A screen holds its own arm and clamp, so it can't have two mounts, or none, or share one.
// `is_fitted` says that the clamp is already on the real desk, and has to stay where it is.
pub data Screen is Json { panel: Panel, arm: Arm, clamp: Clamp, is_fitted: Bool = false }

// A way of working, with a place for each of the plan's screens, in their order.
pub data Arrangement is Json { name: Name, places: List<Place> }

pub type Plan {
  pub readonly title: Name,
  pub readonly desk: Desk,
  pub readonly screens: List<Screen>,
  pub readonly arrangements: List<Arrangement>,
}
  claim @screens.size <= max_screens and 1 <= @arrangements.size <= max_arrangements
  claim every arrangement in @arrangements { arrangement.places.size == @screens.size }
  claim every screen in @screens { @desk.takes(screen.clamp) }

  // No edit moves a fitted clamp. Removing a screen renumbers the rest, so it has its own claim.
  claim every method except [remove_screen] { @keeps_fitted_clamps_of(old self) }

  // Nor does one get round that by unticking it.
  claim every method except [remove_screen, set_fitted] {
    every index, screen in old @screens { @screens.get(index)?.is_fitted == screen.is_fitted }
  }

pub Plan is Json

pub fn Plan.new(title: Name, desk: Desk) -> Plan {
  Plan { title, desk, screens: [], arrangements: [Arrangement { name: "Drawing", places: [] }] }
}

pub fn Plan.place(self, arrangement: Size, screen: Size) -> Place {
  @arrangements[arrangement].places[screen]
}

pub spec fn Plan.differs_only_in_clamps(self, other: Plan) -> Bool {
  @title == other.title
    and @desk == other.desk
    and identical(@arrangements, other.arrangements)
    and @screens.size == other.screens.size
    and every index, screen in @screens {
      identical(screen, Screen { ..other.screens[index], clamp: screen.clamp })
    }
}

pub spec fn Plan.keeps_fitted_clamps_of(self, before: Plan) -> Bool {
  every index, screen in before.screens {
    if screen.is_fitted {
      index < @screens.size and @screens[index].clamp == screen.clamp
    }
  }
}

pub fn Plan.set_title(edit self, title: Name) { @title = title }

// The first screen whose fitted clamp would hang off another desk.
pub fn Plan.fitted_beyond(self, desk: Desk) -> Size? {
  @screens.find_where(it => it.is_fitted and not desk.takes(it.clamp))
}

// A clamp that a smaller desk leaves hanging slides back along its edge. A fitted one can't, so
// then the desk stays as it is.
pub fn Plan.set_desk(edit self, desk: Desk) {
  spec has_room = every it in old @screens { not it.is_fitted or desk.takes(it.clamp) }
  claim if has_room { @desk == desk } else { identical(self, old self) }

  if @fitted_beyond(desk) is not none { return }
  @screens = @screens.map(it => Screen { ..it, clamp: desk.mark(it.clamp.edge, it.clamp.offset) })
  @desk = desk
}

// The new screen starts in the same place in every arrangement.
pub fn Plan.add_screen(edit self, panel: Panel, arm: Arm, place: Place) {
  if @screens.size == max_screens { return }
  @screens.push(Screen { panel, arm, clamp: @desk.mark(:back, place.x) })
  for edit arrangement in @arrangements { arrangement.places.push(place) }
}

pub fn Plan.remove_screen(edit self, screen: Size) {
  claim @screens.size == old @screens.size - 1
  claim every index, it in @screens {
    identical(it, (old @screens)[if index < screen { index } else { index + 1 }])
  }

  _ = @screens.remove(screen)
  for edit arrangement in @arrangements { _ = arrangement.places.remove(screen) }
}

pub fn Plan.set_panel(edit self, screen: Size, panel: Panel) { @screens[screen].panel = panel }
pub fn Plan.set_arm(edit self, screen: Size, arm: Arm) { @screens[screen].arm = arm }

pub fn Plan.set_fitted(edit self, screen: Size, is_fitted: Bool) {
  @screens[screen].is_fitted = is_fitted
}

pub fn Plan.set_clamp(edit self, screen: Size, edge: Edge, offset: Int) {
  claim @differs_only_in_clamps(old self)
  claim every index, it in @screens {
    it.clamp
      == if index == screen and not it.is_fitted {
        @desk.mark(edge, offset)
      } else {
        (old @screens)[index].clamp
      }
  }

  if not @screens[screen].is_fitted { @screens[screen].clamp = @desk.mark(edge, offset) }
}

// The plan as it would be with one clamp on another mark. A band shows that for a fitted clamp too,
// so this is for saying what a band means, and the page's edits go through `set_clamp`.
pub fn Plan.with_clamp(self, screen: Size, clamp: Clamp) -> Plan {
  claim result.differs_only_in_clamps(self)
  claim if @desk.takes(clamp) {
    every index, it in result.screens {
      it.clamp == if index == screen { clamp } else { @screens[index].clamp }
    }
  }

  var moved = copy self
  moved.screens[screen].clamp = @desk.mark(clamp.edge, clamp.offset)
  moved
}

pub fn Plan.set_place(edit self, arrangement: Size, screen: Size, place: Place) {
  @arrangements[arrangement].places[screen] = place
}

// Adds a copy of an arrangement at the end, under a name that isn't in use.
pub fn Plan.copy_arrangement(edit self, arrangement: Size) {
  if @arrangements.size == max_arrangements { return }
  (name, places) = (@unused_name(), @arrangements[arrangement].places)
  @arrangements.push(Arrangement { name, places })
}

fn Plan.unused_name(self) -> Name {
  var number = @arrangements.size + 1
  while @arrangements.any(it => it.name == "Arrangement {number}") { number += 1 }
  "Arrangement {number}"
}

pub fn Plan.rename_arrangement(edit self, arrangement: Size, name: Name) {
  @arrangements[arrangement].name = name
}

pub fn Plan.remove_arrangement(edit self, arrangement: Size) {
  if @arrangements.size > 1 { _ = @arrangements.remove(arrangement) }
}
