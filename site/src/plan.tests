import ./catalog
import ./fixtures { at, back, old_example, plan_with }

test "removing a screen takes its mount and its places with it" {
  var plan = plan_with([at(300, 400), at(900, 400), at(1500, 400)])
  plan.copy_arrangement(0)
  plan.set_place(1, 2, at(1600, 200))
  plan.remove_screen(1)
  expect plan.screens.map(it => "{it.panel.name} {it.clamp.offset}") == ["A 300", "C 1500"]
  expect plan.arrangements[0].places == [at(300, 400), at(1500, 400)]
  expect plan.arrangements[1].places == [at(300, 400), at(1600, 200)]
}

test "a smaller desk moves only the clamps that it has to" {
  var plan = plan_with([at(300, 400), at(1500, 400)])
  plan.set_desk(Desk { ..plan.desk, width: 1000 })
  expect plan.screens.map(it => Int(it.clamp.offset)) == [300, 950]
}

test "a fitted clamp stays where it is until it's unticked" {
  var plan = plan_with([at(300, 400), at(900, 400)])
  plan.set_fitted(1, true)
  for screen in 0..2 { plan.set_clamp(screen, :left, 200) }
  expect plan.screens.map(it => it.clamp) == [Clamp { edge: :left, offset: 200 }, back(900)]
  plan.set_fitted(1, false)
  plan.set_clamp(1, :back, 1000)
  expect plan.screens[1].clamp == back(1000)
}

test "a desk can shrink until a fitted clamp's foot is at its corner, and no further" {
  var plan = plan_with([at(900, 400), at(1500, 400), at(1700, 400)])
  plan.set_clamp(2, :right, 600)
  for screen in [Size(0), 2] { plan.set_fitted(screen, true) }
  before = copy plan
  smallest = Desk { ..plan.desk, width: 950, depth: 650 }
  plan.set_desk(each(Desk { ..smallest, width: 949 }, Desk { ..smallest, depth: 649 }))
  expect plan == before
  plan.set_desk(smallest)
  expect plan.desk == smallest and plan.screens.map(it => Int(it.clamp.offset)) == [900, 900, 600]
}

test "a desk that was saved before clamps could be fitted is the same desk, with none ticked" {
  expect json.try_decode<Plan>(old_example) == catalog.example_plan()
  expect not catalog.example_plan().screens.any(it => it.is_fitted)
}

test "a copy gets a new name, and the last arrangement stays" {
  var plan = plan_with([])
  plan.copy_arrangement(0)
  plan.remove_arrangement(0)
  plan.remove_arrangement(0)
  plan.copy_arrangement(0)
  expect plan.arrangements.map(it => "{it.name}") == ["Arrangement 2", "Arrangement 3"]
}

test "a saved plan reads back, unless it breaks a rule" {
  plan = plan_with([at(300, 400)])
  saved = json.encode(plan)
  expect json.try_decode<Plan>(saved) == plan
  (good, bad) = each(
    (`"offset":300`, `"offset":2500`),
    (`"upper":300`, `"upper":0`),
    (`"arm":`, `"leg":`),
    (`{"x":300,"y":400,"turn":0,"tilt":0,"bend":"clockwise"}`, ""),
  )
  expect json.try_decode<Plan>(saved.replace(good, bad)) is none
}
