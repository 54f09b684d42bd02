import random
import ./arm { Arm, Pose, Post }
import ./clash { Parts }
import ./fixtures { at, moves_of, plan_with }
import ./model { TooClose }
import ./random_desks
import ./reach { Tilt }

test "a joint goes the long way round, and not through its stop" {
  arm = Arm { upper: 300, forearm: 300, weight_limit: 8.00 }
  [from, to] = [170, -170].map(swing => Stance {
    linkage: Linkage(arm, Post { x: 0, y: 0 }, Pose { swing: swing * degree }),
    tilt: if swing > 0 { 0.0 } else { 60.0 },
  }) else panic("there are two")

  expect from.toward(to, 0.25).linkage.pose.swing == 85 * degree
  expect from.toward(to, 0.25).tilt == 15.0
}

test "a screen that only tilts still moves" {
  var plan = plan_with([at(1000, 500)])
  plan.copy_arrangement(0)
  expect moves_of(plan)[0].is_still()
  plan.set_place(1, 0, Place { x: 1000, y: 500, tilt: 1 })
  expect not moves_of(plan)[0].is_still()
}

// Its arm is at full stretch, and leaves the plate 0.75 mm short of its place.
test "a screen that's a hair short of its place sets off from that place" {
  var plan = plan_with([at(1030, 750)])
  plan.set_clamp(0, :back, 1000)
  plan.copy_arrangement(0)
  plan.set_place(1, 0, Place { x: 1030, y: 750, tilt: 30 })
  move = moves_of(plan)[0]
  expect move.from.rig.is_in_place and move.from.slack().y > 0.7
  expect (move.rig_at(1e-6).footprint.rearmost().y - 750.5).abs() < 0.01
}

test "no point goes farther than a move's travel allows" (
  arm: Arm,
  panel: Panel,
  poses: [Pose; 2],
  tilts: [Tilt; 2],
) {
  rests = [0, 1].map(end => {
    linkage = Linkage(arm, Post { x: 0, y: 0 }, poses[end])
    (x, y) = (linkage.plate.x.round().to_int_clamped(), linkage.plate.y.round().to_int_clamped())
    Rest { rig: Rig(linkage, panel, at(x, y)), place: Place { x, y, tilt: tilts[end] } }
  })

  move = Move { screen: 0, panel, from: rests[0], to: rests[1] }
  for step in 1..19 {
    points = [step, step + 1].map(it => {
      moving = move.rig_at(F64(it) / 20.0)
      moving.footprint.path + [moving.linkage.elbow, moving.linkage.wrist, moving.linkage.plate]
    })

    // Rounding the angles can add 0.6 mm at each end.
    for i, point in points[0] {
      expect point.distance(points[1][i]) <= move.travel() / 20.0 + 1.2
    }
  }
}

test "an overlap of 3 mm with the wall is caught however brief it is, and a near miss is let by" {
  var rng = random.new(7), compared = 0
  while compared < 60 {
    var plan = random_desks.restful_plan(edit rng, screens: 1, arrangements: 2)
    plan.set_desk(Desk { ..plan.desk, wall_gap: 1000 })
    course = model.courses(plan, 0, 1)[0] catch TooClose(_) { continue }
    spare = List.filled_by(1001, step => {
      room = model.spare_room(plan.desk, [course.at(F64(step) / 1000.0)])
      min(room[0].1, room[1].1)
    })

    needed = 1000.0 - (spare.min() else panic("there are steps"))
    move = moves_of(plan)[0]
    if needed < 3.0 or move.sweep(:wall_and_itself(plan.desk)).hit is not none { continue }
    narrow = Desk { ..plan.desk, wall_gap: (needed - 3.0).floor().to_int_clamped() }
    wide = Desk { ..plan.desk, wall_gap: (needed + 0.6).ceil().to_int_clamped() }
    expect move.sweep(:wall_and_itself(narrow)).hit is not none
    expect move.sweep(:wall_and_itself(wide)).hit is none
    compared += 1
  }
}

// The forearm is folded back over the upper link. The screen's corner is 100 mm ahead of the wrist
// and 50 to the side, so it comes within 25 mm of the link with the swivel at 39.5°.
test "a screen can swivel through its own arm, between two poses that are clear" {
  arm = Arm { upper: 450, forearm: 250, head: 100, elbow_limit: 180, weight_limit: 8.00 }
  panel = Panel { name: "Small", width: 100, height: 100, weight: 1.00 }
  rests = [1, -1].map(side => {
    pose = Pose { elbow: 180 * degree, swivel: side * 90 * degree }
    place = Place { x: 100 * side, y: 200, turn: -90 * side }
    Rest { rig: Rig(Linkage(arm, Post { x: 0, y: 0 }, pose), panel, place), place }
  })

  move = Move { screen: 0, panel, from: rests[0], to: rests[1] }
  desk = Desk { width: 1000, depth: 800, wall_gap: 100 }
  hit = move.sweep(:wall_and_itself(desk)).hit else panic("it should hit")
  expect hit.clash.parts == :arm_and_screen(0, 0)
  expect 38.5 < to_degrees(move.stance_at(hit.share).linkage.pose.swivel) < 39.5
}

test "in the plain model, a hit is real, and nothing overlaps by 3 mm before it" {
  set_time_limit(120s)
  (screens, rounds) = each((Size(1), 2500), (Size(2), 300))
  var rng = random.new(8), seen = List<Parts>(), clear = 0
  for round in 0..rounds {
    plan = random_desks.restful_plan(edit rng, screens, arrangements: 2)
    courses = model.courses(plan, 0, 1) catch TooClose(_) { continue }
    (moves, screen) = (moves_of(plan), round % screens)
    var obstacles: List<Obstacle> = [:wall_and_itself(plan.desk)]
    if screens == 2 {
      obstacles.push(:neighbor(1 - screen, moves[1 - screen].from.rig))
    }

    hit = obstacles.filter_map(it => moves[screen].sweep(it).hit).min_by(it => it.share)
    for step in 0..=100 {
      share = (hit?.share else 1.0) * F64(step) / 100.0
      posed = List.filled_by(screens, it => courses[it].at(if it == screen { share } else { 0.0 }))
      spare = model.spare_room(plan.desk, posed)
      expect spare.all(it => it.1 > -3.0)
      if step == 100 and hit is some(found) {
        expect spare.any(it => it.0 == found.clash.parts and it.1 < 0.2)
      }
    }

    if hit is some(found) { seen.push(found.clash.parts) } else { clear += 1 }
  }

  kinds: List<Parts> = if screens == 1 {
    [:arm_and_wall(0), :screen_and_wall(0)]
  } else {
    [:arms(0, 1), :screens(0, 1), :arm_and_screen(0, 1), :arm_and_screen(1, 0)]
  }

  expect clear > rounds / 4 and kinds.filter(kind => not seen.has(kind)) == []
}

// These looks are far closer together than the model could afford.
test "the strides skip no clash that lasts for 2 mm of travel" {
  set_time_limit(120s)
  var rng = random.new(9)
  for _ in 0..150 {
    plan = random_desks.restful_plan(edit rng, screens: 2, arrangements: 2)
    [move, neighbor] = moves_of(plan) else panic("there are two screens")
    steps = move.travel().ceil().to_int_clamped()
    obstacles: List<Obstacle> = [:wall_and_itself(plan.desk), :neighbor(1, neighbor.to.rig)]
    for obstacle in obstacles {
      until = move.sweep(obstacle).hit?.share else 1.0
      var run = 0
      for step in 0..=steps {
        moving = move.rig_at(until * F64(step) / F64(steps))
        run = if move.clashes(moving, obstacle).is_empty() { 0 } else { run + 1 }
        expect F64(run - 1) * until < 2.0
      }
    }
  }
}
