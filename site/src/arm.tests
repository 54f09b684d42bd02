import ./fixtures { plain_arm }

test "each joint turns the links beyond it" {
  pose = Pose { swing: -90 * degree, elbow: 90 * degree, swivel: 90 * degree }
  linkage = Linkage(plain_arm, Post { x: 500, y: 50 }, pose)
  expect linkage.elbow.distance(point(800, 50)) < 1e-9
  expect linkage.wrist.distance(point(800, 450)) < 1e-9
  expect linkage.plate.distance(point(720, 450)) < 1e-9
  expect linkage.facing() == 90 * degree
}

test "each joint stops at its own limit" {
  arm = Arm { ..plain_arm, swing_limit: 10, elbow_limit: 20, swivel_limit: 0 }
  wanted = Pose { swing: 90 * degree, elbow: -90 * degree, swivel: 90 * degree }
  expect Linkage(arm, Post { x: 0, y: 0 }, wanted).pose
    == Pose { swing: 10 * degree, elbow: -20 * degree, swivel: 0 }
}

test "the angles between the links are those of the pose" (arm: Arm, post: Post, wanted: Pose) {
  linkage = Linkage(arm, post, wanted)
  upper = linkage.shoulder.heading_to(linkage.elbow)
  forearm = linkage.elbow.heading_to(linkage.wrist)
  head = linkage.wrist.heading_to(linkage.plate)
  expect wrapped(upper - post.heading) == wrapped(linkage.pose.swing)
  expect wrapped(forearm - upper) == wrapped(linkage.pose.elbow)
  expect wrapped(head - forearm) == wrapped(linkage.pose.swivel)
  expect wrapped(head) == linkage.facing()
}
