expect wrapped(270 * degree) == -90 * degree
expect wrapped(-190 * degree) == 170 * degree
expect point(0, 0).distance(point(30, -40)) == 50.0

test "headings run clockwise from straight toward the artist" {
  start = point(100, 100)
  for (degrees, end) in [(0, point(100, 150)), (90, point(50, 100)), (-90, point(150, 100))] {
    expect start.along(degrees * degree, 50).distance(end) < 1e-9
    expect start.heading_to(end) == degrees * degree
  }
}

test "every angle has a direction, which leads back to that angle" {
  for angle in -half_turn..half_turn {
    expect wrapped(point(0, 0).heading_to(direction(angle))) == angle
  }
}
