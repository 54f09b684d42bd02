import ./geometry { point }

fn line(x1: Int, y1: Int, x2: Int, y2: Int) -> Shape {
  thick_line([point(x1, y1), point(x2, y2)], 10.0)
}

fn square(x: Int, y: Int, side: Int) -> Shape {
  polygon([point(x, y), point(x + side, y), point(x + side, y + side), point(x, y + side)])
}

expect line(0, 50, 100, 50).contact(line(30, 0, 30, 100)) == point(30, 50)
expect line(0, 0, 100, 0).contact(line(50, 18, 50, 100)) == point(50, 9)
expect line(0, 0, 100, 0).contact(line(50, 21, 50, 100)) is none
expect line(0, 0, 100, 100).contact(line(30, 0, 130, 100)) is none
expect disk(point(50, 58), 50.0).contact(line(0, 0, 100, 0)) == point(50, 29)
expect line(0, 0, 100, 0).contact(disk(point(50, 58), 50.0)) == point(50, 29)
expect line(0, 0, 100, 0).contact(disk(point(143, 43), 50.0)) is none
expect line(0, 40, 70, -20).rearmost() == point(70, -30)

expect line(0, 0, 100, 0).room_to(disk(point(160, 80), 50.0), 500.0) == 40.0
expect line(0, 0, 100, 0).room_to(disk(point(160, 80), 50.0), 30.0) == 30.0
expect square(0, 0, 100).room_to(line(50, 125, 50, 300), 500.0) == 15.0

test "a solid shape touches what's wholly inside it, and a bent line doesn't" {
  inside = line(100, 100, 150, 150)
  expect square(0, 0, 300).contact(inside) is not none
  expect inside.contact(square(0, 0, 300)) is not none
  bent = thick_line([point(0, 0), point(300, 0), point(300, 300), point(0, 300)], 10.0)
  expect bent.contact(inside) is none
}

test "two squares touch just when they meet both across and down" {
  (x, y, side) = (each(-5..=5), each(-5..=5), each(1, 3, 8))
  do_meet = -side <= x <= 3 and -side <= y <= 3
  expect (square(0, 0, 3).contact(square(x, y, side)) is not none) == do_meet
}

test "lines that are parallel, or on one line, touch at just their width" {
  (x, y, touches) =
    each((30, 40, true), (42, 56, true), (45, 60, false), (16, -12, true), (17, -12, false))
  expect (line(0, 0, 30, 40).contact(line(x, y, x + 30, y + 40)) is not none) == touches
}

test "long lines that cross at a shallow angle touch where they cross" {
  thin = thick_line([point(0, 0), point(1400, 1)], 0.0)
  expect thin.contact(thick_line([point(0, 1), point(1400, 0)], 0.0)) == Point { x: 700.0, y: 0.5 }
}
