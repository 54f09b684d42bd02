const small_desk = Desk { width: 1205, depth: 600, wall_gap: 0 }

test "the marks leave room for a clamp's foot at each end" {
  back = small_desk.marks().filter(mark => mark.edge == :back)
  expect (back.first()?.offset, back.last()?.offset, back.size) == (50, 1150, 111)
  expect small_desk.marks().size == 111 + 51 + 51
}

test "a point goes to the nearest mark on the nearest edge" {
  expect small_desk.nearest_mark(point(606, -80)) == Clamp { edge: :back, offset: 610 }
  expect small_desk.nearest_mark(point(20, 304)) == Clamp { edge: :left, offset: 300 }
  expect small_desk.nearest_mark(point(1400, 900)) == Clamp { edge: :right, offset: 550 }
}

test "a post stands inside its edge and points into the desk" {
  expect small_desk.post(Clamp { edge: :back, offset: 300 }) == Post { x: 300, y: 50, heading: 0 }
  expect small_desk.post(Clamp { edge: :left, offset: 300 })
    == Post { x: 50, y: 300, heading: -9000 }
  expect small_desk.post(Clamp { edge: :right, offset: 300 })
    == Post { x: 1155, y: 300, heading: 9000 }
}

test "every mark takes a clamp, and is its own nearest" (desk: Desk) {
  expect desk.marks().all(mark => desk.takes(mark) and desk.mark(mark.edge, mark.offset) == mark)
}
