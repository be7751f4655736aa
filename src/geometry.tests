type Small = Int where -200 <= it <= 200

test "the index finds the same points as a search of them all" (
  pairs: List<(Small, Small)>,
  corners: [Small; 4],
) {
  points = pairs.map(((x, y)) => Point { x, y })
  box = Box.around([Point { x: corners[0], y: corners[1] }, Point { x: corners[2], y: corners[3] }])
  var expected = List<Size>()
  for index, point in points {
    if box.holds(point) { expected.push(index) }
  }

  expect PointIndex(points).inside(box).sorted() == expected
}
