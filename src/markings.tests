fn has_point(markings: Markings, x: F64, y: F64) -> Bool {
  markings.lines.any(line => line.any(point => (point - Vector { x, y }).length() < 0.01))
}

test "a full-size pitch is marked as the Laws say, at both ends" {
  markings = Markings.of(Pitch { length: 105.0, width: 68.0 })
  end = each(-1.0, 1.0)
  expect markings.spots.has(Vector { x: 41.5 * end, y: 0.0 })
  expect has_point(markings, 36.0 * end, 20.16)  // A corner of the penalty area.
  expect has_point(markings, 47.0 * end, -9.16)  // A corner of the goal area.
  expect has_point(markings, 36.0 * end, 7.31)   // Where the arc meets the penalty area.
  expect has_point(markings, 9.15 * end, 0.0)
}

test "only the nets stick out of a pitch, whatever its size" (pitch: Pitch) {
  outside = Markings.of(pitch).lines.count(line => line.any(point => {
    point.x.abs() > pitch.length / 2.0 + 1e-9 or point.y.abs() > pitch.width / 2.0 + 1e-9
  }))

  expect outside == 2
}

test "the goals and the corner arcs have their sizes, on both sides" {
  markings = Markings.of(Pitch { length: 105.0, width: 68.0 })
  (end, side) = (each(-1.0, 1.0), each(-1.0, 1.0))
  expect has_point(markings, 54.5 * end, 3.66 * side)
  expect has_point(markings, 51.5 * end, 34.0 * side)
  expect has_point(markings, 52.5 * end, 33.0 * side)
}

test "no line is missing or cut short" {
  var length = 0.0
  for line in Markings.of(Pitch { length: 105.0, width: 68.0 }).lines {
    for end in 1..line.size { length += (line[end] - line[end - 1]).length() }
  }

  straight = 2.0 * 105.0 + 3.0 * 68.0
  boxes = 2.0 * (33.0 + 40.32 + 11.0 + 18.32 + 4.0 + 7.32)
  arcs = 57.49 + 2.0 * 16.94 + 4.0 * 1.57  // The center circle, penalty arcs and corners.
  expect (length - straight - boxes - arcs).abs() < 0.1
}
