test "points are the centers of the cells, row by row" {
  grid = Grid { pitch: Pitch { length: 100.0, width: 60.0 }, columns: 4, rows: 2 }
  points = List.filled_by(grid.size(), index => grid.point(index))
  expect points.map(point => point.x) == [-37.5, -12.5, 12.5, 37.5, -37.5, -12.5, 12.5, 37.5]
  expect points.map(point => point.y) == [-15.0, -15.0, -15.0, -15.0, 15.0, 15.0, 15.0, 15.0]
}

test "a grid of one cell has only the center spot" (pitch: Pitch) {
  grid = Grid { pitch, columns: 1, rows: 1 }
  expect grid.size() == 1
  expect grid.point(0) == Vector.zero()
}

test "a half turn takes each grid point exactly to another" (grid: Grid, choice: u32) {
  index = Int(choice) % grid.size()
  expect grid.point(index) + grid.point(grid.size() - 1 - index) == Vector.zero()
}
