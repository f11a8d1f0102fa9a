test "points are the centers of the cells, row by row" {
  grid = Grid { pitch: Pitch { length: 100.0, width: 60.0 }, columns: 4, rows: 2 }
  points = List.filled_by(grid.size(), index => grid.point(index))
  expect points.map(point => point.x) == [-37.5, -12.5, 12.5, 37.5, -37.5, -12.5, 12.5, 37.5]
  expect points.map(point => point.y) == [-15.0, -15.0, -15.0, -15.0, 15.0, 15.0, 15.0, 15.0]
}

test "a grid of one cell has only the center spot" (pitch: Pitch) {
  grid = Grid { pitch, columns: 1, rows: 1 }
  expect grid.size() == 1
  expect grid.point(0) == Vector.zero()
}

test "a half turn takes each grid point exactly to another" (grid: Grid, choice: u32) {
  index = Int(choice) % grid.size()
  expect grid.point(index) + grid.point(grid.size() - 1 - index) == Vector.zero()
}

fn limited_to(speed_limit: SpeedLimit) -> Ground {
  Ground { pitch: Pitch { length: 105.0, width: 68.0 }, run_off: 10.0, speed_limit }
}

type Root = Int where 1 <= it <= 700
type Places = Int where 0 <= it <= 300

test "a speed that's exactly at the limit is allowed, in any decimals" (
  m: Root,
  n: Root,
  places: Places,
) {
  // These are the sides of a right triangle.
  (along, across, speed) = (m * m - n * n, 2 * m * n, m * m + n * n)
  velocity = Vector { x: shifted(along, places), y: shifted(across, places) }
  expect limited_to(shifted(speed, places)).allows(velocity)
  expect not limited_to(shifted(speed * 1_000_000_000_000 - speed, places + 12)).allows(velocity)
}

fn shifted(digits: Int, places: Int) -> F64 {
  "{digits}e-{places}".to_float() else panic("it's a number")
}

test "a limit of 0 allows only standing still" {
  expect limited_to(0.0).allows(Vector { x: 0.0, y: -0.0 })
  expect not limited_to(0.0).allows(Vector { x: 0.0, y: 1e-300 })
}
