fn limited_to(speed_limit: SpeedLimit) -> Limits {
  Limits { pitch: Pitch { length: 105.0, width: 68.0 }, run_off: 10.0, speed_limit }
}

type Root = Int where 1 <= it <= 700
type Places = Int where 0 <= it <= 300

test "a speed that's exactly at the limit is allowed, in any decimals" (
  m: Root,
  n: Root,
  places: Places,
) {
  // These are the sides of a right triangle.
  (along, across, speed) = (m * m - n * n, 2 * m * n, m * m + n * n)
  velocity = Vector { x: shifted(along, places), y: shifted(across, places) }
  expect limited_to(shifted(speed, places)).allows_velocity(velocity)
  expect not limited_to(shifted(speed * 1_000_000_000_000 - speed, places + 12))
    .allows_velocity(velocity)
}

fn shifted(digits: Int, places: Int) -> F64 {
  "{digits}e-{places}".to_float() else panic("it's a number")
}

test "a limit of 0 allows only standing still" {
  expect limited_to(0.0).allows_velocity(Vector { x: 0.0, y: -0.0 })
  expect not limited_to(0.0).allows_velocity(Vector { x: 0.0, y: 1e-300 })
}
