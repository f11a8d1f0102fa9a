// The pitch, and the grid of cells that covers it. Places are in meters from the center spot, with
// x along the pitch's length and y across it.
import vectors

pub type Vector = vectors.Vec2<F64>

// These ranges are far wider than any real use. They keep rounding errors much smaller than a cell.
pub type Side = F64 where 1.0 <= it <= 1000.0, "has to be from 1 to 1000 meters"
pub type CellCount = Int where 1 <= it <= 10_000, "has to be from 1 to 10000"

// How far beyond a goal line or a touchline a player may stand.
pub type RunOff = F64 where 0.0 <= it <= 1e6, "has to be from 0 to 1000000 meters"

// The highest speed that a player's row may give.
pub type SpeedLimit = F64 where 0.0 <= it <= 1e6, "has to be from 0 to 1000000 meters a second"

pub data Pitch { length: Side, width: Side }

// Where players may stand, and how fast they may move.
pub data Ground { pitch: Pitch, run_off: RunOff, speed_limit: SpeedLimit }

// Column 0 has the lowest x, and row 0 has the lowest y.
pub data Grid { pitch: Pitch, columns: CellCount, rows: CellCount }

pub fn Pitch.contains(self, place: Vector) -> Bool {
  place.x.abs() <= @length / 2.0 and place.y.abs() <= @width / 2.0
}

pub fn Ground.contains(self, place: Vector) -> Bool {
  spec x_limit = @pitch.length / 2.0 + @run_off
  spec y_limit = @pitch.width / 2.0 + @run_off
  claim if place.x.abs() <= x_limit and place.y.abs() <= y_limit { result }
  claim if result {
    place.x.abs() <= x_limit + 1e-9 and place.y.abs() <= y_limit + 1e-9
  }

  place.x.abs() <= reach(@pitch.length, @run_off) and place.y.abs() <= reach(@pitch.width, @run_off)
}

// How far the run-off ends from the middle of a side. In floats, 90.1 / 2 + 0.3 is just under
// 45.35, which would reject a player who's exactly at the limit. Rounding to nanometers mends that.
fn reach(side: Side, run_off: RunOff) -> F64 {
  claim side / 2.0 + run_off <= result <= side / 2.0 + run_off + 1e-9
  claim result <= 1_000_500.0

  sum = side / 2.0 + run_off
  prove 0.5 <= sum <= 1_000_500.0
  max(sum, (sum * 1e9).round() / 1e9)
}

// Whether a velocity is within the speed limit. In floats, a speed that's exactly at the limit can
// come out just over it, so its last few bits are allowed for rounding. Along one axis, none are.
pub fn Ground.allows(self, velocity: Vector) -> Bool {
  spec speed = velocity.x.hypot(velocity.y)
  spec is_each_within = velocity.x.abs() <= @speed_limit and velocity.y.abs() <= @speed_limit
  claim if is_each_within and speed <= @speed_limit { result }
  claim if result { is_each_within and speed <= @speed_limit + 1e-9 }

  velocity.x.abs() <= @speed_limit
    and velocity.y.abs() <= @speed_limit
    and velocity.x.hypot(velocity.y) <= @speed_limit * (1.0 + 3.0 * F64.epsilon())
}

// Whether `at` is halfway between the two edges of a cell, to within a nanometer.
spec fn is_midway(at: F64, index: Int, count: CellCount, side: Side) -> Bool {
  low_edge = side * F64(index) / F64(count) - side / 2.0
  high_edge = side * F64(index + 1) / F64(count) - side / 2.0
  (at - (low_edge + high_edge) / 2.0).abs() <= 1e-9
}

// The center of one of `count` equal cells along a side. It's measured from the middle of the side,
// so that cells which mirror each other get exactly opposite centers.
fn center_along(index: Int, count: CellCount, side: Side) -> F64 {
  require 0 <= index < count
  claim -side / 2.0 < result < side / 2.0
  claim is_midway(result, index, count, side)

  F64(2 * index + 1 - count) / F64(count) * side / 2.0
}

pub fn Grid.size(self) -> Int { @columns * @rows }

// The grid point at an index. Points are numbered row by row.
pub fn Grid.point(self, index: Int) -> Vector {
  require 0 <= index < @size()
  claim result.x.abs() < @pitch.length / 2.0 and result.y.abs() < @pitch.width / 2.0
  claim is_midway(result.x, index % @columns, @columns, @pitch.length)
  claim is_midway(result.y, index / @columns, @rows, @pitch.width)

  Vector {
    x: center_along(index % @columns, @columns, @pitch.length),
    y: center_along(index / @columns, @rows, @pitch.width),
  }
}
