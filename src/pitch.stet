// The pitch, and the grid of cells that covers it. Places are in meters from the center spot, with
// x along the pitch's length and y across it.
import vectors

pub type Vector = vectors.Vec2<F64>

// These ranges are far wider than any real use. They keep rounding errors much smaller than a cell.
pub type Side = F64 where 1.0 <= it <= 1000.0, "has to be from 1 to 1000 meters"
pub type CellCount = Int where 1 <= it <= 10_000, "has to be from 1 to 10000"

pub data Pitch { length: Side, width: Side }

// Column 0 has the lowest x, and row 0 has the lowest y.
pub data Grid { pitch: Pitch, columns: CellCount, rows: CellCount }

pub fn Pitch.contains(self, place: Vector) -> Bool {
  place.x.abs() <= @length / 2.0 and place.y.abs() <= @width / 2.0
}

// Whether `at` is halfway between the two edges of a cell, to within a nanometer.
spec fn is_midway(at: F64, index: Int, count: CellCount, side: Side) -> Bool {
  low_edge = side * F64(index) / F64(count) - side / 2.0
  high_edge = side * F64(index + 1) / F64(count) - side / 2.0
  (at - (low_edge + high_edge) / 2.0).abs() <= 1e-9
}

// The center of one of `count` equal cells along a side. It's measured from the middle of the side,
// so that cells which mirror each other get exactly opposite centers.
fn center_along(index: Int, count: CellCount, side: Side) -> F64 {
  require 0 <= index < count
  claim -side / 2.0 < result < side / 2.0
  claim is_midway(result, index, count, side)

  F64(2 * index + 1 - count) / F64(count) * side / 2.0
}

pub fn Grid.size(self) -> Int { @columns * @rows }

// The grid point at an index. Points are numbered row by row.
pub fn Grid.point(self, index: Int) -> Vector {
  require 0 <= index < @size()
  claim result.x.abs() < @pitch.length / 2.0 and result.y.abs() < @pitch.width / 2.0
  claim is_midway(result.x, index % @columns, @columns, @pitch.length)
  claim is_midway(result.y, index / @columns, @rows, @pitch.width)

  Vector {
    x: center_along(index % @columns, @columns, @pitch.length),
    y: center_along(index / @columns, @rows, @pitch.width),
  }
}
