// The two teams, and a player's state at one moment.
import ./pitch { Vector }

pub type Team = home | away

// A position in meters along one axis. The range is that of the largest pitch and run-off.
pub type Coordinate = F64 where -1_000_500.0 <= it <= 1_000_500.0

// A velocity in meters a second along one axis. The range is that of the highest speed limit.
pub type Component = F64 where -1e6 <= it <= 1e6

pub data Player { team: Team, x: Coordinate, y: Coordinate, vx: Component, vy: Component }

pub fn Player.place(self) -> Vector { Vector { x: @x, y: @y } }

pub fn Player.velocity(self) -> Vector { Vector { x: @vx, y: @vy } }

// Where the player will be if they keep their velocity.
pub fn Player.position_after(self, seconds: F64) -> Vector {
  Vector { x: @x + @vx * seconds, y: @y + @vy * seconds }
}
