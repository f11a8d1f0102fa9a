// The two teams, and a player's state at one moment.
import ./pitch { Ground, Vector }

pub type Team = home | away

// A position in meters along one axis. The range is that of the largest pitch and run-off.
pub type Coordinate = F64 where -1_000_500.0 <= it <= 1_000_500.0

// A velocity in meters a second along one axis. The range is that of the highest speed limit.
pub type Component = F64 where -1e6 <= it <= 1e6

pub data Player { team: Team, x: Coordinate, y: Coordinate, vx: Component, vy: Component }

// Where the player will be if they keep their velocity.
pub fn Player.position_after(self, seconds: F64) -> Vector {
  Vector { x: @x + @vx * seconds, y: @y + @vy * seconds }
}

// Coordinate's range never keeps a player from a place that the run-off allows.
pub proof fn any_place_on_the_ground_fits(ground: Ground, place: Vector) {
  require ground.contains(place)
  claim Coordinate.of(place.x) is not none and Coordinate.of(place.y) is not none
}

// Nor does Component's keep them from a velocity that the speed limit allows.
pub proof fn any_allowed_velocity_fits(ground: Ground, velocity: Vector) {
  require ground.allows(velocity)
  claim Component.of(velocity.x) is not none and Component.of(velocity.y) is not none
}
