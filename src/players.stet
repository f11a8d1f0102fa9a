// The two teams, and a player's state at one moment.
import ./pitch { Vector }

pub type Team = home | away

// A position in meters or a velocity in meters a second, along one axis. Players may be off the
// pitch. The range only keeps arrival times far from overflow.
pub type Component = F64 where -1e6 <= it <= 1e6

pub data Player { team: Team, x: Component, y: Component, vx: Component, vy: Component }

// Where the player will be if they keep their velocity.
pub fn Player.position_after(self, seconds: F64) -> Vector {
  Vector { x: @x + @vx * seconds, y: @y + @vy * seconds }
}
