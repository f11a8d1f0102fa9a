// Where the ball is at one moment.
import ./pitch { Vector }

// A position in meters along one axis. The run-off doesn't apply to the ball.
pub type BallCoordinate = F64 where -1e6 <= it <= 1e6

pub data Ball { x: BallCoordinate, y: BallCoordinate }

pub fn Ball.place(self) -> Vector { Vector { x: @x, y: @y } }
