// Where a player may stand, and how fast they may move. Data beyond these limits was probably
// measured from another origin, or in other units.
import ./pitch { Pitch, Side, Vector }
import ./players { Component, Coordinate, Player }

// How far beyond a goal line or a touchline a player may stand.
pub type RunOff = F64 where 0.0 <= it <= 1e6, "has to be from 0 to 1000000 meters"

// The highest speed that a player's row may give.
pub type SpeedLimit = F64 where 0.0 <= it <= 1e6, "has to be from 0 to 1000000 meters a second"

pub data Limits { pitch: Pitch, run_off: RunOff, speed_limit: SpeedLimit }

pub spec fn Limits.allows_player(self, player: Player) -> Bool {
  @allows_place(player.place()) and @allows_velocity(player.velocity())
}

// Whether a place is on the pitch or its run-off.
pub fn Limits.allows_place(self, place: Vector) -> Bool {
  spec x_limit = @pitch.length / 2.0 + @run_off
  spec y_limit = @pitch.width / 2.0 + @run_off
  claim if place.x.abs() <= x_limit and place.y.abs() <= y_limit { result }
  claim if result {
    place.x.abs() <= x_limit + 1e-9 and place.y.abs() <= y_limit + 1e-9
  }

  place.x.abs() <= reach(@pitch.length, @run_off) and place.y.abs() <= reach(@pitch.width, @run_off)
}

// How far the run-off ends from the middle of a side. In floats, 90.1 / 2 + 0.3 is just under
// 45.35, which would reject a player who's exactly at the limit. Rounding to nanometers mends that.
fn reach(side: Side, run_off: RunOff) -> F64 {
  claim side / 2.0 + run_off <= result <= side / 2.0 + run_off + 1e-9
  claim result <= 1_000_500.0

  sum = side / 2.0 + run_off
  prove 0.5 <= sum <= 1_000_500.0
  max(sum, (sum * 1e9).round() / 1e9)
}

// Whether a velocity is within the speed limit. In floats, a speed that's exactly at the limit can
// come out just over it, so its last few bits are allowed for rounding. Along one axis, none are.
pub fn Limits.allows_velocity(self, velocity: Vector) -> Bool {
  spec speed = velocity.x.hypot(velocity.y)
  spec is_each_within = velocity.x.abs() <= @speed_limit and velocity.y.abs() <= @speed_limit
  claim if is_each_within and speed <= @speed_limit { result }
  claim if result { is_each_within and speed <= @speed_limit + 1e-9 }

  velocity.x.abs() <= @speed_limit
    and velocity.y.abs() <= @speed_limit
    and velocity.x.hypot(velocity.y) <= @speed_limit * (1.0 + 3.0 * F64.epsilon())
}

// The ranges of a Player's fields never rule out a place or a velocity that the limits allow.
pub proof fn whatever_is_allowed_fits_a_player(limits: Limits, place: Vector, velocity: Vector) {
  claim if limits.allows_place(place) {
    Coordinate.of(place.x) is not none and Coordinate.of(place.y) is not none
  }

  claim if limits.allows_velocity(velocity) {
    Component.of(velocity.x) is not none and Component.of(velocity.y) is not none
  }
}
