// Values that the tests of several modules start from.
import ./attack { Attack }
import ./control { Model }
import ./players { Player, Team }

pub const home_to_right = Attack { team: :home, home_direction: :right }

// The model that the options give by default.
pub const usual_model = Model { reaction_time: 0.7, top_speed: 5.0, sharpness: 4.0 }

pub fn standing(team: Team, x: F64, y: F64) -> Player { Player { team, x, y, vx: 0.0, vy: 0.0 } }
