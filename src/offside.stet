// Who is offside in a frame.
import ./attack { Attack, Direction }
import ./ball { Ball }
import ./pitch { Pitch }
import ./players { Player }

// A player this near the ball is on it. In floats, 33.7 - 31.7 is just over 2, so a picometer is
// allowed for rounding.
const on_ball_meters = 2.0 + 1e-12

// The offside line crosses the pitch at `line_x`. The defenders are among those who are onside.
pub data Verdict { line_x: F64, onside: List<Player>, offside: List<Player> }

// Returns none if the frame can't be judged.
pub fn judge(players: [Player], ball: Ball?, attack: Attack, pitch: Pitch) -> Verdict? {
  seen = try ball
  if not pitch.contains(seen.place()) { return none }

  defender = try second_last_depth(players, attack, pitch)
  line = max(0.0, max(forward(seen.x, attack.direction()), defender))
  Verdict {
    line_x: forward(line, attack.direction()),
    onside: players.filter(player => not is_offside(player, line, seen, attack, pitch)),
    offside: players.filter(player => is_offside(player, line, seen, attack, pitch)),
  }
}

// Turns an x into meters past the halfway line toward the goal under attack, or the other way
// round.
fn forward(x: F64, direction: Direction) -> F64 {
  match direction {
    :right => x
    :left => -x
  }
}

// How far forward a player counts as being. One who's beyond the goal line is level with it.
fn depth_of(player: Player, attack: Attack, pitch: Pitch) -> F64 {
  min(forward(player.x, attack.direction()), pitch.length / 2.0)
}

// Returns none if there are fewer than two defenders.
fn second_last_depth(players: [Player], attack: Attack, pitch: Pitch) -> F64? {
  var last: F64? = none, second_last: F64? = none
  for player in players {
    if player.team == attack.team { continue }
    depth = depth_of(player, attack, pitch)
    if last is some(deepest) and depth <= deepest {
      second_last = max(second_last else depth, depth)
    } else {
      (last, second_last) = (depth, last)
    }
  }

  second_last
}

fn is_offside(player: Player, line: F64, ball: Ball, attack: Attack, pitch: Pitch) -> Bool {
  player.team == attack.team
    and depth_of(player, attack, pitch) > line
    and not is_on_ball(player, ball)
}

fn is_on_ball(player: Player, ball: Ball) -> Bool {
  (along, across) = (player.x - ball.x, player.y - ball.y)
  along * along + across * across <= on_ball_meters * on_ball_meters
}
