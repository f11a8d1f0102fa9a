// Who is offside in a frame.
import ./attack { Attack, Direction }
import ./ball { Ball }
import ./control { Model }
import ./pitch { Pitch, Vector }
import ./players { Player, Team }

// A player this near the ball is on it. In floats, 33.7 - 31.7 is just over 2, so a picometer is
// allowed for rounding.
const on_ball_meters = 2.0 + 1e-12

// The offside line crosses the pitch at `line_x`. The defenders are among those who are onside.
pub data Verdict { line_x: F64, onside: List<Player>, offside: List<Player> }

// The rule for the claims, which is worded without a line and shares no helper with the code.
spec fn past_halfway(x: F64, attack: Attack) -> F64 {
  if (attack.team == :home) == (attack.home_direction == :right) { x } else { -x }
}

spec fn level_of(x: F64, attack: Attack, pitch: Pitch) -> F64 {
  if past_halfway(x, attack) > pitch.length / 2.0 {
    pitch.length / 2.0
  } else {
    past_halfway(x, attack)
  }
}

// How many defenders are at this level or further forward.
spec fn covering(level: F64, players: [Player], attack: Attack, pitch: Pitch) -> Int {
  players.count(other => other.team != attack.team and level_of(other.x, attack, pitch) >= level)
}

spec fn is_clear(level: F64, players: [Player], ball: Ball, attack: Attack, pitch: Pitch) -> Bool {
  level > 0.0
    and level > past_halfway(ball.x, attack)
    and covering(level, players, attack, pitch) < 2
}

spec fn distance_squared(player: Player, ball: Ball) -> F64 {
  (player.x - ball.x) * (player.x - ball.x) + (player.y - ball.y) * (player.y - ball.y)
}

spec fn is_caught(
  player: Player,
  players: [Player],
  ball: Ball,
  attack: Attack,
  pitch: Pitch,
) -> Bool {
  player.team == attack.team
    and is_clear(level_of(player.x, attack, pitch), players, ball, attack, pitch)
    and distance_squared(player, ball) > (2.0 + 1e-12) * (2.0 + 1e-12)
}

// Returns none if the frame can't be judged.
pub fn judge(players: [Player], ball: Ball?, attack: Attack, pitch: Pitch) -> Verdict? {
  claim (result is not none)
    == (ball is some(given)
      and given.x.abs() <= pitch.length / 2.0
      and given.y.abs() <= pitch.width / 2.0
      and players.count(player => player.team != attack.team) >= 2)

  claim if result is some(verdict) and ball is some(given) {
    identical(
      verdict.offside,
      players.filter(player => is_caught(player, players, given, attack, pitch)),
    )
      and identical(
        verdict.onside,
        players.filter(player => not is_caught(player, players, given, attack, pitch)),
      )
  }

  // The line that's drawn is the one that the players are judged by.
  claim if result is some(verdict) and ball is some(given) {
    every level: F64 {
      (level > past_halfway(verdict.line_x, attack))
        == is_clear(level, players, given, attack, pitch)
    }
  }

  // Nobody is lost, and no defender is left out, nor anyone in their own half or at the ball.
  claim if result is some(verdict) and ball is some(given) {
    verdict.onside.size + verdict.offside.size == players.size and every player in verdict.offside {
      player.team == attack.team
        and past_halfway(player.x, attack) > 0.0
        and distance_squared(player, given) > 4.0
    }
  }

  seen = try ball
  if not pitch.contains(seen.place()) { return none }

  defender = try second_last_depth(players, attack, pitch)
  line = max(0.0, max(forward(seen.x, attack.direction()), defender))
  prove every player in players {
    is_offside(player, line, seen, attack, pitch) == is_caught(player, players, seen, attack, pitch)
  } by {
    prove depth_of(player, attack, pitch) == level_of(player.x, attack, pitch)
    prove is_on_ball(player, seen)
      == not (distance_squared(player, seen) > (2.0 + 1e-12) * (2.0 + 1e-12))
    prove (depth_of(player, attack, pitch) > line)
      == is_clear(level_of(player.x, attack, pitch), players, seen, attack, pitch)
  }

  Verdict {
    line_x: forward(line, attack.direction()),
    onside: players.filter(player => not is_offside(player, line, seen, attack, pitch)),
    offside: players.filter(player => is_offside(player, line, seen, attack, pitch)),
  }
}

// Turns an x into meters past the halfway line toward the goal under attack, or the other way
// round.
fn forward(x: F64, direction: Direction) -> F64 {
  match direction {
    :right => x
    :left => -x
  }
}

// How far forward a player counts as being. One who's beyond the goal line is level with it.
fn depth_of(player: Player, attack: Attack, pitch: Pitch) -> F64 {
  min(forward(player.x, attack.direction()), pitch.length / 2.0)
}

spec fn reaches(depth: F64?, level: F64) -> Bool { depth is some(known) and known >= level }

// Returns none if there are fewer than two defenders.
fn second_last_depth(players: [Player], attack: Attack, pitch: Pitch) -> F64? {
  claim (result is not none) == (players.count(player => player.team != attack.team) >= 2)
  claim if result is some(depth) { depth.abs() <= 1_000_500.0 }
  claim every level: F64 {
    reaches(result, level) == (covering(level, players, attack, pitch) >= 2)
  }

  var last: F64? = none, second_last: F64? = none
  for at, player in players {
    invariant (last is not none) == (players[..at].count(other => other.team != attack.team) >= 1)
    invariant (second_last is not none)
      == (players[..at].count(other => other.team != attack.team) >= 2)
    invariant (last else 0.0).abs() <= 1_000_500.0 and (second_last else 0.0).abs() <= 1_000_500.0
    invariant every level: F64 {
      reaches(last, level) == (covering(level, players[..at], attack, pitch) >= 1)
        and reaches(second_last, level) == (covering(level, players[..at], attack, pitch) >= 2)
    }

    if player.team == attack.team { continue }
    depth = depth_of(player, attack, pitch)
    if last is some(deepest) and depth <= deepest {
      second_last = max(second_last else depth, depth)
    } else {
      (last, second_last) = (depth, last)
    }
  }

  second_last
}

fn is_offside(player: Player, line: F64, ball: Ball, attack: Attack, pitch: Pitch) -> Bool {
  player.team == attack.team
    and depth_of(player, attack, pitch) > line
    and not is_on_ball(player, ball)
}

fn is_on_ball(player: Player, ball: Ball) -> Bool {
  (along, across) = (player.x - ball.x, player.y - ball.y)
  along * along + across * across <= on_ball_meters * on_ball_meters
}

// Leaving the offside players out never gets the attackers to a point sooner, and never changes
// when the defenders get there.
pub proof fn offside_only_delays_the_attackers(
  players: [Player],
  ball: Ball?,
  attack: Attack,
  pitch: Pitch,
  model: Model,
  team: Team,
  point: Vector,
) {
  claim if judge(players, ball, attack, pitch) is some(verdict) {
    before = model.first_arrival(players, team, point)
    after = model.first_arrival(verdict.onside, team, point)
    if team == attack.team { after >= before } else { after == before }
  }
}
