import ./control { Model }
import ./pitch { Grid }
import ./players { Team }
import ./samples { home_to_right, standing }

const usual = Pitch { length: 105.0, width: 68.0 }

// Home attacks to the right, and everyone stands well away from the ball, along y = 20.
fn judged(attackers: [F64], defenders: [F64], ball_x: F64) -> Verdict? {
  players =
    attackers.map(x => standing(:home, x, 20.0)) + defenders.map(x => standing(:away, x, 20.0))
  judge(players, Ball { x: ball_x, y: 0.0 }, home_to_right, usual)
}

test "the line is the furthest forward of halfway, the ball and the second-last defender" {
  (defenders, ball_x, line) = each(
    ([25.0, 47.0, 10.0], 12.0, 25.0),
    ([25.0, 47.0, 10.0], 38.0, 38.0),
    ([-10.0, 47.0, -30.0], -20.0, 0.0),
    ([30.0, 20.0, 30.0], 12.0, 30.0),
  )

  verdict = judged([line - 0.01, line, line + 0.01], defenders, ball_x) else panic("it's judged")
  expect verdict.line_x == line
  expect verdict.offside == [standing(:home, line + 0.01, 20.0)] and verdict.onside.size == 5
}

test "a player beyond the goal line is level with it" {
  expect judged([56.0], [54.0, 53.0], 40.0)?.line_x == 52.5
  expect judged([56.0], [54.0, 53.0], 40.0)?.offside.size == 0
  expect judged([56.0], [47.0, 25.0], 52.5)?.offside.size == 0
  expect judged([56.0], [54.0, 52.49], 40.0)?.offside.size == 1
}

test "a frame is judged if its ball is on the pitch, lines included, and it has two defenders" {
  two = [standing(:away, 47.0, 0.0), standing(:away, 25.0, 0.0)]
  expect judge(two, Ball { x: -52.5, y: 34.0 }, home_to_right, usual) is not none
  expect judge(two, Ball { x: 52.51, y: 0.0 }, home_to_right, usual) is none
  expect judge(two, Ball { x: 0.0, y: -34.01 }, home_to_right, usual) is none
  expect judge(two, none, home_to_right, usual) is none
  expect judged([38.0, 11.0], [25.0], 12.0) is none
  expect judged([], [], 12.0) is none
}

test "an attacker who really stands within 2 meters of the ball is never offside" {
  (x, y, ball_x, is_on) = each(
    (38.0, 5.0, 36.0, true),
    (33.7, 5.0, 31.7, true),
    (37.2, 6.6, 36.0, true),
    (38.000000001, 5.0, 36.0, false),
    (37.5, 6.5, 36.0, false),
    (54.0, 5.0, 52.0, true),
    (54.01, 5.0, 52.0, false),
  )

  players = [standing(:home, x, y), standing(:away, 47.0, 0.0), standing(:away, 25.0, 0.0)]
  expect judge(players, Ball { x: ball_x, y: 5.0 }, home_to_right, usual)?.offside.is_empty()
    == is_on
}

// The model works in whole steps of 0.4 meters, on a pitch so small that ties are common. Its goal
// lines are 6 steps from the center spot, and its touchlines 4.
const small = Pitch { length: 4.8, width: 3.2 }
type Step = Int where -8 <= it <= 8
data Spot { team: Team, x: Step, y: Step, vx: Step, vy: Step }
type BallX = Int where -7 <= it <= 7
type BallY = Int where -5 <= it <= 5

fn meters(steps: Int) -> F64 { F64(4 * steps) / 10.0 }

fn Spot.player(self) -> Player {
  Player { team: @team, x: meters(@x), y: meters(@y), vx: F64(@vx), vy: F64(@vy) }
}

test "the verdict matches a plain model" (spots: List<Spot>, x: BallX, y: BallY, attack: Attack) {
  ball = Ball { x: meters(x), y: meters(y) }
  found = judge(spots.map(spot => spot.player()), ball, attack, small)

  sign = if (attack.team == :home) == (attack.home_direction == :right) { 1 } else { -1 }
  defenders =
    spots.filter(spot => spot.team != attack.team).map(spot => min(sign * spot.x, 6)).sorted()
  if x.abs() > 6 or y.abs() > 4 or defenders.size < 2 {
    expect found is none
    return
  }

  line = max(max(0, sign * x), defenders[defenders.size - 2])
  var expected = Verdict { line_x: meters(sign * line), onside: [], offside: [] }
  for spot in spots {
    is_near = (spot.x - x).pow(2) + (spot.y - y).pow(2) <= 25
    if spot.team == attack.team and min(sign * spot.x, 6) > line and not is_near {
      expected.offside.push(spot.player())
    } else {
      expected.onside.push(spot.player())
    }
  }

  expect found == expected
}

test "leaving the offside players out never raises the attackers' probability" (
  spots: List<Spot>,
  x: BallX,
  attack: Attack,
  model: Model,
) {
  players = spots.map(spot => spot.player())
  verdict = judge(players, Ball { x: meters(x), y: 0.0 }, attack, small) else return
  grid = Grid { pitch: small, columns: 6, rows: 4 }
  chosen = each(model, Model { reaction_time: 0.1, top_speed: 5.0, sharpness: 4.0 })
  before = chosen.surface(players, grid).chances
  for index, after in chosen.surface(verdict.onside, grid).chances {
    match attack.team {
      :home => expect after.home <= before[index].home
      :away => expect after.away <= before[index].away
    }
  }
}
