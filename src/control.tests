import ./pitch { Pitch }
import ./samples { standing, usual_model }

const small_grid = Grid { pitch: Pitch { length: 100.0, width: 60.0 }, columns: 5, rows: 3 }

test "a player drifts while reacting, and then runs at top speed" {
  model = Model { ..usual_model, reaction_time: 0.5 }
  runner = Player { team: :home, x: 1.0, y: 2.0, vx: 4.0, vy: -2.0 }  // Reacts at (3, 1).
  expect model.arrival_time(runner, Vector { x: 3.0, y: 1.0 }) == 0.5
  expect model.arrival_time(runner, Vector { x: 9.0, y: 9.0 }) == 2.5
}

test "a velocity above the top speed counts in full" {
  runner = Player { team: :home, x: 0.0, y: 0.0, vx: 60.0, vy: -80.0 }
  model = Model { ..usual_model, reaction_time: 0.5 }
  expect model.arrival_time(runner, Vector { x: 30.0, y: -40.0 }) == 0.5
}

test "a lead turns into odds by the logistic curve" {
  expect usual_model.chances(2.0, 2.0).home == 0.5
  expect usual_model.chances(2.0, 2.25).home == 0.731059
  expect usual_model.chances(2.5, 2.0).home == 0.119203
  expect Model { ..usual_model, sharpness: 8.0 }.chances(2.0, 2.25).home == 0.880797
  expect usual_model.chances(1.0, 1000.0).home == 1
}

// The claims of `chances` rest on a check that panics, so this looks for times that would reach it.
test "any two times give chances, however near or far apart they are" (model: Model, time: F64) {
  if not (time >= 0.0) { return }
  later = each(time, time * (1.0 + F64.epsilon()), time + 1e-300, time + 1e12, F64.infinity())
  expect model.chances(time, later).home >= 0.5
  expect model.chances(later, time).away >= 0.5
}

test "running toward a point beats standing as far from it" {
  runner = Player { team: :away, x: 10.0, y: 0.0, vx: -5.0, vy: 0.0 }
  expect usual_model.chances_at([standing(:home, -10.0, 0.0), runner], Vector.zero()).away > 0.9
}

test "a team that's alone wins everywhere" (model: Model, player: Player) {
  home: Probability = if player.team == :home { 1 } else { 0 }
  expect model.surface([player], small_grid).chances.all(chances => chances.home == home)
}

test "swapping the teams swaps their chances exactly" (model: Model, players: List<Player>) {
  swapped = players.map(player => {
    Player { ..player, team: if player.team == :home { :away } else { :home } }
  })

  expect model.surface(players, small_grid).chances.map(chances => chances.home)
    == model.surface(swapped, small_grid).chances.map(chances => chances.away)
}

test "one more player never costs their team anything" (
  model: Model,
  players: List<Player>,
  newcomer: Player,
) {
  before = model.surface(players, small_grid)
  after = model.surface(players + [Player { ..newcomer, team: :home }], small_grid)
  for index, chances in after.chances { expect chances.home >= before.chances[index].home }
}

// Players on and around the pitch, where the odds are neither even nor certain.
type Near = Int where -60 <= it <= 60
type Pace = Int where -9 <= it <= 9

test "the surface matches a plain model" (
  home: List<(Near, Near, Pace, Pace)>,
  away: List<(Near, Near, Pace, Pace)>,
) {
  if home.is_empty() or away.is_empty() { return }
  players = away.map(state => player_of(:away, state)) + home.map(state => player_of(:home, state))
  surface =
    Model { reaction_time: 0.4, top_speed: 7.0, sharpness: 1.5 }.surface(players, small_grid)

  for row, y in [-20.0, 0.0, 20.0] {
    for column, x in [-40.0, -20.0, 0.0, 20.0, 40.0] {
      odds = (1.5 * (plain_time(away, x, y) - plain_time(home, x, y))).exp()
      found = F64(surface.chances[row * 5 + column].home.units) / 1e6
      expect (found - odds / (odds + 1.0)).abs() <= 0.51e-6
    }
  }
}

fn player_of(team: Team, state: (Near, Near, Pace, Pace)) -> Player {
  (x, y, vx, vy) = state
  Player { team, x: F64(x), y: F64(y), vx: F64(vx), vy: F64(vy) }
}

fn plain_time(team: [(Near, Near, Pace, Pace)], to_x: F64, to_y: F64) -> F64 {
  times = team.map(((x, y, vx, vy)) => {
    0.4 + (F64(x) + 0.4 * F64(vx) - to_x).hypot(F64(y) + 0.4 * F64(vy) - to_y) / 7.0
  })

  times.min() else panic("the team has players")
}
