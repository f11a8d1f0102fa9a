// The model of who reaches a loose ball first.
import parallel
import ./pitch { Grid, Vector }
import ./players { Player, Team }

// The ranges keep arrival times finite.
pub type ReactionTime = F64 where 0.0 <= it <= 1000.0, "has to be from 0 to 1000 seconds"
pub type Speed = F64 where 0.001 <= it <= 1000.0, "has to be from 0.001 to 1000 meters a second"
pub type Sharpness = F64 where it > 0.0 and it.is_finite(), "has to be above 0"

// Each second by which a team arrives sooner multiplies its odds by e to the power of `sharpness`.
pub data Model { reaction_time: ReactionTime, top_speed: Speed, sharpness: Sharpness }

// A probability is an exact decimal, so that two of them sum to one with no rounding.
pub type Millionths = Decimal(6)
pub type Probability = Millionths where 0 <= it <= 1

// Each team's probability of reaching a point first.
pub type Chances { pub readonly home: Probability, pub readonly away: Probability }
  claim @home + @away == 1

// The chances at each point of a grid, in the grid's order.
pub type Surface { pub readonly grid: Grid, pub readonly chances: List<Chances> }
  claim @chances.size == @grid.columns * @grid.rows

// A player keeps their velocity while they react, and then runs straight to the point at top speed.
fn Model.arrival_time(self, player: Player, point: Vector) -> F64 {
  run = point - player.position_after(@reaction_time)
  @reaction_time + run.length_squared().sqrt() / @top_speed
}

// When the team's quickest player gets there. A team with no players never does.
pub fn Model.first_arrival(self, players: [Player], team: Team, point: Vector) -> F64 {
  claim not result.is_nan()
  claim every player in players {
    player.team != team or not (@arrival_time(player, point) < result)
  }

  claim result == F64.infinity() or any player in players {
    player.team == team and identical(result, @arrival_time(player, point))
  }

  var first = F64.infinity()
  for player in players {
    if player.team != team { continue }
    time = @arrival_time(player, point)
    if time < first { first = time }
  }

  first
}

// The probability that a team wins the ball, given that it arrives `lead` seconds sooner.
fn Model.leader_chance(self, lead: F64) -> Probability {
  claim result >= 0.5

  logistic = 1.0 / (1.0 + (-@sharpness * lead).exp())
  millionths = (logistic * 1e6).round().to_int(500_000, 1_000_000)
    else panic("a lead never gives less than an even chance")
  Millionths.units(millionths)
}

// It always works from the leader's side, so that rounding treats the two teams alike.
pub fn Model.chances(self, home_time: F64, away_time: F64) -> Chances {
  claim if home_time < away_time { result.home >= result.away }
  claim if away_time < home_time { result.away >= result.home }
  claim if home_time == away_time { result.home == result.away }

  if home_time == away_time { return Chances { home: 0.5, away: 0.5 } }

  leader = @leader_chance((home_time - away_time).abs())
  home = if home_time < away_time { leader } else { 1 - leader }
  Chances { home, away: 1 - home }
}

fn Model.chances_at(self, players: [Player], point: Vector) -> Chances {
  spec home_time = @first_arrival(players, :home, point)
  spec away_time = @first_arrival(players, :away, point)
  claim if home_time < away_time { result.home >= result.away }
  claim if away_time < home_time { result.away >= result.home }

  @chances(@first_arrival(players, :home, point), @first_arrival(players, :away, point))
}

pub fn Model.surface(self, players: [Player], grid: Grid) -> Surface {
  claim identical(result.grid, grid)
  claim every index in 0..grid.size() {
    result.chances[index] == @chances_at(players, grid.point(index))
  }

  chances = parallel.filled_by(grid.size(), index => @chances_at(players, grid.point(index)))
  Surface { grid, chances }
}
