import ./control { Model }
import ./pitch { Grid, Pitch }
import ./samples { standing }

// Home's chances along this strip are 0.982014, 0.880797, 0.5, 0.119203 and 0.017986.
fn strip() -> Surface {
  players = [standing(:home, -40.0, 0.0), standing(:away, 40.0, 0.0)]
  grid = Grid { pitch: Pitch { length: 50.0, width: 10.0 }, columns: 5, rows: 1 }
  Model { reaction_time: 0.0, top_speed: 10.0, sharpness: 1.0 }.surface(players, grid)
}

test "a team controls a cell only above the threshold" {
  expect Tally.of(strip(), 0.5) == Tally { home: 2, away: 2, contested: 1 }
  expect Tally.of(strip(), 0.880796) == Tally { home: 2, away: 2, contested: 1 }
  expect Tally.of(strip(), 0.880797) == Tally { home: 1, away: 1, contested: 3 }
  expect Tally.of(strip(), 0.99) == Tally { contested: 5 }
}

test "tallies add up" {
  expect Tally { home: 1, away: 2, contested: 3 }.plus(Tally { home: 10, away: 20, contested: 30 })
    == Tally { home: 11, away: 22, contested: 33 }
}

test "rounded shares still add up to 100" {
  expect Tally { home: 1, away: 1, contested: 1 }.shares()
    == Shares { home: 33.3, away: 33.3, contested: 33.4 }
  expect Tally { home: 999, away: 1001 }.shares() == Shares { home: 50, away: 50, contested: 0 }
}

test "each share is within a tenth of a point of its count" (home: u16, away: u16, contested: u16) {
  tally = Tally { home, away, contested }
  if tally.total() == 0 { return }
  shares = tally.shares()
  (share, count) = each((shares.home, home), (shares.away, away), (shares.contested, contested))
  expect (share.units * tally.total() - 1000 * Int(count)).abs() <= tally.total()
}
