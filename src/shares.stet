// How much of the pitch each team controls.
import ./control { Chances, Millionths, Surface }

// A team controls a cell if its probability there is above the threshold. A threshold under a half
// would let both teams control one cell.
pub type Threshold = Millionths where 0.5 <= it < 1, "has to be at least 0.5, and less than 1"

pub data Tally { home: Size = 0, away: Size = 0, contested: Size = 0 }

pub type Percent = Decimal(1)
pub data Shares { home: Percent, away: Percent, contested: Percent }

pub fn Tally.total(self) -> Int { @home + @away + @contested }

pub fn Tally.of(surface: Surface, threshold: Threshold) -> Tally {
  claim result.home + result.away + result.contested == surface.grid.columns * surface.grid.rows
  claim result.home == surface.chances.count(cell => cell.home > threshold)
  claim result.away == surface.chances.count(cell => cell.away > threshold)

  var home = 0, away = 0, contested = 0
  for index, cell in surface.chances {
    invariant home + away + contested == index

    if cell.home > threshold {
      home += 1
    } else if cell.away > threshold {
      away += 1
    } else {
      contested += 1
    }
  }

  Tally { home, away, contested }
}

pub fn Tally.plus(self, other: Tally) -> Tally {
  claim result.home == @home + other.home and result.away == @away + other.away
  claim result.contested == @contested + other.contested

  Tally {
    home: @home + other.home,
    away: @away + other.away,
    contested: @contested + other.contested,
  }
}

// The teams' shares are rounded, and the contested share is what's left. Ties round to even, since
// 49.95 and 50.05 would otherwise both round up, and leave less than nothing.
pub fn Tally.shares(self) -> Shares {
  require @total() > 0
  claim result.home + result.away + result.contested == 100
  claim result.home >= 0 and result.away >= 0 and result.contested >= 0
  claim if @home == @away { result.home == result.away }
  claim if @contested == 0 { result.contested == 0 }

  home = percent(@home, @total())
  away = percent(@away, @total())
  Shares { home, away, contested: 100 - home - away }
}

fn percent(part: Size, whole: Int) -> Percent {
  require part <= whole, whole > 0
  spec twice_error = 2 * (result.units * whole - 1000 * part)
  claim -whole <= twice_error <= whole
  claim if twice_error == whole or twice_error == -whole { result.units % 2 == 0 }

  all: Percent = 100
  all.mul_div(part, whole, :half_even) else panic("a part is at most the whole")
}
