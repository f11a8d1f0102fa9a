// Who is attacking, and which way.
import ./players { Team }

// A direction in the tracking data, where :right is toward higher x.
pub type Direction = left | right

// The away team always plays the opposite way to the home team.
pub data Attack { team: Team, home_direction: Direction }

pub table direction_of(team: Team, home_direction: Direction) -> Direction {
  :home | :right => :right
  :home | :left  => :left
  :away | :right => :left
  :away | :left  => :right
}

pub fn Attack.direction(self) -> Direction { direction_of(@team, @home_direction) }
