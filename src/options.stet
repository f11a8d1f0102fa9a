// The command line.
import cli
import colors { Color }
import shading { Rgb, srgb }
import ./attack { Attack, Direction }
import ./frame_list { FrameList }
import ./picture { Style }
import ./players { Team }
import ./view { PictureSize }
import ./control { Model, ReactionTime, Sharpness, Speed }
import ./limits { Limits, RunOff, SpeedLimit }
import ./pitch { CellCount, Grid, Pitch, Side }
import ./shares { Threshold }
import ./tracking { BallName, FrameNumber, Labels }

type TeamName = Text where not it.is_empty(), "can't be empty"
type TeamColor = Color where it.alpha() == 255, "can't be transparent"

// Shows which team would win a loose ball at each point of a football pitch.
// Positions are meters from the center spot. A file with a player beyond the run-off is refused.
// Velocities are meters a second. A file with a player above the speed limit is refused too.
// A frame with no attacking or home_direction keeps that of the nearest earlier frame that has one.
// The underscore in home_direction may be one space, hyphen or dot, or be left out.
// A cell with both a line break and a row's worth of commas is refused as a stray quote.
// A frame may have one row for the ball, whose x and y are both blank if the cameras lost it. Its
// id, vx and vy are ignored, the run-off doesn't apply, and it never carries over between frames.
// With --offside, a frame is judged if its ball is on the pitch and it has two or more defenders.
// An attacker is then offside if they're beyond the halfway line, the ball and the second-last
// defender, and over 2 meters from the ball. Level is onside, and past the goal line is level with
// it. The table's last column counts the offside players, or has - if the frame wasn't judged.
// Pictures show the ball in white, the offside line dashed, and a black cross on offside players.
// --frames takes items separated by commas: N is that frame, A-B is those from A to B, both
// included, and A- is those from A on. Items may overlap, come in any order, and have leading zeros
// and spaces around them. A malformed list or a backwards range exits with 2, and an item that
// matches no frame exits with 1. Other frames get no row or picture, and aren't in the all row, but
// their lines are still checked, and may still give the attack.
// If either team has fewer than 11 players in a chosen frame, the run ends with a warning on
// standard error. It changes nothing else, and a sending-off or a small-sided game gets it too.
// A frame with no players keeps its row and picture, but adds nothing to the all row, whose shares
// are - if no chosen frame has a player.
pub data Options {
  tracking: cli.FileOrDash,  // a UTF-8 CSV file with the columns frame, id, team, x, y, vx and vy
  folder: cli.File,  // where to write a PPM picture of each frame
  frames: FrameList?,  // just these frames, as in 1200,1810-2060,134000- (all by default)
  reaction_time: ReactionTime = 0.7,  // how long a player takes to change course
  top_speed: Speed = 5.0,  // how fast a player then runs, in meters a second
  sharpness: Sharpness = 4.0,  // the log odds that each second's lead is worth
  threshold: Threshold = 0.6,  // a team controls a cell if its probability is above this
  offside: Bool,  // leave offside players out of the probabilities
  length: Side = 105.0,  // the pitch's length
  width: Side = 68.0,  // the pitch's width
  run_off: RunOff = 10.0,  // how far beyond the lines a player may stand, up to 1000000
  speed_limit: SpeedLimit = 20.0,  // the most meters a second that a player may move, up to 1000000
  columns: CellCount = 105,  // cells along the length
  rows: CellCount = 68,  // cells across the width
  home: TeamName = "home",  // what the file calls the home team
  away: TeamName = "away",  // what the file calls the away team
  ball: BallName = "ball",  // what the file's team column calls the ball
  attacking: Team = :home,  // who attacks, until the first frame that says
  home_direction: Direction = :right,  // which way home plays, until the first frame that says
  home_color: TeamColor = colors.rgb(0xf0, 0x80, 0x28),  // as in CSS
  away_color: TeamColor = colors.rgb(0x18, 0x58, 0xc0),  // as in CSS
  size: PictureSize = 1200,  // a picture's longer side
}
  where not home.equals_no_case_ascii(away), "--home and --away have to differ",
    not ball.equals_no_case_ascii(home) and not ball.equals_no_case_ascii(away),
    "--ball has to differ from both teams' names"

pub Options is cli.Cli {
  tracking as "TRACKING"
  folder as "FOLDER"
  frames as "--frames LIST"
  reaction_time as "--reaction-time SECONDS"
  top_speed as "--top-speed SPEED"
  threshold as "--threshold PROBABILITY"
  length as "--length METERS"
  width as "--width METERS"
  run_off as "--run-off METERS"
  speed_limit as "--speed-limit SPEED"
  home as "--home NAME"
  away as "--away NAME"
  ball as "--ball NAME"
  attacking as "--attacking SIDE"
  home_direction as "--home-direction WAY"
  home_color as "--home-color COLOR"
  away_color as "--away-color COLOR"
  size as "--size PIXELS"
}

pub fn Options.chooses(self, number: FrameNumber) -> Bool {
  claim if @frames is none { result }
  claim if @frames is some(list) { result == list.has(number) }

  if @frames is some(list) { list.has(number) } else { true }
}

pub fn Options.model(self) -> Model {
  Model { reaction_time: @reaction_time, top_speed: @top_speed, sharpness: @sharpness }
}

pub fn Options.pitch(self) -> Pitch { Pitch { length: @length, width: @width } }

pub fn Options.grid(self) -> Grid { Grid { pitch: @pitch(), columns: @columns, rows: @rows } }

pub fn Options.limits(self) -> Limits {
  Limits { pitch: @pitch(), run_off: @run_off, speed_limit: @speed_limit }
}

pub fn Options.labels(self) -> Labels { Labels { home: @home, away: @away, ball: @ball } }

pub fn Options.attack(self) -> Attack {
  Attack { team: @attacking, home_direction: @home_direction }
}

pub fn Options.style(self) -> Style {
  Style { size: @size, home_color: to_rgb(@home_color), away_color: to_rgb(@away_color) }
}

fn to_rgb(color: Color) -> Rgb { srgb(color.rgba >> 8) }
