// The reasons for rejecting a line of the input, and how they're worded.
import csv

pub type Problem =
  | not_utf8
  | bad_csv(csv.ErrorKind)
  | stray_quote
  | missing_column(name: Text)
  | repeated_column(name: Text)
  | bad_frame_number(cell: Text)
  | bad_number(column: Text, cell: Text)
  | off_pitch(id: Text, x: Text, y: Text)
  | too_fast(id: Text, vx: Text, vy: Text)
  | no_id
  | no_team(id: Text)
  | unknown_team(name: Text, home: Text, away: Text)
  | repeated_id(id: Text, frame: Int, first_line: Size)
  | second_ball(frame: Int, first_line: Size)
  | bad_direction(cell: Text)
  | contradiction(column: Text, frame: Int)

pub data BadLine { line: Size, problem: Problem }

pub fn BadLine.message(self) -> Text {
  reason: Text = match @problem {
    :not_utf8 => "the tracking data isn't UTF-8 text"
    :bad_csv(kind) => "{kind.message()}"
    :stray_quote => "a cell has a line break and a row's worth of commas, so a stray quote may have swallowed rows"
    :missing_column(name) => "there's no column called '{name}'"
    :repeated_column(name) => "there's more than one column called '{name}'"
    :bad_frame_number(cell) => "frame has to be a whole number, 0 or more, but it's '{cell}'"
    :bad_number(column, cell) =>
      "{column} has to be a number from -1000000 to 1000000, but it's '{cell}'"
    :off_pitch(id, x, y) =>
      "player '{id}' is off the pitch at ({x}, {y}): positions are meters from the center spot,"
        + " and --run-off says how far beyond the lines they may be"
    :too_fast(id, vx, vy) =>
      "player '{id}' is too fast at ({vx}, {vy}): velocities are meters a second,"
        + " and --speed-limit says how fast a player may be"
    :no_id => "the player has no id"
    :no_team(id) => "player '{id}' has no team"
    :unknown_team(name, home, away) =>
      "team '{name}' is neither '{home}' nor '{away}' (--home and --away name the teams)"
    :repeated_id(id, frame, first_line) =>
      "player '{id}' appears twice in frame {frame}, first on line {first_line}"
    :second_ball(frame, first_line) =>
      "frame {frame} has a second ball, after the one on line {first_line}"
    :bad_direction(cell) => "home_direction has to be left or right, but it's '{cell}'"
    :contradiction(column, frame) => "{column} differs from an earlier line of frame {frame}"
  }

  "line {@line}: {reason}"
}
