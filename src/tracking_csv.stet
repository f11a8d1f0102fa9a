// Reads tracking frames from CSV, which has a header and then a row for each player in each frame.
import csv
import ./attack { Direction }
import ./players { Component, Player, Team }
import ./problems { BadLine, Problem }
import ./tracking { Frame, FrameNumber, TeamNames, Tracking }

const required_columns: List<Text> = ["frame", "id", "team", "x", "y", "vx", "vy"]

pub data Rejected { lines: List<BadLine> }

// Returns the frames in order, or fails with all the bad lines. Broken CSV ends the search for
// them, since it's unclear where the next row begins.
pub fn read(text: Str, names: TeamNames) -> List<Frame> {
  var tracking = Tracking.new(), bad_lines = List<BadLine>()
  {
    var rows = rows_of(text)
    while rows.next() {
      add_row(edit tracking, rows, names) catch problem {
        bad_lines.push(BadLine { line: rows.line, problem })
      }
    }
  } catch csv.ParseError(e) {
    bad_lines.push(BadLine { line: e.line, problem: :bad_csv(e.kind) })
  }

  if not bad_lines.is_empty() { fail Rejected { lines: bad_lines } }
  tracking.into_frames()
}

fn rows_of(text: Str) -> csv.Reader {
  var rows = csv.named_reader(text, ',')
  rows.rename_columns(name => name.trim().lower_ascii())

  missing = required_columns.filter(name => not rows.names.has(name))
  lines = missing.map(name => BadLine { line: rows.line, problem: :missing_column(name) })
  if not lines.is_empty() { fail Rejected { lines } }
  rows
}

fn add_row(edit tracking: Tracking, row: csv.Reader, names: TeamNames) {
  claim if cell(row, "team").is_empty() { fails }
  claim if succeeds { Tracking.add returned _ }

  number = frame_number(cell(row, "frame"))
  id = cell(row, "id")
  player = Player {
    team: names.team_of(id, cell(row, "team")),
    x: component(row, "x"),
    y: component(row, "y"),
    vx: component(row, "vx"),
    vy: component(row, "vy"),
  }

  tracking.add(number, id, player, row.line)
  tracking.set_attack(number, attacking(row, names), home_direction(row))
}

fn cell(row: csv.Reader, column: Str) -> Str {
  from row

  (row.get(column) else panic("the header has every required column")).trim()
}

fn frame_number(text: Str) -> FrameNumber {
  number = text.to_int() else fail Problem.bad_frame_number(text)
  FrameNumber.of(number) else fail Problem.bad_frame_number(text)
}

fn component(row: csv.Reader, column: Str) -> Component {
  text = cell(row, column)
  number = text.to_float() else fail Problem.bad_component(column, text)
  Component.of(number) else fail Problem.bad_component(column, text)
}

// Returns none if the cell is blank, or there's no such column.
fn optional_cell(row: csv.Reader, column: Str) -> Str? {
  from row

  text = (try row.get(column)).trim()
  if text.is_empty() { none } else { text }
}

fn attacking(row: csv.Reader, names: TeamNames) -> Team? {
  names.find(try optional_cell(row, "attacking"))
}

fn home_direction(row: csv.Reader) -> Direction? {
  text = try optional_cell(row, "home_direction")
  direction = Direction.from_name(text.lower_ascii()) else fail Problem.bad_direction(text)
  direction
}
