// Reads tracking frames from CSV, which has a header and then a row for each player in each frame.
part tracking_rows

import csv
import ./attack { Direction }
import ./players { Component, Player, Team }
import ./problems { BadLine, Problem }
import ./tracking { Frame, FrameNumber, TeamNames, Tracking, differ }

const required_columns: List<Text> = ["frame", "id", "team", "x", "y", "vx", "vy"]

pub data Rejected { lines: List<BadLine> }

// Returns the frames in order, or fails with all the bad lines. Broken CSV ends the search for
// them, since it's unclear where the next row begins.
pub fn read(text: Str, names: TeamNames) -> List<Frame> {
  spec file = rows_in(text)

  // A good file is always accepted.
  claim if is_table(text) and every at in 0..file.size { is_good(file, at, names) } { succeeds }

  // One row with no team, or one that repeats an id, is enough to refuse the file, and is listed.
  claim every row in file {
    if team_in(row, "team", names) is none {
      fails Rejected(rejected) and lists(rejected.lines, row)
    }
  }

  claim every at, row in file {
    if is_repeat(file, at) { fails Rejected(rejected) and lists(rejected.lines, row) }
  }

  // The frames are just those that the rows name, in order, and each holds just its rows' players.
  claim if succeeds {
    every at, frame in result {
      identical(frame.players, players_in(file, frame.number, names))
        and not frame.players.is_empty()
        and every earlier in 0..at { result[earlier].number < frame.number }
    }
  }

  claim if succeeds {
    every row in file {
      any frame in result { frame_in(row) == frame.number }
    }
  }

  // A frame has an attacking team, or a direction, just if one of its rows gives that one.
  claim if succeeds {
    every frame in result {
      every team: Team {
        (frame.attacking == team) == says_attacking(file, frame.number, team, names)
      }
    }
  }

  claim if succeeds {
    every frame in result {
      every direction: Direction {
        (frame.home_direction == direction) == says_direction(file, frame.number, direction)
      }
    }
  }

  var tracking = Tracking.new(), bad_lines = List<BadLine>()
  {
    var rows = rows_of(text)
    spec var done = 0
    while rows.next() {
      invariant 0 <= done <= file.size and identical(rows_after(rows), file[done..])
      invariant every at in 0..done {
        if not is_complete(file[at], names) or is_repeat(file, at) { lists(bad_lines, file[at]) }
      }

      invariant every at in 0..done {
        if frame_in(file[at]) is some(number) and not text_in(file[at], "id").is_empty() {
          tracking.has(number, text_in(file[at], "id"))
        }
      }

      invariant if bad_lines.is_empty() { has_players_of(tracking, file[..done], names) }
      invariant if bad_lines.is_empty() { has_attacks_of(tracking, file[..done], names) }
      invariant if is_table(text) { is_unbroken(rows) }
      invariant if every at in 0..done { is_good(file, at, names) } { bad_lines.is_empty() }
      invariant every number: FrameNumber, id: Text {
        if tracking.has(number, id) {
          any at in 0..done { has_id(file[at], number, id) }
        }
      }

      prove done < file.size and identical(file[done], rows)
      spec done += 1
      add_row(edit tracking, rows, names) catch problem {
        bad_lines.push(BadLine { line: rows.line, problem })
      }
    }
  } catch csv.ParseError(e) {
    bad_lines.push(BadLine { line: e.line, problem: :bad_csv(e.kind) })
  }

  if not bad_lines.is_empty() { fail Rejected { lines: bad_lines } }
  tracking.into_frames()
}

fn rows_of(text: Str) -> csv.Reader {
  var rows = csv.named_reader(text, ',')
  rows.rename_columns(name => name.trim().lower_ascii())

  missing = required_columns.filter(name => not rows.names.has(name))
  lines = missing.map(name => BadLine { line: rows.line, problem: :missing_column(name) })
  if not lines.is_empty() { fail Rejected { lines } }
  rows
}

fn add_row(edit tracking: Tracking, row: csv.Reader, names: TeamNames) {
  claim if text_in(row, "team").is_empty() { fails }
  claim succeeds
    == (is_complete(row, names)
      and has_clear_attack(row, names)
      and frame_in(row) is some(number)
      and not (old tracking).has(number, text_in(row, "id"))
      and not differ((old tracking).attacking(number), team_in(row, "attacking", names))
      and not differ((old tracking).home_direction(number), direction_in(row)))

  claim every number: FrameNumber, id: Text {
    tracking.has(number, id)
      == ((old tracking).has(number, id) or (not id.is_empty() and has_id(row, number, id)))
  }

  claim if succeeds {
    every number: FrameNumber {
      identical(
        tracking.lineup(number),
        (old tracking).lineup(number) + players_in([row], number, names),
      )
    }
  }

  claim if succeeds {
    every number: FrameNumber, team: Team {
      (tracking.attacking(number) == team)
        == ((old tracking).attacking(number) == team
          or (frame_in(row) == number and team_in(row, "attacking", names) == team))
    }
  }

  claim if succeeds {
    every number: FrameNumber, direction: Direction {
      (tracking.home_direction(number) == direction)
        == ((old tracking).home_direction(number) == direction
          or (frame_in(row) == number and direction_in(row) == direction))
    }
  }

  number = frame_number(cell(row, "frame"))
  id = cell(row, "id")

  // The id comes first, so that a repeat is found even if the rest of this row is bad.
  tracking.add_id(number, id, row.line)

  player = Player {
    team: names.team_of(id, cell(row, "team")),
    x: component(row, "x"),
    y: component(row, "y"),
    vx: component(row, "vx"),
    vy: component(row, "vy"),
  }

  tracking.add_player(number, player)
  tracking.set_attack(number, attacking(row, names), home_direction(row))
}

fn cell(row: csv.Reader, column: Str) -> Str {
  from row

  (row.get(column) else panic("the header has every required column")).trim()
}

fn frame_number(text: Str) -> FrameNumber {
  number = text.to_int() else fail Problem.bad_frame_number(text)
  FrameNumber.of(number) else fail Problem.bad_frame_number(text)
}

fn component(row: csv.Reader, column: Str) -> Component {
  text = cell(row, column)
  number = text.to_float() else fail Problem.bad_component(column, text)
  Component.of(number) else fail Problem.bad_component(column, text)
}

// Returns none if the cell is blank, or there's no such column.
fn optional_cell(row: csv.Reader, column: Str) -> Str? {
  from row

  text = (try row.get(column)).trim()
  if text.is_empty() { none } else { text }
}

fn attacking(row: csv.Reader, names: TeamNames) -> Team? {
  names.find(try optional_cell(row, "attacking"))
}

fn home_direction(row: csv.Reader) -> Direction? {
  text = try optional_cell(row, "home_direction")
  direction = Direction.from_name(text.lower_ascii()) else fail Problem.bad_direction(text)
  direction
}
