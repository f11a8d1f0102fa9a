// Reads tracking frames from CSV, which has a header and then a row for each player in each frame,
// and perhaps one for its ball.
part tracking_csv_spec

import csv
import ./attack { Direction }
import ./ball { Ball, BallCoordinate }
import ./limits { Limits }
import ./pitch { Vector }
import ./players { Component, Coordinate, Player, Team }
import ./problems { BadLine, Problem }
import ./sheet
import ./tracking { Frame, FrameNumber, Labels, Subject, Tracking, differ }

const required_columns: List<Text> = ["frame", "id", "team", "x", "y", "vx", "vy"]
const optional_columns: List<Text> = ["attacking", "home_direction"]

// The other ways to write home_direction.
const direction_spellings: List<Text> = [
  "home direction", "home-direction", "home.direction", "homedirection",
]

pub data Rejected { lines: List<BadLine> }

// Returns the file as text, or fails with just the first line that isn't UTF-8.
pub fn decode(file: [u8]) -> Str {
  from file

  if file.utf8() is some(text) { return text }
  at = file.find_invalid_utf8() else panic("the file isn't UTF-8")
  line = 1 + file[..at].count(byte => byte == '\n')
  fail Rejected { lines: [BadLine { line, problem: :not_utf8 }] }
}

// Returns the frames in order, or fails with all the bad lines. A broken quote or line ending
// ends the search for them, since it's unclear where the next row begins.
pub fn read(text: Str, labels: Labels, limits: Limits) -> List<Frame> {
  spec file = rows_in(to_strict_csv(text))

  // A good file is always accepted, and no other is.
  spec is_whole = is_table(to_strict_csv(text))
  claim succeeds == (is_whole and every at in 0..file.size { is_good(file, at, labels, limits) })

  // One row that's bad by itself, or repeats an id or the ball, is enough to refuse the file, and
  // is listed.
  claim every at, row in file {
    if not is_complete(row, labels, limits) or is_repeat(file, at, labels) {
      fails Rejected(rejected) and lists(rejected.lines, row)
    }
  }

  claim if succeeds {
    every frame in result {
      every player in frame.players { limits.allows_player(player) }
    }
  }

  // The frames are just those that the rows name, in order, and each holds just its rows' players.
  claim if succeeds {
    every at, frame in result {
      identical(frame.players, players_in(file, frame.number, labels))
        and (any row in file { frame_in(row) == frame.number })
        and every earlier in 0..at { result[earlier].number < frame.number }
    }
  }

  claim if succeeds {
    every row in file {
      any frame in result { frame_in(row) == frame.number }
    }
  }

  // A frame's ball comes from its own ball row, and from no other.
  claim if succeeds {
    every frame in result { is_ball_given(frame.ball, file, frame.number, labels) }
  }

  // A frame has an attacking team, or a direction, just if one of its rows gives that one.
  claim if succeeds {
    every frame in result {
      every team: Team {
        (frame.attacking == team) == says_attacking(file, frame.number, team, labels)
      }
    }
  }

  claim if succeeds {
    every frame in result {
      every direction: Direction {
        (frame.home_direction == direction) == says_direction(file, frame.number, direction)
      }
    }
  }

  strict = to_strict_csv(text)
  var tracking = Tracking.new(), bad_lines = List<BadLine>()
  {
    var rows = rows_of(strict)
    spec var done = 0
    while rows.next() {
      invariant 0 <= done <= file.size and identical(rows_after(rows), file[done..])
      invariant every at in 0..done {
        if not is_complete(file[at], labels, limits) or is_repeat(file, at, labels) {
          lists(bad_lines, file[at])
        }
      }

      invariant has_subjects_of(tracking, file[..done], labels)
      invariant if bad_lines.is_empty() { has_players_of(tracking, file[..done], labels) }
      invariant if bad_lines.is_empty() { has_attacks_of(tracking, file[..done], labels) }
      invariant if bad_lines.is_empty() { has_balls_of(tracking, file[..done], labels) }
      invariant is_table(strict) == is_unbroken(rows)
      invariant bad_lines.is_empty() == every at in 0..done { is_good(file, at, labels, limits) }

      prove done < file.size and identical(file[done], rows)
      proof good_rows_fit(tracking, file, done, labels, limits)
      spec done += 1
      add_row(edit tracking, rows, labels, limits) catch problem {
        bad_lines.push(BadLine { line: rows.line(), problem })
      }
    }

    prove done == file.size and identical(file[..done], file)
  } catch csv.ParseError(e) {
    bad_lines.push(BadLine { line: e.line, problem: :bad_csv(e.kind) })
  }

  if not bad_lines.is_empty() { fail Rejected { lines: bad_lines } }
  prove has_players_of(tracking, file, labels) and has_attacks_of(tracking, file, labels)
  prove has_balls_of(tracking, file, labels)
  proof players_are_allowed_if_rows_are(file, labels, limits)
  tracking.into_frames()
}

// Drops the spaces around quoted cells, which the reader would refuse. No line's number changes.
fn to_strict_csv(text: Str) -> Text {
  csv.repair(text, ',', csv.Leniency { trim_around_quotes: true })
}

fn column_name(heading: Str) -> Text {
  name = heading.trim().lower_ascii()
  if direction_spellings.has(name) { "home_direction" } else { name }
}

fn rows_of(text: Str) -> sheet.Reader {
  rows = sheet.Reader.new(text, column_name)
  if rows.has_stray_quote() {
    fail Rejected { lines: [BadLine { line: rows.line(), problem: :stray_quote }] }
  }

  missing = required_columns.filter(name => not rows.names.has(name))
  repeated = (required_columns + optional_columns).filter(
    name => rows.names.count(other => other == name) > 1
  )
  problems = missing.map(name => Problem.missing_column(name))
    + repeated.map(name => Problem.repeated_column(name))
  if not problems.is_empty() {
    fail Rejected { lines: problems.map(problem => BadLine { line: rows.line(), problem }) }
  }

  rows
}

fn add_row(edit tracking: Tracking, row: sheet.Reader, labels: Labels, limits: Limits) {
  claim if text_in(row, "team").is_empty() { fails }
  claim succeeds == fits(old tracking, row, labels, limits)

  claim every number: FrameNumber, subject: Subject {
    tracking.has_seen(number, subject)
      == ((old tracking).has_seen(number, subject) or is_about(row, number, subject, labels))
  }

  claim if succeeds {
    every number: FrameNumber {
      tracking.has_frame(number) == ((old tracking).has_frame(number) or frame_in(row) == number)
    }
  }

  claim if succeeds {
    every number: FrameNumber {
      identical(
        tracking.frame(number).ball,
        if is_ball_of(row, number, labels) {
          ball_in(row)
        } else {
          (old tracking).frame(number).ball
        },
      )
    }
  }

  claim if succeeds {
    every number: FrameNumber {
      identical(
        tracking.frame(number).players,
        (old tracking).frame(number).players + players_in([row], number, labels),
      )
    }
  }

  claim if succeeds {
    every number: FrameNumber, team: Team {
      (tracking.frame(number).attacking == team)
        == ((old tracking).frame(number).attacking == team
          or (frame_in(row) == number and team_in(row, "attacking", labels) == team))
    }
  }

  claim if succeeds {
    every number: FrameNumber, direction: Direction {
      (tracking.frame(number).home_direction == direction)
        == ((old tracking).frame(number).home_direction == direction
          or (frame_in(row) == number and direction_in(row) == direction))
    }
  }

  // A stray quote is named in place of any other fault, since it may be the cause. The row
  // still counts as an appearance, if it can be noted.
  if row.has_stray_quote() {
    _ = note_row(edit tracking, row, labels) catch _ {}
    fail Problem.stray_quote
  }

  (number, subject) = note_row(edit tracking, row, labels)
  edit draft = tracking.draft(number)
  match subject {
    :ball => draft.set_ball(read_ball(row))
    :player(id) => draft.add_player(read_player(row, id, labels, limits))
  }

  draft.set_attack(attacking(row, labels), home_direction(row))
}

// Notes that the row's subject appears in its frame, and returns both. This is done for bad rows
// too, so that a later repeat is still found.
fn note_row(edit tracking: Tracking, row: sheet.Reader, labels: Labels) -> (FrameNumber, Subject) {
  from row

  if not row.fits_header() { fail Problem.bad_csv(:wrong_cell_count) }
  number = frame_number(cell(row, "frame"))
  subject = read_subject(row, labels)
  tracking.draft(number).note(subject, row.line())
  (number, subject)
}

fn read_subject(row: sheet.Reader, labels: Labels) -> Subject {
  from row

  if labels.is_ball(cell(row, "team")) { return :ball }
  id = cell(row, "id")
  if id.is_empty() { fail Problem.no_id }
  :player(id)
}

fn read_player(row: sheet.Reader, id: Str, labels: Labels, limits: Limits) -> Player {
  proved require not is_ball_row(row, labels)
  claim succeeds == has_allowed_player(row, labels, limits)
  claim if succeeds { identical(player_in(row, labels), some(result)) }

  team = labels.team_of(id, cell(row, "team"))
  (x, y) = (float(row, "x"), float(row, "y"))
  (vx, vy) = (float(row, "vx"), float(row, "vy"))
  if not limits.allows_place(Vector { x, y }) {
    fail Problem.off_pitch(id, cell(row, "x"), cell(row, "y"))
  }

  if not limits.allows_velocity(Vector { x: vx, y: vy }) {
    fail Problem.too_fast(id, cell(row, "vx"), cell(row, "vy"))
  }

  Player { team, x, y, vx, vy }
}

// Returns none if the cameras lost the ball.
fn read_ball(row: sheet.Reader) -> Ball? {
  claim succeeds == (is_lost(row) or ball_in(row) is not none)
  claim if succeeds { identical(result, ball_in(row)) }

  if cell(row, "x").is_empty() and cell(row, "y").is_empty() { return none }
  Ball { x: ball_coordinate(row, "x"), y: ball_coordinate(row, "y") }
}

fn cell(row: sheet.Reader, column: Str) -> Str {
  from row

  (row.get(column) else panic("the row fits a header with every required column")).trim()
}

fn frame_number(text: Str) -> FrameNumber {
  number = text.to_int() else fail Problem.bad_frame_number(text)
  FrameNumber.of(number) else fail Problem.bad_frame_number(text)
}

fn float(row: sheet.Reader, column: Str) -> F64 {
  text = cell(row, column)
  text.to_float() else fail Problem.bad_number(column, text)
}

fn ball_coordinate(row: sheet.Reader, column: Str) -> BallCoordinate {
  BallCoordinate.of(float(row, column)) else fail Problem.bad_number(column, cell(row, column))
}

// Returns none if the cell is blank, or there's no such column.
fn optional_cell(row: sheet.Reader, column: Str) -> Str? {
  from row

  text = (try row.get(column)).trim()
  if text.is_empty() { none } else { text }
}

fn attacking(row: sheet.Reader, labels: Labels) -> Team? {
  labels.find(try optional_cell(row, "attacking"))
}

fn home_direction(row: sheet.Reader) -> Direction? {
  text = try optional_cell(row, "home_direction")
  direction = Direction.from_name(text.lower_ascii()) else fail Problem.bad_direction(text)
  direction
}
