// What a file's rows say, for the claims of `read`. None of this runs.
part of tracking_csv

// Each row of a file, as the reader that has just read it. There are none if the header is refused,
// and none after broken CSV.
spec fn rows_in(text: Str) -> [sheet.Reader] {
  if at_header(text) is some(header) { rows_after(header) } else { [] }
}

spec fn rows_after(reader: sheet.Reader) -> [sheet.Reader] {
  decreases reader.unread()

  row = at_next_row(reader) else return []
  [row] + rows_after(row)
}

// These step the same CSV reader that `read` does, so the claims rely on it, and on `rows_of`.
fn at_header(text: Str) -> sheet.Reader? {
  from text

  rows_of(text) catch _ { return none }
}

fn at_next_row(reader: sheet.Reader) -> sheet.Reader? {
  from reader

  var moved = copy reader
  has_row = moved.next() catch _ { false }
  if has_row { moved } else { none }
}

spec fn text_in(row: sheet.Reader, column: Str) -> Str { (row.get(column) else "").trim() }

spec fn frame_in(row: sheet.Reader) -> FrameNumber? {
  FrameNumber.of(try text_in(row, "frame").to_int())
}

spec fn team_in(row: sheet.Reader, column: Str, labels: Labels) -> Team? {
  name = text_in(row, column)
  if name.is_empty() { return none }
  if name.equals_no_case_ascii(labels.home) { return :home }
  if name.equals_no_case_ascii(labels.away) { :away } else { none }
}

spec fn is_ball_row(row: sheet.Reader, labels: Labels) -> Bool {
  text_in(row, "team").equals_no_case_ascii(labels.ball)
}

spec fn subject_in(row: sheet.Reader, labels: Labels) -> Subject? {
  if is_ball_row(row, labels) { return :ball }
  if text_in(row, "id").is_empty() { none } else { :player(text_in(row, "id")) }
}

spec fn float_in(row: sheet.Reader, column: Str) -> F64? { text_in(row, column).to_float() }

spec fn player_in(row: sheet.Reader, labels: Labels) -> Player? {
  if is_ball_row(row, labels) { return none }
  Player {
    team: try team_in(row, "team", labels),
    x: try Coordinate.of(try float_in(row, "x")),
    y: try Coordinate.of(try float_in(row, "y")),
    vx: try Component.of(try float_in(row, "vx")),
    vy: try Component.of(try float_in(row, "vy")),
  }
}

spec fn has_allowed_player(row: sheet.Reader, labels: Labels, limits: Limits) -> Bool {
  player_in(row, labels) is some(player) and limits.allows_player(player)
}

spec fn is_lost(row: sheet.Reader) -> Bool {
  text_in(row, "x").is_empty() and text_in(row, "y").is_empty()
}

spec fn ball_in(row: sheet.Reader) -> Ball? {
  if is_lost(row) { return none }
  Ball {
    x: try BallCoordinate.of(try float_in(row, "x")),
    y: try BallCoordinate.of(try float_in(row, "y")),
  }
}

// Whether a row has no stray quote, and has a frame and the rest of what it needs. For the ball,
// that's a position or two blanks. For a player, it's an id, a team, and a position and a
// velocity that the limits allow.
spec fn is_complete(row: sheet.Reader, labels: Labels, limits: Limits) -> Bool {
  not row.has_stray_quote()
    and frame_in(row) is not none
    and if is_ball_row(row, labels) {
      is_lost(row) or ball_in(row) is not none
    } else {
      not text_in(row, "id").is_empty() and has_allowed_player(row, labels, limits)
    }
}

// Whether it's the row of this subject in this frame.
spec fn is_about(row: sheet.Reader, number: FrameNumber, subject: Subject, labels: Labels) -> Bool {
  frame_in(row) == number and subject_in(row, labels) == subject
}

spec fn is_ball_of(row: sheet.Reader, number: FrameNumber, labels: Labels) -> Bool {
  frame_in(row) == number and is_ball_row(row, labels)
}

// Whether two rows are of one frame, and are both the ball's or both one player's.
spec fn is_same_subject(first: sheet.Reader, second: sheet.Reader, labels: Labels) -> Bool {
  frame_in(first) == frame_in(second)
    and is_ball_row(first, labels) == is_ball_row(second, labels)
    and (is_ball_row(first, labels) or text_in(first, "id") == text_in(second, "id"))
}

// Whether a row above this one has the same subject, however bad the rest of either row is.
spec fn is_repeat(rows: [sheet.Reader], at: Int, labels: Labels) -> Bool {
  0 <= at < rows.size and any above in 0..at { is_same_subject(rows[above], rows[at], labels) }
}

// Whether a row's line is among the bad ones.
spec fn lists(bad_lines: [BadLine], row: sheet.Reader) -> Bool {
  any bad in bad_lines { bad.line == row.line() }
}

// The players of a frame's rows, in the file's order.
spec fn players_in(rows: [sheet.Reader], number: FrameNumber, labels: Labels) -> [Player] {
  rows.flat_map(row => {
    if frame_in(row) == number and player_in(row, labels) is some(player) { [player] } else { [] }
  })
}

// Whether it's the ball of the frame's ball row, or none if there's no such row.
spec fn is_ball_given(
  ball: Ball?,
  rows: [sheet.Reader],
  number: FrameNumber,
  labels: Labels,
) -> Bool {
  (ball is none or any row in rows { is_ball_of(row, number, labels) }) and every row in rows {
    not is_ball_of(row, number, labels) or identical(ball, ball_in(row))
  }
}

spec fn direction_in(row: sheet.Reader) -> Direction? {
  Direction.from_name(text_in(row, "home_direction").lower_ascii())
}

spec fn says_attacking(
  rows: [sheet.Reader],
  number: FrameNumber,
  team: Team,
  labels: Labels,
) -> Bool {
  any row in rows {
    frame_in(row) == number and team_in(row, "attacking", labels) == team
  }
}

spec fn says_direction(rows: [sheet.Reader], number: FrameNumber, direction: Direction) -> Bool {
  any row in rows { frame_in(row) == number and direction_in(row) == direction }
}

// These four say that what's been gathered so far is just what the rows say.
spec fn has_subjects_of(tracking: Tracking, rows: [sheet.Reader], labels: Labels) -> Bool {
  every number: FrameNumber, subject: Subject {
    tracking.has_seen(number, subject) == any row in rows { is_about(row, number, subject, labels) }
  }
}

spec fn has_players_of(tracking: Tracking, rows: [sheet.Reader], labels: Labels) -> Bool {
  (every number: FrameNumber {
    identical(tracking.frame(number).players, players_in(rows, number, labels))
  })
    and (every row in rows { frame_in(row) is some(number) and tracking.has_frame(number) })
    and every number: FrameNumber {
      not tracking.has_frame(number) or any row in rows { frame_in(row) == number }
    }
}

spec fn has_balls_of(tracking: Tracking, rows: [sheet.Reader], labels: Labels) -> Bool {
  every number: FrameNumber {
    is_ball_given(tracking.frame(number).ball, rows, number, labels)
  }
}

spec fn has_attacks_of(tracking: Tracking, rows: [sheet.Reader], labels: Labels) -> Bool {
  (every number: FrameNumber, team: Team {
    (tracking.frame(number).attacking == team) == says_attacking(rows, number, team, labels)
  })
    and every number: FrameNumber, direction: Direction {
      (tracking.frame(number).home_direction == direction)
        == says_direction(rows, number, direction)
    }
}

// Whether the header is accepted, and the CSV is unbroken to its end.
spec fn is_table(text: Str) -> Bool { at_header(text) is some(header) and is_unbroken(header) }

spec fn is_unbroken(reader: sheet.Reader) -> Bool {
  decreases reader.unread()

  if at_next_row(reader) is some(row) { is_unbroken(row) } else { is_at_end(reader) }
}

fn is_at_end(reader: sheet.Reader) -> Bool {
  var moved = copy reader
  has_row = moved.next() catch _ { return false }
  not has_row
}

// Whether each of a row's two optional cells is blank or can be understood.
spec fn has_clear_attack(row: sheet.Reader, labels: Labels) -> Bool {
  (text_in(row, "attacking").is_empty() or team_in(row, "attacking", labels) is not none)
    and (text_in(row, "home_direction").is_empty() or direction_in(row) is not none)
}

spec fn contradicts(first: sheet.Reader, second: sheet.Reader, labels: Labels) -> Bool {
  frame_in(first) == frame_in(second)
    and (differ(team_in(first, "attacking", labels), team_in(second, "attacking", labels))
      or differ(direction_in(first), direction_in(second)))
}

// Whether there's nothing wrong with a row, by itself or beside those above it.
spec fn is_good(rows: [sheet.Reader], at: Int, labels: Labels, limits: Limits) -> Bool {
  0 <= at < rows.size
    and is_complete(rows[at], labels, limits)
    and has_clear_attack(rows[at], labels)
    and every above in 0..at {
      not is_same_subject(rows[above], rows[at], labels)
        and not contradicts(rows[above], rows[at], labels)
    }
}

// Whether there's nothing wrong with a row, by itself or beside what's been gathered.
spec fn fits(tracking: Tracking, row: sheet.Reader, labels: Labels, limits: Limits) -> Bool {
  is_complete(row, labels, limits)
    and has_clear_attack(row, labels)
    and frame_in(row) is some(number)
    and subject_in(row, labels) is some(subject)
    and not tracking.has_seen(number, subject)
    and not differ(tracking.frame(number).attacking, team_in(row, "attacking", labels))
    and not differ(tracking.frame(number).home_direction, direction_in(row))
}

// Checking a row against what's been gathered is the same as checking it against the rows above.
proof fn good_rows_fit(
  tracking: Tracking,
  rows: [sheet.Reader],
  at: Int,
  labels: Labels,
  limits: Limits,
) {
  require 0 <= at < rows.size, has_subjects_of(tracking, rows[..at], labels)
  claim if is_repeat(rows, at, labels) { not fits(tracking, rows[at], labels, limits) }
  claim if has_attacks_of(tracking, rows[..at], labels) {
    fits(tracking, rows[at], labels, limits) == is_good(rows, at, labels, limits)
  }
}

proof fn players_are_allowed_if_rows_are(rows: [sheet.Reader], labels: Labels, limits: Limits) {
  require every row in rows {
    is_ball_row(row, labels) or has_allowed_player(row, labels, limits)
  }

  claim every number: FrameNumber {
    every player in players_in(rows, number, labels) { limits.allows_player(player) }
  }
}
