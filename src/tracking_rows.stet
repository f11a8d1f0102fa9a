// What a file's rows say, for the claims of `read`. None of this runs.
part of tracking_csv

// Each row of a file, as the reader that has just read it. There are none if the header is refused,
// and none after broken CSV.
spec fn rows_in(text: Str) -> [sheet.Reader] {
  if at_header(text) is some(header) { rows_after(header) } else { [] }
}

spec fn rows_after(reader: sheet.Reader) -> [sheet.Reader] {
  decreases reader.unread()

  row = at_next_row(reader) else return []
  [row] + rows_after(row)
}

// These step the same CSV reader that `read` does, so the claims rely on it, and on `rows_of`.
fn at_header(text: Str) -> sheet.Reader? {
  from text

  rows_of(text) catch _ { return none }
}

fn at_next_row(reader: sheet.Reader) -> sheet.Reader? {
  from reader

  var moved = copy reader
  has_row = moved.next() catch _ { false }
  if has_row { moved } else { none }
}

spec fn text_in(row: sheet.Reader, column: Str) -> Str { (row.get(column) else "").trim() }

spec fn frame_in(row: sheet.Reader) -> FrameNumber? {
  FrameNumber.of(try text_in(row, "frame").to_int())
}

spec fn team_in(row: sheet.Reader, column: Str, names: TeamNames) -> Team? {
  name = text_in(row, column)
  if name.is_empty() { return none }
  if name.equals_no_case_ascii(names.home) { return :home }
  if name.equals_no_case_ascii(names.away) { :away } else { none }
}

spec fn float_in(row: sheet.Reader, column: Str) -> F64? { text_in(row, column).to_float() }

spec fn stands_on(row: sheet.Reader, ground: Ground) -> Bool {
  float_in(row, "x") is some(x)
    and float_in(row, "y") is some(y)
    and ground.contains(Vector { x, y })
}

spec fn player_in(row: sheet.Reader, names: TeamNames) -> Player? {
  Player {
    team: try team_in(row, "team", names),
    x: try Coordinate.of(try float_in(row, "x")),
    y: try Coordinate.of(try float_in(row, "y")),
    vx: try Component.of(try float_in(row, "vx")),
    vy: try Component.of(try float_in(row, "vy")),
  }
}

// Whether a row has a frame, an id, a team, a position on the ground and a velocity.
spec fn is_complete(row: sheet.Reader, names: TeamNames, ground: Ground) -> Bool {
  frame_in(row) is not none
    and not text_in(row, "id").is_empty()
    and player_in(row, names) is not none
    and stands_on(row, ground)
}

spec fn has_id(row: sheet.Reader, number: FrameNumber, id: Str) -> Bool {
  frame_in(row) == number and text_in(row, "id") == id
}

spec fn is_same_player(first: sheet.Reader, second: sheet.Reader) -> Bool {
  frame_in(first) == frame_in(second) and text_in(first, "id") == text_in(second, "id")
}

// Whether a row above this one has its frame and id, however bad the rest of either row is.
spec fn is_repeat(rows: [sheet.Reader], at: Int) -> Bool {
  0 <= at < rows.size and any above in 0..at { is_same_player(rows[above], rows[at]) }
}

// Whether a row's line is among the bad ones.
spec fn lists(bad_lines: [BadLine], row: sheet.Reader) -> Bool {
  any bad in bad_lines { bad.line == row.line() }
}

// The players of a frame's rows, in the file's order.
spec fn players_in(rows: [sheet.Reader], number: FrameNumber, names: TeamNames) -> [Player] {
  rows.flat_map(row => {
    if frame_in(row) == number and player_in(row, names) is some(player) { [player] } else { [] }
  })
}

spec fn direction_in(row: sheet.Reader) -> Direction? {
  Direction.from_name(text_in(row, "home_direction").lower_ascii())
}

spec fn says_attacking(
  rows: [sheet.Reader],
  number: FrameNumber,
  team: Team,
  names: TeamNames,
) -> Bool {
  any row in rows {
    frame_in(row) == number and team_in(row, "attacking", names) == team
  }
}

spec fn says_direction(rows: [sheet.Reader], number: FrameNumber, direction: Direction) -> Bool {
  any row in rows { frame_in(row) == number and direction_in(row) == direction }
}

// These three say that what's been gathered so far is just what the rows say.
spec fn has_ids_of(tracking: Tracking, rows: [sheet.Reader]) -> Bool {
  every number: FrameNumber, id: Text {
    tracking.has(number, id) == (not id.is_empty() and any row in rows { has_id(row, number, id) })
  }
}

spec fn has_players_of(tracking: Tracking, rows: [sheet.Reader], names: TeamNames) -> Bool {
  (every number: FrameNumber {
    identical(tracking.lineup(number), players_in(rows, number, names))
  })
    and every row in rows {
      frame_in(row) is some(number) and not tracking.lineup(number).is_empty()
    }
}

spec fn has_attacks_of(tracking: Tracking, rows: [sheet.Reader], names: TeamNames) -> Bool {
  (every number: FrameNumber, team: Team {
    (tracking.attacking(number) == team) == says_attacking(rows, number, team, names)
  })
    and every number: FrameNumber, direction: Direction {
      (tracking.home_direction(number) == direction) == says_direction(rows, number, direction)
    }
}

// Whether the header is accepted, and the CSV is unbroken to its end.
spec fn is_table(text: Str) -> Bool { at_header(text) is some(header) and is_unbroken(header) }

spec fn is_unbroken(reader: sheet.Reader) -> Bool {
  decreases reader.unread()

  if at_next_row(reader) is some(row) { is_unbroken(row) } else { is_at_end(reader) }
}

fn is_at_end(reader: sheet.Reader) -> Bool {
  var moved = copy reader
  has_row = moved.next() catch _ { return false }
  not has_row
}

// Whether each of a row's two optional cells is blank or can be understood.
spec fn has_clear_attack(row: sheet.Reader, names: TeamNames) -> Bool {
  (text_in(row, "attacking").is_empty() or team_in(row, "attacking", names) is not none)
    and (text_in(row, "home_direction").is_empty() or direction_in(row) is not none)
}

spec fn contradicts(first: sheet.Reader, second: sheet.Reader, names: TeamNames) -> Bool {
  frame_in(first) == frame_in(second)
    and (differ(team_in(first, "attacking", names), team_in(second, "attacking", names))
      or differ(direction_in(first), direction_in(second)))
}

// Whether there's nothing wrong with a row, by itself or beside those above it.
spec fn is_good(rows: [sheet.Reader], at: Int, names: TeamNames, ground: Ground) -> Bool {
  0 <= at < rows.size
    and is_complete(rows[at], names, ground)
    and has_clear_attack(rows[at], names)
    and every above in 0..at {
      not is_same_player(rows[above], rows[at]) and not contradicts(rows[above], rows[at], names)
    }
}

// Whether there's nothing wrong with a row, by itself or beside what's been gathered.
spec fn fits(tracking: Tracking, row: sheet.Reader, names: TeamNames, ground: Ground) -> Bool {
  is_complete(row, names, ground)
    and has_clear_attack(row, names)
    and frame_in(row) is some(number)
    and not tracking.has(number, text_in(row, "id"))
    and not differ(tracking.attacking(number), team_in(row, "attacking", names))
    and not differ(tracking.home_direction(number), direction_in(row))
}

// Checking a row against what's been gathered is the same as checking it against the rows above.
proof fn good_rows_fit(
  tracking: Tracking,
  rows: [sheet.Reader],
  at: Int,
  names: TeamNames,
  ground: Ground,
) {
  require 0 <= at < rows.size, has_ids_of(tracking, rows[..at])
  claim if is_repeat(rows, at) { not fits(tracking, rows[at], names, ground) }
  claim if has_attacks_of(tracking, rows[..at], names) {
    fits(tracking, rows[at], names, ground) == is_good(rows, at, names, ground)
  }
}

proof fn players_stand_where_rows_do(rows: [sheet.Reader], names: TeamNames, ground: Ground) {
  require every row in rows { stands_on(row, ground) }
  claim every number: FrameNumber {
    every player in players_in(rows, number, names) {
      ground.contains(Vector { x: player.x, y: player.y })
    }
  }
}
