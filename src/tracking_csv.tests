import ./attack { Attack }
import ./pitch { Pitch }
import ./players { Team }

const header: Text = "frame,id,team,x,y,vx,vy\n"

const usual = Limits {
  pitch: Pitch { length: 105.0, width: 68.0 },
  run_off: 10.0,
  speed_limit: 20.0,
}

const widest = Limits {
  pitch: Pitch { length: 1000.0, width: 1000.0 },
  run_off: 1e6,
  speed_limit: 1e6,
}

fn complaints(text: Str, limits: Limits = usual) -> List<Text> {
  _ = read(text, Labels {}, limits) catch rejected {
    return rejected.lines.map(bad => bad.message())
  }

  []
}

test "columns are found by name, whatever their order, case and spacing" {
  text = "\u{feff}VY, vx ,Y,X,note,Team,Id,Frame\r\n4,-3, 2.5 ,1e1,\"a, b\", Away ,9,7\r\n\r\n"
  frames = read(text, Labels {}, usual)
  expect frames.map(frame => frame.number) == [7]
  expect frames[0].players == [Player { team: :away, x: 10.0, y: 2.5, vx: -3.0, vy: 4.0 }]
}

test "players read back as they were written" (drawn: List<Player>) {
  // Both parts of a velocity may be in range, and its speed still above the highest limit.
  players = drawn.map(p => if p.vx.hypot(p.vy) <= 1e6 {
    p
  } else {
    Player { ..p, vx: p.vx / 2.0, vy: p.vy / 2.0 }
  })

  var text = header
  for id, p in players { text.add("1,{id},{p.team.name},{p.x},{p.y},{p.vx},{p.vy}\n") }
  expect read(text, Labels {}, widest).flat_map(frame => frame.players) == players
}

test "every bad line is named" {
  rows = """
    1,9,home,0,0,0,0
    2,9,home,0,0,0,0

    1, 9 ,away,5,5,0,0
    1,4, ,0,0,0,0
    1,ball,none,0,0,0,0
    1,,home,0,0,0,0
    -1,5,home,0,0,0,0
    1.5,5,home,0,0,0,0
    """

  expect complaints(header + rows) == [
    "line 5: player '9' appears twice in frame 1, first on line 2",
    "line 6: player '4' has no team",
    "line 7: team 'none' is neither 'home' nor 'away' (--home and --away name the teams)",
    "line 8: the player has no id",
    "line 9: frame has to be a whole number, 0 or more, but it's '-1'",
    "line 10: frame has to be a whole number, 0 or more, but it's '1.5'",
  ]
}

test "a position or a velocity has to be a number in range" {
  bad = each("", "fast", "NaN", "inf", "1e999")
  expect complaints("{header}1,9,home,0,0,{bad},0")
    == ["line 2: vx has to be a number from -1000000 to 1000000, but it's '{bad}'"]
}

test "a player needs an id, and two with none aren't a repeat" {
  expect complaints("{header}1,,home,0,0,0,0\n1, ,home,0,0,0,0")
    == ["line 2: the player has no id", "line 3: the player has no id"]
}

test "missing columns are named" {
  expect complaints("frame,id,x,y,vx\n1,9,0,0,0")
    == ["line 1: there's no column called 'team'", "line 1: there's no column called 'vy'"]
}

test "broken CSV is reported after the bad lines before it, and ends the list" {
  (broken, reason) = each(
    ("1,8\"", "an unquoted cell contains a quote"),
    ("1,\"8\"a", "there's text after a cell's closing quote"),
    ("1,\"8", "a quote isn't closed"),
    ("1,8\r", "a CR isn't followed by an LF"),
  )

  expect complaints("{header}1,9,,0,0,0,0\n{broken},home,0,0,0,0\n1,7,,0,0,0,0\n")
    == ["line 2: player '9' has no team", "line 3: {reason}"]
}

const attack_header: Text = "frame,id,team,x,y,vx,vy,attacking,home_direction\n"

test "any line of a frame may describe its attack" {
  rows = """
    1,9,home,0,0,0,0,,
    1,4,away,0,0,0,0,Away,Left
    1,5,away,0,0,0,0,away,
    2,9,home,0,0,0,0,,left
    3,9,home,0,0,0,0, ,
    """

  fallback = Attack { team: :home, home_direction: :right }
  expect read(attack_header + rows, Labels {}, usual).map(frame => frame.attack(fallback)) == [
    Attack { team: :away, home_direction: :left },
    Attack { team: :home, home_direction: :left },
    fallback,
  ]
}

test "an attack that's unclear is rejected" {
  rows = """
    1,1,home,0,0,0,0,home,right
    1,2,home,0,0,0,0,away,right
    1,3,home,0,0,0,0,home,left
    1,4,home,0,0,0,0,home,up
    1,5,home,0,0,0,0,true,right
    """

  expect complaints(attack_header + rows) == [
    "line 3: attacking differs from an earlier line of frame 1",
    "line 4: home_direction differs from an earlier line of frame 1",
    "line 5: home_direction has to be left or right, but it's 'up'",
    "line 6: team 'true' is neither 'home' nor 'away' (--home and --away name the teams)",
  ]
}

type Few = Int where 0 <= it <= 2  // With so few frames and ids, they often repeat.

test "just the lines with a repeated id or no team are rejected" (rows: List<(Few, Few, Team?)>) {
  var text = header, seen = List<(Few, Few)>(), expected = List<Int>()
  for index, (frame, id, team) in rows {
    text.add("{frame},{id},{team?.name else ""},0,0,0,0\n")
    if team is none or seen.has((frame, id)) { expected.push(index + 2) }
    seen.push((frame, id))
  }

  frames = read(text, Labels {}, usual) catch rejected {
    expect rejected.lines.map(bad => bad.line) == expected
    return
  }

  expect expected.is_empty()
  expect frames.sum(frame => frame.players.size) == rows.size
}

test "a line's number counts blank lines, and line breaks inside quotes" {
  rows = """
    frame,id,team,x,y,vx,vy,note
    1,4,home,0,0,0,0,"two
    lines"

    1,9,home,0,0,0,0,
    1,9,home,0,0,0,0,"two
    more"
    1,5,,0,0,0,0,
    """

  ending = each("\n", "\r\n")
  expect complaints(rows.replace("\n", ending)) == [
    "line 6: player '9' appears twice in frame 1, first on line 5",
    "line 8: player '5' has no team",
  ]

  expect complaints("\n\nframe,id,x,y,vx,vy") == ["line 3: there's no column called 'team'"]
}

test "ids are compared as text, with their case, and frames as numbers" {
  expect complaints(header + "1,gk,home,0,0,0,0\n1,GK,away,0,0,0,0") == []
  expect complaints(header + "1,9,home,0,0,0,0\n1,09,away,0,0,0,0") == []
  expect complaints(header + "1,9,home,0,0,0,0\n01,9,away,0,0,0,0")
    == ["line 3: player '9' appears twice in frame 1, first on line 2"]
}

test "a repeated id is listed even if its first row is bad too" {
  rows = """
    1,9,,0,0,0,0
    1,9,home,0,0,0,0
    1,9,home,0,0,0,0
    1,4,away,NaN,0,0,0
    1,4,away,0,0,0,0
    """

  expect complaints(header + rows) == [
    "line 2: player '9' has no team",
    "line 3: player '9' appears twice in frame 1, first on line 2",
    "line 4: player '9' appears twice in frame 1, first on line 2",
    "line 5: x has to be a number from -1000000 to 1000000, but it's 'NaN'",
    "line 6: player '4' appears twice in frame 1, first on line 5",
  ]
}

test "a blank cell doesn't undo what an earlier line said of the attack" {
  frames = read(attack_header + "1,4,away,0,0,0,0,away,left\n1,9,home,0,0,0,0,,", Labels {}, usual)
  expect frames[0].attack(Attack { team: :home, home_direction: :right })
    == Attack { team: :away, home_direction: :left }
}

test "positions and velocities may be a million from 0" {
  expect read(
    header + "0,9,home,1000000,-1000000,-1e6,0\n0,4,away,0,0,0,1e6",
    Labels {},
    widest,
  )[0].players
    == [
      Player { team: :home, x: 1e6, y: -1e6, vx: -1e6, vy: 0.0 },
      Player { team: :away, x: 0.0, y: 0.0, vx: 0.0, vy: 1e6 },
    ]
}

test "columns that aren't used may share a name" {
  names = each("note,note", "Speed,speed", " , ")
  expect complaints("frame,id,team,x,y,vx,vy,{names}\n1,9,home,0,0,0,0,a,b") == []
}

// A row with every column that's used, as a name and a cell for each.
const full_row: List<(Text, Text)> = [
  ("frame", "7"),
  ("id", "9"),
  ("team", "away"),
  ("x", "1"),
  ("y", "2"),
  ("vx", "3"),
  ("vy", "4"),
  ("attacking", "away"),
  ("home_direction", "left"),
]

fn quoted(text: Str) -> Text { "\"{text.replace("\"", "\"\"")}\"" }

test "no other column changes what's read, wherever it is and whatever it holds" (
  others: List<(Few, Text, u8)>,
  any_name: Text,
) {
  var columns = copy full_row
  for (choice, content, at) in others {
    name: Text = match choice {
      0 => ""
      1 => "note"
      else => "({any_name})"
    }

    columns.insert(Int(at) % (columns.size + 1), (quoted(name), quoted(content)))
  }

  text =
    columns.map(column => column.0).join(",") + "\n" + columns.map(column => column.1).join(",")
  frames = read(text, Labels {}, usual)
  expect frames.map(frame => (frame.number, frame.attacking, frame.home_direction))
    == [(7, some(Team.away), some(Direction.left))]
  expect frames[0].players == [Player { team: :away, x: 1.0, y: 2.0, vx: 3.0, vy: 4.0 }]
}

test "a column that's used can't be given twice" {
  name = full_row[each(0..full_row.size)].0
  text = full_row.map(column => column.0).join(",") + ", {name.upper_ascii()}"
  expect complaints(text) == ["line 1: there's more than one column called '{name}'"]
}

test "the lines after one with the wrong number of cells are still checked" {
  rows = """
    frame,id,x,y,vx,vy,team
    1,4,0,0,0,0
    1,9,0,0,0,0,home
    1,5,0,0,0,0,
    1,6,0,5,0,0,0,home
    1,9,0,0,0,0,home
    """

  expect complaints(rows) == [
    "line 2: a row has a different number of cells than the header",
    "line 4: player '5' has no team",
    "line 5: a row has a different number of cells than the header",
    "line 6: player '9' appears twice in frame 1, first on line 3",
  ]
}

// What may follow a row's frame and id.
table Ending    | cells: Str          | is_good: Bool | fits_header: Bool {
  good          | ",home,0,0,0,0,,"   | true          | true
  no_team       | ",,0,0,0,0,,"       | false         | true
  other_team    | ",ref,0,0,0,0,,"    | false         | true
  bad_number    | ",home,0,NaN,0,0,," | false         | true
  off_pitch     | ",home,63,0,0,0,,"  | false         | true
  too_fast      | ",home,0,0,15,15,," | false         | true
  bad_attacker  | ",home,0,0,0,0,us," | false         | true
  bad_direction | ",home,0,0,0,0,,up" | false         | true
  nothing       | ""                  | false         | false
  short         | ",home,0,0,0,0,"    | false         | false
  long          | ",home,0,0,0,0,,,"  | false         | false
}

test "no bad line hides another, and no good line is listed" (rows: List<(Few, Few, Ending)>) {
  var text = attack_header, seen = List<(Few, Few)>(), expected = List<Int>()
  for index, (frame, id, ending) in rows {
    text.add("{frame},{id}{ending.cells}\n")
    if not ending.is_good or seen.has((frame, id)) { expected.push(index + 2) }
    if ending.fits_header { seen.push((frame, id)) }
  }

  _ = read(text, Labels {}, usual) catch rejected {
    expect rejected.lines.map(bad => bad.line) == expected
    return
  }

  expect expected.is_empty()
}

test "spaces around a quoted cell are ignored too" {
  rows = """
    frame, "id" , team, x, y, vx, vy, name
    1, "9", "home"\t, 0, 0, 0, 0, "Smith, J"
    1, 9, home, 0, 0, 0, 0, "Jones, K"\u{20}
    """

  expect complaints(rows) == ["line 3: player '9' appears twice in frame 1, first on line 2"]
}

test "a player beyond the run-off is off the pitch, however near or far" {
  x = each("62.50000000000001", "-1000000.5", "1e300")
  expect complaints("{header}1,9,home,{x},0,0,0").map(line => "{line.cut_text(": positions").0}")
    == ["line 2: player '9' is off the pitch at ({x}, 0)"]
}

test "a player above the speed limit is too fast, however little or much" {
  (vx, vy) = each(
    ("20.00000000000001", "0"),
    ("12", "-16.0000000000001"),
    ("-1000000.5", "0"),
    ("1.7e308", "1.7e308"),
  )
  expect complaints("{header}1,9,home,0,0,{vx},{vy}")
      .map(line => "{line.cut_text(": velocities").0}")
    == ["line 2: player '9' is too fast at ({vx}, {vy})"]
}

test "a player who's off the pitch or too fast says nothing about the attack" {
  rows = "1,9,home,{each("0,45,0,0", "0,0,0,21")},home,left\n1,4,away,0,0,0,0,away,right"
  expect complaints(attack_header + rows).map(line => "{line.cut(':').0}") == ["line 2"]
}

test "the ball isn't a player, its id and velocity are ignored, and it never carries over" {
  rows = """
    1,9,ball,12,-4,8,1
    1,9,home,0,0,0,0
    2,9,home,0,0,0,0
    3,9,home,0,0,0,0
    3,9, BALL ,1000000,-1e6,fast,
    4,,Ball, , ,NaN,NaN
    """

  frames = read(header + rows, Labels {}, usual)
  expect frames.map(frame => (frame.number, frame.players.size)) == [(1, 1), (2, 1), (3, 1), (4, 0)]
  expect frames.map(frame => frame.ball)
    == [some(Ball { x: 12.0, y: -4.0 }), none, some(Ball { x: 1e6, y: -1e6 }), none]
}

test "a ball's x and y are both numbers within a million of 0, or both blank" {
  bad = each("", "far", "NaN", "inf", "1000000.5", "-1000000.5")
  (column, cells) = each(("x", "{bad},0"), ("y", "0,{bad}"))
  expect complaints("{header}1,,ball,{cells},,", widest)
    == ["line 2: {column} has to be a number from -1000000 to 1000000, but it's '{bad}'"]
}

test "a frame's second ball is a bad line, even if either is blank or bad" {
  first = each("1,2,,,,", ",,,,,", "1,,,,,", "1,2,,,us,")
  second = each("1,2,,,,", ",,,,,", "1,,,,,", "1,2,,,us,")
  found = complaints("{attack_header}7,a,ball,{first}\n8,,ball,1,2,,,,\n7,b,ball,{second}")
  expect found
    == complaints("{attack_header}7,a,ball,{first}")
      + ["line 4: frame 7 has a second ball, after the one on line 2"]
}

test "a ball's row may give the attack, even if the ball was lost" {
  place = each("1,2", ",")
  frames = read("{attack_header}1,,ball,{place},,,away,left", Labels {}, usual)
  expect frames[0].attacking == :away and frames[0].home_direction == :left
}

test "a ball's row is held to the same attack as the others, and the ball can't attack" {
  rows = """
    1,9,home,0,0,0,0,home,
    1,,ball,0,0,,,away,
    2,,ball,0,0,,,ball,
    3,,ball,0,,,,away,
    3,9,home,0,0,0,0,home,
    """

  expect complaints(attack_header + rows) == [
    "line 3: attacking differs from an earlier line of frame 1",
    "line 4: team 'ball' is neither 'home' nor 'away' (--home and --away name the teams)",
    "line 5: y has to be a number from -1000000 to 1000000, but it's ''",
  ]
}

// What may stand between the two words of a column's name.
table Joint  | text: Str  | is_known: Bool {
  underscore | "_"        | true
  space      | " "        | true
  hyphen     | "-"        | true
  dot        | "."        | true
  nothing    | ""         | true
  tab        | "\t"       | false
  slash      | "/"        | false
  two_spaces | "  "       | false
  two_marks  | "_-"       | false
  long_dash  | "\u{2013}" | false
  letter     | "s"        | false
}

data Heading { joint: Joint, is_capitalized: Bool, is_padded: Bool, direction: Direction }
type Headings = List<Heading> where it.size <= 3

fn Heading.text(self) -> Text {
  name = "home{@joint.text}{if @is_capitalized { "Direction" } else { "direction" }}"
  if @is_padded { " {name}\t" } else { name }
}

test "the direction comes from the one column that spells its name, in any known way" (
  headings: Headings,
) {
  text = "frame,id,team,x,y,vx,vy{headings.map(heading => ",{heading.text()}").join("")}\n"
    + "1,9,home,0,0,0,0{headings.map(heading => ",{heading.direction.name}").join("")}"
  known = headings.filter(heading => heading.joint.is_known)
  if known.size > 1 {
    expect complaints(text) == ["line 1: there's more than one column called 'home_direction'"]
  } else {
    expect read(text, Labels {}, usual)[0].home_direction == known.first()?.direction
  }
}

test "no other name is guessed at" {
  name =
    each("v_x", "v x", "at-tacking", "direction", "home_dir", "ho me_direction", "homedirection_")
  expect complaints("frame,id,team,x,y,vx,vy,{name}\n1,9,home,0,0,0,0,nonsense") == []
}

fn stray_quote(line: Int) -> Text {
  "line {line}: a cell has a line break and a row's worth of commas,"
    + " so a stray quote may have swallowed rows"
}

// A cell that's replaced by a ditto mark. Line 0 is the header.
type Line = Int where 0 <= it <= 4
type Column = Int where 0 <= it <= 8
data Ditto { line: Line, column: Column }

// The header and four players, with a column of notes at each end.
fn with_dittos(dittos: [Ditto], ending: Str) -> Text {
  var lines: List<Text> = ["note,frame,id,team,x,y,vx,vy,note"]
  for id in 1..=4 { lines.push(",1,{id},home,0,0,0,0,") }
  for ditto in dittos {
    var cells = lines[ditto.line].split(',').map(cell => "{cell}")
    cells[ditto.column] = "\""
    lines[ditto.line] = cells.join(",")
  }

  lines.join(ending)
}

test "ditto marks never lose a player from a file that's accepted, unless they widen the header" (
  dittos: List<(Line, Bool)>,
) {
  marks = dittos.map(((line, is_first)) => Ditto { line, column: if is_first { 0 } else { 8 } })
  text = with_dittos(marks, each("\n", "\r\n"))
  frames = read(text, Labels {}, usual) catch _ { return }
  expect frames.sum(frame => frame.players.size) == 4 or csv.rows(text, ',')[0].size > 9
}

test "ditto marks that join a line to the header raise a row's worth of commas" {
  // The header has 25 columns and there's no row, or it has 17 and the rest make one row.
  (line, players) = each((1, 0), (2, 1))
  dittos = [(0, 8), (1, 0), (line, 8), (4, 0)].map(((at, column)) => Ditto { line: at, column })
  frames = read(with_dittos(dittos, "\n"), Labels {}, usual)
  expect frames.sum(frame => frame.players.size) == players
}

test "two ditto marks in any column are a stray quote, on the line of the first" {
  (column, first) = (each(0..9), each(0..4))
  dittos = [Ditto { line: first, column }, Ditto { line: each(first + 1..5), column }]
  expect complaints(with_dittos(dittos, each("\n", "\r\n"))) == [stray_quote(first + 1)]
}

test "a cell is only refused if it has both a line break and a row's worth of commas" {
  (notes, commas) = (each(1..4), each(0..11))
  (before, after) = each(("", ""), ("\r", ""), ("\n", ""), ("", "\n"), ("a\r\n", "b"))
  is_in_header = each(false, true)
  note = quoted("{before}{",".repeat(commas)}{after}")
  padding = ",".repeat(notes)
  text = "frame,id,team,x,y,vx,vy{padding}{if is_in_header { note } else { "" }}\n"
    + "1,9,home,0,0,0,0{padding}{if is_in_header { "" } else { note }}"

  is_stray = note.has('\n') and commas >= 6 + notes
  expect complaints(text)
    == if is_stray {
      [stray_quote(if is_in_header { 1 } else { 2 })]
    } else {
      []
    }
}

test "a stray quote is named before a row's other faults, and hides no other line's" {
  rows = """
    frame,id,team,x,y,vx,vy,note
    1,9,home,0,0,0,0,"
    1,4,away,0,0,0,0,"
    1,9,home,0,0,0,0,
    1,9,home,0,0,0,0,"
    1,5,away,0,0,0,0,"
    1,6,home,0,0,0,"
    1,7,away,0,0,0,0,"
    1,8,,0,0,0,0,
    """

  expect complaints(rows) == [
    stray_quote(2),
    "line 4: player '9' appears twice in frame 1, first on line 2",
    stray_quote(5),
    stray_quote(7),
    "line 9: player '8' has no team",
  ]
}
