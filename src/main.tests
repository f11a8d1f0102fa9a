// These tests run the real main on a simulated machine.
import shading { srgb }
import server/scenarios { CommandResult, run_command, write_file }
import ./attack { Direction }
import ./picture { Style }
import ./pitch { Grid }
import ./players { Team }
import ./command/helpers {
  Few, Row, Said, breakaway, coarse, count_in, counterattack, duel, end_colors, has_picture, header,
  offside_rows, overall_cells, picture_of, picture_path, pixels_of, run_frames, sparse, strip,
  table_of, warning, with_tool,
}

test "it prints the shares of each frame, and of all of them" with scenarios {
  with_tool(() => {
    expect run_command(strip) == table_of(
      [
        "      1    40.0%    40.0%      20.0%           2           2                1",
        "      2    80.0%    20.0%       0.0%           4           1                0",
        "    all    60.0%    30.0%      10.0%           6           3                1",
      ],
      warning(2, first: 1),
    )
  })
}

test "it writes a picture of each frame, turned and colored as it's told" with scenarios {
  (flags, left, right) = each(
    ("", "f08028", "1858c0"),
    ("--attacking away", "1858c0", "f08028"),
    ("--home-direction left", "1858c0", "f08028"),
    ("--home-color #ffcc00 --away-color #008040", "ffcc00", "008040"),
  )

  with_tool(() => {
    expect overall_cells("{strip} {flags}") == "6 3 1"
    expect end_colors(1) == (left, right)
    expect end_colors(2) == (left, right)
  })
}

test "a picture that can't be written ends the run" with scenarios {
  with_tool(() => {
    write_file("{picture_path(2)}/in-the-way", "")
    result = run_command(strip)
    expect result.exit_code == 2 and result.stderr.contains("frame-000002.ppm")
    expect not result.stdout.contains("all") and not result.stderr.contains("warning")
  })
}

test "each of the model's settings has its effect" with scenarios {
  with_tool(() => {
    expect overall_cells("{strip} --reaction-time 6") == "2 2 6"  // Home drifts onto away's spot.
    expect overall_cells("{strip} --top-speed 300") == "2 2 6"
    expect overall_cells("{strip} --sharpness 0.01") == "0 0 10"
    expect overall_cells("{strip} --sharpness 0.01 --threshold 0.5") == "6 3 1"
  })
}

test "teams can have any names, and data can come from standard input" with scenarios {
  input = duel.replace("home", "Leeds").replace("away", "Hull")
  with_tool(() => {
    arguments = strip.replace("duel.csv", "-")
    expect overall_cells("{arguments} --home Hull --away Leeds", input) == "3 6 1"
  })
}

test "a setting that's out of range is refused" with scenarios {
  (option, value) = each(
    ("--reaction-time", "-0.1"),
    ("--top-speed", "0"),
    ("--sharpness", "0"),
    ("--sharpness", "nan"),
    ("--threshold", "0.49"),
    ("--threshold", "1"),
    ("--columns", "0"),
    ("--width", "0"),
    ("--run-off", "-0.01"),
    ("--run-off", "1000001"),
    ("--run-off", "nan"),
    ("--speed-limit", "-0.01"),
    ("--speed-limit", "1000001"),
    ("--speed-limit", "nan"),
    ("--speed-limit", "fast"),
    ("--home", "Away"),
    ("--home", "''"),
    ("--ball", "Away"),
    ("--ball", "HOME"),
    ("--ball", "''"),
    ("--ball", "' '"),
    ("--reaction-time", "1000.1"),
    ("--top-speed", "1000.1"),
    ("--length", "0.9"),
    ("--length", "1000.1"),
    ("--rows", "10001"),
    ("--size", "10001"),
    ("--size", "99"),
    ("--home-color", "#ff000080"),
  )

  with_tool(() => {
    result = run_command("{strip} {option} {value}")
    expect result.exit_code == 2 and result.stdout == ""
    expect result.stderr.contains(option)
  })
}

test "a setting at either end of its range is accepted" with scenarios {
  flags = each(
    "--length 1 --width 1000 --reaction-time 0 --top-speed 0.001 --threshold 0.5",
    "--length 1000 --width 1 --reaction-time 1000 --top-speed 1000 --threshold 0.999999",
  )

  with_tool(() => {
    result = run_command("duel.csv out --columns 5 --rows 1 --size 100 --run-off 1000000 {flags}")
    expect result.exit_code == 0 and result.stderr == warning(2, first: 1)
  })
}

test "a picture replaces the file of its name, and other files stay" with scenarios {
  with_tool(() => {
    write_file(picture_path(1), "stale")
    write_file(picture_path(3), "earlier")
    expect overall_cells(strip) == "6 3 1"
    expect end_colors(1) == ("f08028", "1858c0")
    expect picture_of(3) == "earlier".bytes
  })
}

test "a picture shows its own frame's players and their arrows" with scenarios {
  with_tool(() => {
    // A meter is 10 pixels, and the center spot is at (500, 250).
    expect run_command("duel.csv out --length 90 --width 40 --size 1000").exit_code == 0

    // Each player's white ring is 7 pixels from their center.
    first = pixels_of(1, 1000, 500)
    expect [300, 307, 700, 707].map(column => first.color_at(column, 250))
      == ["f08028", "ffffff", "1858c0", "ffffff"]

    // Home's player has left 300 for 600, and has an arrow from there to 650.
    second = pixels_of(2, 1000, 500)
    expect [307, 640, 660, 907].map(column => second.color_at(column, 250))
      == ["f08028", "ffffff", "f08028", "ffffff"]
  })
}

test "the README's example prints its table, with the defaults that it gives" with scenarios {
  flags = each(
    "",
    "--reaction-time 0.7 --top-speed 5 --sharpness 4 --threshold 0.6"
      + " --length 105 --width 68 --columns 105 --rows 68",
  )

  with_tool(() => {
    expect run_command("- out --size 100 {flags}", input: counterattack) == table_of([
      "      0    56.4%    36.5%       7.1%        4024        2608              508",
      "     25    62.2%    29.0%       8.8%        4440        2070              630",
      "     50    64.6%    28.3%       7.1%        4612        2020              508",
      "    all    61.0%    31.3%       7.7%       13076        6698             1646",
    ])
  })
}

type Rows = List<Row> where 1 <= it.size <= 12

// The other modules' tests say what's right for a frame. This one says that each option and each
// row reaches them, and that each result reaches the table and the folder.
test "the command gives what its parts give, whatever the options" (
  rows: Rows,
  columns: Few,
  cells_across: Few,
  team: Team,
  home_direction: Direction,
) with scenarios {
  // No two numbers are alike, and none is its option's default.
  arguments = "- out --reaction-time 0.4 --top-speed 7 --sharpness 1.5 --threshold 0.8 --length 80"
    + " --width 50 --columns {columns} --rows {cells_across} --size 110 --home Leeds --away Hull"
    + " --attacking {team.name} --home-direction {home_direction.name}"
    + " --home-color #ffcc00 --away-color #008040 --run-off 15"
  model = Model { reaction_time: 0.4, top_speed: 7.0, sharpness: 1.5 }
  grid = Grid { pitch: Pitch { length: 80.0, width: 50.0 }, columns, rows: cells_across }
  style = Style { size: 110, home_color: srgb(0xffcc00), away_color: srgb(0x008040) }

  var input = "frame,id,team,x,y,vx,vy\n"
  for id, row in rows {
    name = if row.team == :home { "Leeds" } else { "Hull" }
    input.add("{row.frame},{id},{name},{row.x},{row.y},{row.vx},{row.vy}\n")
  }

  with_tool(() => {
    result = run_command(arguments, input: input)
    var expected = List<Text>(), home = 0, away = 0, points = 0
    for number in 1..=4 {
      players = rows.filter(row => row.frame == number).map(row => row.player())
      if players.is_empty() {
        expect not has_picture(number)
        continue
      }

      surface = model.surface(players, grid)
      canvas = picture.paint(surface, players, Attack { team, home_direction }, style)
      expect picture_of(number) == canvas.to_ppm()

      home_cells = surface.chances.count(cell => cell.home > 0.8)
      away_cells = surface.chances.count(cell => cell.away > 0.8)
      expected.push(plain_row("{number}", home_cells, away_cells, columns * cells_across))
      (home, away, points) = (home + home_cells, away + away_cells, points + columns * cells_across)
    }

    expected.push(plain_row("all", home, away, points))

    // There are too few rows for two whole teams.
    numbers = [1, 2, 3, 4].filter(number => rows.any(row => row.frame == number))
    expect result == table_of(expected.map(row => row[..]), warning(numbers.size, numbers[0]))
  })
}

fn plain_row(label: Str, home: Size, away: Size, points: Size) -> Text {
  report.row(
    label,
    Tally { home, away, contested: points - home - away },
    none,
    shows_offside: false,
  )
}

const offside_sample: Str = embed "../examples/offside.csv"

test "the README's example of offside prints its table" with scenarios {
  with_tool(() => {
    expect offside_rows(offside_sample, stderr: "") == [
      "      0    56.4%    36.5%       7.1%        4024        2608              508        0",
      "     25    61.6%    30.0%       8.4%        4399        2145              596        1",
      "     50    65.5%    27.4%       7.1%        4679        1956              505        -",
      "    all    61.2%    31.3%       7.5%       13102        6709             1609        1",
    ]
  })
}

test "--frames gives a row and a picture for just the chosen frames, in order" with scenarios {
  with_tool(() => {
    write_file(picture_path(100), "earlier")
    expect run_frames("000025") == table_of(
      [
        "     25    55.8%    43.2%       1.0%         164         127                3",
        "    all    55.8%    43.2%       1.0%         164         127                3",
      ],
      warning(1, first: 25),
    )
    expect [0, 9, 25, 50].filter(frame => has_picture(frame)) == [25]

    expect run_frames("9-60") == table_of(
      [
        "      9    43.9%    55.1%       1.0%         129         162                3",
        "     25    55.8%    43.2%       1.0%         164         127                3",
        "     50    65.0%    34.0%       1.0%         191         100                3",
        "    all    54.9%    44.1%       1.0%         484         389                9",
      ],
      warning(3, first: 9),
    )
    expect [0, 9, 25, 50].filter(frame => has_picture(frame)) == [9, 25, 50]
    expect picture_of(100) == "earlier".bytes

    expect run_frames("100, 5-25 ,0-9,25-25") == table_of(
      [
        "      0    34.0%    65.0%       1.0%         100         191                3",
        "      9    43.9%    55.1%       1.0%         129         162                3",
        "     25    55.8%    43.2%       1.0%         164         127                3",
        "    100    77.6%    20.7%       1.7%         228          61                5",
        "    all    52.8%    46.0%       1.2%         621         541               14",
      ],
      warning(4, first: 0),
    )
  })
}

test "the all row counts the offside players of just the chosen frames" with scenarios {
  input = """
    frame,id,team,x,y,vx,vy
    10,8,home,3,2,2,0
    10,9,home,31,11,3,0
    10,7,home,27,-19,4,1
    10,1,away,48,1,0,0
    10,5,away,22,-7,2,0
    10,,ball,4,2,,
    20,8,home,6,2,2,0
    20,9,home,29,12,1,0
    20,7,home,18,-19,4,1
    20,1,away,48,1,0,0
    20,5,away,22,-7,2,0
    20,,ball,7,2,,
    30,8,home,9,3,2,0
    30,9,home,28,12,1,0
    30,7,home,20,-18,4,1
    30,1,away,48,1,0,0
    30,5,away,22,-7,2,0
    """

  with_tool(() => {
    expect offside_rows(input, warning(2, first: 20), "--frames 20- --columns 21 --rows 14") == [
      "     20    77.2%    22.1%       0.7%         227          65                2        1",
      "     30    85.7%    11.9%       2.4%         252          35                7        -",
      "    all    81.5%    17.0%       1.5%         479         100                9        1",
    ]

    expect offside_rows(input, warning(1, first: 30), "--frames 30 --columns 21 --rows 14") == [
      "     30    85.7%    11.9%       2.4%         252          35                7        -",
      "    all    85.7%    11.9%       2.4%         252          35                7        -",
    ]
  })
}

test "a list that isn't one is a bad option" with scenarios {
  list = each("50-25", "0,,25", "", " ", "25,", "-25", "-", "9 - 25", "first")
  with_tool(() => {
    result = run_frames(list)
    expect result.exit_code == 2 and result.stdout == ""
    expect result.stderr.contains("--frames")
  })
}

test "a skipped frame still gives the attack, for the picture and for offside" with scenarios {
  input = """
    frame,id,team,x,y,vx,vy,attacking,home_direction
    1,,ball,0,0,,,away,
    2,,ball,0,0,,,,left
    3,1,home,47,0,0,0,,
    3,5,home,25,5,0,0,,
    3,29,away,38,0,0,0,,
    3,,ball,0,0,,,,
    4,,ball,0,0,,,home,right
    """

  with_tool(() => {
    row = "      3   100.0%     0.0%       0.0%        7140           0                0        1"
    expect offside_rows(input, warning(1, first: 3), "--frames 3")[0] == row
    alone = picture_of(3)
    expect offside_rows(input, warning(4, first: 1))[2] == row
    expect picture_of(3) == alone
  })
}

test "a bad line in a skipped frame still refuses the file" with scenarios {
  with_tool(() => {
    expect run_frames("25", "{sparse}\n100,9,away,0,0,0,0") == CommandResult {
      exit_code: 1,
      stderr: "pitch-control: line 12: player '9' appears twice in frame 100, first on line 8\n",
    }

    expect not has_picture(25)
  })
}

fn unmatched(item: Str) -> CommandResult {
  CommandResult {
    exit_code: 1,
    stderr: "pitch-control: '{item}' in --frames matches no frame of the tracking data\n",
  }
}

test "the first item that matches no frame is named as it was typed" with scenarios {
  (list, item) = each(
    ("25,051-099,7", "051-099"),
    ("0-, 007 ", "007"),
    ("101-", "101-"),
    ("0-99999999999999999999,99999999999999999999", "99999999999999999999"),
  )

  with_tool(() => {
    expect run_frames(list) == unmatched(item)
    expect not has_picture(25)
  })
}

test "a file's own fault is named before an item that matches no frame" with scenarios {
  with_tool(() => {
    expect run_frames("7", header).stderr == "pitch-control: the tracking data has no frames\n"
    expect run_frames("7", "{header}0,9,,0,0,0,0").stderr
      == "pitch-control: line 2: player '9' has no team\n"
  })
}

type Digit = Int where 0 <= it <= 9
type Pick = one(Digit) | between(Digit, Digit) | onward(Digit)
type Picks = List<Pick> where 1 <= it.size <= 3

fn Pick.typed(self) -> Text {
  match self {
    :one(number) => "{number}"
    :between(one, other) => "0{min(one, other)}-{max(one, other)}"
    :onward(first) => "{first}-"
  }
}

fn Pick.has(self, frame: Int) -> Bool {
  match self {
    :one(number) => frame == number
    :between(one, other) => min(one, other) <= frame <= max(one, other)
    :onward(first) => frame >= first
  }
}

test "a chosen frame has the row and picture of a whole run, and no other frame has either" (
  picks: Picks,
  said: [Said; 7],
) with scenarios {
  numbers = [0, 1, 2, 4, 5, 7, 8]
  var input = "frame,id,team,x,y,vx,vy,attacking,home_direction\n"
  for at in List.filled_by(7, at => at).sorted_by(at => said[at].rank) {
    (team, way) = (said[at].attacking?.name else "", said[at].home_direction?.name else "")
    frame = numbers[at]
    input.add(
      "{breakaway(frame).replace("\n", ",,\n")}{frame},,ball,{6 * frame},0,,,{team},{way}\n"
    )
  }

  flags = "--offside --size 100 --columns 5 --rows 3"
  list = picks.map(pick => pick.typed()).join(", ")
  with_tool(() => {
    result = run_command("- out {flags} --frames '{list}'", input: input)
    if picks.first_where(pick => not numbers.any(frame => pick.has(frame))) is some(slip) {
      expect result == unmatched(slip.typed())
      expect not numbers.any(frame => has_picture(frame))
      return
    }

    whole = run_command("- whole {flags}", input: input).stdout.lines().map(line => "{line}")
    var expected: List<Text> = [whole[0]]
    for at, frame in numbers {
      if picks.any(pick => pick.has(frame)) {
        expected.push(whole[at + 1])
        expect picture_of(frame, "whole") == picture_of(frame)
      } else {
        expect not has_picture(frame)
      }
    }

    lines = result.stdout.lines().map(line => "{line}")
    expect result.exit_code == 0 and lines[..lines.size - 1] == expected
    for column in 4..8 {
      expect count_in(lines[expected.size], column)
        == expected[1..].sum(row => count_in(row, column))
    }
  })
}

test "the README's example of choosing frames prints its table" with scenarios {
  with_tool(() => {
    expect run_command("- out --size 100 --frames 0,40-", input: counterattack) == table_of([
      "      0    56.4%    36.5%       7.1%        4024        2608              508",
      "     50    64.6%    28.3%       7.1%        4612        2020              508",
      "    all    60.5%    32.4%       7.1%        8636        4628             1016",
    ])
  })
}

test "a file that has lost its last lines gets its table, and a warning" with scenarios {
  text = counterattack.utf8_lossy()
  lines = text.lines()
  with_tool(() => {
    expect run_command(coarse, input: lines[..lines.size - 6].join("\n")) == table_of(
      [
        "      0    55.8%    36.1%       8.1%         164         106               24",
        "     25    61.6%    28.9%       9.5%         181          85               28",
        "     50    83.3%    13.9%       2.8%         245          41                8",
        "    all    66.9%    26.3%       6.8%         590         232               60",
      ],
      warning(1, first: 50),
    )
  })
}

// How many players a team has in a frame.
table Squad | size: Int {
  absent    | 0
  one_down  | 10
  full      | 11
  one_over  | 12
}

data Lineup { home: Squad, away: Squad, is_chosen: Bool, rank: Few }

// Frames 0, 5, 10 and so on, in the order of their ranks. Each has a ball, and all but one of
// home's players are offside if it's judged.
fn file_of(lineups: [Lineup]) -> Text {
  var text = header
  for at in List.filled_by(lineups.size, at => at).sorted_by(at => lineups[at].rank) {
    text.add("{5 * at},,ball,0,0,,\n")
    for id in 0..lineups[at].home.size { text.add("{5 * at},h{id},home,{4 * id},{at},0,0\n") }
    for id in 0..lineups[at].away.size { text.add("{5 * at},a{id},away,{-id},-9,0,0\n") }
  }

  text
}

// The numbers of the frames whose lineups pass a test.
fn numbers_of(lineups: [Lineup], passes: fn(Lineup) -> Bool) -> List<Int> {
  List.filled_by(lineups.size, at => at).filter(at => passes(lineups[at])).map(at => 5 * at)
}

type Lineups = List<Lineup> where it.size <= 4 and it.any(lineup => lineup.is_chosen)

fn run_lineups(lineups: Lineups, flags: Str) -> CommandResult {
  list =
    numbers_of(lineups, lineup => lineup.is_chosen).map(number => "{number}").reversed().join(",")
  run_command(
    "- out --size 100 --columns 5 --rows 3 --frames {list} {flags}",
    input: file_of(lineups),
  )
}

test "the warning counts just the chosen frames that are short, and names the lowest" (
  lineups: Lineups,
) with scenarios {
  flags = each("", "--offside")
  short = numbers_of(lineups, lineup => {
    lineup.is_chosen and [lineup.home, lineup.away].any(squad => squad is :absent | :one_down)
  })

  with_tool(() => {
    result = run_lineups(lineups, flags)
    expect result.exit_code == 0
    expect result.stderr == if short.min() is some(first) { warning(short.size, first) } else { "" }
  })
}

// The players are off in frames 25 and 50, and only one is back in frame 100.
const half_time = """
  frame,id,team,x,y,vx,vy
  0,9,home,-6,7,6,0
  0,4,away,14,-1,5,1
  25,,ball,,,,
  50,,ball,0,0,,
  75,9,home,19,3,7,-1
  75,4,away,33,4,2,0
  100,9,home,19,3,7,-1
  """

test "a frame with no players keeps its row and picture, but isn't in the all row" with scenarios {
  with_tool(() => {
    expect run_command(coarse, input: half_time) == table_of(
      [
        "      0    55.8%    43.2%       1.0%         164         127                3",
        "     25     0.0%     0.0%     100.0%           0           0              294",
        "     50     0.0%     0.0%     100.0%           0           0              294",
        "     75    77.6%    20.7%       1.7%         228          61                5",
        "    100   100.0%     0.0%       0.0%         294           0                0",
        "    all    77.8%    21.3%       0.9%         686         188                8",
      ],
      warning(5, first: 0),
    )

    expect has_picture(25) and has_picture(50)
  })
}

test "the all row has no shares if no chosen frame has a player" with scenarios {
  with_tool(() => {
    expect offside_rows(half_time, warning(2, first: 25), "--frames 25-50 --columns 21 --rows 14")
      == [
        "     25     0.0%     0.0%     100.0%           0           0              294        -",
        "     50     0.0%     0.0%     100.0%           0           0              294        -",
        "    all        -        -          -           0           0                0        -",
      ]
  })
}

test "the all row sums just the chosen frames that have players" (lineups: Lineups) with scenarios {
  flags = each("", "--offside")
  played =
    numbers_of(lineups, lineup => lineup.is_chosen and lineup.home.size + lineup.away.size > 0)
  with_tool(() => {
    rows = run_lineups(lineups, flags).stdout.lines().map(line => "{line}")
    counted = rows.filter(row => played.any(number => row.trim().starts_with("{number} ")))
    overall = rows[rows.size - 1]
    expect counted.size == played.size
    for column in 4..7 {
      expect count_in(overall, column) == counted.sum(row => count_in(row, column))
    }

    expect (overall.words().list()[1..4].join(" ") == "- - -") == played.is_empty()
  })
}
