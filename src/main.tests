// These tests run the real main on a simulated machine.
import shading { srgb }
import server/scenarios { run_command, write_file }
import ./attack { Direction }
import ./picture { Style }
import ./pitch { Grid }
import ./players { Team }
import ./command/helpers {
  Few, Row, counterattack, duel, end_colors, has_picture, offside_rows, overall_cells, picture_of,
  picture_path, pixels_of, strip, table_of, warning, with_tool,
}

test "it prints the shares of each frame, and of all of them" with scenarios {
  with_tool(() => {
    expect run_command(strip) == table_of(
      [
        "      1    40.0%    40.0%      20.0%           2           2                1",
        "      2    80.0%    20.0%       0.0%           4           1                0",
        "    all    60.0%    30.0%      10.0%           6           3                1",
      ],
      warning(2, first: 1),
    )
  })
}

test "it writes a picture of each frame, turned and colored as it's told" with scenarios {
  (flags, left, right) = each(
    ("", "f08028", "1858c0"),
    ("--attacking away", "1858c0", "f08028"),
    ("--home-direction left", "1858c0", "f08028"),
    ("--home-color #ffcc00 --away-color #008040", "ffcc00", "008040"),
  )

  with_tool(() => {
    expect overall_cells("{strip} {flags}") == "6 3 1"
    expect end_colors(1) == (left, right)
    expect end_colors(2) == (left, right)
  })
}

test "a picture that can't be written ends the run" with scenarios {
  with_tool(() => {
    write_file("{picture_path(2)}/in-the-way", "")
    result = run_command(strip)
    expect result.exit_code == 2 and result.stderr.contains("frame-000002.ppm")
    expect not result.stdout.contains("all") and not result.stderr.contains("warning")
  })
}

test "each of the model's settings has its effect" with scenarios {
  with_tool(() => {
    expect overall_cells("{strip} --reaction-time 6") == "2 2 6"  // Home drifts onto away's spot.
    expect overall_cells("{strip} --top-speed 300") == "2 2 6"
    expect overall_cells("{strip} --sharpness 0.01") == "0 0 10"
    expect overall_cells("{strip} --sharpness 0.01 --threshold 0.5") == "6 3 1"
  })
}

test "teams can have any names, and data can come from standard input" with scenarios {
  input = duel.replace("home", "Leeds").replace("away", "Hull")
  with_tool(() => {
    arguments = strip.replace("duel.csv", "-")
    expect overall_cells("{arguments} --home Hull --away Leeds", input) == "3 6 1"
  })
}

test "a setting that's out of range is refused" with scenarios {
  (option, value) = each(
    ("--reaction-time", "-0.1"),
    ("--top-speed", "0"),
    ("--sharpness", "0"),
    ("--sharpness", "nan"),
    ("--threshold", "0.49"),
    ("--threshold", "1"),
    ("--columns", "0"),
    ("--width", "0"),
    ("--run-off", "-0.01"),
    ("--run-off", "1000001"),
    ("--run-off", "nan"),
    ("--speed-limit", "-0.01"),
    ("--speed-limit", "1000001"),
    ("--speed-limit", "nan"),
    ("--speed-limit", "fast"),
    ("--home", "Away"),
    ("--home", "''"),
    ("--ball", "Away"),
    ("--ball", "HOME"),
    ("--ball", "''"),
    ("--ball", "' '"),
    ("--reaction-time", "1000.1"),
    ("--top-speed", "1000.1"),
    ("--length", "0.9"),
    ("--length", "1000.1"),
    ("--rows", "10001"),
    ("--size", "10001"),
    ("--size", "99"),
    ("--home-color", "#ff000080"),
  )

  with_tool(() => {
    result = run_command("{strip} {option} {value}")
    expect result.exit_code == 2 and result.stdout == ""
    expect result.stderr.contains(option)
  })
}

test "a setting at either end of its range is accepted" with scenarios {
  flags = each(
    "--length 1 --width 1000 --reaction-time 0 --top-speed 0.001 --threshold 0.5",
    "--length 1000 --width 1 --reaction-time 1000 --top-speed 1000 --threshold 0.999999",
  )

  with_tool(() => {
    result = run_command("duel.csv out --columns 5 --rows 1 --size 100 --run-off 1000000 {flags}")
    expect result.exit_code == 0 and result.stderr == warning(2, first: 1)
  })
}

test "a picture replaces the file of its name, and other files stay" with scenarios {
  with_tool(() => {
    write_file(picture_path(1), "stale")
    write_file(picture_path(3), "earlier")
    expect overall_cells(strip) == "6 3 1"
    expect end_colors(1) == ("f08028", "1858c0")
    expect picture_of(3) == "earlier".bytes
  })
}

test "a picture shows its own frame's players and their arrows" with scenarios {
  with_tool(() => {
    // A meter is 10 pixels, and the center spot is at (500, 250).
    expect run_command("duel.csv out --length 90 --width 40 --size 1000").exit_code == 0

    // Each player's white ring is 7 pixels from their center.
    first = pixels_of(1, 1000, 500)
    expect [300, 307, 700, 707].map(column => first.color_at(column, 250))
      == ["f08028", "ffffff", "1858c0", "ffffff"]

    // Home's player has left 300 for 600, and has an arrow from there to 650.
    second = pixels_of(2, 1000, 500)
    expect [307, 640, 660, 907].map(column => second.color_at(column, 250))
      == ["f08028", "ffffff", "f08028", "ffffff"]
  })
}

test "the README's example prints its table, with the defaults that it gives" with scenarios {
  flags = each(
    "",
    "--reaction-time 0.7 --top-speed 5 --sharpness 4 --threshold 0.6"
      + " --length 105 --width 68 --columns 105 --rows 68",
  )

  with_tool(() => {
    expect run_command("- out --size 100 {flags}", input: counterattack) == table_of([
      "      0    56.4%    36.5%       7.1%        4024        2608              508",
      "     25    62.2%    29.0%       8.8%        4440        2070              630",
      "     50    64.6%    28.3%       7.1%        4612        2020              508",
      "    all    61.0%    31.3%       7.7%       13076        6698             1646",
    ])
  })
}

type Rows = List<Row> where 1 <= it.size <= 12

// The other modules' tests say what's right for a frame. This one says that each option and each
// row reaches them, and that each result reaches the table and the folder.
test "the command gives what its parts give, whatever the options" (
  rows: Rows,
  columns: Few,
  cells_across: Few,
  team: Team,
  home_direction: Direction,
) with scenarios {
  // No two numbers are alike, and none is its option's default.
  arguments = "- out --reaction-time 0.4 --top-speed 7 --sharpness 1.5 --threshold 0.8 --length 80"
    + " --width 50 --columns {columns} --rows {cells_across} --size 110 --home Leeds --away Hull"
    + " --attacking {team.name} --home-direction {home_direction.name}"
    + " --home-color #ffcc00 --away-color #008040 --run-off 15"
  model = Model { reaction_time: 0.4, top_speed: 7.0, sharpness: 1.5 }
  grid = Grid { pitch: Pitch { length: 80.0, width: 50.0 }, columns, rows: cells_across }
  style = Style { size: 110, home_color: srgb(0xffcc00), away_color: srgb(0x008040) }

  var input = "frame,id,team,x,y,vx,vy\n"
  for id, row in rows {
    name = if row.team == :home { "Leeds" } else { "Hull" }
    input.add("{row.frame},{id},{name},{row.x},{row.y},{row.vx},{row.vy}\n")
  }

  with_tool(() => {
    result = run_command(arguments, input: input)
    var expected = List<Text>(), home = 0, away = 0, points = 0
    for number in 1..=4 {
      players = rows.filter(row => row.frame == number).map(row => row.player())
      if players.is_empty() {
        expect not has_picture(number)
        continue
      }

      surface = model.surface(players, grid)
      canvas = picture.paint(surface, players, Attack { team, home_direction }, style)
      expect picture_of(number) == canvas.to_ppm()

      home_cells = surface.chances.count(cell => cell.home > 0.8)
      away_cells = surface.chances.count(cell => cell.away > 0.8)
      expected.push(plain_row("{number}", home_cells, away_cells, columns * cells_across))
      (home, away, points) = (home + home_cells, away + away_cells, points + columns * cells_across)
    }

    expected.push(plain_row("all", home, away, points))

    // There are too few rows for two whole teams.
    numbers = [1, 2, 3, 4].filter(number => rows.any(row => row.frame == number))
    expect result == table_of(expected.map(row => row[..]), warning(numbers.size, numbers[0]))
  })
}

fn plain_row(label: Str, home: Size, away: Size, points: Size) -> Text {
  report.row(
    label,
    Tally { home, away, contested: points - home - away },
    none,
    shows_offside: false,
  )
}

const offside_sample: Str = embed "../examples/offside.csv"

test "the README's example of offside prints its table" with scenarios {
  with_tool(() => {
    expect offside_rows(offside_sample, stderr: "") == [
      "      0    56.4%    36.5%       7.1%        4024        2608              508        0",
      "     25    61.6%    30.0%       8.4%        4399        2145              596        1",
      "     50    65.5%    27.4%       7.1%        4679        1956              505        -",
      "    all    61.2%    31.3%       7.5%       13102        6709             1609        1",
    ]
  })
}

test "the README's example of choosing frames prints its table" with scenarios {
  with_tool(() => {
    expect run_command("- out --size 100 --frames 0,40-", input: counterattack) == table_of([
      "      0    56.4%    36.5%       7.1%        4024        2608              508",
      "     50    64.6%    28.3%       7.1%        4612        2020              508",
      "    all    60.5%    32.4%       7.1%        8636        4628             1016",
    ])
  })
}
