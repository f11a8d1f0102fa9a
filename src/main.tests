// The command as a whole, and the README's examples. The tests of each rule are in command/.
import shading { srgb }
import server/scenarios { run_command }
import ./attack { Attack, Direction }
import ./picture { Style }
import ./pitch { Grid, Pitch }
import ./players { Team }
import ./report { Counts }
import ./command/helpers {
  Few, Row, counterattack, has_picture, header, offside_rows, picture_of, strip, table_of, warning,
  with_tool,
}

test "it prints the shares of each frame, and of all of them" with scenarios {
  with_tool(() => {
    expect run_command(strip) == table_of(
      [
        "      1    40.0%    40.0%      20.0%           2           2                1",
        "      2    80.0%    20.0%       0.0%           4           1                0",
        "    all    60.0%    30.0%      10.0%           6           3                1",
      ],
      warning(2, first: 1),
    )
  })
}

test "a share that's halfway between two tenths rounds to the even one" with scenarios {
  input = "{header}0,1,home,-52,0,0,0\n0,2,away,-40,0,0,0\n"
  with_tool(() => {
    expect run_command("- out --columns 16 --rows 1 --size 200", input: input) == table_of(
      [
        "      0     6.2%    93.8%       0.0%           1          15                0",
        "    all     6.2%    93.8%       0.0%           1          15                0",
      ],
      warning(1, first: 0),
    )
  })
}

test "the README's example prints its table, with the defaults that it gives" with scenarios {
  flags = each(
    "",
    "--reaction-time 0.7 --top-speed 5 --sharpness 4 --threshold 0.6"
      + " --length 105 --width 68 --columns 105 --rows 68",
  )

  with_tool(() => {
    expect run_command("- out --size 100 {flags}", input: counterattack) == table_of([
      "      0    56.4%    36.5%       7.1%        4024        2608              508",
      "     25    62.2%    29.0%       8.8%        4440        2070              630",
      "     50    64.6%    28.3%       7.1%        4612        2020              508",
      "    all    61.0%    31.3%       7.7%       13076        6698             1646",
    ])
  })
}

const offside_sample: Str = embed "../examples/offside.csv"

test "the README's example of offside prints its table" with scenarios {
  with_tool(() => {
    expect offside_rows(offside_sample, stderr: "") == [
      "      0    56.4%    36.5%       7.1%        4024        2608              508        0",
      "     25    61.6%    30.0%       8.4%        4399        2145              596        1",
      "     50    65.5%    27.4%       7.1%        4679        1956              505        -",
      "    all    61.2%    31.3%       7.5%       13102        6709             1609        1",
    ]
  })
}

test "the README's example of choosing frames prints its table" with scenarios {
  with_tool(() => {
    expect run_command("- out --size 100 --frames 0,40-", input: counterattack) == table_of([
      "      0    56.4%    36.5%       7.1%        4024        2608              508",
      "     50    64.6%    28.3%       7.1%        4612        2020              508",
      "    all    60.5%    32.4%       7.1%        8636        4628             1016",
    ])
  })
}

type Rows = List<Row> where 1 <= it.size <= 12

// The other modules' tests say what's right for a frame. This one says that each option and each
// row reaches them, and that each result reaches the table and the folder.
test "the command gives what its parts give, whatever the options" (
  rows: Rows,
  columns: Few,
  cells_across: Few,
  team: Team,
  home_direction: Direction,
) with scenarios {
  // No two numbers are alike, and none is its option's default.
  arguments = "- out --reaction-time 0.4 --top-speed 7 --sharpness 1.5 --threshold 0.8 --length 80"
    + " --width 50 --columns {columns} --rows {cells_across} --size 110 --home Leeds --away Hull"
    + " --attacking {team.name} --home-direction {home_direction.name}"
    + " --home-color #ffcc00 --away-color #008040 --run-off 15"
  model = Model { reaction_time: 0.4, top_speed: 7.0, sharpness: 1.5 }
  grid = Grid { pitch: Pitch { length: 80.0, width: 50.0 }, columns, rows: cells_across }
  style = Style { size: 110, home_color: srgb(0xffcc00), away_color: srgb(0x008040) }

  var input = "frame,id,team,x,y,vx,vy\n"
  for id, row in rows {
    name = if row.team == :home { "Leeds" } else { "Hull" }
    input.add("{row.frame},{id},{name},{row.x},{row.y},{row.vx},{row.vy}\n")
  }

  with_tool(() => {
    result = run_command(arguments, input: input)
    var expected = List<Text>(), home = 0, away = 0, points = 0
    for number in 1..=4 {
      players = rows.filter(row => row.frame == number).map(row => row.player())
      if players.is_empty() {
        expect not has_picture(number)
        continue
      }

      surface = model.surface(players, grid)
      canvas = picture.paint(surface, players, Attack { team, home_direction }, style)
      expect picture_of(number) == canvas.to_ppm()

      home_cells = surface.chances.count(cell => cell.home > 0.8)
      away_cells = surface.chances.count(cell => cell.away > 0.8)
      expected.push(plain_row("{number}", home_cells, away_cells, columns * cells_across))
      (home, away, points) = (home + home_cells, away + away_cells, points + columns * cells_across)
    }

    expected.push(plain_row("all", home, away, points))

    // There are too few rows for two whole teams.
    numbers = [1, 2, 3, 4].filter(number => rows.any(row => row.frame == number))
    expect result == table_of(expected.map(row => row[..]), warning(numbers.size, numbers[0]))
  })
}

fn plain_row(label: Str, home: Size, away: Size, points: Size) -> Text {
  tally = Tally { home, away, contested: points - home - away }
  report.row(label, Counts { tally }, shows_offside: false)
}
