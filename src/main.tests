// These tests run the real main on a simulated machine.
import codec
import server/scenarios { CommandResult, read_file_bytes, run_command, write_file }

// The players face each other in frame 1. In frame 2, home has run on and away has dropped back.
const duel = """
  frame,id,team,x,y,vx,vy
  2,9,home,10,0,5,0
  2,4,away,40,0,0,0
  1,9,home,-20,0,0,0
  1,4,away,20,0,0,0
  """

// Five cells in a row, whose centers are at -40, -20, 0, 20 and 40. The pictures are 100 by 72.
const strip = "duel.csv out --length 100 --columns 5 --rows 1 --size 100"

fn with_tool(scene: fn()) {
  scenarios.run(main, autostart: false, files: [("duel.csv", duel)], scene)
}

// The cells that home and away control, and the contested ones, over all frames.
fn overall_cells(arguments: Str, input: Str = "") -> Text {
  result = run_command(arguments, input: input)
  expect result.exit_code == 0
  last = result.stdout.trim().lines().last() else panic("there's always a line")
  last.words().list()[4..].join(" ")
}

test "it prints the shares of each frame, and of all of them" with scenarios {
  with_tool(() => {
    expect run_command(strip) == CommandResult {
      stdout: "  frame     home     away  contested  home_cells  away_cells  contested_cells\n"
        + "      1    40.0%    40.0%      20.0%           2           2                1\n"
        + "      2    80.0%    20.0%       0.0%           4           1                0\n"
        + "    all    60.0%    30.0%      10.0%           6           3                1\n",
    }
  })
}

// The colors near the left and right ends of a picture of the strip, as hex.
fn end_colors(path: Str) -> (Text, Text) {
  file = read_file_bytes(path) else panic("there's no {path}")
  pixels = file.strip_prefix("P6\n100 72\n255\n") else panic("{path} has the wrong header")
  expect pixels.size == 100 * 72 * 3

  line = pixels[12 * 300..]
  (codec.hex(line[10 * 3..11 * 3]), codec.hex(line[90 * 3..91 * 3]))
}

test "it writes a picture of each frame, turned and colored as it's told" with scenarios {
  (flags, left, right) = each(
    ("", "f08028", "1858c0"),
    ("--attacking away", "1858c0", "f08028"),
    ("--home-direction left", "1858c0", "f08028"),
    ("--home-color #ffcc00 --away-color #008040", "ffcc00", "008040"),
  )

  with_tool(() => {
    expect overall_cells("{strip} {flags}") == "6 3 1"
    expect end_colors("out/frame-000001.ppm") == (left, right)
    expect end_colors("out/frame-000002.ppm") == (left, right)
  })
}

test "pictures follow a turnover and a change of ends" with scenarios {
  // Each player stands in their own half.
  halves = """
    frame,id,team,x,y,vx,vy,attacking,home_direction
    1,9,home,-20,0,0,0,home,right
    1,4,away,20,0,0,0,home,right
    2,9,home,-20,0,0,0,away,right
    2,4,away,20,0,0,0,away,right
    3,9,home,20,0,0,0,home,left
    3,4,away,-20,0,0,0,home,left
    """

  with_tool(() => {
    write_file("duel.csv", halves)
    expect overall_cells("{strip} --home-color #ff0000 --away-color #0000ff") == "6 6 3"
    expect end_colors("out/frame-000001.ppm") == ("ff0000", "0000ff")
    expect end_colors("out/frame-000002.ppm") == ("0000ff", "ff0000")
    expect end_colors("out/frame-000003.ppm") == ("ff0000", "0000ff")
  })
}

test "a picture that can't be written ends the run" with scenarios {
  with_tool(() => {
    write_file("out/frame-000002.ppm/in-the-way", "")
    result = run_command(strip)
    expect result.exit_code == 2 and result.stderr.contains("frame-000002.ppm")
    expect not result.stdout.contains("all")
  })
}

test "each of the model's settings has its effect" with scenarios {
  with_tool(() => {
    expect overall_cells("{strip} --reaction-time 6") == "2 2 6"  // Home drifts onto away's spot.
    expect overall_cells("{strip} --top-speed 300") == "2 2 6"
    expect overall_cells("{strip} --sharpness 0.01") == "0 0 10"
    expect overall_cells("{strip} --sharpness 0.01 --threshold 0.5") == "6 3 1"
  })
}

test "teams can have any names, and data can come from standard input" with scenarios {
  input = duel.replace("home", "Leeds").replace("away", "Hull")
  with_tool(() => {
    arguments = strip.replace("duel.csv", "-")
    expect overall_cells("{arguments} --home Hull --away Leeds", input) == "3 6 1"
  })
}

test "a repeated id and a missing team are rejected with their lines" with scenarios {
  with_tool(() => {
    write_file("duel.csv", "{duel}\n1,9,away,0,0,0,0\n2,7,,0,0,0,0\n")
    expect run_command(strip) == CommandResult {
      exit_code: 1,
      stderr: "pitch-control: line 6: player '9' appears twice in frame 1, first on line 4\n"
        + "pitch-control: line 7: player '7' has no team\n",
    }

    expect read_file_bytes("out/frame-000001.ppm") is none
  })
}

test "data that's empty, isn't text or is missing is refused" with scenarios {
  with_tool(() => {
    write_file("duel.csv", "frame,id,team,x,y,vx,vy\n")
    expect run_command(strip)
      == CommandResult { exit_code: 1, stderr: "pitch-control: the tracking data has no frames\n" }

    write_file("duel.csv", [u8(0xff)])
    expect run_command(strip) == CommandResult {
      exit_code: 1,
      stderr: "pitch-control: the tracking data isn't UTF-8 text\n",
    }

    expect run_command(strip.replace("duel", "lost")) == CommandResult {
      exit_code: 2,
      stderr: "pitch-control: \"lost.csv\": no such file or folder\n",
    }
  })
}

test "a setting that's out of range is refused" with scenarios {
  (option, value) = each(
    ("--reaction-time", "-0.1"),
    ("--top-speed", "0"),
    ("--sharpness", "0"),
    ("--sharpness", "nan"),
    ("--threshold", "0.49"),
    ("--threshold", "1"),
    ("--columns", "0"),
    ("--width", "0"),
    ("--home", "Away"),
    ("--size", "99"),
    ("--home-color", "#ff000080"),
  )

  with_tool(() => {
    result = run_command("{strip} {option} {value}")
    expect result.exit_code == 2 and result.stdout == ""
    expect result.stderr.contains(option)
  })
}
