// Where a player may stand.
import server/scenarios { CommandResult, run_command }
import ./helpers {
  Pace, has_picture, header, hundredths, overall_cells, remeasured, warning, with_tool,
}

test "data that's measured from a corner, or in centimeters, is refused" with scenarios {
  input = each(
    remeasured(:position, 1.0, 52.5, 34.0),
    remeasured(:position, 100.0),
    "{header}0,9,home,68.5,36,6,-2\n0,21,away,99.5,34,-0.5,0\n",
  )

  with_tool(() => {
    result = run_command("- out --size 100", input: input)
    expect result.exit_code == 1 and result.stdout == ""
    expect result.stderr.contains("off the pitch")
    expect not has_picture(0)
  })
}

test "a player beyond the run-off of the options' pitch is a bad line" with scenarios {
  (flags, rows, start) = each(
    (
      "",
      "0,9,home,16,2,6,-2\n0,21,away,47,0,0,0\n1,9,home,16,2,6,-2\n1,21,away,47,-44.01,0,0",
      "line 5: player '21' is off the pitch at (47, -44.01)",
    ),
    (
      "--length 40 --width 20",
      "0,9,home,5,2,1,0\n0,21,away,-30.5,0,0,0",
      "line 3: player '21' is off the pitch at (-30.5, 0)",
    ),
  )

  with_tool(() => {
    expect run_command("- out {flags}", input: header + rows) == CommandResult {
      exit_code: 1,
      stderr: "pitch-control: {start}: positions are meters from the center spot,"
        + " and --run-off says how far beyond the lines they may be\n",
    }
  })
}

test "a player within the run-off counts, wherever their velocity leads" with scenarios {
  (flags, rows, cells) = each(
    ("", "0,9,home,-62.5,44,-7,3\n0,21,away,62.5,-44,0,0\n0,4,away,0,5,1,0", "474 6640 26"),
    ("--run-off 47", "0,9,home,16,2,6,-2\n0,21,away,99.5,34,-0.5,0", "7140 0 0"),
    ("--run-off 0", "0,9,home,52.5,-34,8,-8\n0,21,away,20,0,0,0", "372 6747 21"),
    ("--run-off 0.3 --length 90.1", "0,9,home,45.35,0,0,0", "7140 0 0"),
    ("--run-off 1000000", "0,9,home,1000052.5,-1000034,0,0", "7140 0 0"),
  )

  with_tool(() => {
    expect overall_cells("- out --size 100 {flags}", header + rows) == cells
  })
}

// These are in whole centimeters, so that the test's own arithmetic is exact.
type HalfSide = Int where 50 <= it <= 50_000
type Margin = Int where 0 <= it <= 100_000_000

// Where a player stands along one axis.
type Stand = middle | on_line | just_inside | at_limit | just_beyond | far_beyond
data Place { x: Stand, y: Stand, is_left: Bool, is_below: Bool, pace: Pace }
type Places = List<Place> where 1 <= it.size <= 4

fn Stand.distance(self, half_side: HalfSide, run_off: Margin) -> Int {
  match self {
    :middle => 0
    :on_line => half_side
    :just_inside => half_side + run_off - 1
    :at_limit => half_side + run_off
    :just_beyond => half_side + run_off + 1
    :far_beyond => 100 * (half_side + run_off)
  }
}

test "just the players beyond the run-off are rejected, on any pitch" (
  half_length: HalfSide,
  half_width: HalfSide,
  run_off: Margin,
  places: Places,
) with scenarios {
  arguments = "- out --size 100 --columns 1 --rows 1 --run-off {hundredths(run_off)}"
    + " --length {hundredths(2 * half_length)} --width {hundredths(2 * half_width)}"
  var input = header, expected = List<Text>()
  for id, place in places {
    x = hundredths(place.x.distance(half_length, run_off), place.is_left)
    y = hundredths(place.y.distance(half_width, run_off), place.is_below)
    input.add("0,{id},home,{x},{y},{place.pace},{place.pace}\n")
    if [place.x, place.y].any(stand => stand is :just_beyond | :far_beyond) {
      expected.push("pitch-control: line {id + 2}: player '{id}' is off the pitch")
    }
  }

  with_tool(() => {
    result = run_command(arguments, input: input)
    if expected.is_empty() {
      expect result.stderr == warning(1, first: 0)
    } else {
      expect result.stderr.lines().map(line => "{line.cut_text(" at (").0}") == expected
    }

    expect result.exit_code == if expected.is_empty() { 0 } else { 1 }
    expect (result.stdout != "") == expected.is_empty()
    expect has_picture(0) == expected.is_empty()
  })
}
