// How fast a player may move.
import server/scenarios { CommandResult, run_command }
import ../players { Team }
import ./helpers {
  coarse, counterattack, has_picture, header, hundredths, picture_of, remeasured, run_frames,
  with_tool,
}

fn too_fast(line: Int, id: Str, velocity: Str) -> Text {
  "pitch-control: line {line}: player '{id}' is too fast at ({velocity}): velocities are meters a"
    + " second, and --speed-limit says how fast a player may be\n"
}

test "velocities in centimeters a second are refused" with scenarios {
  with_tool(() => {
    result = run_command(coarse, input: remeasured(:velocity, 100.0))
    expect result.exit_code == 1 and result.stdout == "" and not has_picture(0)
    expect result.stderr.starts_with(too_fast(2, "1", "100, 0"))
    expect result.stderr.lines().size == 66
  })
}

test "a player above the default speed limit is a bad line, even in a skipped frame"
    with scenarios {
  input = "{header}0,9,home,16,2,6,-2\n0,21,away,47,0,0,0\n1,9,home,16,2,-16,12.01\n"
    + "1,21,away,47,0,-16,12\n"
  with_tool(() => {
    expect run_frames("0", input)
      == CommandResult { exit_code: 1, stderr: too_fast(4, "9", "-16, 12.01") }
  })
}

// The sides of a right triangle, so that a speed can be exactly at a limit that has decimals.
table Bearing | along: Int | across: Int | length: Int {
  straight    | 1          | 0           | 1
  sideways    | 0          | -1          | 1
  diagonal    | -3         | 4           | 5
  steep       | 7          | 24          | 25
  shallow     | -12        | -5          | 13
  even        | 20         | -21         | 29
}

// A runner's speed is the limit, plus `excess` centimeters a second for each unit of `length`.
type Excess = Int where -1 <= it <= 1
data Runner { bearing: Bearing, excess: Excess, team: Team }
type Runners = List<Runner> where 1 <= it.size <= 4

// Each bearing's length divides this, and the limit is a multiple of it, in centimeters a second.
const limit_step = 25 * 13 * 29
type LimitSteps = Int where 0 <= it <= 100_000_000 / limit_step

test "just the players above the speed limit are rejected, whichever way they run" (
  steps: LimitSteps,
  runners: Runners,
) with scenarios {
  limit = steps * limit_step
  var input = "{header}0,,ball,0,0,2000000,0\n", expected = ""
  for id, runner in runners {
    scale = limit / runner.bearing.length + runner.excess
    (along, across) = (runner.bearing.along * scale, runner.bearing.across * scale)
    (vx, vy) = (hundredths(along.abs(), along < 0), hundredths(across.abs(), across < 0))
    input.add("0,{id},{runner.team.name},0,0,{vx},{vy}\n")
    if scale.abs() * runner.bearing.length > limit {
      expected.add(too_fast(id + 3, "{id}", "{vx}, {vy}"))
    }
  }

  with_tool(() => {
    result = run_command(
      "- out --size 100 --columns 1 --rows 1 --speed-limit {hundredths(limit)}",
      input: input,
    )
    if expected.is_empty() {
      expect result.exit_code == 0 and has_picture(0)
    } else {
      expect result == CommandResult { exit_code: 1, stderr: expected } and not has_picture(0)
    }
  })
}

test "the speed limit never changes a table or a picture" with scenarios {
  limit = each("7.5", "1000000")
  with_tool(() => {
    usual = run_command(coarse, input: counterattack)
    picture = picture_of(50)
    expect run_command("{coarse} --speed-limit {limit}", input: counterattack) == usual
    expect usual.exit_code == 0 and picture_of(50) == picture
  })
}
