// The options' effects and their ranges.
import server/scenarios { run_command }
import ./helpers { duel, overall_cells, strip, warning, with_tool }

test "each of the model's settings has its effect" with scenarios {
  with_tool(() => {
    expect overall_cells("{strip} --reaction-time 6") == "2 2 6"  // Home drifts onto away's spot.
    expect overall_cells("{strip} --top-speed 300") == "2 2 6"
    expect overall_cells("{strip} --sharpness 0.01") == "0 0 10"
    expect overall_cells("{strip} --sharpness 0.01 --threshold 0.5") == "6 3 1"
  })
}

test "teams can have any names, and data can come from standard input" with scenarios {
  input = duel.replace("home", "Leeds").replace("away", "Hull")
  with_tool(() => {
    arguments = strip.replace("duel.csv", "-")
    expect overall_cells("{arguments} --home Hull --away Leeds", input) == "3 6 1"
  })
}

test "a setting that's out of range is refused" with scenarios {
  (option, value) = each(
    ("--reaction-time", "-0.1"),
    ("--top-speed", "0"),
    ("--sharpness", "0"),
    ("--sharpness", "nan"),
    ("--threshold", "0.49"),
    ("--threshold", "1"),
    ("--columns", "0"),
    ("--width", "0"),
    ("--run-off", "-0.01"),
    ("--run-off", "1000001"),
    ("--run-off", "nan"),
    ("--speed-limit", "-0.01"),
    ("--speed-limit", "1000001"),
    ("--speed-limit", "nan"),
    ("--speed-limit", "fast"),
    ("--home", "Away"),
    ("--home", "''"),
    ("--ball", "Away"),
    ("--ball", "HOME"),
    ("--ball", "''"),
    ("--ball", "' '"),
    ("--reaction-time", "1000.1"),
    ("--top-speed", "1000.1"),
    ("--length", "0.9"),
    ("--length", "1000.1"),
    ("--rows", "10001"),
    ("--size", "10001"),
    ("--size", "99"),
    ("--home-color", "#ff000080"),
  )

  with_tool(() => {
    result = run_command("{strip} {option} {value}")
    expect result.exit_code == 2 and result.stdout == ""
    expect result.stderr.contains(option)
  })
}

test "a setting at either end of its range is accepted" with scenarios {
  flags = each(
    "--length 1 --width 1000 --reaction-time 0 --top-speed 0.001 --threshold 0.5",
    "--length 1000 --width 1 --reaction-time 1000 --top-speed 1000 --threshold 0.999999",
  )

  with_tool(() => {
    result = run_command("duel.csv out --columns 5 --rows 1 --size 100 --run-off 1000000 {flags}")
    expect result.exit_code == 0 and result.stderr == warning(2, first: 1)
  })
}
