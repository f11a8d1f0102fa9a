// The options' effects and their ranges.
import server/scenarios { run_command }
import ./helpers { duel, overall_cells, strip, table_of, warning, with_tool }

test "each of the model's settings has its effect" with scenarios {
  with_tool(() => {
    expect overall_cells("{strip} --reaction-time 6") == "2 2 6"  // Home drifts onto away's spot.
    expect overall_cells("{strip} --top-speed 300") == "2 2 6"
    expect overall_cells("{strip} --sharpness 0.01") == "0 0 10"
    expect overall_cells("{strip} --sharpness 0.01 --threshold 0.5") == "6 3 1"
  })
}

test "the model, the pitch and the grid can all be set at once" with scenarios {
  arguments = "- out --reaction-time 0.4 --top-speed 7 --sharpness 1.5 --threshold 0.8"
    + " --length 40 --width 20 --columns 20 --rows 10 --size 200"
  input = """
    frame,id,team,x,y,vx,vy
    0,1,home,-8,3,4,-1
    0,2,home,6,-6,2,2
    0,3,away,9,2,-3,0
    0,4,away,17,0,0,0
    5,1,home,-7,3,5,0
    5,2,away,8,2,-2,1
    """

  with_tool(() => {
    expect run_command(arguments, input: input) == table_of(
      [
        "      0    44.0%    17.5%      38.5%          88          35               77",
        "      5    40.0%    36.0%      24.0%          80          72               48",
        "    all    42.0%    26.8%      31.2%         168         107              125",
      ],
      warning(2, first: 0),
    )
  })
}

test "teams can have any names, and data can come from standard input" with scenarios {
  input = duel.replace("home", "Leeds").replace("away", "Hull")
  with_tool(() => {
    arguments = strip.replace("duel.csv", "-")
    expect overall_cells("{arguments} --home Hull --away Leeds", input) == "3 6 1"
  })
}

test "a setting that's out of range is refused" with scenarios {
  (option, value) = each(
    ("--reaction-time", "-0.1"),
    ("--top-speed", "0"),
    ("--sharpness", "0"),
    ("--sharpness", "nan"),
    ("--threshold", "0.49"),
    ("--threshold", "1"),
    ("--columns", "0"),
    ("--width", "0"),
    ("--run-off", "-0.01"),
    ("--run-off", "1000001"),
    ("--run-off", "nan"),
    ("--speed-limit", "-0.01"),
    ("--speed-limit", "1000001"),
    ("--speed-limit", "nan"),
    ("--speed-limit", "fast"),
    ("--home", "Away"),
    ("--home", "''"),
    ("--ball", "Away"),
    ("--ball", "HOME"),
    ("--ball", "''"),
    ("--ball", "' '"),
    ("--reaction-time", "1000.1"),
    ("--top-speed", "1000.1"),
    ("--length", "0.9"),
    ("--length", "1000.1"),
    ("--rows", "10001"),
    ("--size", "10001"),
    ("--size", "99"),
    ("--home-color", "#ff000080"),
  )

  with_tool(() => {
    result = run_command("{strip} {option} {value}")
    expect result.exit_code == 2 and result.stdout == ""
    expect result.stderr.contains(option)
  })
}

test "a setting at either end of its range is accepted" with scenarios {
  flags = each(
    "--length 1 --width 1000 --reaction-time 0 --top-speed 0.001 --threshold 0.5",
    "--length 1000 --width 1 --reaction-time 1000 --top-speed 1000 --threshold 0.999999",
  )

  with_tool(() => {
    result = run_command("duel.csv out --columns 5 --rows 1 --size 100 --run-off 1000000 {flags}")
    expect result.exit_code == 0 and result.stderr == warning(2, first: 1)
  })
}
