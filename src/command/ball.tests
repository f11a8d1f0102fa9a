// The ball's row, and its place in a picture.
import server/scenarios { CommandResult, run_command, write_file }
import ../ball { Ball }
import ./helpers { breakaway, duel, header, overall_cells, pixels_of, table_of, warning, with_tool }

test "the ball changes no share, and a frame with only a ball is all contested" with scenarios {
  input = "{header}{breakaway(0)}0,9,ball,12,-4,8,1\n1,,Ball,70,-50,,\n{breakaway(1)}"
    + "{breakaway(2)}2,ball,ball,,,NaN,NaN\n3,,ball,0,0,,\n"

  with_tool(() => {
    expect run_command("- out --size 200", input: input) == table_of(
      [
        "      0    76.0%    21.4%       2.6%        5425        1528              187",
        "      1    76.0%    21.4%       2.6%        5425        1528              187",
        "      2    76.0%    21.4%       2.6%        5425        1528              187",
        "      3     0.0%     0.0%     100.0%           0           0             7140",
        "    all    76.0%    21.4%       2.6%       16275        4584              561",
      ],
      warning(4, first: 0),
    )
  })
}

test "a second ball refuses the file" with scenarios {
  input = "{header}0,a,ball,,,,\n{breakaway(0)}0,b,ball,12,-4,8,1\n"
  with_tool(() => {
    expect run_command("- out", input: input) == CommandResult {
      exit_code: 1,
      stderr: "pitch-control: line 7: frame 0 has a second ball, after the one on line 2\n",
    }
  })
}

test "--ball names the ball instead, which frees its usual name for a team" with scenarios {
  input = "{header}0,9,ball,0,0,0,0\n0,9,FOOTBALL,12,-4,8,1\n"
  with_tool(() => {
    expect overall_cells("- out --size 100 --ball football --home ball", input) == "7140 0 0"
    expect run_command("- out --ball football", input: input).stderr
      .starts_with("pitch-control: line 2: team 'ball' is neither")
    expect run_command("- out --home ball", input: input) == CommandResult {
      exit_code: 2,
      stderr: "pitch-control: --ball has to differ from both teams' names (see --help)\n",
    }
  })
}

test "a picture shows its own frame's ball" with scenarios {
  with_tool(() => {
    // A meter is 10 pixels, and the center spot is at (500, 250).
    write_file("duel.csv", "{duel}\n1,,ball,-15,10,,\n")
    expect run_command("duel.csv out --length 90 --width 40 --size 1000").exit_code == 0
    expect pixels_of(1, 1000, 500).color_at(350, 150) == "ffffff"
    expect pixels_of(2, 1000, 500).color_at(350, 150) == "f08028"
  })
}
