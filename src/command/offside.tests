// What --offside does to the table and the pictures.
import server/scenarios { run_command }
import ../attack { Attack }
import ../ball { Ball }
import ../offside
import ../picture
import ../pitch { Grid, Pitch }
import ../players { Player }
import ../samples { usual_model }
import ./helpers {
  Near, Row, breakaway, header, offside_rows, overall_cells, picture_of, small_style, warning,
  with_tool,
}

test "--offside leaves out attackers beyond the line, and counts them" with scenarios {
  input = """
    frame,id,team,x,y,vx,vy
    0,9,home,38,5,6,-2
    0,10,home,11,-5,6,1
    0,21,away,47,0,0,0
    0,25,away,25,5,4,-1
    0,,ball,12,-4,,
    1,9,home,25,-12,6,0
    1,7,home,25.01,20,-6,0
    1,10,home,11,-5,6,1
    1,21,away,47,0,0,0
    1,25,away,25,5,4,-1
    1,,ball,12,-4,,
    2,9,home,38,5,6,-2
    2,7,home,38.5,20,0,0
    2,10,home,11,-5,6,1
    2,21,away,47,0,0,0
    2,25,away,25,5,4,-1
    2,,ball,38,-20,,
    3,9,home,0,10,6,0
    3,7,home,-3,-20,6,0
    3,11,home,0.5,25,0,0
    3,21,away,47,0,0,0
    3,25,away,-10,5,4,-1
    3,,ball,-20,0,,
    4,9,home,28,-12,0,0
    4,21,away,30,0,0,0
    4,25,away,30,10,0,0
    4,26,away,20,0,0,0
    4,,ball,12,-4,,
    """

  with_tool(() => {
    expect offside_rows(input, warning(5, first: 0)) == [
      "      0    68.7%    30.0%       1.3%        4904        2141               95        1",
      "      1    74.8%    23.8%       1.4%        5344        1702               94        1",
      "      2    76.0%    21.4%       2.6%        5425        1528              187        1",
      "      3    41.6%    56.1%       2.3%        2973        4007              160        1",
      "      4    17.9%    80.3%       1.8%        1281        5734              125        0",
      "    all    55.8%    42.3%       1.9%       19927       15112              661        4",
    ]
  })
}

test "offside is judged by the attack that the frame's picture uses" with scenarios {
  var input = "frame,id,team,x,y,vx,vy,attacking,home_direction\n"
  for (frame, attack) in [(3, ","), (0, ","), (2, ",left"), (1, "away,"), (4, "home,")] {
    for player in [
      "1,home,-47,0", "5,home,-25,5", "9,home,38,5", "21,away,47,0", "25,away,25,-5",
      "29,away,-38,-10",
    ] {
      input.add("{frame},{player},0,0,,\n")
    }

    input.add("{frame},,ball,0,0,,,{attack}\n")
  }

  with_tool(() => {
    expect offside_rows(input, warning(5, first: 0)) == [
      "      0    33.6%    65.1%       1.3%        2399        4648               93        1",
      "      1    64.1%    34.0%       1.9%        4574        2428              138        1",
      "      2    82.9%    15.9%       1.2%        5921        1134               85        2",
      "      3    82.9%    15.9%       1.2%        5921        1134               85        2",
      "      4    14.4%    84.2%       1.4%        1025        6013              102        2",
      "    all    55.6%    43.0%       1.4%       19840       15357              503        8",
    ]
  })
}

test "an attacker on the ball is onside, and one past the goal line is level with it"
    with scenarios {
  input = """
    frame,id,team,x,y,vx,vy
    0,9,home,38,5,6,0
    0,21,away,47,0,0,0
    0,25,away,25,5,4,-1
    0,,ball,36,5,,
    1,9,home,38,5,6,0
    1,21,away,47,0,0,0
    1,25,away,25,5,4,-1
    1,,ball,36.5,3.5,,
    2,9,home,56,10,0,0
    2,21,away,52.5,0,0,0
    2,25,away,53,-10,0,0
    2,,ball,40,0,,
    3,9,home,54,10,0,0
    3,21,away,47,0,0,0
    3,25,away,25,5,4,-1
    3,,ball,52.5,34,,
    4,9,home,54,10,0,0
    4,10,home,11,-5,6,1
    4,21,away,47,0,0,0
    4,25,away,25,5,4,-1
    4,,ball,40,-34,,
    """

  with_tool(() => {
    expect offside_rows(input, warning(5, first: 0)) == [
      "      0     7.8%    91.3%       0.9%         557        6521               62        0",
      "      1     0.0%   100.0%       0.0%           0        7140                0        1",
      "      2    13.8%    80.8%       5.4%         988        5772              380        0",
      "      3     5.2%    94.5%       0.3%         368        6744               28        0",
      "      4    68.7%    30.0%       1.3%        4904        2141               95        1",
      "    all    19.1%    79.3%       1.6%        6817       28318              565        2",
    ]
  })
}

test "a frame with no ball on the pitch, or with one defender, isn't judged" with scenarios {
  input = "{header}{breakaway(0)}0,,ball,12,-34.5,,\n{breakaway(1)}{breakaway(2)}2,,ball,,,,\n"
    + "3,9,home,38,5,6,-2\n3,10,home,11,-5,6,1\n3,25,away,25,5,4,-1\n3,,ball,12,-4,,\n"

  with_tool(() => {
    expect offside_rows(input, warning(4, first: 0)) == [
      "      0    76.0%    21.4%       2.6%        5425        1528              187        -",
      "      1    76.0%    21.4%       2.6%        5425        1528              187        -",
      "      2    76.0%    21.4%       2.6%        5425        1528              187        -",
      "      3    85.0%    13.1%       1.9%        6072         932              136        -",
      "    all    78.2%    19.3%       2.5%       22347        5516              697        -",
    ]
  })
}

test "the all row sums the frames that were judged, whatever the names" with scenarios {
  rows = "{breakaway(0)}0,0,FOOTBALL,12,-4,8,1\n{breakaway(1)}"
  input = header + rows.replace("home", "Leeds").replace("away", "Hull")
  with_tool(() => {
    expect offside_rows(input, warning(2, first: 0), "--ball football --home Leeds --away Hull")
      == [
        "      0    68.7%    30.0%       1.3%        4904        2141               95        1",
        "      1    76.0%    21.4%       2.6%        5425        1528              187        -",
        "    all    72.3%    25.7%       2.0%       10329        3669              282        1",
      ]
  })
}

test "an offside player's row is still checked, and may still give the attack" with scenarios {
  rows = """
    frame,id,team,x,y,vx,vy,attacking
    0,1,home,-47,0,0,0,
    0,5,home,-25,5,0,0,
    0,,ball,0,0,,,
    """

  with_tool(() => {
    expect offside_rows("{rows}\n0,29,away,-38,0,0,0,away", warning(1, first: 0))[0]
      == "      0   100.0%     0.0%       0.0%        7140           0                0        1"
    expect run_command("- out --offside", input: "{rows}\n0,29,away,-63,0,0,0,away").stderr
      .starts_with("pitch-control: line 5: player '29' is off the pitch")
  })
}

type SeveralRows = List<Row> where 4 <= it.size <= 10

// The offside module's tests say who's offside. This one says what the command makes of that.
test "with --offside, the colors and counts are as if the offside players weren't there" (
  rows: SeveralRows,
  ball_x: Near,
  attack: Attack,
) with scenarios {
  arguments = "- out --length 70 --width 80 --columns 7 --rows 5 --size 100"
    + " --attacking {attack.team.name} --home-direction {attack.home_direction.name}"
  grid = Grid { pitch: Pitch { length: 70.0, width: 80.0 }, columns: 7, rows: 5 }

  players = rows.map(row => row.player())
  ball = Ball { x: F64(ball_x), y: 3.0 }
  verdict = offside.judge(players, ball, attack, grid.pitch)
  onside = verdict?.onside else players
  left_out: Text = if verdict is some(judged) { "{judged.offside.size}" } else { "-" }

  with_tool(() => {
    without = overall_cells(arguments, one_frame(onside))
    input = one_frame(players) + "0,,ball,{ball_x},3,,\n"
    expect overall_cells("{arguments} --offside", input) == "{without} {left_out}"
    expect picture_of(0)
      == picture.paint(
        usual_model.surface(onside, grid),
        players,
        attack,
        small_style,
        ball,
        verdict,
      ).to_ppm()

    // Without the flag, the ball is only drawn.
    everyone = overall_cells(arguments, one_frame(players))
    expect overall_cells(arguments, input) == everyone
    expect picture_of(0)
      == picture.paint(usual_model.surface(players, grid), players, attack, small_style, ball)
        .to_ppm()
  })
}

fn one_frame(players: [Player]) -> Text {
  var text = header
  for id, p in players { text.add("0,{id},{p.team.name},{p.x},{p.y},{p.vx},{p.vy}\n") }
  text
}
