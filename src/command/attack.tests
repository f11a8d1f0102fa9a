// Who attacks in each picture, and which way.
import server/scenarios { CommandResult, run_command, write_file }
import ../attack { Attack, Direction }
import ../picture
import ../pitch { Grid, Pitch }
import ../samples { standing, usual_model }
import ./helpers {
  Said, coarse, end_colors, offside_rows, overall_cells, picture_of, pixels_of, small_style, strip,
  warning, with_tool,
}

test "pictures follow a turnover and a change of ends" with scenarios {
  // Each player stands in their own half.
  halves = """
    frame,id,team,x,y,vx,vy,attacking,home_direction
    1,9,home,-20,0,0,0,home,right
    1,4,away,20,0,0,0,home,right
    2,9,home,-20,0,0,0,away,right
    2,4,away,20,0,0,0,away,right
    3,9,home,20,0,0,0,home,left
    3,4,away,-20,0,0,0,home,left
    """

  with_tool(() => {
    write_file("duel.csv", halves)
    expect overall_cells("{strip} --home-color #ff0000 --away-color #0000ff") == "6 6 3"
    expect end_colors(1) == ("ff0000", "0000ff")
    expect end_colors(2) == ("0000ff", "ff0000")
    expect end_colors(3) == ("ff0000", "0000ff")
  })
}

test "a frame that doesn't give the attack keeps that of the frame before" with scenarios {
  input = """
    frame,id,team,x,y,vx,vy,attacking,home_direction
    4,9,home,-30,10,0,0,,right
    4,4,away,10,0,0,0,,
    0,9,home,-30,10,0,0,,left
    0,4,away,10,0,0,0,,
    5,9,home,-30,10,0,0,,
    5,4,away,10,0,0,0,,
    2,9,home,-30,10,0,0,away,
    2,4,away,10,0,0,0,,
    1,9,home,-30,10,0,0,,
    1,4,away,10,0,0,0,,
    3,9,home,-30,10,0,0,,
    3,4,away,10,0,0,0,,
    """

  with_tool(() => {
    expect overall_cells("- out --size 200", input) == "16686 25866 288"
    for (frame, is_home_attacking, is_home_on_right) in [
      (0, true, true),
      (2, false, false),
      (4, false, true),
    ] {
      expect picture_of(frame + 1) == picture_of(frame)

      // The first is on the arrow above the pitch, and the second is in the right half.
      pixels = pixels_of(frame, 200, 137)
      expect pixels.is_orange(108, 5) == is_home_attacking
      expect pixels.is_orange(151, 85) == is_home_on_right
    }
  })
}

type Clip = List<Said> where 1 <= it.size <= 6

test "each picture has the attack that was last given at or before it, in any order of rows" (
  clip: Clip,
  given: Attack,
) with scenarios {
  // The numbers have gaps, and 5 comes before 10 only as a number.
  var input = "frame,id,team,x,y,vx,vy,attacking,home_direction\n"
  for at in List.filled_by(clip.size, at => at).sorted_by(at => clip[at].rank) {
    (team, way) = (clip[at].attacking?.name else "", clip[at].home_direction?.name else "")
    input.add("{5 * at},9,home,-30,10,0,0,{team},{way}\n")
  }

  players = [standing(:home, -30.0, 10.0)]
  grid = Grid { pitch: Pitch { length: 105.0, width: 68.0 }, columns: 1, rows: 1 }
  surface = usual_model.surface(players, grid)
  flags = "--attacking {given.team.name} --home-direction {given.home_direction.name}"

  with_tool(() => {
    expect run_command("- out --size 100 --columns 1 --rows 1 {flags}", input: input).exit_code == 0
    for at in 0..clip.size {
      attack = Attack {
        team: clip[..at + 1].filter_map(said => said.attacking).last() else given.team,
        home_direction: clip[..at + 1].filter_map(said => said.home_direction).last()
          else given.home_direction,
      }

      expect picture_of(5 * at) == picture.paint(surface, players, attack, small_style).to_ppm()
    }
  })
}

test "a column headed Home Direction gives the direction" with scenarios {
  input = """
    frame,id,team,x,y,vx,vy,Home Direction
    0,1,home,47,0,0,0,left
    0,5,home,20,6,-3,0,
    0,10,home,-11,5,-6,-1,
    0,9,home,-38,-5,-6,2,
    0,21,away,-47,0,0,0,
    0,25,away,-25,-5,-4,1,
    0,,ball,-12,4,,,
    """

  with_tool(() => {
    expect offside_rows(input, warning(1, first: 0), "--columns 21 --rows 14") == [
      "      0    68.4%    29.9%       1.7%         201          88                5        1",
      "    all    68.4%    29.9%       1.7%         201          88                5        1",
    ]
  })
}

test "two spellings of home_direction are one column given twice" with scenarios {
  input = """
    frame,id,team,x,y,vx,vy,home_direction,home-direction
    0,9,home,16,2,6,-2,left,right
    0,21,away,47,0,0,0,,
    """

  with_tool(() => {
    expect run_command(coarse, input: input) == CommandResult {
      exit_code: 1,
      stderr: "pitch-control: line 1: there's more than one column called 'home_direction'\n",
    }
  })
}
