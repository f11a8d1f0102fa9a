// Choosing frames with --frames.
import server/scenarios { CommandResult, run_command, write_file }
import ./helpers {
  Said, breakaway, coarse, count_in, has_picture, header, offside_rows, picture_of, picture_path,
  run_frames, sparse, table_of, warning, with_tool,
}

test "--frames gives a row and a picture for just the chosen frames, in order" with scenarios {
  with_tool(() => {
    write_file(picture_path(100), "earlier")
    expect run_frames("000025") == table_of(
      [
        "     25    55.8%    43.2%       1.0%         164         127                3",
        "    all    55.8%    43.2%       1.0%         164         127                3",
      ],
      warning(1, first: 25),
    )
    expect [0, 9, 25, 50].filter(frame => has_picture(frame)) == [25]

    expect run_frames("9-60") == table_of(
      [
        "      9    43.9%    55.1%       1.0%         129         162                3",
        "     25    55.8%    43.2%       1.0%         164         127                3",
        "     50    65.0%    34.0%       1.0%         191         100                3",
        "    all    54.9%    44.1%       1.0%         484         389                9",
      ],
      warning(3, first: 9),
    )
    expect [0, 9, 25, 50].filter(frame => has_picture(frame)) == [9, 25, 50]
    expect picture_of(100) == "earlier".bytes

    expect run_frames("100, 5-25 ,0-9,25-25") == table_of(
      [
        "      0    34.0%    65.0%       1.0%         100         191                3",
        "      9    43.9%    55.1%       1.0%         129         162                3",
        "     25    55.8%    43.2%       1.0%         164         127                3",
        "    100    77.6%    20.7%       1.7%         228          61                5",
        "    all    52.8%    46.0%       1.2%         621         541               14",
      ],
      warning(4, first: 0),
    )
  })
}

test "the all row counts the offside players of just the chosen frames" with scenarios {
  input = """
    frame,id,team,x,y,vx,vy
    10,8,home,3,2,2,0
    10,9,home,31,11,3,0
    10,7,home,27,-19,4,1
    10,1,away,48,1,0,0
    10,5,away,22,-7,2,0
    10,,ball,4,2,,
    20,8,home,6,2,2,0
    20,9,home,29,12,1,0
    20,7,home,18,-19,4,1
    20,1,away,48,1,0,0
    20,5,away,22,-7,2,0
    20,,ball,7,2,,
    30,8,home,9,3,2,0
    30,9,home,28,12,1,0
    30,7,home,20,-18,4,1
    30,1,away,48,1,0,0
    30,5,away,22,-7,2,0
    """

  with_tool(() => {
    expect offside_rows(input, warning(2, first: 20), "--frames 20- --columns 21 --rows 14") == [
      "     20    77.2%    22.1%       0.7%         227          65                2        1",
      "     30    85.7%    11.9%       2.4%         252          35                7        -",
      "    all    81.5%    17.0%       1.5%         479         100                9        1",
    ]

    expect offside_rows(input, warning(1, first: 30), "--frames 30 --columns 21 --rows 14") == [
      "     30    85.7%    11.9%       2.4%         252          35                7        -",
      "    all    85.7%    11.9%       2.4%         252          35                7        -",
    ]
  })
}

test "if --frames is given twice, the last list counts" with scenarios {
  input = """
    frame,id,team,x,y,vx,vy
    0,1,home,-30,2,3,0
    0,2,away,-5,-3,1,0
    50,1,home,4,9,6,-2
    50,2,away,24,2,4,1
    """

  with_tool(() => {
    expect run_command("{coarse} --frames 0 --frames 50", input: input) == table_of(
      [
        "     50    65.0%    34.0%       1.0%         191         100                3",
        "    all    65.0%    34.0%       1.0%         191         100                3",
      ],
      warning(1, first: 50),
    )
    expect not has_picture(0)
  })
}

test "a list that isn't one is a bad option" with scenarios {
  list = each("50-25", "0,,25", "", " ", "25,", "-25", "-", "9 - 25", "first")
  with_tool(() => {
    result = run_frames(list)
    expect result.exit_code == 2 and result.stdout == ""
    expect result.stderr.contains("--frames")
  })
}

test "a skipped frame still gives the attack, for the picture and for offside" with scenarios {
  input = """
    frame,id,team,x,y,vx,vy,attacking,home_direction
    1,,ball,0,0,,,away,
    2,,ball,0,0,,,,left
    3,1,home,47,0,0,0,,
    3,5,home,25,5,0,0,,
    3,29,away,38,0,0,0,,
    3,,ball,0,0,,,,
    4,,ball,0,0,,,home,right
    """

  with_tool(() => {
    row = "      3   100.0%     0.0%       0.0%        7140           0                0        1"
    expect offside_rows(input, warning(1, first: 3), "--frames 3")[0] == row
    alone = picture_of(3)
    expect offside_rows(input, warning(4, first: 1))[2] == row
    expect picture_of(3) == alone
  })
}

test "a bad line in a skipped frame still refuses the file" with scenarios {
  with_tool(() => {
    expect run_frames("25", "{sparse}\n100,9,away,0,0,0,0") == CommandResult {
      exit_code: 1,
      stderr: "pitch-control: line 12: player '9' appears twice in frame 100, first on line 8\n",
    }

    expect not has_picture(25)
  })
}

fn unmatched(item: Str) -> CommandResult {
  CommandResult {
    exit_code: 1,
    stderr: "pitch-control: '{item}' in --frames matches no frame of the tracking data\n",
  }
}

test "the first item that matches no frame is named as it was typed" with scenarios {
  (list, item) = each(
    ("25,051-099,7", "051-099"),
    ("0-, 007 ", "007"),
    ("101-", "101-"),
    ("0-99999999999999999999,99999999999999999999", "99999999999999999999"),
  )

  with_tool(() => {
    expect run_frames(list) == unmatched(item)
    expect not has_picture(25)
  })
}

test "a file's own fault is named before an item that matches no frame" with scenarios {
  with_tool(() => {
    expect run_frames("7", header).stderr == "pitch-control: the tracking data has no frames\n"
    expect run_frames("7", "{header}0,9,,0,0,0,0").stderr
      == "pitch-control: line 2: player '9' has no team\n"
  })
}

type Digit = Int where 0 <= it <= 9
type Pick = one(Digit) | between(Digit, Digit) | onward(Digit)
type Picks = List<Pick> where 1 <= it.size <= 3

fn Pick.typed(self) -> Text {
  match self {
    :one(number) => "{number}"
    :between(one, other) => "0{min(one, other)}-{max(one, other)}"
    :onward(first) => "{first}-"
  }
}

fn Pick.has(self, frame: Int) -> Bool {
  match self {
    :one(number) => frame == number
    :between(one, other) => min(one, other) <= frame <= max(one, other)
    :onward(first) => frame >= first
  }
}

test "a chosen frame has the row and picture of a whole run, and no other frame has either" (
  picks: Picks,
  said: [Said; 7],
) with scenarios {
  numbers = [0, 1, 2, 4, 5, 7, 8]
  var input = "frame,id,team,x,y,vx,vy,attacking,home_direction\n"
  for at in List.filled_by(7, at => at).sorted_by(at => said[at].rank) {
    (team, way) = (said[at].attacking?.name else "", said[at].home_direction?.name else "")
    frame = numbers[at]
    input.add(
      "{breakaway(frame).replace("\n", ",,\n")}{frame},,ball,{6 * frame},0,,,{team},{way}\n"
    )
  }

  flags = "--offside --size 100 --columns 5 --rows 3"
  list = picks.map(pick => pick.typed()).join(", ")
  with_tool(() => {
    result = run_command("- out {flags} --frames '{list}'", input: input)
    if picks.first_where(pick => not numbers.any(frame => pick.has(frame))) is some(slip) {
      expect result == unmatched(slip.typed())
      expect not numbers.any(frame => has_picture(frame))
      return
    }

    whole = run_command("- whole {flags}", input: input).stdout.lines().map(line => "{line}")
    var expected: List<Text> = [whole[0]]
    for at, frame in numbers {
      if picks.any(pick => pick.has(frame)) {
        expected.push(whole[at + 1])
        expect picture_of(frame, "whole") == picture_of(frame)
      } else {
        expect not has_picture(frame)
      }
    }

    lines = result.stdout.lines().map(line => "{line}")
    expect result.exit_code == 0 and lines[..lines.size - 1] == expected
    for column in 4..8 {
      expect count_in(lines[expected.size], column)
        == expected[1..].sum(row => count_in(row, column))
    }
  })
}
