// The warning of short frames, and frames with no players.
import server/scenarios { CommandResult, run_command }
import ./helpers {
  Few, coarse, count_in, counterattack, has_picture, header, offside_rows, table_of, warning,
  with_tool,
}

test "a file that has lost its last lines gets its table, and a warning" with scenarios {
  text = counterattack.utf8_lossy()
  lines = text.lines()
  with_tool(() => {
    expect run_command(coarse, input: lines[..lines.size - 6].join("\n")) == table_of(
      [
        "      0    55.8%    36.1%       8.1%         164         106               24",
        "     25    61.6%    28.9%       9.5%         181          85               28",
        "     50    83.3%    13.9%       2.8%         245          41                8",
        "    all    66.9%    26.3%       6.8%         590         232               60",
      ],
      warning(1, first: 50),
    )
  })
}

// How many players a team has in a frame.
table Squad | size: Int {
  absent    | 0
  one_down  | 10
  full      | 11
  one_over  | 12
}

data Lineup { home: Squad, away: Squad, is_chosen: Bool, rank: Few }

// Frames 0, 5, 10 and so on, in the order of their ranks. Each has a ball, and all but one of
// home's players are offside if it's judged.
fn file_of(lineups: [Lineup]) -> Text {
  var text = header
  for at in List.filled_by(lineups.size, at => at).sorted_by(at => lineups[at].rank) {
    text.add("{5 * at},,ball,0,0,,\n")
    for id in 0..lineups[at].home.size { text.add("{5 * at},h{id},home,{4 * id},{at},0,0\n") }
    for id in 0..lineups[at].away.size { text.add("{5 * at},a{id},away,{-id},-9,0,0\n") }
  }

  text
}

// The numbers of the frames whose lineups pass a test.
fn numbers_of(lineups: [Lineup], passes: fn(Lineup) -> Bool) -> List<Int> {
  List.filled_by(lineups.size, at => at).filter(at => passes(lineups[at])).map(at => 5 * at)
}

type Lineups = List<Lineup> where it.size <= 4 and it.any(lineup => lineup.is_chosen)

fn run_lineups(lineups: Lineups, flags: Str) -> CommandResult {
  list =
    numbers_of(lineups, lineup => lineup.is_chosen).map(number => "{number}").reversed().join(",")
  run_command(
    "- out --size 100 --columns 5 --rows 3 --frames {list} {flags}",
    input: file_of(lineups),
  )
}

test "the warning counts just the chosen frames that are short, and names the lowest" (
  lineups: Lineups,
) with scenarios {
  flags = each("", "--offside")
  short = numbers_of(lineups, lineup => {
    lineup.is_chosen and [lineup.home, lineup.away].any(squad => squad is :absent | :one_down)
  })

  with_tool(() => {
    result = run_lineups(lineups, flags)
    expect result.exit_code == 0
    expect result.stderr == if short.min() is some(first) { warning(short.size, first) } else { "" }
  })
}

// The players are off in frames 25 and 50, and only one is back in frame 100.
const half_time = """
  frame,id,team,x,y,vx,vy
  0,9,home,-6,7,6,0
  0,4,away,14,-1,5,1
  25,,ball,,,,
  50,,ball,0,0,,
  75,9,home,19,3,7,-1
  75,4,away,33,4,2,0
  100,9,home,19,3,7,-1
  """

test "a frame with no players keeps its row and picture, but isn't in the all row" with scenarios {
  with_tool(() => {
    expect run_command(coarse, input: half_time) == table_of(
      [
        "      0    55.8%    43.2%       1.0%         164         127                3",
        "     25     0.0%     0.0%     100.0%           0           0              294",
        "     50     0.0%     0.0%     100.0%           0           0              294",
        "     75    77.6%    20.7%       1.7%         228          61                5",
        "    100   100.0%     0.0%       0.0%         294           0                0",
        "    all    77.8%    21.3%       0.9%         686         188                8",
      ],
      warning(5, first: 0),
    )

    expect has_picture(25) and has_picture(50)
  })
}

test "the all row has no shares if no chosen frame has a player" with scenarios {
  with_tool(() => {
    expect offside_rows(half_time, warning(2, first: 25), "--frames 25-50 --columns 21 --rows 14")
      == [
        "     25     0.0%     0.0%     100.0%           0           0              294        -",
        "     50     0.0%     0.0%     100.0%           0           0              294        -",
        "    all        -        -          -           0           0                0        -",
      ]
  })
}

test "the all row sums just the chosen frames that have players" (lineups: Lineups) with scenarios {
  flags = each("", "--offside")
  played =
    numbers_of(lineups, lineup => lineup.is_chosen and lineup.home.size + lineup.away.size > 0)
  with_tool(() => {
    rows = run_lineups(lineups, flags).stdout.lines().map(line => "{line}")
    counted = rows.filter(row => played.any(number => row.trim().starts_with("{number} ")))
    overall = rows[rows.size - 1]
    expect counted.size == played.size
    for column in 4..7 {
      expect count_in(overall, column) == counted.sum(row => count_in(row, column))
    }

    expect (overall.words().list()[1..4].join(" ") == "- - -") == played.is_empty()
  })
}
