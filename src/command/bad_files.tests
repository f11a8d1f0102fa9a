// Which files are refused for their rows, their bytes or their quotes.
import server/scenarios { CommandResult, run_command, write_file }
import ./helpers { coarse, duel, has_picture, header, strip, table_of, warning, with_tool }

test "a repeated id and a missing team are rejected with their lines" with scenarios {
  with_tool(() => {
    write_file("duel.csv", "{duel}\n1,9,away,0,0,0,0\n2,7,,0,0,0,0\n")
    expect run_command(strip) == CommandResult {
      exit_code: 1,
      stderr: "pitch-control: line 6: player '9' appears twice in frame 1, first on line 4\n"
        + "pitch-control: line 7: player '7' has no team\n",
    }

    expect not has_picture(1)
  })
}

test "one bad line is enough to refuse a file" with scenarios {
  (input, complaint) = each(
    (
      "{header}0,9,home,16,2,6,-2\n1,9,home,17,2,6,-2\n0,9,away,47,0,0,0\n",
      "line 4: player '9' appears twice in frame 0, first on line 2",
    ),
    ("{header}0,9,home,16,2,6,-2\n0,21, ,47,0,0,0\n", "line 3: player '21' has no team"),
    (
      "frame,id,team,x,y,vx,vy,attacking\n0,9,home,16,2,6,-2,home\n0,21,away,47,0,0,0,away\n",
      "line 3: attacking differs from an earlier line of frame 0",
    ),
  )

  with_tool(() => {
    expect run_command(coarse, input: input)
      == CommandResult { exit_code: 1, stderr: "pitch-control: {complaint}\n" }
    expect not has_picture(0)
  })
}

test "data that's empty, isn't text or is missing is refused" with scenarios {
  with_tool(() => {
    write_file("duel.csv", "frame,id,team,x,y,vx,vy\n")
    expect run_command(strip)
      == CommandResult { exit_code: 1, stderr: "pitch-control: the tracking data has no frames\n" }

    write_file("duel.csv", [u8(0xff)])
    expect run_command(strip) == not_utf8_on(1)

    expect run_command(strip.replace("duel", "lost")) == CommandResult {
      exit_code: 2,
      stderr: "pitch-control: \"lost.csv\": no such file or folder\n",
    }
  })
}

fn not_utf8_on(line: Int) -> CommandResult {
  CommandResult {
    exit_code: 1,
    stderr: "pitch-control: line {line}: the tracking data isn't UTF-8 text\n",
  }
}

test "a file that isn't UTF-8 is refused with the line of its first such byte" with scenarios {
  input = concat([header, "0,Özil,home,0,0,0,0\n0,M", [u8(0xfc)], "ller,away,9,0,0,0\n"])
  with_tool(() => { expect run_command("- out", input: input) == not_utf8_on(3) })
}

// What may come above a line that isn't UTF-8, with the number of lines that it takes.
table Above    | text: Str                   | lines: Int {
  row          | "0,Özil,home,0,0,0,0\n"     | 1
  windows_row  | "1,9,home,0,0,0,0\r\n"      | 1
  blank        | "\n"                        | 1
  no_team      | "0,4,,0,0,0,0\n"            | 1
  quoted_break | "0,\"a\nb\",home,0,0,0,0\n" | 2
  quoted_cr    | "0,\"a\rb\",home,0,0,0,0\n" | 1
  open_quote   | "0,\"\u{fffd}\n"            | 1
}

test "only the first line that isn't UTF-8 is named, whatever surrounds it" (
  above: List<Above>,
  high_byte: u8,
  below: List<u8>,
) with scenarios {
  // No byte above 127 is a character by itself.
  input = concat([header, above.map(piece => "{piece.text}").join(""), "0,M", [high_byte | 0x80]])
  ending = each(concat([""]), concat(["\n", below]))
  with_tool(() => {
    expect run_command("- out", input: input + ending)
      == not_utf8_on(2 + above.sum(piece => piece.lines))
    expect not has_picture(0)
  })
}

fn stray_quote(line: Int) -> Text {
  "pitch-control: line {line}: a cell has a line break and a row's worth of commas,"
    + " so a stray quote may have swallowed rows\n"
}

test "ditto marks that swallow rows refuse the file" with scenarios {
  input = """
    frame,id,team,x,y,vx,vy,note
    0,9,home,16,2,6,-2,pressing
    0,10,home,5,-6,6,1,"
    0,21,away,47,0,0,0,"
    0,25,away,21,6,4,-1,
    """

  with_tool(() => {
    expect run_command(coarse, input: input)
      == CommandResult { exit_code: 1, stderr: stray_quote(3) }
    expect not has_picture(0)
  })
}

test "a header may span lines, in a file that's untidy in every other way too" with scenarios {
  input = "\u{feff}VY, vx ,Y,X,\"coach's\r\nnote\",Team,Id,Frame\r\n"
    + "4,-3, 2.5 ,1e1,\"left, then right\", Home ,gk,7\r\n\r\n0,1,-12,30,,AWAY,GK,07\r\n"

  with_tool(() => {
    expect run_command(coarse, input: input) == table_of(
      [
        "      7    70.1%    28.6%       1.3%         206          84                4",
        "    all    70.1%    28.6%       1.3%         206          84                4",
      ],
      warning(1, first: 7),
    )
  })
}

test "a note may still span lines, and a player may run at a raised limit" with scenarios {
  input = """
    frame,id,team,x,y,vx,vy,note
    0,9,home,16,2,15,-20,"late run,
    far post"
    0,21,away,47,0,0,0,
    0,,ball,10,0,40,5,
    """

  with_tool(() => {
    expect run_command("{coarse} --speed-limit 25", input: input) == table_of(
      [
        "      0    81.3%    18.0%       0.7%         239          53                2",
        "    all    81.3%    18.0%       0.7%         239          53                2",
      ],
      warning(1, first: 0),
    )
  })
}
