// What the command's tests share. They run the real main on a simulated machine.
import codec
import shading { srgb }
import server/scenarios { CommandResult, read_file_bytes, run_command }
import ../attack { Direction }
import ../main
import ../picture { Style }
import ../players { Player, Team }

// --- Running the command ---

// Runs a scene on a machine that has the command, and the file duel.csv.
pub fn with_tool(scene: fn()) {
  scenarios.run(main.main, autostart: false, files: [("duel.csv", duel)], scene)
}

// Five cells in a row, whose centers are at -40, -20, 0, 20 and 40. The pictures are 100 by 72.
pub const strip = "duel.csv out --length 100 --columns 5 --rows 1 --size 100"

// A quick run on standard input. The pictures are 200 by 137.
pub const coarse = "- out --columns 21 --rows 14 --size 200"

// The cells that home and away control, and the contested ones, over all frames.
pub fn overall_cells(arguments: Str, input: Str = "") -> Text {
  result = run_command(arguments, input: input)
  expect result.exit_code == 0
  last = result.stdout.trim().lines().last() else panic("there's always a line")
  last.words().list()[4..].join(" ")
}

// The rows of the table that --offside prints, below its header.
pub fn offside_rows(input: Str, stderr: Str, flags: Str = "") -> List<Text> {
  result = run_command("- out --offside --size 200 {flags}", input: input)
  expect result.exit_code == 0 and result.stderr == stderr
  lines = result.stdout.lines().map(line => "{line}")
  expect lines[0] == "{table_header}  offside"
  copy lines[1..]
}

// A coarse run with this list for --frames.
pub fn run_frames(list: Str, input: Str = sparse) -> CommandResult {
  run_command("- out --frames '{list}' --columns 21 --rows 14 --size 200", input: input)
}

// --- Tracking data ---

pub const header: Text = "frame,id,team,x,y,vx,vy\n"

// The players face each other in frame 1. In frame 2, home has run on and away has dropped back.
pub const duel = """
  frame,id,team,x,y,vx,vy
  2,9,home,10,0,5,0
  2,4,away,40,0,0,0
  1,9,home,-20,0,0,0
  1,4,away,20,0,0,0
  """

pub const counterattack: [u8] = embed "../../examples/counterattack.csv"

// A pair of the example's columns, one for each axis.
pub table Pair | x_column: Int {
  position     | 3
  velocity     | 5
}

// The README's example, with a pair of columns multiplied by `scale` and then moved.
pub fn remeasured(pair: Pair, scale: F64, right: F64 = 0.0, up: F64 = 0.0) -> Text {
  var text = header
  for line in counterattack.utf8_lossy().lines()[1..] {
    var cells = line.split(',').map(cell => "{cell}")
    for (at, shift) in [(pair.x_column, right), (pair.x_column + 1, up)] {
      cells[at] = "{(cells[at].to_float() else panic("it's a number")) * scale + shift}"
    }

    text.add(cells.join(",") + "\n")
  }

  text
}

// Home's 9 stands beyond all but the goalkeeper.
pub fn breakaway(frame: Int) -> Text {
  "{frame},9,home,38,5,6,-2\n{frame},10,home,11,-5,6,1\n"
    + "{frame},21,away,47,0,0,0\n{frame},25,away,25,5,4,-1\n"
}

// A file whose frames have gaps, and aren't in order.
pub const sparse = """
  frame,id,team,x,y,vx,vy
  0,9,home,-30,2,3,0
  0,4,away,-5,-3,1,0
  9,9,home,-21,4,5,1
  9,4,away,2,-6,4,0
  25,9,home,-6,7,6,0
  25,4,away,14,-1,5,1
  100,9,home,19,3,7,-1
  100,4,away,33,4,2,0
  50,9,home,4,9,6,-2
  50,4,away,24,2,4,1
  """

// Writes a number of hundredths with two decimals, such as 150 centimeters as 1.50 meters.
pub fn hundredths(count: Int, is_negative: Bool = false) -> Text {
  "{if is_negative { "-" } else { "" }}{count / 100}.{(count % 100).zero_pad(2)}"
}

// --- Generated inputs ---

pub type Few = Int where 1 <= it <= 4
pub type Near = Int where -40 <= it <= 40
pub type Pace = Int where -9 <= it <= 9

// A row of the file that's always good, on the usual pitch.
pub data Row { frame: Few, team: Team, x: Near, y: Near, vx: Pace, vy: Pace }

pub fn Row.player(self) -> Player {
  Player { team: @team, x: F64(@x), y: F64(@y), vx: F64(@vx), vy: F64(@vy) }
}

// What a frame's one row says of the attack. The rows are written in the order of their `rank`.
pub data Said { attacking: Team?, home_direction: Direction?, rank: Few }

// --- What a run prints ---

pub const table_header =
  "  frame     home     away  contested  home_cells  away_cells  contested_cells"

// What a run gives if it succeeds, and prints these rows below the header.
pub fn table_of(rows: [Str], stderr: Str = "") -> CommandResult {
  CommandResult { stdout: "{table_header}\n{rows.join("\n")}\n", stderr }
}

// The count in a column of a printed row, where the frame's is column 0.
pub fn count_in(row: Str, column: Size) -> Int {
  row.words().list()[column].to_int() else panic("the column has a count")
}

// What a run prints on standard error if that many chosen frames are short.
pub fn warning(count: Int, first: Int) -> Text {
  "pitch-control: warning: a team has fewer than 11 players in {count}"
    + " {if count == 1 { "frame" } else { "frames" }}, starting with frame {first}\n"
}

// --- The pictures ---

// How a picture is painted with --size 100 and the default colors.
pub const small_style = Style { size: 100, home_color: srgb(0xf08028), away_color: srgb(0x1858c0) }

pub fn picture_path(frame: Int, folder: Str = "out") -> Text {
  "{folder}/frame-{frame.zero_pad(6)}.ppm"
}

pub fn has_picture(frame: Int) -> Bool { read_file_bytes(picture_path(frame)) is not none }

pub fn picture_of(frame: Int, folder: Str = "out") -> List<u8> {
  read_file_bytes(picture_path(frame, folder)) else panic("frame {frame} has no picture")
}

pub type Pixels { width: Int, bytes: List<u8> }

// The pixels of a frame's picture, which has to be a whole PPM file of this size.
pub fn pixels_of(frame: Int, width: Int, height: Int) -> Pixels {
  file = picture_of(frame)
  bytes = file.strip_prefix("P6\n{width} {height}\n255\n") else panic("the header is wrong")
  expect bytes.size == 3 * width * height
  Pixels { width, bytes }
}

fn Pixels.rgb_at(self, column: Int, row: Int) -> [u8] {
  start = 3 * (@width * row + column)
  @bytes[start..start + 3]
}

// A pixel's color as hex.
pub fn Pixels.color_at(self, column: Int, row: Int) -> Text { codec.hex(@rgb_at(column, row)) }

// Whether a pixel has more red than blue.
pub fn Pixels.is_orange(self, column: Int, row: Int) -> Bool {
  rgb = @rgb_at(column, row)
  rgb[0] > rgb[2]
}

// The colors near the left and right ends of a picture of the strip.
pub fn end_colors(frame: Int) -> (Text, Text) {
  pixels = pixels_of(frame, 100, 72)
  (pixels.color_at(10, 12), pixels.color_at(90, 12))
}
