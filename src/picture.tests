import ./canvas { Pixel }
import ./control { Model }
import ./samples { home_to_right, standing, usual_model }

const red: Pixel = [255, 0, 0]
const blue: Pixel = [0, 0, 255]

// With this style and grid, a meter is 10 pixels, and the center spot is at (500, 350).
const red_and_blue = Style { size: 1000, home_color: srgb(0xff0000), away_color: srgb(0x0000ff) }
const meter_grid = Grid { pitch: Pitch { length: 90.0, width: 60.0 }, columns: 90, rows: 60 }

// This is -1 if the attack's picture is turned half round, and 1 if it isn't. It doesn't use
// `Attack.direction`, which it checks.
fn turn_of(attack: Attack) -> Int {
  if (attack.team == :home) == (attack.home_direction == :right) { 1 } else { -1 }
}

// The player of the tracking data who appears as `shown` in a picture of this attack.
fn shown_as(shown: Player, attack: Attack) -> Player {
  turn = F64(turn_of(attack))
  Player { ..shown, x: shown.x * turn, y: shown.y * turn, vx: shown.vx * turn, vy: shown.vy * turn }
}

fn painted(
  players: [Player],
  attack: Attack,
  size: PictureSize = 1000,
  ball: Ball? = none,
  verdict: Verdict? = none,
) -> Canvas {
  paint(
    usual_model.surface(players, meter_grid),
    players,
    attack,
    Style { ..red_and_blue, size },
    ball,
    verdict,
  )
}

test "the colors are blended by probability, and only on the pitch" {
  // The teams are level along x = 10.05, which is the middle of pixel column 600.
  canvas = painted([standing(:home, -9.95, 20.0), standing(:away, 30.05, 20.0)], home_to_right)
  expect canvas.pixel(300, 300) == red
  expect canvas.pixel(900, 300) == blue
  expect canvas.pixel(20, 300) == to_pixel(surround)
  expect canvas.pixel(500, 600) == to_pixel(chalk)

  [level_red, _, level_blue] = canvas.pixel(600, 150)
  expect 127 <= level_red <= 128 and 127 <= level_blue <= 128
}

test "a player is a disc in their color, with an arrow to where they'll be in a second" {
  runner = Player { team: :away, x: 10.0, y: 20.0, vx: 6.0, vy: -8.0 }
  canvas = painted([runner, standing(:home, 14.0, 16.0)], home_to_right)
  expect canvas.pixel(600, 150) == blue
  expect canvas.pixel(592, 150) == to_pixel(white)
  expect canvas.pixel(659, 229) == to_pixel(white)
  expect canvas.pixel(665, 237) != to_pixel(white)
}

test "the attacking team's own half is on the left, whichever way it plays in the data" {
  attack = Attack { team: each(Team.all), home_direction: each(:left, :right) }
  home_goal = if attack.home_direction == :right { -45.0 } else { 45.0 }
  canvas = painted([standing(:home, home_goal, 0.0), standing(:away, -home_goal, 0.0)], attack)

  (attacker, defender) = if attack.team == :home { (red, blue) } else { (blue, red) }
  expect canvas.pixel(300, 100) == attacker
  expect canvas.pixel(700, 100) == defender
  expect canvas.pixel(500, 25) == attacker  // The arrow in the margin.
}

test "the same play at the other end of the pitch gives the same picture" {
  players = [
    Player { team: :home, x: 10.0, y: 20.0, vx: 6.0, vy: -8.0 },
    standing(:away, 30.0, -5.0),
  ]
  home_to_left = Attack { team: :home, home_direction: :left }
  turned = players.map(player => shown_as(player, home_to_left))
  first = painted(players, home_to_right, 300).to_ppm()
  second = painted(turned, home_to_left, 300).to_ppm()

  // Interpolating from the other side can round a color the other way.
  expect first.size == second.size
  for index, byte in first { expect (Int(byte) - Int(second[index])).abs() <= 1 }
}

test "any player and ball can be drawn on any pitch" (
  pitch: Pitch,
  player: Player,
  ball: Ball?,
  attack: Attack,
) {
  surface = usual_model.surface([player], Grid { pitch, columns: 3, rows: 1 })
  verdict = Verdict { line_x: pitch.length / 2.0, onside: [], offside: [player] }
  canvas = paint(surface, [player], attack, Style { ..red_and_blue, size: 100 }, ball, verdict)
  expect max(canvas.width, canvas.height) == 100
}

test "the colors are the same way up as the players" {
  attack = Attack { team: each(Team.all), home_direction: each(:left, :right) }
  canvas = painted([standing(:home, 20.0, 15.0), standing(:away, 20.0, -15.0)], attack)

  // Home's player is at the top right, unless the picture is turned.
  turn = turn_of(attack)
  column = 500 + 200 * turn
  for (row, color) in [(350 - 150 * turn, red), (350 + 150 * turn, blue)] {
    expect canvas.pixel(column, row) == color
    expect canvas.pixel(column + 7, row) == to_pixel(white)  // The player's ring.
    expect canvas.pixel(column + 20, row) == color           // The grass beside them.
  }
}

test "the arrow above the pitch points right, whoever attacks and whichever way" {
  attack = Attack { team: each(Team.all), home_direction: each(:left, :right) }
  canvas = painted([], attack)

  // The shaft runs from 455 to 545 along row 25, and the barbs are above and below it.
  for row in [18, 31] {
    expect canvas.pixel(532, row) == if attack.team == :home { red } else { blue }
    for column in 440..500 { expect canvas.pixel(column, row) == to_pixel(surround) }
  }
}

test "a player's arrow has its head at the far end, and turns with the picture" {
  attack = Attack { team: each(Team.all), home_direction: each(:left, :right) }

  // In the picture, they run from column 1200 to 1360 along row 300, at twice the usual size.
  runner = shown_as(Player { team: :home, x: 10.0, y: 20.0, vx: 8.0, vy: 0.0 }, attack)
  canvas = painted([runner], attack, 2000)
  expect canvas.pixel(1182, 300) == to_pixel(ink)  // The player's dark ring.
  expect canvas.pixel(1360, 300) == to_pixel(white) and canvas.pixel(1366, 300) == red

  // Each barb is white, with a dark edge.
  for (barb, edge) in [(293, 290), (306, 309)] {
    expect canvas.pixel(1348, barb) == to_pixel(white)
    expect canvas.pixel(1348, edge) == to_pixel(ink)
  }
}

test "the penalty spots are painted" {
  canvas = painted([], home_to_right)
  for column in [160, 840] { expect canvas.pixel(column, 350) == to_pixel(chalk) }
}

type Few = Int where 1 <= it <= 4
type Near = Int where -45 <= it <= 45

test "every pixel's blend matches a plain model" (
  home: (Near, Near),
  away: (Near, Near),
  columns: Few,
  rows: Few,
  attack: Attack,
) {
  // With so little sharpness, neighboring cells differ and none is certain.
  players = [standing(:home, F64(home.0), F64(home.1)), standing(:away, F64(away.0), F64(away.1))]
  model = Model { reaction_time: 0.7, top_speed: 5.0, sharpness: 0.3 }
  surface = model.surface(players, Grid { ..meter_grid, columns, rows })

  // At this size a meter is one pixel, and the center spot is at (50, 35).
  view = View.new(meter_grid.pitch, 100, attack.direction())
  canvas = blend_colors(surface, view, Style { ..red_and_blue, size: 100 })
  turn = F64(turn_of(attack))
  for row in 0..70 {
    for column in 0..100 {
      (x, y) = ((F64(column) - 49.5) * turn, (34.5 - F64(row)) * turn)
      if x.abs() > 45.0 or y.abs() > 30.0 {
        expect canvas.pixel(column, row) == to_pixel(surround)
        continue
      }

      // A byte is rounded by up to 0.5, and a step of the blend by 0.125.
      [found_red, found_green, found_blue] = canvas.pixel(column, row)
      chance = plain_chance(surface, x, y)
      expect (F64(found_red) - 255.0 * chance).abs() < 0.63 and found_green == 0
      expect (F64(found_blue) - 255.0 * (1.0 - chance)).abs() < 0.63
    }
  }
}

// Home's chances averaged over the grid points, each of which counts for less the farther it is,
// and for nothing from a cell away.
fn plain_chance(surface: Surface, x: F64, y: F64) -> F64 {
  grid = surface.grid
  var total = 0.0, weights = 0.0
  for index, chances in surface.chances {
    point = grid.point(index)
    along = (x - point.x).abs() / (grid.pitch.length / F64(grid.columns))
    across = (y - point.y).abs() / (grid.pitch.width / F64(grid.rows))
    weight = max(1.0 - along, 0.0) * max(1.0 - across, 0.0)
    total += weight * F64(chances.home.units) / 1e6
    weights += weight
  }

  total / weights
}

test "the ball is a small white disc with a black rim, on top of a player, and turns with them" {
  attack = Attack { team: each(Team.all), home_direction: each(:left, :right) }

  // In the picture, both are at (1200, 300), at twice the usual size.
  player = shown_as(standing(:home, 10.0, 20.0), attack)
  canvas = painted([player], attack, 2000, Ball { x: player.x, y: player.y })
  expect canvas.pixel(1200, 300) == [255, 255, 255] and canvas.pixel(1200, 294) == [255, 255, 255]
  expect canvas.pixel(1209, 300) == [0, 0, 0] and canvas.pixel(1200, 290) == [0, 0, 0]

  // The player's rings show around it.
  expect canvas.pixel(1214, 300) == to_pixel(white) and canvas.pixel(1217, 300) == to_pixel(ink)
}

test "a ball that's off the pitch is drawn, if it's inside the picture" {
  expect painted([], home_to_right, ball: Ball { x: 0.0, y: -33.0 }).pixel(500, 680)
    == to_pixel(white)
  expect painted([], home_to_right, 100, Ball { x: 1e6, y: -1e6 }).to_ppm()
    == painted([], home_to_right, 100).to_ppm()
}

test "the offside line is dashed from touchline to touchline, even on a marking, and turns" {
  attack = Attack { team: each(Team.all), home_direction: each(:left, :right) }
  (depth, column) = each((0.0, 500), (20.0, 700), (45.0, 950))
  line_x = depth * F64(turn_of(attack))
  canvas = painted([], attack, verdict: Verdict { line_x, onside: [], offside: [] })

  // The touchlines are along rows 50 and 650.
  rows = List
    .filled_by(canvas.height, row => row)
    .filter(row => canvas.pixel(column, row) == to_pixel(flag_yellow))
  expect rows.first() == 49 and rows.last() == 650
  expect rows.count(row => not rows.has(row - 1)) == 19
}

test "an offside player keeps their disc and arrow under a black cross, and is over the line" {
  attack = Attack { team: :home, home_direction: each(:left, :right) }

  // In the picture, at twice the usual size, they run from (1200, 700) to (1360, 700). The line
  // goes through the middle of both players, and has a dash at each.
  runner = shown_as(Player { team: :home, x: 10.0, y: 0.0, vx: 8.0, vy: 0.0 }, attack)
  defender = shown_as(standing(:away, 10.0, 6.5), attack)
  verdict = Verdict { line_x: runner.x, onside: [defender], offside: [runner] }
  canvas = painted([runner, defender], attack, 2000, verdict: verdict)
  for (right, down) in [(0, 0), (18, 18), (18, -18), (-18, 18), (-18, -18)] {
    expect canvas.pixel(1200 + right, 700 + down) == [0, 0, 0]
    expect canvas.pixel(1200 + right, 570 + down) != [0, 0, 0]
  }

  expect canvas.pixel(1200, 690) == red and canvas.pixel(1200, 685) == to_pixel(white)
  expect canvas.pixel(1355, 700) == to_pixel(white)
  expect canvas.pixel(1200, 570) == blue
}

test "a cross is still black in the smallest picture" {
  // A meter is one pixel, and the player is in the middle of pixel (70, 19).
  players = [standing(:home, 20.5, 15.5)]
  verdict = Verdict { line_x: 0.0, onside: [], offside: players }
  canvas = painted(players, home_to_right, 100, verdict: verdict)
  expect canvas.pixel(70 + each(-3, 3), 19 + each(-3, 3)) == [0, 0, 0]
}
