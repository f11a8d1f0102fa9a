import ./canvas { Pixel }
import ./control { Model }

const red: Pixel = [255, 0, 0]
const blue: Pixel = [0, 0, 255]

// With this style and grid, a meter is 10 pixels, and the center spot is at (500, 350).
const red_and_blue = Style { size: 1000, home_color: srgb(0xff0000), away_color: srgb(0x0000ff) }
const meter_grid = Grid { pitch: Pitch { length: 90.0, width: 60.0 }, columns: 90, rows: 60 }
const home_to_right = Attack { team: :home, home_direction: :right }

fn standing(team: Team, x: F64, y: F64) -> Player { Player { team, x, y, vx: 0.0, vy: 0.0 } }

fn painted(players: [Player], attack: Attack, size: PictureSize = 1000) -> Canvas {
  model = Model { reaction_time: 0.7, top_speed: 5.0, sharpness: 4.0 }
  paint(model.surface(players, meter_grid), players, attack, Style { ..red_and_blue, size })
}

test "the colors are blended by probability, and only on the pitch" {
  // The teams are level along x = 10.05, which is the middle of pixel column 600.
  canvas = painted([standing(:home, -9.95, 20.0), standing(:away, 30.05, 20.0)], home_to_right)
  expect canvas.pixel(300, 300) == red
  expect canvas.pixel(900, 300) == blue
  expect canvas.pixel(20, 300) == to_pixel(surround)
  expect canvas.pixel(500, 600) == to_pixel(chalk)

  [level_red, _, level_blue] = canvas.pixel(600, 150)
  expect 127 <= level_red <= 128 and 127 <= level_blue <= 128
}

test "a player is a disc in their color, with an arrow to where they'll be in a second" {
  runner = Player { team: :away, x: 10.0, y: 20.0, vx: 6.0, vy: -8.0 }
  canvas = painted([runner, standing(:home, 14.0, 16.0)], home_to_right)
  expect canvas.pixel(600, 150) == blue
  expect canvas.pixel(592, 150) == to_pixel(white)
  expect canvas.pixel(659, 229) == to_pixel(white)
  expect canvas.pixel(665, 237) != to_pixel(white)
}

test "the attacking team's own half is on the left, whichever way it plays in the data" {
  attack = Attack { team: each(Team.all), home_direction: each(:left, :right) }
  home_goal = if attack.home_direction == :right { -45.0 } else { 45.0 }
  canvas = painted([standing(:home, home_goal, 0.0), standing(:away, -home_goal, 0.0)], attack)

  (attacker, defender) = if attack.team == :home { (red, blue) } else { (blue, red) }
  expect canvas.pixel(300, 100) == attacker
  expect canvas.pixel(700, 100) == defender
  expect canvas.pixel(500, 25) == attacker  // The arrow in the margin.
}

test "the same play at the other end of the pitch gives the same picture" {
  players = [
    Player { team: :home, x: 10.0, y: 20.0, vx: 6.0, vy: -8.0 },
    standing(:away, 30.0, -5.0),
  ]
  turned = players.map(p => Player { team: p.team, x: -p.x, y: -p.y, vx: -p.vx, vy: -p.vy })
  first = painted(players, home_to_right, 300).to_ppm()
  second = painted(turned, Attack { team: :home, home_direction: :left }, 300).to_ppm()

  // Interpolating from the other side can round a color the other way.
  expect first.size == second.size
  for index, byte in first { expect (Int(byte) - Int(second[index])).abs() <= 1 }
}

test "any player can be drawn on any pitch" (pitch: Pitch, player: Player, attack: Attack) {
  model = Model { reaction_time: 0.7, top_speed: 5.0, sharpness: 4.0 }
  surface = model.surface([player], Grid { pitch, columns: 3, rows: 1 })
  canvas = paint(surface, [player], attack, Style { ..red_and_blue, size: 100 })
  expect max(canvas.width, canvas.height) == 100
}
