// Paints one frame: the blend of the team colors, the markings, the offside line, the players and
// then the ball.
import shading { Rgb, Vec2, gray, mix, srgb, vec2, white }
import ./attack { Attack, Direction }
import ./ball { Ball }
import ./canvas { Canvas, even_mix, to_pixel }
import ./control { Surface }
import ./markings { Markings }
import ./offside { Verdict }
import ./pitch { Grid, Pitch, Vector }
import ./players { Player, Team }
import ./view { PictureSize, View, margin_share }

pub data Style { size: PictureSize, home_color: Rgb, away_color: Rgb }

const surround = srgb(0x14201b)
const chalk = gray(0.85)
const ink = srgb(0x101418)
const black = gray(0)
const flag_yellow = srgb(0xffe600)

// An arrow ends where its player would be after this long.
const arrow_seconds = 1.0

// A cross stops shrinking when a thousandth of the picture is this many pixels, or it would fade.
const smallest_cross_unit: F32 = 0.35

// Converting to sRGB is too slow to do for each pixel, so the blend is worked out in steps.
const blend_steps = 1024

fn Style.color_of(self, team: Team) -> Rgb {
  match team {
    :home => @home_color
    :away => @away_color
  }
}

// Players and lines are sized in thousandths of the picture, so they look the same on any pitch.
fn Style.thousandths(self, count: F32) -> F32 { count * F32(@size) / 1000 }

pub fn paint(
  surface: Surface,
  players: [Player],
  attack: Attack,
  style: Style,
  ball: Ball? = none,
  verdict: Verdict? = none,
) -> Canvas {
  // The markings, the players, the ball and the colors are all placed by a view that faces the
  // attack.
  spec is_rightward = (attack.team == :home) == (attack.home_direction == :right)
  spec direction = if is_rightward { Direction.right } else { :left }
  claim before View.to_picture(view, _) { view.is_facing(direction) }
  claim before blend_colors(_, view, _) { view.is_facing(direction) }

  view = View.new(surface.grid.pitch, style.size, attack.direction())
  var canvas = blend_colors(surface, view, style)
  draw_markings(edit canvas, surface.grid.pitch, view, style)
  draw_attack_arrow(edit canvas, attack.team, style)
  if verdict is some(judged) {
    draw_offside_line(edit canvas, judged.line_x, surface.grid.pitch, view, style)
  }

  draw_players(edit canvas, players, verdict?.offside else [], view, style)
  if ball is some(seen) { draw_ball(edit canvas, seen, view, style) }
  canvas
}

fn blend_colors(surface: Surface, view: View, style: Style) -> Canvas {
  outside = to_pixel(surround)
  blends = List.filled_by(blend_steps + 1, step => {
    even_mix(style.away_color, style.home_color, F32(step) / F32(blend_steps))
  })

  Canvas.shaded(view.width, view.height, pixel => {
    place = view.to_pitch(pixel)
    if not surface.grid.pitch.contains(place) { return outside }
    blends[(home_chance(surface, place) * F32(blend_steps) + 0.5).to_int_clamped(0, blend_steps)]
  })
}

// Interpolates between the four grid points around a place.
fn home_chance(surface: Surface, place: Vector) -> F32 {
  grid = surface.grid
  (left, right, across) = neighbors(place.x / grid.pitch.length, grid.columns)
  (below, above, up) = neighbors(place.y / grid.pitch.width, grid.rows)
  mix(
    mix(chance_in(surface, left, below), chance_in(surface, right, below), across),
    mix(chance_in(surface, left, above), chance_in(surface, right, above), across),
    up,
  )
}

fn chance_in(surface: Surface, column: Int, row: Int) -> F32 {
  F32(surface.chances[row * surface.grid.columns + column].home.units) * 1e-6
}

// For an offset from -0.5 to 0.5 along a side, the cells whose centers are on either side of it,
// and how far it is from the first to the second. Past the last center, the last cell's color goes
// on.
fn neighbors(offset: F64, count: Int) -> (Int, Int, F32) {
  require count > 0

  position = max((offset + 0.5) * F64(count) - 0.5, 0.0)
  first = position.to_int_clamped(0, count - 1)
  (first, min(first + 1, count - 1), F32(position - F64(first)))
}

fn draw_markings(edit canvas: Canvas, pitch: Pitch, view: View, style: Style) {
  markings = Markings.of(pitch)
  for line in markings.lines {
    points = line.map(point => view.to_picture(point))
    for end in 1..points.size {
      canvas.stroke(points[end - 1], points[end], style.thousandths(1), chalk)
    }
  }

  for spot in markings.spots {
    canvas.disc(view.to_picture(spot), style.thousandths(2.5), chalk)
  }
}

// The dark edge keeps it clear on a marking, or on a team whose color is yellow.
fn draw_offside_line(edit canvas: Canvas, x: F64, pitch: Pitch, view: View, style: Style) {
  start = view.to_picture(Vector { x, y: -pitch.width / 2.0 })
  end = view.to_picture(Vector { x, y: pitch.width / 2.0 })
  canvas.dashes(start, end, style.thousandths(2.3), style.thousandths(16), ink)
  canvas.dashes(start, end, style.thousandths(1.4), style.thousandths(16), flag_yellow)
}

// An arrow in the top margin, whose color shows who is attacking.
fn draw_attack_arrow(edit canvas: Canvas, team: Team, style: Style) {
  middle = vec2(F32(canvas.width) / 2, F32(style.size) * F32(margin_share) / 2)
  half = vec2(style.thousandths(45), 0)
  head = style.thousandths(16)
  canvas.arrow(middle - half, middle + half, style.thousandths(2.5), head, style.color_of(team))
}

// A player often stands on their own color, so each has a dark ring and a white one. All the arrows
// go first, so that none hides a player. A cross has a white edge, for dark team colors, which goes
// under the disc so that the disc keeps its color.
fn draw_players(
  edit canvas: Canvas,
  players: [Player],
  offside: [Player],
  view: View,
  style: Style,
) {
  crosses = offside.map(player => view.to_picture(player.place()))
  unit = max(style.thousandths(1), smallest_cross_unit)
  for center in crosses { canvas.cross(center, 11 * unit, 2.8 * unit, white) }

  for player in players {
    tail = view.to_picture(player.place())
    tip = view.to_picture(player.position_after(arrow_seconds))
    canvas.arrow(tail, tip, style.thousandths(2.1), style.thousandths(8), ink)
    canvas.arrow(tail, tip, style.thousandths(1.1), style.thousandths(8), white)
  }

  for player in players {
    center = view.to_picture(player.place())
    canvas.disc(center, style.thousandths(9.5), ink)
    canvas.disc(center, style.thousandths(8.3), white)
    canvas.disc(center, style.thousandths(6.3), style.color_of(player.team))
  }

  for center in crosses { canvas.cross(center, 11 * unit, 1.8 * unit, black) }
}

fn draw_ball(edit canvas: Canvas, ball: Ball, view: View, style: Style) {
  center = view.to_picture(ball.place())
  canvas.disc(center, style.thousandths(5.8), black)
  canvas.disc(center, style.thousandths(4), white)
}
