// The lines that are painted on a pitch.
import math { pi }
import extra/space
import ./pitch { Pitch, Vector }

// The sizes in the Laws of the Game, in meters.
const circle_radius = 9.15
const corner_radius = 1.0
const penalty_distance = 11.0
const penalty_area = Vector { x: 16.5, y: 40.32 }
const goal_area = Vector { x: 5.5, y: 18.32 }
const goal = Vector { x: -2.0, y: 7.32 }  // The net is behind the goal line.
const smallest_legal_pitch = Pitch { length: 90.0, width: 45.0 }

// The soft edges of strokes add up where they overlap, so many tiny ones would make an arc jagged.
const arc_step_meters = 0.5
const fewest_arc_steps = 4

// Each line is a series of points that are joined by straight strokes.
pub data Markings { lines: List<List<Vector>>, spots: List<Vector> }

// On a pitch that's smaller than the Laws allow, the markings shrink to fit.
pub fn Markings.of(pitch: Pitch) -> Markings {
  smallest = smallest_legal_pitch
  scale = min(1.0, min(pitch.length / smallest.length, pitch.width / smallest.width))
  corner = Vector { x: pitch.length, y: pitch.width } / 2.0
  penalty_spot = Vector { x: corner.x - penalty_distance * scale, y: 0.0 }
  arc_angle = ((penalty_area.x - penalty_distance) / circle_radius).acos()

  one_half: List<List<Vector>> = [
    [Vector { x: 0.0, y: corner.y }, corner, mirrored(corner), Vector { x: 0.0, y: -corner.y }],
    box(corner.x, penalty_area * scale),
    box(corner.x, goal_area * scale),
    box(corner.x, goal * scale),
    arc(Vector.zero(), circle_radius * scale, 0.0, pi),
    arc(penalty_spot, circle_radius * scale, pi - arc_angle, pi + arc_angle),
    arc(corner, corner_radius * scale, pi, 1.5 * pi),
    arc(mirrored(corner), corner_radius * scale, 0.5 * pi, pi),
  ]

  var lines = one_half + one_half.map(line => line.map(point => point * -1.0))
  lines.push([Vector { x: 0.0, y: -corner.y }, Vector { x: 0.0, y: corner.y }])
  Markings { lines, spots: [Vector.zero(), penalty_spot, penalty_spot * -1.0] }
}

fn mirrored(point: Vector) -> Vector { Vector { x: point.x, y: -point.y } }

// Three sides of a box that stands on the goal line.
fn box(goal_line: F64, size: Vector) -> List<Vector> {
  post = Vector { x: goal_line, y: size.y / 2.0 }
  front = Vector { x: goal_line - size.x, y: size.y / 2.0 }
  [post, front, mirrored(front), mirrored(post)]
}

fn arc(center: Vector, radius: F64, first_angle: F64, last_angle: F64) -> List<Vector> {
  length = radius * (last_angle - first_angle)
  steps = (length / arc_step_meters).ceil().to_int_clamped(fewest_arc_steps)
  List.filled_by(steps + 1, step => {
    angle = first_angle + (last_angle - first_angle) * F64(step) / F64(steps)
    center + space.direction(angle) * radius
  })
}
