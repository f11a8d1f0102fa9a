// The frames that the options choose, and what each one's picture and row are made from.
import ./attack { Attack }
import ./canvas { Canvas }
import ./control { Model }
import ./offside
import ./options { Options }
import ./picture
import ./pitch { Pitch }
import ./report { Counts }
import ./shares { Tally }
import ./tracking { Frame }

// A frame may not say who attacks, so a scene has that too.
pub data Scene { frame: read Frame, attack: Attack }

// Whether each part of an attack is from the last of these frames that gives it, or else the
// options.
spec fn is_last_said(attack: Attack, frames: [Frame], options: Options) -> Bool {
  teams = frames.filter_map(frame => frame.attacking)
  directions = frames.filter_map(frame => frame.home_direction)
  attack.team == (teams.last() else options.attacking)
    and attack.home_direction == (directions.last() else options.home_direction)
}

spec fn count_chosen(frames: [Frame], options: Options) -> Int {
  frames.count(frame => options.chooses(frame.number))
}

// Whether a scene is of the next chosen frame after `done` others, and has the attack that the file
// last gave at or before that frame, chosen or not.
spec fn is_next_chosen(scene: Scene, done: Int, frames: [Frame], options: Options) -> Bool {
  any at, frame in frames {
    options.chooses(frame.number)
      and count_chosen(frames[..at], options) == done
      and identical(scene.frame, frame)
      and is_last_said(scene.attack, frames[..at + 1], options)
  }
}

// Whether there's a scene for each chosen frame in turn, and for no other.
pub spec fn are_chosen(scenes: [Scene], frames: [Frame], options: Options) -> Bool {
  scenes.size == count_chosen(frames, options)
    and every done, scene in scenes { is_next_chosen(scene, done, frames, options) }
}

pub fn choose(frames: [Frame], options: Options) -> List<Scene> {
  from frames

  claim are_chosen(result, frames, options)

  var scenes = List<Scene>(), attack = options.attack()
  for at, frame in frames {
    invariant scenes.size == count_chosen(frames[..at], options)
    invariant is_last_said(attack, frames[..at], options)

    // A skipped frame may still say who attacks in those that follow.
    attack = frame.attack(fallback: attack)
    if options.chooses(frame.number) { scenes.push(Scene { frame, attack }) }
  }

  scenes
}

// Returns the scene's picture, and the counts for its row.
pub fn Scene.render(self, options: Options) -> (Canvas, Counts) {
  claim Model.surface.calls.size == 1 and picture.paint.calls.size == 1 and Tally.of.calls.size == 1

  spec pitch = Pitch { length: options.length, width: options.width }
  claim before Model.surface(_, _, grid) {
    identical(grid.pitch, pitch) and grid.columns == options.columns and grid.rows == options.rows
  }

  // The picture has the scene's own players, ball and attack. The surface is that of its onside
  // players, or of them all if there's no verdict.
  claim before picture.paint(surface, players, attack, _, ball, verdict) {
    identical((players, ball, attack), (@frame.players[..], @frame.ball, @attack))
      and last Model.surface(_, modeled, _) returned made
      and identical(modeled, verdict?.onside else players)
      and identical(made, surface)
  }

  // There's only a verdict with --offside, and it's on just what the picture shows.
  claim before picture.paint(_, players, attack, _, ball, verdict) {
    if options.offside {
      last offside.judge(judged, seen, judged_attack, judged_pitch) returned found
        and identical((judged, seen, judged_attack, judged_pitch), (players, ball, attack, pitch))
        and identical(verdict, found)
    } else {
      verdict is none
    }
  }

  // The cells are counted on the surface that was painted.
  claim before Tally.of(surface, threshold) {
    threshold == options.threshold
      and last picture.paint(painted, _, _, _, _, _) returned _
      and identical(painted, surface)
  }

  claim last Tally.of returned tally and result.1.tally == tally
  claim result.1.tally.total() == options.columns * options.rows

  players = @frame.players
  verdict = if options.offside {
    offside.judge(players, @frame.ball, @attack, options.pitch())
  } else {
    none
  }

  surface = options.model().surface(verdict?.onside else players, options.grid())
  canvas = picture.paint(surface, players, @attack, options.style(), @frame.ball, verdict)
  (canvas, Counts { tally: Tally.of(surface, options.threshold), offside: verdict?.offside.size })
}
