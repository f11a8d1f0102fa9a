// Reads the tracking data that the options name, and accepts all of it or none.
import io
import ./options { Options }
import ./tracking { Frame }
import ./tracking_csv

pub data NoFrames {}

// Whether every player is on the pitch or its run-off, to within a nanometer, and within the speed
// limit, to within a nanometer a second. It doesn't use `Limits`, which it checks.
pub spec fn are_within_limits(frames: [Frame], options: Options) -> Bool {
  every frame in frames {
    every player in frame.players {
      player.x.abs() <= options.length / 2.0 + options.run_off + 1e-9
        and player.y.abs() <= options.width / 2.0 + options.run_off + 1e-9
        and player.vx.hypot(player.vy) <= options.speed_limit + 1e-9
    }
  }
}

pub fn read_frames(options: Options) -> List<Frame> {
  claim if succeeds {
    last tracking_csv.read returned frames and identical(result, frames)
  }

  claim if succeeds and options.frames is some(list) {
    every item in list.items { item.matches(result) }
  }

  claim if succeeds { are_within_limits(result, options) }

  // The file is judged by the pitch, the run-off and the speed limit that the options give.
  claim before tracking_csv.read(_, _, limits) {
    limits.pitch.length == options.length
      and limits.pitch.width == options.width
      and limits.run_off == options.run_off
      and limits.speed_limit == options.speed_limit
  }

  file = io.reader_or_stdin(options.tracking.path()).read_all()
  text = tracking_csv.decode(file)
  frames = tracking_csv.read(text, options.labels(), options.limits())
  if frames.is_empty() { fail NoFrames {} }
  if options.frames is some(list) { list.check_matches(frames) }
  frames
}
