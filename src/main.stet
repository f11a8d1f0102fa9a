// The command. It exits with 1 if the tracking data is rejected or has no frame for an item of
// --frames, and with 2 for a bad command line or a file that can't be read or written.
import cli
import io
import system
import ./control { Model }
import ./frame_list { FrameList, Unmatched }
import ./input { NoFrames, are_within_limits }
import ./options { Options }
import ./output
import ./picture
import ./report
import ./scenes { Scene, are_chosen }
import ./shares { Tally }
import ./short_frames { needs_warning }
import ./tracking_csv { Rejected }

fn run(options: Options) {
  // Nothing is written or printed until all of the data has been accepted, and matches --frames.
  // What's then written is the chosen frames of that data, once.
  claim before output.write(written, given) {
    last input.read_frames returned frames
      and are_within_limits(frames, options)
      and are_chosen(written, frames, options)
      and identical(given, options)
      and output.write never called
  }

  claim if succeeds { output.write returned _ }

  // There's no way around the claims of `output.write`.
  claim never uses files except [files.read, output.write]
  claim never uses Stdout except [output.write]
  claim never uses report.row except [output.write]
  claim never uses Scene.render except [output.write]
  claim Console.print never called

  // Nor around those of `Scene.render`.
  claim never uses Model.surface except [Scene.render]
  claim never uses picture.paint except [Scene.render]
  claim never uses Tally.of except [Scene.render]

  // A run that succeeds warns exactly when a chosen frame is short, and then only once.
  claim if succeeds {
    last input.read_frames returned frames
      and Log.line.calls.size
        == if frames.any(frame => needs_warning(frame, options)) { 1 } else { 0 }
  }

  frames = input.read_frames(options)
  output.write(scenes.choose(frames, options), options)
  if short_frames.warning(frames, options) is some(warning) { complain(warning) }
}

fn complain(message: Str) { Log.line("pitch-control: {system.unquoted_line(message)}") }

fn main() -> u8 {
  claim if tracking_csv.read failed _ { result == 1 }
  claim if FrameList.check_matches failed _ { result == 1 }
  claim if run failed _ { result != 0 }
  claim if run returned _ { result == 0 }

  options = cli.read<Options>("pitch-control") catch e { return cli.report(e) }
  run(options) catch failure {
    match failure {
      Rejected(rejected) => for bad_line in rejected.lines { complain(bad_line.message()) }
      NoFrames(_) => complain("the tracking data has no frames")
      Unmatched(item) =>
        complain("'{item.typed}' in --frames matches no frame of the tracking data")
      io.Error(e) => return io.report(2, "pitch-control: {e}")
    }

    return 1
  }

  0
}
