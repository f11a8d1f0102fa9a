// The command. It exits with 1 if the tracking data is rejected, and with 2 for a bad command line
// or a file that can't be read or written.
import cli
import io
import system
import ./options { Options }
import ./report
import ./shares { Tally }
import ./tracking_csv { Rejected }

table Unusable | message: Str {
  not_utf8     | "the tracking data isn't UTF-8 text"
  no_frames    | "the tracking data has no frames"
}

fn run(options: Options) {
  input = io.reader_or_stdin(options.tracking.path()).read_all()
  text = input.utf8() else fail Unusable.not_utf8
  frames = tracking_csv.read(text, options.team_names())
  if frames.is_empty() { fail Unusable.no_frames }

  Console.print(report.header())
  var overall = Tally {}
  for frame in frames {
    surface = options.model().surface(frame.players(), options.grid())
    tally = Tally.of(surface, options.threshold)
    Console.print(report.row("{frame.number}", tally))
    overall = overall.plus(tally)
  }

  Console.print(report.row("all", overall))
}

fn complain(message: Str) { Log.line("pitch-control: {system.unquoted_line(message)}") }

fn main() -> u8 {
  options = cli.read<Options>("pitch-control") catch e { return cli.report(e) }
  run(options) catch failure {
    match failure {
      Rejected(rejected) => for bad_line in rejected.lines { complain(bad_line.message()) }
      Unusable(reason) => complain(reason.message)
      io.Error(e) => return io.report(2, "pitch-control: {e}")
    }

    return 1
  }

  0
}
