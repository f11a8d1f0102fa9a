// The command. It exits with 1 if the tracking data is rejected, and with 2 for a bad command line
// or a file that can't be read or written.
import cli
import io
import system
import ./options { Options }
import ./picture
import ./report
import ./shares { Tally }
import ./tracking { Frame }
import ./tracking_csv { Rejected }

table Unusable | message: Str {
  not_utf8     | "the tracking data isn't UTF-8 text"
  no_frames    | "the tracking data has no frames"
}

fn read_frames(options: Options) -> List<Frame> {
  claim if succeeds { tracking_csv.read returned _ }

  input = io.reader_or_stdin(options.tracking.path()).read_all()
  text = input.utf8() else fail Unusable.not_utf8
  frames = tracking_csv.read(text, options.team_names())
  if frames.is_empty() { fail Unusable.no_frames }
  frames
}

fn run(options: Options) {
  // No picture is written until all of the data has been accepted.
  claim before io.save(_, _, _) { read_frames returned _ }

  frames = read_frames(options)
  folder = options.folder.path()
  io.make_folders(folder)

  Console.print(report.header())
  var overall = Tally {}
  for frame in frames {
    players = frame.players()
    surface = options.model().surface(players, options.grid())
    attack = frame.attack(fallback: options.attack())
    canvas = picture.paint(surface, players, attack, options.style())

    // A picture can be made again, so it isn't worth waiting for the disk.
    io.save("{folder}/frame-{frame.number.zero_pad(6)}.ppm", canvas.to_ppm(), durable: false)

    tally = Tally.of(surface, options.threshold)
    Console.print(report.row("{frame.number}", tally))
    overall = overall.plus(tally)
  }

  Console.print(report.row("all", overall))
}

fn complain(message: Str) { Log.line("pitch-control: {system.unquoted_line(message)}") }

fn main() -> u8 {
  options = cli.read<Options>("pitch-control") catch e { return cli.report(e) }
  run(options) catch failure {
    match failure {
      Rejected(rejected) => for bad_line in rejected.lines { complain(bad_line.message()) }
      Unusable(reason) => complain(reason.message)
      io.Error(e) => return io.report(2, "pitch-control: {e}")
    }

    return 1
  }

  0
}
