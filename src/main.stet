// The command. It exits with 1 if the tracking data is rejected or has no frame for an item of
// --frames, and with 2 for a bad command line or a file that can't be read or written.
import cli
import io
import system
import ./attack { Attack }
import ./control { Model }
import ./frame_list { FrameList, Unmatched }
import ./input { NoFrames, are_within_limits, read_frames }
import ./offside
import ./options { Options }
import ./picture
import ./pitch { Pitch }
import ./report { Counts }
import ./shares { Tally }
import ./short_frames { needs_warning }
import ./tracking { Frame }
import ./tracking_csv { Rejected }

// Whether each part of an attack is from the last of these frames that gives it, or else the
// options.
spec fn is_last_said(attack: Attack, frames: [Frame], options: Options) -> Bool {
  teams = frames.filter_map(frame => frame.attacking)
  directions = frames.filter_map(frame => frame.home_direction)
  attack.team == (teams.last() else options.attacking)
    and attack.home_direction == (directions.last() else options.home_direction)
}

spec fn count_chosen(frames: [Frame], options: Options) -> Int {
  frames.count(frame => options.chooses(frame.number))
}

spec fn count_played(frames: [Frame], options: Options) -> Int {
  frames.count(frame => options.chooses(frame.number) and not frame.players.is_empty())
}

// Whether the frame at a position is the next chosen one, after `done` others.
spec fn is_next_chosen(at: Int, done: Int, frames: [Frame], options: Options) -> Bool {
  0 <= at < frames.size
    and options.chooses(frames[at].number)
    and count_chosen(frames[..at], options) == done
}

// Given a tally for each chosen frame in turn, these are the tallies of those that have players.
spec fn played_tallies(tallies: [Tally?], frames: [Frame], options: Options) -> [Tally?] {
  decreases frames.size

  frame = frames.last() else return []
  earlier = frames[..frames.size - 1]
  if not options.chooses(frame.number) { return played_tallies(tallies, earlier, options) }
  if tallies.is_empty() { return [] }
  rest = played_tallies(tallies[..tallies.size - 1], earlier, options)
  if frame.players.is_empty() { rest } else { rest + [tallies[tallies.size - 1]] }
}

// Whether each count is the sum of those of the chosen frames that have players.
spec fn is_sum_of_frames(sum: Tally, frames: [Frame], options: Options) -> Bool {
  played = played_tallies(Tally.of.calls.map(call => call.result), frames, options)
  sum.home == played.sum(tally => tally?.home else 0)
    and sum.away == played.sum(tally => tally?.away else 0)
    and sum.contested == played.sum(tally => tally?.contested else 0)
}

spec fn is_accepted(options: Options) -> Bool {
  last read_frames returned frames and are_within_limits(frames, options)
}

// Console.print would end the program quietly at a closed pipe, with pictures still to write.
fn print_line(line: Str) { io.write_stdout("{line}\n") }

fn run(options: Options) {
  // Nothing is written or printed until all of the data has been accepted, and matches --frames.
  claim before io.make_folders(_, _) { is_accepted(options) }
  claim before io.save(_, _, _) { is_accepted(options) }
  claim before io.write_stdout(_) { is_accepted(options) }
  claim Console.print never called

  // Each chosen frame is painted in turn, with its own players and ball, and with the attack that
  // the file last gave at or before it, chosen or not. The surface is that of its onside players,
  // or of them all if there's no verdict.
  claim before picture.paint(surface, players, attack, _, ball, verdict) {
    last read_frames returned frames
      and (any at, frame in frames {
        is_next_chosen(at, picture.paint.calls.size, frames, options)
          and identical(players, frame.players)
          and identical(ball, frame.ball)
          and is_last_said(attack, frames[..at + 1], options)
      })
      and last Model.surface(_, modeled, _) returned made
      and identical(modeled, verdict?.onside else players)
      and identical(made, surface)
  }

  // There's only a verdict with --offside, and it's on just what the picture shows.
  claim before picture.paint(_, players, attack, _, ball, verdict) {
    pitch = Pitch { length: options.length, width: options.width }
    if options.offside {
      last offside.judge(judged, seen, judged_attack, judged_pitch) returned found
        and identical((judged, seen, judged_attack, judged_pitch), (players, ball, attack, pitch))
        and identical(verdict, found)
    } else {
      verdict is none
    }
  }

  claim before Model.surface(_, _, grid) {
    grid.pitch.length == options.length
      and grid.pitch.width == options.width
      and grid.columns == options.columns
      and grid.rows == options.rows
  }

  claim before Tally.of(surface, threshold) {
    threshold == options.threshold
      and last picture.paint(painted, _, _, _, _, _) returned _
      and identical(painted, surface)
  }

  // The table has a row for each chosen frame in turn, and then one for those with players. In
  // each, the counts add up to the number of points.
  spec points = options.columns * options.rows
  claim before report.row(label, counts, _) {
    tally = counts.tally
    row = report.row.calls.size
    cells = tally.home + tally.away + tally.contested
    last read_frames returned frames
      and if row < count_chosen(frames, options) {
        (any at, frame in frames {
          is_next_chosen(at, row, frames, options) and label == "{frame.number}"
        })
          and last Tally.of returned tally
          and cells == points
      } else {
        label == "all"
          and is_sum_of_frames(tally, frames, options)
          and cells == points * count_played(frames, options)
      }
  }

  claim if succeeds {
    last read_frames returned frames
      and picture.paint.calls.size == count_chosen(frames, options)
      and Model.surface.calls.size == count_chosen(frames, options)
      and Tally.of.calls.size == count_chosen(frames, options)
      and report.row.calls.size == count_chosen(frames, options) + 1
  }

  // The command only succeeds if it has saved as many pictures as there are chosen frames.
  claim if succeeds {
    last read_frames returned frames
      and io.save.calls.size == count_chosen(frames, options)
      and io.save never failed
  }

  // A run that succeeds warns exactly when a chosen frame is short, and then only once.
  claim if succeeds {
    last read_frames returned frames
      and Log.line.calls.size
        == if frames.any(frame => needs_warning(frame, options)) { 1 } else { 0 }
  }

  frames = read_frames(options)
  folder = options.folder.path()
  io.make_folders(folder)

  print_line(report.header(options.offside))
  var overall = Counts {}, attack = options.attack()
  spec var done = 0
  for at, frame in frames {
    invariant done == count_chosen(frames[..at], options)
    invariant picture.paint.calls.size == done and Model.surface.calls.size == done
    invariant io.save.calls.size == done and io.save never failed
    invariant report.row.calls.size == done and Tally.of.calls.size == done
    invariant is_sum_of_frames(overall.tally, frames[..at], options)
    invariant overall.tally.home + overall.tally.away + overall.tally.contested
      == points * count_played(frames[..at], options)
    invariant is_last_said(attack, frames[..at], options)

    // A skipped frame may still say who attacks in those that follow.
    attack = frame.attack(fallback: attack)
    if not options.chooses(frame.number) { continue }
    prove is_next_chosen(at, done, frames, options) and done < count_chosen(frames, options)
    spec done += 1

    players = frame.players
    verdict = if options.offside {
      offside.judge(players, frame.ball, attack, options.pitch())
    } else {
      none
    }

    surface = options.model().surface(verdict?.onside else players, options.grid())
    canvas = picture.paint(surface, players, attack, options.style(), frame.ball, verdict)

    // A picture can be made again, so it isn't worth waiting for the disk.
    io.save("{folder}/frame-{frame.number.zero_pad(6)}.ppm", canvas.to_ppm(), durable: false)

    counts = Counts { tally: Tally.of(surface, options.threshold), offside: verdict?.offside.size }
    print_line(report.row("{frame.number}", counts, options.offside))
    if not players.is_empty() { overall = overall.plus(counts) }
  }

  print_line(report.row("all", overall, options.offside))
  if short_frames.warning(frames, options) is some(warning) { complain(warning) }
}

fn complain(message: Str) { Log.line("pitch-control: {system.unquoted_line(message)}") }

fn main() -> u8 {
  claim if tracking_csv.read failed _ { result == 1 }
  claim if FrameList.check_matches failed _ { result == 1 }
  claim if run failed _ { result != 0 }
  claim if run returned _ { result == 0 }

  options = cli.read<Options>("pitch-control") catch e { return cli.report(e) }
  run(options) catch failure {
    match failure {
      Rejected(rejected) => for bad_line in rejected.lines { complain(bad_line.message()) }
      NoFrames(_) => complain("the tracking data has no frames")
      Unmatched(item) =>
        complain("'{item.typed}' in --frames matches no frame of the tracking data")
      io.Error(e) => return io.report(2, "pitch-control: {e}")
    }

    return 1
  }

  0
}
