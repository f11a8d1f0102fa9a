// Saves a picture of each scene, and prints the table.
import io
import ./options { Options }
import ./report { Counts }
import ./scenes { Scene }
import ./shares { Tally }

// The sum of one count over the scenes that have players, given that count for each scene in turn.
spec fn sum_played(counts: [Int], scenes: [Scene]) -> Int {
  range_list(0, scenes.size)
    .sum(at => if scenes[at].frame.players.is_empty() { 0 } else { counts.get(at) else 0 })
}

// Whether each count is the sum of those that were rendered for the scenes with players.
spec fn is_sum_of_played(sum: Tally, scenes: [Scene]) -> Bool {
  tallies = Scene.render.calls.map(call => call.result?.1.tally)
  sum.home == sum_played(tallies.map(tally => tally?.home else 0), scenes)
    and sum.away == sum_played(tallies.map(tally => tally?.away else 0), scenes)
    and sum.contested == sum_played(tallies.map(tally => tally?.contested else 0), scenes)
}

spec fn count_played(scenes: [Scene]) -> Int {
  scenes.count(scene => not scene.frame.players.is_empty())
}

pub fn write(scenes: [Scene], options: Options) {
  claim before Scene.render(scene, given) {
    done = Scene.render.calls.size
    done < scenes.size and identical(scene, scenes[done]) and identical(given, options)
  }

  // The table has a row for each scene in turn, and then one for those with players. In each, the
  // counts add up to the number of points.
  spec points = options.columns * options.rows
  claim before report.row(label, counts, _) {
    done = report.row.calls.size
    cells = counts.tally.home + counts.tally.away + counts.tally.contested
    if done < scenes.size {
      label == "{scenes[done].frame.number}"
        and last Scene.render returned rendered
        and counts == rendered.1
        and cells == points
    } else {
      label == "all"
        and is_sum_of_played(counts.tally, scenes)
        and cells == points * count_played(scenes)
    }
  }

  // It only succeeds if no scene, row or picture is left out.
  claim if succeeds {
    Scene.render.calls.size == scenes.size
      and report.row.calls.size == scenes.size + 1
      and io.save.calls.size == scenes.size
      and io.save never failed
  }

  folder = options.folder.path()
  io.make_folders(folder)

  print_line(report.header(options.offside))
  var overall = Counts {}
  for at, scene in scenes {
    invariant Scene.render.calls.size == at and report.row.calls.size == at
    invariant io.save.calls.size == at and io.save never failed
    invariant is_sum_of_played(overall.tally, scenes[..at])
    invariant overall.tally.home + overall.tally.away + overall.tally.contested
      == points * count_played(scenes[..at])

    number = scene.frame.number
    (canvas, counts) = scene.render(options)

    // A picture can be made again, so it isn't worth waiting for the disk.
    io.save("{folder}/frame-{number.zero_pad(6)}.ppm", canvas.to_ppm(), durable: false)
    print_line(report.row("{number}", counts, options.offside))
    if not scene.frame.players.is_empty() { overall = overall.plus(counts) }
  }

  print_line(report.row("all", overall, options.offside))
}

// Console.print would end the program quietly at a closed pipe, with pictures still to write.
fn print_line(line: Str) { io.write_stdout("{line}\n") }
