// The table of shares that the command prints.
import ./shares { Percent, Tally }

const titles: List<Text> = [
  "frame", "home", "away", "contested", "home_cells", "away_cells", "contested_cells", "offside",
]

const narrowest_column = 7

// What one row reports. `offside` counts the offside players, and is none if no frame was judged.
pub data Counts { tally: Tally = Tally {}, offside: Size? = none }

pub fn Counts.plus(self, other: Counts) -> Counts {
  Counts {
    tally: @tally.plus(other.tally),
    offside: if other.offside is some(count) { (@offside else 0) + count } else { @offside },
  }
}

pub fn header(shows_offside: Bool) -> Text { line(titles, shows_offside) }

// A tally of no cells has no shares.
pub fn row(label: Str, counts: Counts, shows_offside: Bool) -> Text {
  tally = counts.tally
  percents = if tally.total() > 0 { some(tally.shares()) } else { none }
  cells: List<Text> = [
    label,
    share(percents?.home),
    share(percents?.away),
    share(percents?.contested),
    "{tally.home}",
    "{tally.away}",
    "{tally.contested}",
    if counts.offside is some(count) { "{count}" } else { "-" },
  ]

  line(cells, shows_offside)
}

fn share(percent: Percent?) -> Text {
  if percent is some(known) { "{known}%" } else { "-" }
}

fn line(cells: [Text], shows_offside: Bool) -> Text {
  require cells.size == titles.size

  shown = if shows_offside { cells.size } else { cells.size - 1 }
  List
    .filled_by(shown, column => {
      cells[column].pad_start(max(titles[column].size, narrowest_column))
    })
    .join("  ")
}
