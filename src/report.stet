// The table of shares that the command prints.
import ./shares { Percent, Tally }

const titles: List<Text> = [
  "frame", "home", "away", "contested", "home_cells", "away_cells", "contested_cells", "offside",
]

const narrowest_column = 7

pub fn header(shows_offside: Bool) -> Text { line(titles, shows_offside) }

// A tally of no cells has no shares. `offside` is none if no frame of the row was judged.
pub fn row(label: Str, tally: Tally, offside: Size?, shows_offside: Bool) -> Text {
  percents = if tally.total() > 0 { some(tally.shares()) } else { none }
  cells: List<Text> = [
    label,
    share(percents?.home),
    share(percents?.away),
    share(percents?.contested),
    "{tally.home}",
    "{tally.away}",
    "{tally.contested}",
    if offside is some(count) { "{count}" } else { "-" },
  ]

  line(cells, shows_offside)
}

fn share(percent: Percent?) -> Text {
  if percent is some(known) { "{known}%" } else { "-" }
}

fn line(cells: [Text], shows_offside: Bool) -> Text {
  require cells.size == titles.size

  shown = if shows_offside { cells.size } else { cells.size - 1 }
  List
    .filled_by(shown, column => {
      cells[column].pad_start(max(titles[column].size, narrowest_column))
    })
    .join("  ")
}
