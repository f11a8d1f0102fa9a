// The table of shares that the command prints.
import ./shares { Tally }

const titles: List<Text> = [
  "frame", "home", "away", "contested", "home_cells", "away_cells", "contested_cells", "offside",
]

const narrowest_column = 7

pub fn header(shows_offside: Bool) -> Text { line(titles, shows_offside) }

// `offside` is none if no frame of the row was judged.
pub fn row(label: Str, tally: Tally, offside: Size?, shows_offside: Bool) -> Text {
  require tally.total() > 0

  percents = tally.shares()
  cells: List<Text> = [
    label,
    "{percents.home}%",
    "{percents.away}%",
    "{percents.contested}%",
    "{tally.home}",
    "{tally.away}",
    "{tally.contested}",
    if offside is some(count) { "{count}" } else { "-" },
  ]

  line(cells, shows_offside)
}

fn line(cells: [Text], shows_offside: Bool) -> Text {
  require cells.size == titles.size

  shown = if shows_offside { cells.size } else { cells.size - 1 }
  List
    .filled_by(shown, column => {
      cells[column].pad_start(max(titles[column].size, narrowest_column))
    })
    .join("  ")
}
