// The table of shares that the command prints.
import ./shares { Tally }

const titles: List<Text> = [
  "frame", "home", "away", "contested", "home_cells", "away_cells", "contested_cells",
]

const narrowest_column = 7

pub fn header() -> Text { line(titles) }

pub fn row(label: Str, tally: Tally) -> Text {
  require tally.total() > 0

  percents = tally.shares()
  line([
    label,
    "{percents.home}%",
    "{percents.away}%",
    "{percents.contested}%",
    "{tally.home}",
    "{tally.away}",
    "{tally.contested}",
  ])
}

fn line(cells: [Text]) -> Text {
  require cells.size == titles.size

  List
    .filled_by(cells.size, column => {
      cells[column].pad_start(max(titles[column].size, narrowest_column))
    })
    .join("  ")
}
