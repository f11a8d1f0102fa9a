// Steps through CSV text that has a header, and finds each row's cells by their columns' names.
// csv.named_reader would refuse a header that repeats a name, even one that nobody asks for, and
// would stop for good at a row with the wrong number of cells.
import csv

pub type Reader { rows: csv.Reader, pub readonly names: List<Text> }

// Returns a reader that has just read the header. `name_of` gives the column that a heading names.
pub fn Reader.new(text: Str, name_of: fn(Str) -> Text) -> Reader {
  var rows = csv.reader(text, ',')
  names: List<Text> = if rows.next() { rows.row.map(heading => name_of(heading)) } else { [] }
  Reader { rows, names }
}

// How many bytes haven't been read.
pub spec fn Reader.unread(self) -> Int { @rows.remaining().size }

// Moves to the next row, or returns false if there's none.
pub fn Reader.next(edit self) -> Bool {
  claim if succeeds and result { @unread() < (old self).unread() }

  @rows.next()
}

// Whether the row has one cell for each column. If it doesn't, any of them may be out of place.
pub fn Reader.fits_header(self) -> Bool { @rows.row.size == @names.size }

// Whether a cell has both a line break and a row's worth of commas. That's valid CSV, but it's what
// two stray quotes make of the rows between them.
pub fn Reader.has_stray_quote(self) -> Bool {
  @rows.row.any(cell => cell.has('\n') and cell.count(",") >= @names.size - 1)
}

// The line on which the row starts.
pub fn Reader.line(self) -> Size { @rows.line }

// The row's cell in the first column of that name. It's none if there's no such column, or the row
// doesn't fit the header.
pub fn Reader.get(self, name: Str) -> Str? {
  from self

  if @fits_header() { @rows.row[try @names.find(name)] } else { none }
}
