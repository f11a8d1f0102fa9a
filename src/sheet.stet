// Steps through CSV text that has a header, and finds each row's cells by their columns' names.
// csv.named_reader would refuse a header that repeats a name, even one that nobody asks for.
import csv

// The names are in lower case, with no spaces around them.
pub type Reader { rows: csv.Reader, pub readonly names: List<Text> }

// Returns a reader that has just read the header.
pub fn Reader.new(text: Str) -> Reader {
  var rows = csv.reader(text, ',')
  names: List<Text> = if rows.next() { rows.row.map(name => name.trim().lower_ascii()) } else { [] }
  Reader { rows, names }
}

// How many bytes haven't been read.
pub spec fn Reader.unread(self) -> Int { @rows.remaining().size }

// Moves to the next row, or returns false if there's none.
pub fn Reader.next(edit self) -> Bool {
  claim if succeeds and result { @unread() < (old self).unread() }

  if not @rows.next() { return false }
  if @rows.row.size != @names.size {
    fail csv.ParseError { line: @line(), kind: :wrong_cell_count }
  }

  true
}

// The line on which the row starts.
pub fn Reader.line(self) -> Size { @rows.line }

// The row's cell in the first column of that name, or none if there's no such column.
pub fn Reader.get(self, name: Str) -> Str? {
  from self

  @rows.row.get(try @names.find(name))
}
