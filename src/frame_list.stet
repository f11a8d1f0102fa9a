// The list of frames that --frames takes, such as 1200,1810-2060,134000-.
import ./tracking { Frame, FrameNumber }

// A frame's number is an Int, so this stands for any number that's too large to be one.
const past_every_frame: u64 = 1 << 63

// The frames from `first` to `last`, both included.
pub data Item { typed: Text, first: u64, last: u64 }

pub data FrameList { items: List<Item> }

// An item that matches no frame of the file.
pub data Unmatched { typed: Text }

pub FrameList is Shown {
  fn text(self) -> Text { @items.map(item => item.typed).join(",") }
}

pub FrameList is FromText {
  misfit = "must be a list such as 1200,1810-2060,134000-, with no range that runs backwards"

  fn read(text: Str) -> FrameList? { read_list(text) }
}

fn read_list(text: Str) -> FrameList? {
  var items = List<Item>()
  for piece in text.split(',') { items.push(try read_item(piece.trim())) }
  FrameList { items }
}

fn read_item(typed: Str) -> Item? {
  (start, after_dash) = typed.cut('-')
  first = try read_number(start)
  end = after_dash else return Item { typed, first, last: first }
  if end.is_empty() { return Item { typed, first, last: past_every_frame } }

  last = try read_number(end)
  if runs_backwards(start, end) { return none }
  Item { typed, first, last }
}

fn read_number(digits: Str) -> u64? {
  if digits.is_empty() or not digits.bytes.all(byte => byte.is_digit()) { return none }
  if digits.parse_digits(10) is some(number) { u64(number) } else { past_every_frame }
}

// This compares the digits, since both numbers may be past every frame.
fn runs_backwards(start: Str, end: Str) -> Bool {
  start.pad_start(end.size, '0') > end.pad_start(start.size, '0')
}

fn Item.has(self, number: FrameNumber) -> Bool { @first <= u64(number) <= @last }

pub fn FrameList.has(self, number: FrameNumber) -> Bool { @items.any(item => item.has(number)) }

// Fails with the first item that matches none of the frames.
pub fn FrameList.check_matches(self, frames: [Frame]) {
  for item in @items {
    if not frames.any(frame => item.has(frame.number)) { fail Unmatched { typed: item.typed } }
  }
}
