// The list of frames that --frames takes, such as 1200,1810-2060,134000-.
import ./tracking { Frame, FrameNumber }

// A frame's number is an Int, so this stands for any number that's too large to be one.
const past_every_frame: u64 = 1 << 63

// The frames from `first` to `last`, both included.
pub data Item { typed: Text, first: u64, last: u64 }

pub data FrameList { items: List<Item> }

// An item that matches no frame of the file.
pub data Unmatched { typed: Text }

pub FrameList is Shown {
  fn text(self) -> Text { @items.map(item => item.typed).join(",") }
}

pub FrameList is FromText {
  misfit = "must be a list such as 1200,1810-2060,134000-, with no range that runs backwards"

  fn read(text: Str) -> FrameList? { read_list(text) }
}

fn read_list(text: Str) -> FrameList? {
  claim if result is some(list) {
    every number: FrameNumber {
      list.has(number) == any piece in text.split(',').list() { names(piece.trim(), number) }
    }
  }

  claim if result is some(list) {
    list.items.map(item => item.typed[..]) == text.split(',').list().map(piece => piece.trim())
  }

  var items = List<Item>()
  pieces = text.split(',').list()
  for done, piece in pieces {
    invariant items.size == done
    invariant every at in 0..done {
      items[at].typed == pieces[at].trim()
        and every number: FrameNumber { items[at].has(number) == names(pieces[at].trim(), number) }
    }

    items.push(try read_item(piece.trim()))
  }

  FrameList { items }
}

// Whether an item's text names a frame. The numbers here have no limit.
spec fn names(typed: Str, number: FrameNumber) -> Bool {
  (start, after_dash) = typed.cut('-')
  end = after_dash else return number == value_of_digits(start.bytes, 10)
  number >= value_of_digits(start.bytes, 10)
    and (end.is_empty() or number <= value_of_digits(end.bytes, 10))
}

fn read_item(typed: Str) -> Item? {
  claim if result is some(item) {
    item.typed == typed and every number: FrameNumber { item.has(number) == names(typed, number) }
  }

  (start, after_dash) = typed.cut('-')
  first = try read_number(start)
  end = after_dash else return Item { typed, first, last: first }
  if end.is_empty() { return Item { typed, first, last: past_every_frame } }

  last = try read_number(end)
  if runs_backwards(start, end) { return none }
  Item { typed, first, last }
}

fn read_number(digits: Str) -> u64? {
  if digits.is_empty() or not digits.bytes.all(byte => byte.is_digit()) { return none }
  if digits.parse_digits(10) is some(number) { u64(number) } else { past_every_frame }
}

// This compares the digits, since both numbers may be past every frame.
fn runs_backwards(start: Str, end: Str) -> Bool {
  start.pad_start(end.size, '0') > end.pad_start(start.size, '0')
}

fn Item.has(self, number: FrameNumber) -> Bool { @first <= u64(number) <= @last }

pub fn FrameList.has(self, number: FrameNumber) -> Bool { @items.any(item => item.has(number)) }

pub spec fn Item.matches(self, frames: [Frame]) -> Bool {
  any frame in frames { @first <= u64(frame.number) <= @last }
}

// Fails with the first item that matches none of the frames.
pub fn FrameList.check_matches(self, frames: [Frame]) {
  claim succeeds == every item in @items { item.matches(frames) }
  claim if fails Unmatched(slip) {
    any at, item in @items {
      slip.typed == item.typed
        and not item.matches(frames)
        and every earlier in @items[..at] { earlier.matches(frames) }
    }
  }

  for item in @items {
    if not frames.any(frame => item.has(frame.number)) { fail Unmatched { typed: item.typed } }
  }
}
