const largest = Int.max_value()

// Which of a few frames a list has, or none if it isn't a list.
fn chosen(text: Str) -> List<FrameNumber>? {
  list = try read_list(text)
  numbers: List<FrameNumber> = [0, 9, 10, 25, 100, largest]
  numbers.filter(number => list.has(number))
}

test "an item is one frame, a range with both its ends, or every frame from one on" {
  expect chosen("25") == [25]
  expect chosen("0") == [0]
  expect chosen("9-25") == [9, 10, 25]
  expect chosen("1-99") == [9, 10, 25]
  expect chosen("25-25") == [25]
  expect chosen("25-") == [25, 100, largest]
}

test "items may overlap, come in any order, and have spaces around them and leading zeros" {
  expect chosen("100, 5-10 ,\t0-9,10-10") == [0, 9, 10, 100]
  expect chosen("000025,0009-10,000") == [0, 9, 10, 25]
  expect chosen("{"0".repeat(40)}25") == [25]
}

test "a number may be larger than any frame's" {
  expect chosen("9223372036854775807") == [largest]
  expect chosen("9223372036854775808") == []
  expect chosen("9223372036854775808-") == []
  expect chosen("100-99999999999999999999999") == [100, largest]
  expect chosen("99999999999999999999998-99999999999999999999999") == []
}

test "anything else isn't a list" {
  text = each(
    "",
    " ",
    ",",
    "5,",
    ",5",
    "0,,25",
    "0, ,25",
    "-",
    "-5",
    "-0",
    "+5",
    "5-+9",
    "5--9",
    "5--",
    "1-2-3",
    "1-2-",
    "5 - 9",
    "5- 9",
    "5 -",
    "5 9",
    "5.0",
    "1e3",
    "0x10",
    "1_000",
    "5;9",
    "5..9",
    "5–9",
    "٥",
    "all",
    "99999999999999999999999x",
  )

  expect chosen(text) is none
}

test "a range can't run backwards" {
  text = each(
    "50-25",
    "10-9",
    "10-009",
    "1-0",
    "0,50-25",
    "9223372036854775808-9223372036854775807",
    "99999999999999999999999-99999999999999999999998",
  )

  expect chosen(text) is none
}

type Small = Int where 0 <= it <= 120
type Zeros = Int where 0 <= it <= 3

test "a range has just the numbers between its ends, however they're padded" (
  first: Small,
  last: Small,
  first_zeros: Zeros,
  last_zeros: Zeros,
) {
  list = read_list("{"0".repeat(first_zeros)}{first}-{"0".repeat(last_zeros)}{last}")
  expect (list is none) == (first > last)
  if list is some(range) {
    for number in 0..=121 { expect range.has(number) == (first <= number <= last) }
  }
}
