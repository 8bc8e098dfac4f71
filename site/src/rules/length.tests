test "lengths are written as a tape shows them" {
  expect inches_text(0) == `0"`
  expect inches_text(12) == `3/4"`
  expect inches_text(47 * inch + 3) == `47 3/16"`
  expect feet_text(47 * inch + 8) == `3' 11 1/2"`
  expect feet_text(10 * foot) == `10'`
  expect feet_text(-18 * inch) == `-1' 6"`
}

test "angles are written without a sign or a needless point" {
  expect angle_text(-225) == "22.5°"
  expect angle_text(900) == "90°"
}

test "a corner is a bend from 0.05° either way" {
  expect [-0.05, -0.0499, 0.0, 0.0499, 0.05].map(degrees => is_bend(to_tenths(degrees)))
    == [true, false, false, false, true]
}

test "a length can be typed in any of the usual ways" {
  for typed in [`3' 6 1/2"`, `3'-6-1/2"`, "3’6.5”", "42.5", " 42 1/2 in ", "3 FT 6.5", "85/2"] {
    expect parse(typed) == 42 * inch + 8
  }

  expect parse(".75") == 12
  expect parse("1.5'") == 18 * inch
}

test "text that isn't a length is refused" {
  for typed in ["", ".", "'", "wide", "1/0", "1 2", "1e9", "nan", "--4", "3' 4' 5", "99999999999"] {
    expect parse(typed) is none
  }
}

test "whatever the page writes reads back the same" (length: i32) {
  expect parse(feet_text(length)) == Int(length)
  expect parse(inches_text(length)) == Int(length)
}

test "no text makes the reader panic" (typed: Text) { _ = parse(typed) }
