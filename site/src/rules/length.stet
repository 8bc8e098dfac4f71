// Lengths as they're read off a tape measure, and angles as they're read off a level.

// Everything that's cut or marked is a whole number of sixteenths of an inch.
pub type Sixteenths = Int

pub const inch = 16
pub const foot = 12 * inch

// Angles are whole tenths of a degree, so a run's total is exactly the sum of the printed angles.
pub type Tenths = Int

// What's allowed for floating-point error, in each unit that's measured that finely.
pub const slack_inches = 1e-6
pub const slack_sixteenths = 1e-6
pub const slack_degrees = 1e-6

pub fn to_inches(length: Sixteenths) -> F64 { F64(length) / 16.0 }

pub fn from_inches(inches: F64) -> Sixteenths { (inches * 16.0).round().to_int_clamped() }

// The angle as it's printed and bent. No turn is over 180°.
pub fn to_tenths(degrees: F64) -> Tenths { (degrees * 10.0).round().to_int_clamped(-1800, 1800) }

// The pipes go straight through a corner that rounds to 0°.
pub fn is_bend(angle: Tenths) -> Bool { angle != 0 }

// As in 47 3/16", which is how marks are measured.
pub fn inches_text(length: Sixteenths) -> Text {
  if length < 0 { return "-{inches_text(-length)}" }
  (whole, part) = (length / inch, length % inch)
  if part == 0 { return "{whole}\"" }
  if whole == 0 { "{fraction_text(part)}\"" } else { "{whole} {fraction_text(part)}\"" }
}

// As in 3' 11 3/16", which is how a room is measured.
pub fn feet_text(length: Sixteenths) -> Text {
  if length < 0 { return "-{feet_text(-length)}" }
  (feet, rest) = (length / foot, length % foot)
  if feet == 0 { return inches_text(rest) }
  if rest == 0 { "{feet}'" } else { "{feet}' {inches_text(rest)}" }
}

fn fraction_text(sixteenths: Int) -> Text {
  var top = sixteenths, bottom = inch
  while top % 2 == 0 and bottom > 1 { (top, bottom) = (top / 2, bottom / 2) }
  "{top}/{bottom}"
}

// As in 22.5°, without the sign that says which way it turns.
pub fn angle_text(angle: Tenths) -> Text {
  size = angle.abs()
  if size % 10 == 0 { "{size / 10}°" } else { "{size / 10}.{size % 10}°" }
}

// Reads a length such as 10', 3' 6 1/2", 3'-6", 2 ft or 1.5, to the nearest sixteenth. A bare
// number is in inches.
pub fn parse(typed: Str) -> Sixteenths? {
  text = with_plain_marks(typed)
  if text.strip_prefix("-") is some(rest) {
    -(try parse_unsigned(rest))
  } else {
    parse_unsigned(text)
  }
}

// Phones curl the quotes that people type, and a pasted length may have primes.
fn with_plain_marks(typed: Str) -> Text {
  var text = typed.trim().lower_ascii()
  for mark in ["\u{2032}", "’", "‘", "ft"] { text = text.replace(mark, "'") }
  for mark in ["\u{2033}", "”", "“", "''", "in"] { text = text.replace(mark, "\"") }
  text
}

fn parse_unsigned(text: Str) -> Sixteenths? {
  (before, after) = text.cut('\'')
  rest = (after else return from_inches(try parse_inches(before))).trim()
  inches = if rest.is_empty() { 0.0 } else { try parse_inches(rest.strip_prefix("-") else rest) }
  from_inches((try parse_number(before.trim())) * 12.0 + inches)
}

fn parse_inches(text: Str) -> F64? {
  number = (text.strip_suffix("\"") else text).trim()
  if number.starts_with("-") { return none }
  match number.replace("-", " ").words().list() {
    [only] => if only.has('/') { parse_fraction(only) } else { parse_number(only) }
    [whole, part] => (try parse_number(whole)) + (try parse_fraction(part))
    else => none
  }
}

fn parse_fraction(text: Str) -> F64? {
  (top, some(bottom)) = text.cut('/') else return none
  divisor = try parse_number(bottom)
  if divisor < 1.0 { none } else { (try parse_number(top)) / divisor }
}

// Only digits and a point are taken, which keeps out signs, exponents and "nan".
fn parse_number(text: Str) -> F64? {
  if text.size > 10 or not text.bytes.all(c => c.is_digit() or c == '.') { return none }
  if text.bytes.any(c => c.is_digit()) { "0{text}".to_float() } else { none }
}
