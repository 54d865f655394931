// Lengths in eighths of a page, and the way that a crew writes them, such as "2 3/8".

pub type Eighths = Int where it >= 0

pub const eighths_per_page = 8

// The eighths that are left over after the whole pages, when there are any.
type Remainder = Int where 1 <= it <= 7

table reduced_fraction(remainder: Remainder) -> Str {
  1 => "1/8"
  2 => "1/4"
  3 => "3/8"
  4 => "1/2"
  5 => "5/8"
  6 => "3/4"
  7 => "7/8"
}

// Crews often leave a fraction in eighths, so those spellings are read too.
table read_fraction(text: Str) -> Remainder? {
  "1/8"          => 1
  "1/4" or "2/8" => 2
  "3/8"          => 3
  "1/2" or "4/8" => 4
  "5/8"          => 5
  "3/4" or "6/8" => 6
  "7/8"          => 7
  else           => none
}

// Writes a length as "2 3/8", or as "2" or "3/8" if the other part is zero.
pub fn format(length: Eighths) -> Text {
  claim result == written(length)

  pages = length / eighths_per_page
  remainder = length % eighths_per_page
  if remainder == 0 { return "{pages}" }
  if pages == 0 { return reduced_fraction(remainder) }
  "{pages} {reduced_fraction(remainder)}"
}

// Reads a length as `format` writes it. Returns none for other text, or if it's too large to count.
pub fn parse(text: Str) -> Eighths? {
  if read_fraction(text) is some(remainder) { return remainder }

  (digits, fraction) = text.cut(' ')
  pages = try digits.parse_digits(10)
  remainder = if fraction is some(given) { try read_fraction(given) } else { 0 }
  whole = try pages.checked_mul(eighths_per_page)
  whole + remainder
}

// Whole pages and a fraction in its lowest terms, worked out without the code's table.
pub spec fn written(length: Int) -> [u8] {
  if length % 8 == 0 { return decimal(length / 8) }
  divisor = if length % 4 == 0 { 4 } else if length % 2 == 0 { 2 } else { 1 }
  fraction = decimal(length % 8 / divisor) + "/" + decimal(8 / divisor)
  if length < 8 { fraction } else { decimal(length / 8) + " " + fraction }
}

pub proof fn reads_back(length: Eighths) { claim parse(format(length)) == some(length) }
