// A slow and obvious reader of PBM pictures, which takes a whole file and goes a dot at a time.
import ./model
import ./pattern { Extent, Pattern }
import ./pbm { Damage }

const blanks = ascii_set(" \t\r\n\u{b}\u{c}")
const digits = ascii_set("0123456789")
const line_ends = ascii_set("\r\n")

pub fn decode(input: [u8]) -> Pattern fails Damage {
  is_plain = input.starts_with("P1")
  if not is_plain and not input.starts_with("P4") { fail :not_pbm }
  var at: Size = 2
  width = read_extent(input, edit at)
  height = read_extent(input, edit at)

  // A comment may come before the blank that ends the header.
  at = skip_comment(input, at)
  separator = input.get(at) else fail :too_short
  if not blanks.has(separator) { fail :bad_size }
  body = input[at + 1..]
  if is_plain { decode_digits(body, width, height) } else { decode_bits(body, width, height) }
}

fn decode_digits(body: [u8], width: Extent, height: Extent) -> Pattern fails Damage {
  var at: Size = 0
  picture = model.draw(width, height, (_, _) => {
    at = skip_filler(body, at)
    digit = body.get(at) else fail Damage.too_short
    if digit is not '0' | '1' { fail Damage.bad_dot }
    at += 1
    digit == '1'
  })

  if skip_filler(body, at) < body.size { fail :too_long }
  picture
}

fn decode_bits(body: [u8], width: Extent, height: Extent) -> Pattern fails Damage {
  row_size = width.ceil_div(8)
  if body.size / row_size < height { fail :too_short }
  if body.skip(row_size * height, blanks) < body.size { fail :too_long }
  (first_line, _) = body.cut('\n')
  if body.size > row_size * height and first_line.all(byte => blanks.has(byte)) { fail :too_long }
  model.draw(width, height, (x, row) => (body[row * row_size + x / 8] >> (7 - x % 8)) & 1 == 1)
}

fn read_extent(input: [u8], edit at: Size) -> Extent fails Damage {
  start = skip_filler(input, at)
  at = input.skip(start, digits)
  number = input[start..at].parse_digits(10) else fail :bad_size
  Extent.of(number) else fail :bad_size
}

// Returns where the blanks and comments that start here end.
fn skip_filler(input: [u8], start: Size) -> Size {
  var at = input.skip(start, blanks)
  while input.get(at) == '#' { at = input.skip(skip_comment(input, at), blanks) }
  at
}

// Returns the end of the line if a comment starts here, and otherwise stays put.
fn skip_comment(input: [u8], at: Size) -> Size {
  if input.get(at) == '#' { at + input[at..].find_in_or_end(line_ends) } else { at }
}
