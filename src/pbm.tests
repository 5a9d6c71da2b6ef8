import random
import ./model { Noise }
import ./plain_pbm

type PieceSize = Int where 1 <= it <= 500
type Outcome = picture(Pattern) | damaged(Damage)

fn decode(input: [u8], piece_size: PieceSize = 500) -> Pattern fails Damage {
  var decoder = Decoder(input.size)
  for piece in input.chunks(piece_size) { decoder.add(piece) }
  decoder.finish() catch Stopped(_) { panic("these tests send no signal") }
}

fn matches_plain_reader(input: [u8], piece_size: PieceSize) -> Bool {
  fast = Outcome.picture(decode(input, piece_size)) catch damage { :damaged(damage) }
  plain = Outcome.picture(plain_pbm.decode(input)) catch damage { :damaged(damage) }
  fast == plain
}

fn rows_of(input: [u8]) -> List<List<u8>> {
  picture = decode(input)
  List.filled_by(picture.height, row => copy picture.row(row))
}

test "P1 and P4 files are read, worked by hand" {
  expect rows_of("P1\n3 2\n1 1 0\n0 0 1\n") == [[0xc0], [0x20]]
  expect rows_of("P1 # a comment\r3#another\n2#and one more\n110 # here too\n001")
    == [[0xc0], [0x20]]
  expect rows_of(concat(["P4 3 2\n", [0b1101_1111, 0b0010_0000]])) == [[0xc0], [0x20]]
}

test "bits that look like a blank or a comment are still dots" {
  expect rows_of("P4 8 3\n\n# ") == [[0x0a], [0x23], [0x20]]
  expect rows_of("P4 8 3\n #\n\n") == [[0x20], [0x23], [0x0a]]
}

test "a P4 header that ends in CR LF is refused, even if the last row looks like a blank" {
  last_row = u8(each(0b0100_0000, 0b0010_0000))
  expect decode(concat(["P4\r\n3 2\r\n", [0b1100_0000, last_row]])) fails :too_long
}

type LookAlike = Int where 0 <= it < 8

// Each of these is a row of eight dots. Most are blanks too.
const look_alikes = [u8(' '), '\t', '\r', '\n', 0x0b, 0x0c, '#', 0xc0]

test "blanks around a P4 file's rows never shift its dots" (
  first: LookAlike,
  others: List<LookAlike>,
  piece_size: PieceSize,
) {
  rows = concat([[look_alikes[first]], others.map(i => look_alikes[i])])
  for line_end in ["\n", "\r\n", " \n", " \t\r\n", "\n\n", "\r\n\r\n", "#c\n\n"] {
    for padding in ["", "\n", "\r\n"] {
      file = concat(["P4 8 {rows.size}", line_end, rows, padding])
      picture = decode(file, piece_size) catch _ {
        // A file may only be refused if it breaks the format, and its start is in doubt.
        expect line_end != "\n" or (padding != "" and rows[0] is not '#' | 0xc0)
        continue
      }

      expect picture == Pattern(8, rows.size, rows)
    }
  }
}

test "a row can take several words, and repeats down the roll" {
  picture = decode("P1 65 2\n1{"0".repeat(63)}1\n{"1".repeat(65)}")
  expect picture.row(each(0, 2, 1000, -2, 1 << 40)) == [0x80, 0, 0, 0, 0, 0, 0, 0, 0x80]
  expect picture.row(1001) == [0xff, 0xff, 0xff, 0xff, 0xff, 0xff, 0xff, 0xff, 0x80]
}

test "what's written reads back the same" (noise: Noise) {
  picture = noise.pattern()
  var file = copy header(picture.width, picture.height).bytes
  for row in 0..picture.height { file.extend(picture.row(row)) }
  expect decode(file) == picture
}

test "a damaged file is refused, with the reason" {
  expect decode(each("", "P", "P2 1 1 1")) fails :not_pbm
  expect decode(
    each("P1", "P1 0 1 ", "P4 1 -1 ", "P1 1 1x1", "P1 1 99999999999999999999 1")
  ) fails :bad_size
  expect decode("P1 2 1 1 2") fails :bad_dot
  expect decode(each("P1 1 1", "P1 2 2 101", "P4 9 1 a")) fails :too_short
  expect decode(each("P1 1 1 11", "P4 8 1 ab")) fails :too_long
}

test "a huge size in a small file takes no memory" {
  expect decode("{each("P1", "P4")} {1 << 56} {1 << 56} 1") fails :too_short
}

test "any damage is judged as the plain reader judges it" (
  is_plain: Bool,
  position: u8,
  new_byte: u8?,
  piece_size: PieceSize,
) {
  var input = copy (if is_plain { "P1 #c\n3 2\n110 #d\n001\n" } else { "P4 #c\n9 2\nabcd" }).bytes
  index = Int(position) % input.size
  if new_byte is some(byte) { input[index] = byte } else { input.truncate(index) }
  expect matches_plain_reader(input, piece_size)
}

test "odd headers are judged as the plain reader judges them" {
  input = each(
    "P13 1 101",
    "P1 3 1#c\r101",
    "P1 3 1#c",
    "P1 3 0",
    "P1 3",
    "P1 3 ",
    "P1 0#",
    "P4 1 1#c\na",
    "P4 1 1 a #c",
    "P4 1 1 a\n",
    "P1 1 1 1#c",
    "P1 1 1 1x",
    "P1 1 1 #c\nx",
    "P1 +1 1 1",
    "P1 {"0".repeat(30)}1 1 1",
    "P1 {(1 << 56) + 1} 1 1",
    "P1 1 {(1 << 56) + 1}",
  )

  expect matches_plain_reader(input, each(1, 3, 500))
}

// A P1 file with a gap between its dots, and a line break after every so many.
fn plain_file(noise: Noise, gap: Str, line_break: Str, dots_per_line: Int) -> List<u8> {
  var text = "P1 {noise.width} {noise.height}\n"
  for i in 0..noise.width * noise.height {
    text.add(if noise.has_dot(i % noise.width, i / noise.width) { "1" } else { "0" })
    text.add(if (i + 1) % dots_per_line == 0 { line_break } else { gap })
  }

  text.into_bytes()
}

test "a P1 file in any layout, damaged anywhere, is judged as the plain reader judges it" (
  width: model.NoiseSize,
  seed: u16,
) {
  var rng = random.new(seed)
  noise = Noise { width, height: 1 + rng.below(5), seed: u8.wrap(seed) }
  gap = ["", "", " ", " ", "\t\u{b}\u{c}"][rng.below(5)]
  line_break = ["\n", "\r\n", " \n", "# 01\n", " ".repeat(130)][rng.below(5)]
  var input = plain_file(noise, gap, line_break, 1 + rng.below(200))
  expect decode(input, 1 + rng.below(500)) == noise.pattern()
  input[rng.below(input.size)] =
    [u8('0'), ' ', '#', '2', '/', 8, 14, u8(rng.below(256))][rng.below(8)]
  expect matches_plain_reader(input, 1 + rng.below(500))
}

test "a block of digits takes just the blanks that the plain reader takes" {
  var input = copy "P1 127 1 {"1".repeat(128)}".bytes
  input[40] = u8(each(0..256))
  expect matches_plain_reader(input, 500)
}

const samples = embed "../patterns/"

test "the sample patterns read as the plain reader reads them" {
  for (_, file) in samples { expect decode(file) == plain_pbm.decode(file) }
}
