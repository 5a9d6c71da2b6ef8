import ./model { Noise }

fn rows_of(input: [u8]) -> List<List<u8>> {
  picture = decode(input)
  List.filled_by(picture.height, row => copy picture.row(row))
}

test "both kinds of file, worked by hand" {
  expect rows_of("P1\n3 2\n1 1 0\n0 0 1\n") == [[0xc0], [0x20]]
  expect rows_of("P1 # a comment\r3#another\n2#and one more\n110 # here too\n001")
    == [[0xc0], [0x20]]
  expect rows_of(concat(["P4 3 2\n", [0b1101_1111, 0b0010_0000]])) == [[0xc0], [0x20]]
}

test "bits that look like a blank or a comment are still dots" {
  expect rows_of("P4 8 3\n\n# ") == [[0x0a], [0x23], [0x20]]
}

test "a row can take several words, and repeats down the roll" {
  picture = decode("P1 65 2\n1{"0".repeat(63)}1\n{"1".repeat(65)}")
  expect picture.row(each(0, 2, 1000)) == [0x80, 0, 0, 0, 0, 0, 0, 0, 0x80]
  expect picture.row(1001) == [0xff, 0xff, 0xff, 0xff, 0xff, 0xff, 0xff, 0xff, 0x80]
}

test "what's written reads back the same" (noise: Noise) {
  picture = noise.pattern()
  var file = copy header(picture.width, picture.height).bytes
  for row in 0..picture.height { file.extend(picture.row(row)) }
  expect decode(file) == picture
}

test "a damaged file is refused, with the reason" {
  expect decode(each("", "P", "P2 1 1 1")) fails :not_pbm
  expect decode(
    each("P1", "P1 0 1 ", "P4 1 -1 ", "P1 1 1x1", "P1 1 99999999999999999999 1")
  ) fails :bad_size
  expect decode("P1 2 1 1 2") fails :bad_dot
  expect decode(each("P1 1 1", "P1 2 2 101", "P4 9 1 a")) fails :too_short
  expect decode(each("P1 1 1 11", "P4 8 1 ab")) fails :too_long
}

test "a huge size in a small file takes no memory" {
  expect decode("{each("P1", "P4")} {1 << 56} {1 << 56} 1") fails :too_short
}

test "no damage causes a panic" (is_plain: Bool, position: u8, new_byte: u8?) {
  var input = copy (if is_plain { "P1 #c\n3 2\n110 #d\n001\n" } else { "P4 #c\n9 2\nabcd" }).bytes
  index = Int(position) % input.size
  if new_byte is some(byte) { input[index] = byte } else { input.truncate(index) }
  _ = decode(input) catch _ { return }
}
