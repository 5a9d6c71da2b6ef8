// Netpbm's black-and-white pictures, in which 1 is a dot of ink.
//
// A file starts with P1 or P4, a width and a height, with blanks or # comments between them. P1
// then has a digit for each dot. P4 has one blank and then a bit for each, highest first, with each
// row padded to a whole byte.
import masks
import ./dots
import ./packer { Packer }
import ./pattern { Extent, Pattern }
import ./stopping { Stopped }

pub table Damage | message: Str {
  not_pbm        | "it isn't a PBM picture, which starts with P1 or P4"
  bad_size       | "its width and height have to be whole numbers, from 1 to 2^56"
  bad_dot        | "it has a dot that isn't 0 or 1"
  too_short      | "it has fewer dots than its width and height call for"
  too_long       | "it goes on after its last dot"
}

const blanks = ascii_set(" \t\r\n\u{b}\u{c}")
const line_ends = ascii_set("\r\n")

// The start of a P4 file, which its rows then follow.
pub fn header(width: Extent, height: Extent) -> Text { "P4\n{width} {height}\n" }

// The bytes in a whole P4 file, or the largest Int if there are more than that.
pub fn file_size(width: Extent, height: Extent) -> Int {
  dots.bytes_for(width).saturating_mul(height).saturating_add(header(width, height).size)
}

// What a Decoder expects next.
type Stage =
  | letter
  | kind
  | width
  | height(width: Extent)
  | separator(width: Extent, height: Extent)
  | digits(Packer)
  | bits(Bits)

// The rows of a P4 file, which are kept as they come.
data Bits { width: Extent, height: Extent, bytes_left: Int, rows: List<u8> }

// Reads a file a piece at a time, so that only its dots are ever held.
pub type Decoder {
  input_size: Size,
  stage: Stage = :letter,
  is_plain: Bool = false,
  is_in_comment: Bool = false,
  number: Size? = none,  // The digits so far of the width or the height.
}

// The file's size only says how much memory to set aside, so it can be 0 if it isn't known.
pub fn Decoder.new(input_size: Size) -> Decoder { Decoder { input_size } }

pub fn Decoder.add(edit self, piece: [u8]) fails Damage {
  var at: Size = 0
  while at < piece.size {
    if @is_in_comment {
      at += piece[at..].find_in_or_end(line_ends)
      @is_in_comment = at == piece.size
    } else if edit @stage is :bits(bits) {
      return bits.add(piece[at..])
    } else if edit @stage is :digits(packer) {
      at += add_digits(edit packer, piece[at..])
      if at < piece.size {
        if piece[at] != '#' {
          fail if packer.is_full() { :too_long } else { :bad_dot }
        }

        @is_in_comment = true
      }
    } else {
      @add_header_byte(piece[at])
      at += 1
    }
  }
}

pub fn Decoder.finish(take self) -> Pattern fails Damage | Stopped {
  match take @stage {
    :letter | :kind => fail :not_pbm
    :width => fail :bad_size
    :height(_) => fail if (@number else 0) == 0 { :bad_size } else { :too_short }
    :separator(_, _) => fail :too_short
    :digits(packer) => packer.into_pattern() else fail :too_short
    :bits(bits) => {
      if bits.bytes_left > 0 { fail :too_short }
      Pattern(bits.width, bits.height, take bits.rows)
    }
  }
}

fn Decoder.add_header_byte(edit self, byte: u8) fails Damage {
  if @stage is :letter {
    if byte != 'P' { fail :not_pbm }
    @stage = :kind
  } else if @stage is :kind {
    if byte is not '1' | '4' { fail :not_pbm }
    @is_plain = byte == '1'
    @stage = :width
  } else if byte.is_digit() {
    @number = Size.of((@number else 0) * 10 + Int(byte - '0')) else fail :bad_size
  } else {
    @end_number()
    if byte == '#' {
      @is_in_comment = true
    } else if not blanks.has(byte) {
      fail :bad_size
    } else if @stage is :separator(width, height) {
      @start_rows(width, height)
    }
  }
}

fn Decoder.end_number(edit self) fails Damage {
  number = @number.take() else return
  extent = Extent.of(number) else fail :bad_size
  @stage = if @stage is :height(width) { :separator(width, extent) } else { :height(extent) }
}

fn Decoder.start_rows(edit self, width: Extent, height: Extent) {
  // A size that overflows is more than any file has, so it ends as :too_short.
  size = dots.bytes_for(width).saturating_mul(height)
  var rows = List<u8>()
  rows.reserve_exact(min(size, @input_size))
  @stage = if @is_plain {
    :digits(Packer(width, height, rows))
  } else {
    :bits(Bits { width, height, bytes_left: size, rows })
  }
}

fn Bits.add(edit self, piece: [u8]) fails Damage {
  size = min(piece.size, @bytes_left)
  @rows.extend(piece[..size])
  @bytes_left -= size
  if size == piece.size { return }

  // Blanks may follow the rows, unless they could be the last dots of rows that start later.
  if piece.skip(size, blanks) < piece.size or starts_with_blank_line(@rows) { fail :too_long }
}

// Such a line could be the rest of the header's, as when that ends in CR LF.
fn starts_with_blank_line(rows: [u8]) -> Bool {
  end = rows.skip(0, blanks)
  end == rows.size or rows[..end].has('\n')
}

// Reads digits and blanks up to the first other byte, and returns how many bytes that was.
simd fn add_digits(edit packer: Packer, text: [u8]) -> Size fails Damage {
  var at: Size = 0
  while at + 64 <= text.size {
    block = text[at..at + 64]
    ones = masks.bitmask_x64(i => block[i] == '1')
    gaps = masks.bitmask_x64(i => (block[i] | 1) != '1')
    if gaps != masks.bitmask_x64(i => (block[i] == ' ') | (block[i] -% '\t' <= 4)) { break }
    if not packer.add(close_gaps(ones, gaps), 64 - gaps.count_ones()) { fail :too_long }
    at += 64
  }

  for i, byte in text[at..] {
    if byte is '0' | '1' {
      if not packer.add(u64(byte - '0'), 1) { fail :too_long }
    } else if not blanks.has(byte) {
      return at + i
    }
  }

  text.size
}

const even_bits: u64 = 0x5555_5555_5555_5555

// Moves the bits down to fill the gaps, in which they have to be 0.
inline fn close_gaps(bits: u64, gaps: u64) -> u64 {
  // Files often have a blank after each digit.
  if gaps == even_bits or gaps == ~even_bits { return pack_even_bits(bits >> Int(gaps & 1)) }
  var closed = bits, left = gaps
  while left != 0 {
    below = ~left & (left - 1)
    closed = (closed & below) | ((closed >> 1) & ~below)
    left = masks.clear_first_set_bit(left) >> 1
  }

  closed
}

inline fn pack_even_bits(bits: u64) -> u64 {
  pairs = (bits | (bits >> 1)) & 0x3333_3333_3333_3333
  fours = (pairs | (pairs >> 2)) & 0x0f0f_0f0f_0f0f_0f0f
  eights = (fours | (fours >> 4)) & 0x00ff_00ff_00ff_00ff
  sixteens = (eights | (eights >> 8)) & 0x0000_ffff_0000_ffff
  (sixteens | (sixteens >> 16)) & 0xffff_ffff
}
