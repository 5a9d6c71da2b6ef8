// Packs a stream of dots into a pattern's rows.
import ./pattern { Extent, Pattern }

// How many dots a word has.
pub type Count = Int where 0 <= it <= 64

pub type Packer {
  width: Extent,
  height: Extent,
  rows_left: Size,
  left_in_row: Size,
  rows: List<u8>,

  // The bits that come after those, until there's a word of them. The first is the lowest.
  pending: u64 = 0,
  pending_count: Count = 0,
}

// `rows` is empty, and is only passed for its memory.
pub fn Packer.new(width: Extent, height: Extent, take rows: List<u8>) -> Packer {
  Packer { width, height, rows_left: height, left_in_row: width, rows }
}

pub fn Packer.is_full(self) -> Bool { @rows_left == 0 }

// Adds the lowest `count` bits, lowest first. The others have to be 0. It returns false if the
// pattern has no room for them all.
pub inline fn Packer.add(edit self, bits: u64, count: Count) -> Bool {
  if count >= @left_in_row { return @add_across_rows(bits, count) }
  @put(bits, count)
  @left_in_row -= count
  true
}

fn Packer.add_across_rows(edit self, bits: u64, count: Count) -> Bool {
  var rest = bits, rest_count = count
  while rest_count > 0 and not @is_full() {
    taken = min(rest_count, @left_in_row)
    @put(rest & (u64.max_value() >> (64 - taken)), taken)
    rest = rest >> 1 >> (taken - 1)
    rest_count -= taken
    @left_in_row -= taken
    if @left_in_row == 0 {
      @put(0, (8 - @width % 8) % 8)
      @rows_left -= 1
      if not @is_full() { @left_in_row = @width }
    }
  }

  rest_count == 0
}

inline fn Packer.put(edit self, bits: u64, count: Count) {
  filled = @pending_count
  @pending |= bits <<% filled
  if filled + count >= 64 {
    @rows.put_be64(@pending.reverse_bits())

    // Shifting twice gives 0 when nothing was pending, where one shift would have to be by 64.
    @pending = bits >> 1 >> (63 - filled)
  }

  @pending_count = (filled + count) % 64
}

// This is none if some dots haven't come.
pub fn Packer.into_pattern(take self) -> Pattern? {
  if not @is_full() { return none }
  last_bytes = @pending.reverse_bits().be_bytes()
  count = @pending_count / 8
  (width, height) = (@width, @height)
  var rows = take @rows
  rows.extend(last_bytes[..count])
  Pattern(width, height, rows)
}
