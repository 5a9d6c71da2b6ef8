// Turns rows of dots into firings and back. Both are a transposition of a square of 64 by 64 bits.

pub const lanes = 4

// Four squares side by side, one in each lane of a vector: `squares[line][lane]`.
pub type Squares = [[u64; lanes]; 64]

pub const blank: Squares = [[0; lanes]; 64]

// Swaps the corners of each square, then those of its quarters, and so on down to single bits.
pub simd fn transpose(edit squares: Squares) {
  tested claim every lane in 0..lanes {
    every line in 0..64 {
      every bit in 0..64 {
        has_bit(squares[line][lane], bit) == has_bit((old squares)[bit][lane], line)
      }
    }
  }

  swap_corners(edit squares, 32, 0x0000_0000_ffff_ffff)
  swap_corners(edit squares, 16, 0x0000_ffff_0000_ffff)
  swap_corners(edit squares, 8, 0x00ff_00ff_00ff_00ff)
  swap_corners(edit squares, 4, 0x0f0f_0f0f_0f0f_0f0f)
  swap_corners(edit squares, 2, 0x3333_3333_3333_3333)
  swap_corners(edit squares, 1, 0x5555_5555_5555_5555)
}

// In each block of `2 * half` lines and bits, swaps the high bits of the first lines with the low
// bits of the last.
inline fn swap_corners(edit squares: Squares, half: Int, low_bits: u64) {
  require half is 1 | 2 | 4 | 8 | 16 | 32

  for pair in 0..32 {
    line = pair / half * 2 * half + pair % half
    var first = squares[line], second = squares[line + half]
    for lane in 0..lanes {
      difference = ((first[lane] >> half) ^ second[lane]) & low_bits
      first[lane] ^= difference <<% half
      second[lane] ^= difference
    }

    squares[line] = first
    squares[line + half] = second
  }
}
