// A wall, and where the strips that cover it lie on the wall and on the roll.
import ./head { Length, Roll, Width }

pub data Wall { width: Length, height: Length }

pub Wall is Shown {
  fn text(self) -> Text { "{@width}x{@height}" }
}

pub Wall is FromText {
  misfit = "must be WIDTHxHEIGHT, each from 1 to 2^56, as in 47244x28350"

  fn read(text: Str) -> Wall? {
    (width, height) = text.cut('x')
    Wall { width: try read_dots(width), height: try read_dots(try height) }
  }
}

fn read_dots(text: Str) -> Length? { Length.of(try text.parse_digits(10)) }

// Each strip is as wide as the roll and as long as the wall is high. They're counted from 0.
pub type Strips {
  pub readonly wall: Wall,
  pub readonly roll: Roll,
  pub readonly overlap: Size,  // The dots that neighbours share.
  pub readonly gap: Size,      // The blank rows between them on the roll.
  pub readonly count: Length,
}
  claim @overlap < @roll.width and is_fewest(@count, @wall, @roll.width, @overlap)
  claim @roll.length == rows_for(@count, @wall, @gap)

// Whether so many strips reach the wall's right edge, and one fewer wouldn't.
pub spec fn is_fewest(count: Int, wall: Wall, width: Int, overlap: Int) -> Bool {
  count >= 1
    and (count - 1) * (width - overlap) + width >= wall.width
    and (count == 1 or (count - 2) * (width - overlap) + width < wall.width)
}

pub spec fn rows_for(count: Int, wall: Wall, gap: Int) -> Int {
  count * wall.height + (count - 1) * gap
}

pub type Misfit = overlap_too_wide | roll_too_long

pub fn Strips.new(wall: Wall, width: Width, overlap: Size, gap: Size) -> Strips fails Misfit {
  claim if succeeds {
    result.wall == wall
      and result.roll.width == width
      and result.overlap == overlap
      and result.gap == gap
  }

  // A wall is refused for no other reason.
  claim if fails Misfit.overlap_too_wide { overlap >= width }
  claim if fails Misfit.roll_too_long {
    every count: Int {
      if is_fewest(count, wall, width, overlap) { rows_for(count, wall, gap) > 1 << 56 }
    }
  }

  if overlap >= width { fail :overlap_too_wide }
  count = 1 + max(wall.width - width, 0).ceil_div(width - overlap)
  rows = i128(count) * (wall.height + gap) - gap
  if rows > 1 << 56 { fail :roll_too_long }
  Strips { wall, roll: Roll { width, length: Int(rows) }, overlap, gap, count }
}

// Where on the wall a strip's left edge hangs.
pub spec fn Strips.left_edge(self, strip: Int) -> Int { strip * (@roll.width - @overlap) }

pub fn Strips.left_of(self, strip: Size) -> Size {
  require strip < @count

  claim result == @left_edge(strip) and result < @wall.width

  strip * (@roll.width - @overlap)
}

// The row of the roll that a strip starts at.
pub spec fn Strips.top_of(self, strip: Int) -> Int { strip * (@wall.height + @gap) }

pub spec fn Strips.is_in_a_strip(self, row: Int) -> Bool {
  0 <= row < @roll.length and row % (@wall.height + @gap) < @wall.height
}

// A row of a strip, where y counts down from the top of the wall.
pub data Place { strip: Size, y: Size }

// This is none for a row that's in a gap, or off the roll.
pub fn Strips.place_of(self, row: Int) -> Place? {
  claim if result is some(place) {
    place.strip < @count and place.y < @wall.height and row == @top_of(place.strip) + place.y
  }

  claim (result is not none) == @is_in_a_strip(row)

  if not (0 <= row < @roll.length) { return none }
  (strip, y) = (row / (@wall.height + @gap), row % (@wall.height + @gap))
  if y >= @wall.height { return none }
  Place { strip, y }
}
