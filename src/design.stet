// What belongs on each row of the roll. The printer plays it, and the inspector compares with it.
part proofs/design

import ./dots
import ./head { Roll, Tally, Width }
import ./pattern { Pattern }
import ./stopping
import ./tiling as tilings { Tiling }
import ./wall { Strips }

// With no strips, the tiling runs the whole length of the roll.
pub type Design { pub readonly tiling: Tiling, pub readonly strips: Strips? }

pub spec fn Design.has_dot(self, x: Int, row: Int) -> Bool {
  opaque

  strips = @strips else return @tiling.has_dot(x, row)
  period = strips.wall.height + strips.gap
  wall_x = strips.left_edge(row / period) + x
  strips.is_in_a_strip(row) and wall_x < strips.wall.width and @tiling.has_dot(wall_x, row % period)
}

pub fn Design.new(take pattern: Pattern, drop: Size = 0, strips: Strips? = none) -> Design {
  claim if succeeds { result.strips == strips }
  claim if succeeds {
    every x: Size, y: Int {
      result.tiling.has_dot(x, y) == tilings.has_dropped_dot(pattern, drop, x, y)
    }
  }

  design = Design { tiling: Tiling(pattern, drop), strips }
  if design.is_plain() { return design }
  Design { tiling: design.tiling.widened(), strips }
}

// Whether each row just repeats one of the pattern's, which is quicker to draw and to count.
fn Design.is_plain(self) -> Bool {
  claim if result {
    every x: Int, row: Int { @has_dot(x, row) == @tiling.pattern.has_dot(x, row) }
  }

  @tiling.drop == 0 and @strips is none
}

// Fills a padded row with all that belongs in it.
pub fn Design.tile(self, row: Int, width: Width, edit tiled: [u8]) {
  require tiled.size == dots.padded_bytes_for(width)

  claim every x: Size { dots.dot_at(tiled, x) == (x < width and @has_dot(x, row)) }

  if @is_plain() { return @tiling.pattern.tile(row, width, edit tiled) }
  strips = @strips else return @tiling.draw(0, row, width, edit tiled)
  place = strips.place_of(row) else return tiled.fill(0)
  left = strips.left_of(place.strip)
  proof index_splits(place.strip, place.y, strips.wall.height + strips.gap)
  @tiling.draw(left, place.y, min(width, strips.wall.width - left), edit tiled)
}

// Whether the pattern's rows are already those of a roll this wide, so that they need no drawing.
pub fn Design.has_ready_rows(self, width: Width) -> Bool {
  @is_plain() and @tiling.pattern.width == width
}

// One or more of the `count` rows from this one, as in a P4 file.
pub fn Design.ready_rows(self, width: Width, row: Size, count: Size) -> [u8] {
  proved require @has_ready_rows(width)

  @tiling.pattern.rows_from(row, count)
}

spec fn Design.dots_across(self, width: Int, row: Int) -> Int {
  range_list(0, width).count(x => @has_dot(x, row))
}

// The dots that belong in a roll's first rows, counted one at a time.
pub spec fn Design.dots_down_to(self, width: Int, end: Int) -> Int {
  range_list(0, end).sum(row => @dots_across(width, row))
}

// The dots that belong on a whole roll.
pub fn Design.count_on(self, roll: Roll) -> Tally {
  require if @strips is some(strips) { roll == strips.roll }

  claim if succeeds { result == @dots_down_to(roll.width, roll.length) }

  proof if @is_plain() { @plain_counts_alike(roll.width, roll.length) }
  proof if @strips is none { @uncut_counts_alike(roll.width, roll.length) }
  if @is_plain() { return @tiling.pattern.count_on(roll) }
  strips = @strips else return @tiling.count_in(0, roll.width, roll.length)
  var total: Tally = 0
  for strip in 0..strips.count {
    invariant total == @dots_down_to(roll.width, strips.top_of(strip))

    stopping.check_at(strip * strips.wall.height, strips.wall.height)
    proof @strip_adds_its_dots(strips, strip, strips.wall.height)
    proof @gap_adds_no_dots(strips, strip, strips.gap)
    left = strips.left_of(strip)
    total += @tiling.count_in(left, min(roll.width, strips.wall.width - left), strips.wall.height)
  }

  // A gap after the last strip would have added nothing.
  proof @gap_adds_no_dots(strips, strips.count - 1, strips.gap)
  total
}
