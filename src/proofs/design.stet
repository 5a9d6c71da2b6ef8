// What a wall's strips show, and why counting them one at a time counts the whole roll.
part of design

// Cut from the roll and hung in place, a strip shows the tiling that's behind it, and is blank past
// the wall's edge. So two strips agree on each dot that they share, and carry on from one another.
pub proof fn each_strip_shows_its_place(
  design: Design,
  strips: Strips,
  strip: Int,
  x: Int,
  y: Int,
) {
  require design.strips == strips, 0 <= strip < strips.count, 0 <= y < strips.wall.height

  spec wall_x = strip * (strips.roll.width - strips.overlap) + x
  claim 0 <= strips.top_of(strip) + y < strips.roll.length
  claim design.has_dot(x, strips.top_of(strip) + y)
    == (wall_x < strips.wall.width and design.tiling.has_dot(wall_x, y))

  index_splits(strip, y, strips.wall.height + strips.gap)
}

spec fn covers(strips: Strips, strip: Int, wall_x: Int) -> Bool {
  0 <= wall_x - strip * (strips.roll.width - strips.overlap) < strips.roll.width
}

// No part of the wall is left bare.
pub proof fn strips_cover_the_wall(strips: Strips, wall_x: Int) {
  require 0 <= wall_x < strips.wall.width

  claim any strip in 0..strips.count { covers(strips, strip, wall_x) }

  covering = min(wall_x / (strips.roll.width - strips.overlap), strips.count - 1)
  prove 0 <= covering < strips.count and covers(strips, covering, wall_x)
}

// No ink belongs in the gap after a strip.
pub proof fn gaps_are_blank(design: Design, strips: Strips, strip: Int, x: Int, row: Int) {
  require design.strips == strips, 0 <= strip
  require strips.top_of(strip) + strips.wall.height <= row < strips.top_of(strip + 1)

  claim not design.has_dot(x, row)
}

proof fn Design.plain_counts_alike(self, width: Int, end: Int) {
  require @is_plain()

  claim @dots_down_to(width, end) == @tiling.pattern.dots_down_to(width, end)

  prove every row in 0..end {
    @dots_across(width, row) == @tiling.pattern.dots_across(width, row)
  }
}

proof fn Design.uncut_counts_alike(self, width: Int, end: Int) {
  require @strips is none

  claim @dots_down_to(width, end) == @tiling.dots_down_to(0, width, end)

  prove every row in 0..end {
    @dots_across(width, row) == @tiling.dots_across(0, width, row)
  }
}

// A strip's first rows add the dots of the wall that's behind them.
proof fn Design.strip_adds_its_dots(self, strips: Strips, strip: Int, rows: Int) {
  require @strips == strips, 0 <= strip < strips.count, 0 <= rows <= strips.wall.height

  spec width = strips.roll.width
  spec left = strips.left_edge(strip)
  spec shown = min(width, strips.wall.width - left)
  claim @dots_down_to(width, strips.top_of(strip) + rows)
    == @dots_down_to(width, strips.top_of(strip)) + @tiling.dots_down_to(left, shown, rows)

  if rows > 0 {
    @strip_adds_its_dots(strips, strip, rows - 1)
    row = strips.top_of(strip) + rows - 1
    prove row >= 0
    prove every x in 0..width {
      @has_dot(x, row) == (x < shown and @tiling.has_dot(left + x, rows - 1))
    } by {
      each_strip_shows_its_place(self, strips, strip, x, rows - 1)
    }

    prove every end in 0..width + 1 {
      @dots_across(end, row) == @tiling.dots_across(left, min(end, shown), rows - 1)
    }
  }
}

proof fn Design.gap_adds_no_dots(self, strips: Strips, strip: Int, rows: Int) {
  require @strips == strips, 0 <= strip, 0 <= rows <= strips.gap

  spec width = strips.roll.width
  spec bottom = strips.top_of(strip) + strips.wall.height
  claim @dots_down_to(width, bottom + rows) == @dots_down_to(width, bottom)

  if rows > 0 {
    @gap_adds_no_dots(strips, strip, rows - 1)
    prove every x in 0..width { not @has_dot(x, bottom + rows - 1) } by {
      gaps_are_blank(self, strips, strip, x, bottom + rows - 1)
    }

    prove @dots_across(width, bottom + rows - 1) == 0
  }
}
