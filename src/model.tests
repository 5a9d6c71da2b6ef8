// A slow and obvious printer, with helpers for the tests that use it. It follows one drop at a
// time, and has the head's measurements written out again, so that it shares no arithmetic with the
// code.
import ./design { Design }
import ./device { Printer, Sweep }
import ./driver { Driver }
import ./head { NozzleSet, Roll }
import ./pattern { Extent, Pattern }
import ./plan { Plan }
import ./wall { Strips }

pub data Drop { nozzle: Int, x: Int, row: Int }

// What the plain printer plays.
pub type PlainDesign = solid | noise(Noise)

fn PlainDesign.has_dot(self, x: Int, row: Int) -> Bool {
  match self {
    :solid => true
    :noise(noise) => noise.has_dot(x, row)
  }
}

pub data PlainPrinter {
  width: Int,
  design: PlainDesign,
  fed: Int = 0,
  is_on_left: Bool = true,
  drops: List<Drop> = [],
}

pub PlainPrinter is Printer {
  fn sweep(edit self, orders: Sweep) {
    is_rightward = orders.direction is :rightward
    if is_rightward != @is_on_left { panic("the carriage is already on that side") }
    for nozzle, turns in orders.turns {
      if turns == 0 { continue }
      for dots_played in 0..@width {
        tick = orders.delays[nozzle % 4] + dots_played
        carriage = if is_rightward { tick - 57 } else { @width - 1 - tick }
        x = if is_rightward { dots_played } else { @width - 1 - dots_played }
        if (turns >> (x % 64)) & 1 == 1 and @design.has_dot(x, orders.first_row + 5 * nozzle) {
          row = @fed - 5 * (251 - nozzle)
          @drops.push(Drop { nozzle, x: carriage + [0, 11, 46, 57][nozzle % 4], row })
        }
      }
    }

    @is_on_left = not @is_on_left
  }

  fn feed(edit self, rows: Size) { @fed += rows }
}

// Every drop that the real driver has the plain printer fire, in order.
pub fn drops_for(design: PlainDesign, plan: Plan) -> List<Drop> {
  var head_driver = Driver(plan), printer = PlainPrinter { width: plan.roll.width, design }
  with Printer = edit printer {
    while not head_driver.is_done() { head_driver.print_pass() }
  }

  printer.drops
}

// Makes a pattern by asking about each position in turn, a row at a time.
pub fn draw<E>(width: Extent, height: Extent, has_dot: fn(Size, Size) -> Bool fails E) -> Pattern
    fails E {
  var rows = List<u8>()
  for row in 0..height {
    for x in 0..width {
      if x % 8 == 0 { rows.push(0) }
      if has_dot(x, row) { rows[rows.size - 1] |= u8(0x80) >> (x % 8) }
    }
  }

  Pattern(width, height, rows) catch _ { panic("these tests send no signal") }
}

pub fn solid_design() -> Frozen<Design> { Frozen.of(Design(draw(1, 1, (_, _) => true))) }

// A pattern with no symmetry, in which about half the positions have a dot.
pub data Noise { width: NoiseSize, height: NoiseSize, seed: u8 }
pub type NoiseSize = Int where 1 <= it <= 300

pub fn Noise.has_dot(self, x: Int, row: Int) -> Bool {
  place = x % @width + row.floor_mod(@height) * 301
  mixed = u64(place + Int(@seed) * 100_003) *% 0x9e37_79b9_7f4a_7c15
  ((mixed ^ (mixed >> 29)) *% 0xbf58_476d_1ce4_e5b9) >> 63 == 1
}

// The same, with each repeat `drop` rows lower than the one to its left.
pub fn Noise.has_dropped_dot(self, drop: Size, x: Int, y: Int) -> Bool {
  @has_dot(x % @width, Int((y - i128(drop) * (x / @width)).floor_mod(@height)))
}

pub fn Noise.pattern(self) -> Pattern { draw(@width, @height, (x, row) => @has_dot(x, row)) }

pub fn Noise.design(self, drop: Size = 0, strips: Strips? = none) -> Frozen<Design> {
  Frozen.of(Design(@pattern(), drop, strips))
}

// Every (row, x) on the roll that should have a dot, in order.
pub fn Noise.dots(self, roll: Roll, drop: Size = 0) -> List<(Int, Int)> {
  var dots = List<(Int, Int)>()
  for row in 0..roll.length {
    for x in 0..roll.width {
      if @has_dropped_dot(drop, x, row) { dots.push((row, x)) }
    }
  }

  dots
}

// Every (row, x) that has a dot in the rows of a P4 file, in order. One in a row's padding counts.
pub fn dots_in(picture: [u8], roll: Roll) -> List<(Int, Int)> {
  row_size = (roll.width + 7) / 8
  if picture.size != row_size * roll.length { panic("the picture isn't the size of the roll") }
  var dots = List<(Int, Int)>()
  for i, byte in picture {
    if byte == 0 { continue }
    for bit in 0..8 {
      if (byte >> (7 - bit)) & 1 == 1 { dots.push((i / row_size, i % row_size * 8 + bit)) }
    }
  }

  dots
}

pub fn set_of(nozzles: [Int]) -> NozzleSet { NozzleSet.where_true(nozzle => nozzles.has(nozzle)) }
