type Few = Int where 1 <= it <= 40

test "a wall is two numbers with an x between them" {
  expect Wall.read("47244x28350") == Wall { width: 47_244, height: 28_350 }
  expect Wall.read("1x72057594037927936") == Wall { width: 1, height: 1 << 56 }
}

test "a wall that's malformed or out of range is refused" {
  malformed = ["", "10", "x", "10x", "x2", "10X2", "10x2x3", "10 x2", "+10x2", "10x-2", "1.5x2"]
  out_of_range = [
    "0x2", "10x0", "72057594037927937x1", "1x72057594037927937", "1x18446744073709551617",
  ]
  expect Wall.read(each(malformed)) is none and Wall.read(each(out_of_range)) is none
}

test "a wall needs another strip just when it passes the last one's edge" {
  (wall_width, count) = each((1, 1), (2, 1), (8, 1), (9, 2), (14, 2), (15, 3), (20, 3), (21, 4))
  expect Strips(Wall { width: wall_width, height: 2 }, 8, 2, 0).count == count
}

test "strips are laid out as they would be one at a time" (
  wall_width: Few,
  height: Few,
  width: Few,
  shared: u8,
  gap: u8,
) {
  overlap = Int(shared) % width
  var lefts: List<Int> = [0]
  while lefts[lefts.size - 1] + width < wall_width {
    lefts.push(lefts[lefts.size - 1] + width - overlap)
  }

  strips = Strips(Wall { width: wall_width, height }, width, overlap, gap)
  var places = List<Place?>()
  for strip, left in lefts {
    expect strips.left_of(strip) == left
    if strip > 0 { places.grow_by(gap, none) }
    for y in 0..height { places.push(Place { strip, y }) }
  }

  expect strips.count == lefts.size and strips.roll == Roll { width, length: places.size }
  for row in -300..places.size + 300 { expect strips.place_of(row) == (places.get(row) else none) }
}

test "an overlap has to be less than the width, even for one strip" {
  expect Strips(
    Wall { width: each(1, 10), height: 2 },
    4,
    each(4, 5, 1 << 56),
    0,
  ) fails :overlap_too_wide
}

test "the roll may be 2^56 rows long, and no longer" {
  most = 1 << 56
  expect Strips(Wall { width: most, height: 1 }, 65_536, 65_535, 0).count == most - 65_535
  expect Strips(Wall { width: most, height: 1 }, 1, 0, 0).roll.length == most
  expect Strips(Wall { width: 4, height: most }, 4, 0, most).roll.length == most
  expect Strips(Wall { width: 5, height: 1 }, 4, 0, most - 2).roll.length == most
  expect Strips(Wall { width: 5, height: 1 }, 4, 0, most - 1) fails :roll_too_long
  expect Strips(Wall { width: most, height: most }, 1, 0, each(0, most)) fails :roll_too_long
}
