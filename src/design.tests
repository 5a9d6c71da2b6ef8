import ./model

test "the largest roll's dots are counted" {
  count = model.solid_design().count_on(Roll { width: 65_536, length: 1 << 56 })
  expect "{count}" == "4722366482869645213696"
}

test "any roll's dots are counted, whatever its size" (roll: Roll) {
  corner = Design(model.draw(2, 3, (x, row) => x > 0 or row > 0))
  gaps = i128(roll.width.ceil_div(2)) * roll.length.ceil_div(3)
  expect corner.count_on(roll) == i128(roll.width) * roll.length - gaps
}
