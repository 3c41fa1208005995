import ./samples { area, noon }

fn Cloth.add_layer(edit self, depth: Row) {
  self = @soaked(depth, 20s)
  expect @set_if_aired(@hang(noon))
}

test "a layer reaches the bare squares under the surface" {
  var cloth = Cloth()
  cloth.set_paste(area("a1-b9"), true)
  cloth.set_paste(area("b2"), false)
  cloth.add_layer(2)
  expect cloth.dye() == 11 + 12
  expect [0, 1, 2, 13, 14, 25, 28].map(at => cloth.squares[at].blue) == [0, 0, 1, 0, 1, 1, 0]
}

test "a layer sets only after its whole time on the line" {
  var cloth = Cloth().soaked(1, 20s)
  expect not cloth.set_if_aired(noon + 24h)
  expect cloth.hang(noon) == noon + 20s
  expect cloth.hang(noon + 1s) fails :already_hanging
  expect not cloth.set_if_aired(noon + 20s - 1us) and not cloth.set_if_aired(noon - 24h)
  expect cloth.set_paste(area("a1"), true) fails :still_green
  expect cloth.set_if_aired(noon + 20s)
  expect cloth.squares[0] == Square { blue: 1 }
}

test "a rinse takes off the green layer, and none of the blue" {
  var cloth = Cloth()
  cloth.add_layer(1)
  expect cloth.rinse() fails :no_green_layer

  before = cloth
  cloth = cloth.soaked(3, 20s)
  _ = cloth.hang(noon)
  expect cloth.rinse() == 39
  expect cloth == before
}

test "the darkest squares take no more dye" {
  var cloth = Cloth()
  for _ in 0..darkest { cloth.add_layer(1) }
  cloth.add_layer(2)
  expect cloth.dye() == 13 * darkest + 13
}
