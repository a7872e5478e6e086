import ./vector { cm, from_cm, zero }

const capsule = Shape { center: zero, radius: 10 * cm, half_length: 20 * cm }

test "a gap is measured from the nearest part of a capsule" {
  expect capsule.gap(from_cm(15, 30), 5 * cm) == 15 * cm
  expect capsule.gap(from_cm(-50, 40), 5 * cm) == 35 * cm
  expect capsule.gap(zero, 5 * cm) == -15 * cm
}

test "a shape blocks a move into it, but not a move toward it or out of it" {
  expect capsule.blocks(from_cm(0, 16), from_cm(0, 14), 5 * cm)
  expect not capsule.blocks(from_cm(0, 17), from_cm(0, 15), 5 * cm)
  expect not capsule.blocks(from_cm(0, 3), from_cm(0, 4), 5 * cm)
}

test "a glancing blow keeps the speed along the surface" {
  expect capsule.deflect(from_cm(0, 15), from_cm(3, -8)) == from_cm(3, 1)
  expect capsule.deflect(zero, from_cm(3, -8)) == from_cm(3, -8)
}
