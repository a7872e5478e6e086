import ./vector { from_cm, zero }

fn load(kilograms: Size, x: Int, y: Int) -> Load {
  Load { grams: kilograms * 1000, position: from_cm(x, y) }
}

test "an empty cot hangs level" { expect balance([]) == zero }

test "the center of mass hangs below the anchor" {
  // With the cot's 9 kg, the center of mass is at (54, -27), and the anchor is 120 cm up.
  expect balance([load(81, 60, -30)]) == Vector { x: 450_000, y: -225_000 }
}

test "a light load far out balances a heavy one close in" {
  expect balance([load(80, 20, -10), load(20, -80, 40)]) == zero
}

test "weight in the middle steadies the cot" {
  expect balance([load(10, 100, 0), load(50, 0, 0)]).x < balance([load(10, 100, 0)]).x
}

test "the cot is nearly at its balance in a second, and then settles exactly" {
  target = Vector { x: 30 * percent, y: -10 * percent }
  var slope = zero
  for _ in 0..ticks_per_second { slope = swing(slope, target) }
  expect 0 < target.minus(slope).length() < percent / 2

  for _ in 0..2 * ticks_per_second { slope = swing(slope, target) }
  expect slope == target
}

test "confining moves only what sticks out" {
  expect confine(from_cm(10, -20), 5 * cm) == from_cm(10, -20)
  expect confine(from_cm(118, -90), 5 * cm) == from_cm(115, -65)
}
