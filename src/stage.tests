import ./vector { from_cm, zero }

test "the low side of the cot is drawn lower" {
  (x, y) = each((1, 0), (-1, 0), (0, 1), (0, -1))
  tilted = Stage.new(56, 21, Vector { x: x * 20 * percent, y: y * 20 * percent })
  low_side = from_cm(60 * x, 60 * y)
  expect tilted.project(low_side).y > Stage.new(56, 21, zero).project(low_side).y
}

test "the floor is painted under the place where an item is drawn" (x: i8, y: i8, tilt: i8) {
  stage = Stage.new(90, 30, Vector { x: Int(tilt) * 5000, y: Int(tilt) * -4000 })
  position = from_cm(x, y)
  expect stage.unproject(stage.project(position)).minus(position).length() <= 2
}

test "the cot fits on a screen of any size, at any tilt" (columns: u8, rows: u8, x: i8, y: i8) {
  slope = each(zero, Vector { x: Int(x) * 7000, y: Int(y) * 4000 })
  stage = Stage.new(Int(columns) + 1, Int(rows) + 1, slope)
  corner = stage.project(from_cm(each(-120, 120), each(-70, 70)))
  expect 0.0 <= corner.x <= F64(columns) + 1.0 and 0.0 <= corner.y <= 2.0 * (F64(rows) + 1.0)
}
