fn written(size: (Int, Int), tags: [(Str, Int, Int)]) -> List<Text> {
  var frame = Frame.new(size)
  write(edit frame, tags.map(((text, column, row)) => {
    Tag { text, center: Point { x: F64(column), y: F64(2 * row) } }
  }))

  frame.text().lines().map(line => Text(line.trim_end()))
}

test "a tag with room is centered on its point" {
  expect written((12, 2), [("egg", 2, 0), ("pan", 8, 1)]) == [" egg", "       pan"]
}

test "a later tag gives way to the side or to another row, whichever is nearer" {
  expect written((12, 1), [("egg", 2, 0), ("pan", 5, 0)]) == [" egg pan"]
  expect written((12, 2), [("egg", 2, 0), ("pan", 2, 0)]) == [" egg", " pan"]
}

test "a tag beyond an edge is brought inside, and one with no room is left out" {
  expect written((8, 2), [("egg", -5, -5), ("pan", 20, 9)]) == ["egg", "     pan"]
  expect written((5, 1), [("orange", 2, 0), ("egg", 2, 0), ("pan", 2, 0)]) == [" egg"]
}
