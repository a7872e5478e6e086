fn blank() -> Picture { Picture.new(4, 2, _ => 0) }

fn white_ink(letter: u8) -> Rgb? {
  if letter == '#' { 0xFFFFFF } else { none }
}

fn Picture.sketch(self) -> Text {
  var sketch = ""
  for index, pixel in @pixels {
    if index > 0 and index % @width == 0 { sketch.add(" ") }
    sketch.add(if pixel == 0 { "." } else { "#" })
  }

  sketch
}

test "colors mix one channel at a time" {
  expect mix(0xFF0040, 0x00FF80, 0.5) == 0x7F7F60
  expect mix(0x123456, 0xABCDEF, -1.0) == 0x123456 and mix(0x123456, 0xABCDEF, 2.0) == 0xABCDEF
}

test "a line is clipped to the picture" {
  var picture = blank()
  picture.line(Point { x: -2.5, y: -2.5 }, Point { x: 9.5, y: 9.5 }, 0xFFFFFF, 1.0)
  expect picture.sketch() == "#... .#.. ..#. ...#"
}

test "a sprite is centered and zoomed" {
  var picture = blank()
  picture.stamp(["#.", ".#"], Point { x: 2.0, y: 2.0 }, 2.0, white_ink)
  expect picture.sketch() == "##.. ##.. ..## ..##"
}

test "a cell shows one pixel above another" {
  var frame = Frame.new((1, 1))
  Picture.new(1, 1, point => if point.y < 1.0 { 0xFF0000 } else { 0x0000FF }).show(edit frame)
  style = Style { color: :rgb(255, 0, 0), background: :rgb(0, 0, 255) }
  expect frame.runs()[0] == [tui.Run { text: "▀", style }]
}

test "a ball has round corners" {
  var picture = blank()
  picture.ball(Point { x: 2.0, y: 2.0 }, (4.0, 4.0), 0xFF0000)
  expect picture.sketch() == ".##. #### #### .##."
}
