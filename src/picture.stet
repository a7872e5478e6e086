// A grid of pixels that's shown two to a cell, which makes them about square.
import extra/tui { Color, Frame, Style }

// A color, as 0xRRGGBB.
pub type Rgb = Int where 0 <= it <= 0xFFFFFF

// A place in pixels from the top left, which may be outside the picture.
pub data Point { x: F64, y: F64 }

pub type Picture { pub readonly width: Size, pub readonly height: Size, pixels: List<Rgb> }

pub fn Point.moved(self, right: F64, down: F64) -> Point { Point { x: @x + right, y: @y + down } }

pub fn whole(value: F64) -> Int { value.floor().to_int() else panic("a coordinate is finite") }

// Returns `base` with `share` of `other` mixed in. A share outside 0 to 1 gives one or the other.
pub fn mix(base: Rgb, other: Rgb, share: F64) -> Rgb {
  parts = (share * 256.0).to_int_clamped(0, 256)
  [0, 8, 16].sum(shift => {
    ((((base >> shift) & 0xFF) * (256 - parts) + ((other >> shift) & 0xFF) * parts) / 256) << shift
  })
}

pub fn terminal_color(color: Rgb) -> Color {
  :rgb(u8(color >> 16), u8((color >> 8) & 0xFF), u8(color & 0xFF))
}

// Returns a picture that covers this many cells. `shade` gets the middle of each pixel.
pub fn Picture.new(columns: Size, rows: Size, shade: fn(Point) -> Rgb) -> Picture {
  pixels = List.filled_by(columns * rows * 2, index => {
    shade(Point { x: F64(index % columns) + 0.5, y: F64(index / columns) + 0.5 })
  })

  Picture { width: columns, height: rows * 2, pixels }
}

fn Picture.index_of(self, x: Int, y: Int) -> Int? {
  if 0 <= x < @width and 0 <= y < @height { y * @width + x } else { none }
}

fn Picture.plot(edit self, x: Int, y: Int, color: Rgb, opacity: F64 = 1.0) {
  index = @index_of(x, y) else return
  @pixels[index] = mix(@pixels[index], color, opacity)
}

pub fn Picture.line(edit self, start: Point, end: Point, color: Rgb, opacity: F64) {
  (across, down) = (end.x - start.x, end.y - start.y)
  steps = max(1, whole(max(across.abs(), down.abs())))
  for step in 0..=steps {
    point = start.moved(across * F64(step) / F64(steps), down * F64(step) / F64(steps))
    @plot(whole(point.x), whole(point.y), color, opacity)
  }
}

// Draws a sprite, whose rows have a letter for each pixel. `ink` gives none for a clear one.
pub fn Picture.stamp(edit self, rows: [Str], center: Point, zoom: F64, ink: fn(u8) -> Rgb?) {
  require rows.size > 0

  (left, width) = span(center.x, F64(rows[0].size) * zoom)
  (top, height) = span(center.y, F64(rows.size) * zoom)
  for y in 0..height {
    row = rows[(2 * y + 1) * rows.size / (2 * height)]
    for x in 0..width {
      letter = row[(2 * x + 1) * row.size / (2 * width)]
      if ink(letter) is some(color) { @plot(left + x, top + y, color) }
    }
  }
}

// Draws a shiny oval of this size in pixels. Unlike a tiny sprite, it stays round at any zoom.
pub fn Picture.ball(edit self, center: Point, size: (F64, F64), color: Rgb) {
  (left, width) = span(center.x, size.0)
  (top, height) = span(center.y, size.1)
  for y in 0..height {
    for x in 0..width {
      (across, down) = (F64(2 * x + 1) / F64(width) - 1.0, F64(2 * y + 1) / F64(height) - 1.0)
      shine = 0.5 - 0.7 * (across + 0.3).hypot(down + 0.3)
      if across.hypot(down) <= 1.0 { @plot(left + x, top + y, mix(color, 0xFFFFFF, shine)) }
    }
  }
}

// Returns the first pixel and the number of pixels that best cover a length around `middle`.
fn span(middle: F64, length: F64) -> (Int, Int) {
  count = whole(length + 0.5)
  (whole(middle - F64(count - 1) / 2.0), count)
}

pub fn Picture.show(self, edit frame: Frame) {
  for row in 0..@height / 2 {
    for column in 0..@width {
      upper = terminal_color(@pixels[2 * row * @width + column])
      lower = terminal_color(@pixels[(2 * row + 1) * @width + column])
      if upper == lower {
        frame.put(column, row, " ", Style { background: lower })
      } else {
        frame.put(column, row, "▀", Style { color: upper, background: lower })
      }
    }
  }
}
