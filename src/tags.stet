// Words and arrows that are written over the picture, and kept from hiding one another.
import extra/tui { Frame, Style }
import ./picture { Point, Rgb, terminal_color, whole }

pub data Tag { text: Text, center: Point, color: Rgb = 0xFFFFFF }

// A run of cells in one row.
data Place { column: Int, row: Int, width: Size }

// Writes each tag as near to its center as the earlier ones and the frame's edges allow. One is
// left out only if there's no room for it anywhere.
pub fn write(edit frame: Frame, tags: [Tag]) {
  var taken = List<Place>()
  for tag in tags {
    place = nearest_free(frame, tag.wanted_place(), taken) else continue
    style = Style { color: terminal_color(tag.color), background: terminal_color(0x1B4048) }
    frame.put(place.column, place.row, tag.text, style)
    taken.push(place)
  }
}

fn Tag.wanted_place(self) -> Place {
  width = @text.char_count()
  Place { column: whole(@center.x) - width / 2, row: whole(@center.y / 2.0), width }
}

fn nearest_free(frame: Frame, wanted: Place, taken: [Place]) -> Place? {
  last_column = frame.columns - wanted.width
  if last_column < 0 { return none }

  // In any row, the nearest free place is in the wanted column or right beside another tag.
  var columns: List<Int> = [wanted.column]
  for other in taken {
    columns.extend([other.column - wanted.width - 1, other.column + other.width + 1])
  }

  var free = List<Place>()
  for row in 0..frame.rows {
    for column in columns {
      place = Place { column: column.clamp(0, last_column), row, width: wanted.width }
      if not taken.any(other => other.touches(place)) { free.push(place) }
    }
  }

  free.min_by(place => place.squared_distance(wanted))
}

// Two tags with no space between them would read as one word.
fn Place.touches(self, other: Place) -> Bool {
  @row == other.row and @column <= other.column + other.width and other.column <= @column + @width
}

// A cell is twice as tall as it's wide.
fn Place.squared_distance(self, other: Place) -> Int {
  (@column - other.column).pow(2) + (2 * (@row - other.row)).pow(2)
}
