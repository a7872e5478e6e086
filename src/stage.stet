// The camera, and the scenery behind everything else: the cliff, the sky and the cot's floor.
import ./cot { percent }
import ./menu
import ./picture { Point, Rgb, mix, whole }
import ./shape { Shape }
import ./vector { Vector, cm }

// The scene is laid out in units, which are pixels on an 80 by 24 terminal.
const scene_width = 56.0
const scene_height = 42.0
const unit = F64(5 * cm)

// How far the middle of the cot is below that of the screen, to make room for the rigging.
const cot_offset = 3.0

// The camera looks down at the cot from in front, which shortens both depth and height.
const depth_scale = 0.8
const height_scale = 0.55

pub data Stage {
  center: Point,  // the middle of the cot
  zoom: F64,      // pixels to a unit
  slope: Vector,
  is_frosty: Bool,
}

pub fn Stage.new(columns: Size, rows: Size, slope: Vector, is_frosty: Bool = false) -> Stage {
  require columns > 0 and rows > 0

  // On a steep tilt, the camera pulls back to keep the lowest corner and its underside in sight.
  (along, out) = descent(slope)
  corner_drop = (F64(cot.half_length) * along.abs() + F64(cot.half_width) * out) / unit
  height = max(scene_height, 2.0 * (cot_offset + corner_drop + 1.0))
  zoom = min(F64(columns) / scene_width, F64(2 * rows) / height)
  Stage {
    center: Point { x: F64(columns) / 2.0, y: F64(rows) + cot_offset * zoom },
    zoom,
    slope,
    is_frosty,
  }
}

// How far down the screen the floor goes, for each step along it and for each step out.
fn descent(slope: Vector) -> (F64, F64) {
  scale = height_scale / F64(100 * percent)
  (F64(slope.x) * scale, depth_scale + F64(slope.y) * scale)
}

// Where a position on the floor appears, if it's raised by `lift` units.
pub fn Stage.project(self, position: Vector, lift: F64 = 0.0) -> Point {
  (along, out) = descent(@slope)
  (x, y) = (F64(position.x) / unit, F64(position.y) / unit)
  @center.moved(x * @zoom, (x * along + y * out - lift) * @zoom)
}

// The position in the floor's plane that appears at a point.
fn Stage.unproject(self, point: Point) -> Vector {
  (along, out) = descent(@slope)
  (x, y) = @in_units(point)
  Vector { x: whole(x * unit), y: whole((y - x * along) / out * unit) }
}

fn Stage.in_units(self, point: Point) -> (F64, F64) {
  ((point.x - @center.x) / @zoom, (point.y - @center.y) / @zoom)
}

// The scenery's color at a point. The floor is lit up around `goal`.
pub fn Stage.shade(self, point: Point, goal: Shape?, seconds: F64) -> Rgb {
  position = @unproject(point)
  if cot.contains(position) { return @floor_color(position, goal) }

  is_underside = cot.contains(@unproject(point.moved(0.0, -@zoom)))
  if is_underside { return 0x3A3F4A }

  (x, y) = @in_units(point)
  cliff_edge = 17.0 - 0.3 * y + 1.5 * (y * 0.6).sin() - max(0.0, y - 6.0) * 1.2
  if x < cliff_edge { rock_color(x, y) } else { sky_color(x, y, seconds) }
}

// The scenery as a character, for a terminal without colors.
pub fn Stage.sketch(self, point: Point, goal: Shape?) -> Str {
  position = @unproject(point)
  if not cot.contains(position) { return "░" }
  if is_lit(position, goal) { return ":" }

  // Frost is only shown around the edge, where it can't be mistaken for the level mark.
  is_near_edge =
    position.x.abs() > cot.half_length - 5 * cm or position.y.abs() > cot.half_width - 13 * cm
  if @is_frosty and is_near_edge { "*" } else { " " }
}

fn is_lit(position: Vector, goal: Shape?) -> Bool {
  goal is some(area) and area.gap(position, 0) < 9 * cm
}

fn Stage.floor_color(self, position: Vector, goal: Shape?) -> Rgb {
  // The hem is a whole unit wide as the camera sees it, or it would be drawn with gaps.
  (_, out) = descent(@slope)
  from_end = F64(cot.half_length - position.x.abs())
  from_side = F64(cot.half_width - position.y.abs()) * out
  if min(from_end, from_side) <= unit {
    return if @is_frosty { 0xF2F8FF } else { 0xAEB6C2 }
  }

  stove_gap = menu.stove_spot.gap(position, 0)
  if stove_gap < -2 * cm { return 0xFF6A3D }
  if stove_gap < 4 * cm { return 0x4A2420 }
  if is_lit(position, goal) { return 0x7FA868 }

  // The floor darkens in bands as it gets lower, so the slope reads like a contour map.
  drop = position.dot(@slope) / (100 * percent)
  (high, low) = if @is_frosty { (0x7C9CC0, 0x22344F) } else { (0x3F8F86, 0x0F3340) }
  fabric = mix(high, low, 0.5 + F64(drop / (4 * cm)) * 0.08)
  if @is_frosty and has_crystal(position) { mix(fabric, 0x9CDCFF, 0.25) } else { fabric }
}

fn has_crystal(position: Vector) -> Bool {
  (position.x.floor_div(5 * cm) + 5 * position.y.floor_div(6 * cm)).floor_mod(13) == 0
}

fn rock_color(x: F64, y: F64) -> Rgb {
  across = (x + 1.6 * (y * 0.23 + x * 0.4).sin()) / 8.0
  pillar = across.floor()
  block = (y / 13.0 + pillar * 0.37 + x * 0.02).floor()
  is_crack = across - pillar < 0.12
  stone = if is_crack {
    0x54464A
  } else {
    mix(0x6E5C58, 0x8A7366, (pillar * 5.1 + block * 2.3).sin().abs())
  }

  // The wall fades into the mist below.
  mix(stone, 0xB9B4C8, ((y - 4.0) / 3.0).floor() * 0.1)
}

fn sky_color(x: F64, y: F64, seconds: F64) -> Rgb {
  if y > 16.0 + 1.2 * (x * 0.5).sin() + 0.8 * (x * 1.3).sin() { return 0x7F95AE }
  if (y - 13.0).abs() < 1.6 * (x * 0.25 - seconds.floor() * 0.1).sin() { return 0xFFF4EA }
  if (x - 25.0).hypot(y + 16.0) < 3.2 { return 0xFFF0B0 }
  mix(0x7FA6D8, 0xFFD2A6, ((y + 26.0) / 4.0).floor() * 0.14)
}
