// The outline of a climber or an item, seen from above, and what it does to things that hit it.
import ./vector { Vector }

// A circle, or with a `half_length`, a capsule that lies along the cot.
pub data Shape { center: Vector, radius: Size, half_length: Size = 0 }

// The shortest way from the shape's center line to a point.
fn Shape.offset_of(self, point: Vector) -> Vector {
  offset = point.minus(@center)
  Vector { x: offset.x - offset.x.clamp(-@half_length, @half_length), y: offset.y }
}

// Whether a circle covers any of the shape. Just touching it doesn't count.
pub spec fn Shape.overlaps(self, center: Vector, radius: Int) -> Bool {
  opaque

  along = max((center.x - @center.x).abs() - @half_length, 0)
  across = center.y - @center.y
  along * along + across * across < (@radius + radius) * (@radius + radius)
}

// The space between the shape and a circle, which is negative if they overlap.
pub fn Shape.gap(self, center: Vector, radius: Size) -> Int {
  claim (result < 0) == @overlaps(center, radius)

  @offset_of(center).length() - @radius - radius
}

// Whether the shape is in the way of a circle's move. A climber can shuffle or roll onto an item,
// so an overlap only blocks a move that deepens it.
pub fn Shape.blocks(self, start: Vector, end: Vector, radius: Size) -> Bool {
  claim if not @overlaps(start, radius) { result == @overlaps(end, radius) }

  @gap(end, radius) < min(0, @gap(start, radius))
}

// Returns the velocity of something at `position` after it glances off, with a small bounce.
pub fn Shape.deflect(self, position: Vector, velocity: Vector) -> Vector {
  outward = @offset_of(position)
  approach = -velocity.dot(outward)
  if approach <= 0 { return velocity }

  velocity.plus(outward.scaled(approach * 9 / 8, outward.dot(outward)))
}
