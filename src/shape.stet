// The outline of a climber or an item, seen from above, and what it does to things that hit it.
import ./vector { Vector }

// A circle, or with a `half_length`, a capsule that lies along the cot.
pub data Shape { center: Vector, radius: Size, half_length: Size = 0 }

// The shortest way from the shape's center line to a point.
fn Shape.offset_of(self, point: Vector) -> Vector {
  offset = point.minus(@center)
  Vector { x: offset.x - offset.x.clamp(-@half_length, @half_length), y: offset.y }
}

// Whether a circle covers any of the shape. Just touching it doesn't count.
pub spec fn Shape.overlaps(self, center: Vector, radius: Int) -> Bool {
  opaque

  along = max((center.x - @center.x).abs() - @half_length, 0)
  across = center.y - @center.y
  along * along + across * across < (@radius + radius) * (@radius + radius)
}

// The space between the shape and a circle, which is negative if they overlap.
pub fn Shape.gap(self, center: Vector, radius: Size) -> Int {
  claim (result < 0) == @overlaps(center, radius)

  @offset_of(center).length() - @radius - radius
}

// Whether the shape is in the way of a circle's move. A climber can shuffle or roll onto an item,
// so an overlap only blocks a move that deepens it.
pub fn Shape.blocks(self, start: Vector, end: Vector, radius: Size) -> Bool {
  claim if not @overlaps(start, radius) { result == @overlaps(end, radius) }

  @gap(end, radius) < min(0, @gap(start, radius))
}

// Returns the velocity of something at `position` after it glances off, with a small bounce.
pub fn Shape.deflect(self, position: Vector, velocity: Vector) -> Vector {
  // A bounce adds no speed, apart from rounding.
  claim max(result.x.abs(), result.y.abs()) <= velocity.length() + 1

  outward = @offset_of(position)
  approach = -velocity.dot(outward)
  if approach <= 0 { return velocity }

  proof bounce_within(velocity, outward, approach * 9 / 8, velocity.length() + 1)
  velocity.plus(outward.scaled(approach * 9 / 8, outward.dot(outward)))
}

// A push of up to twice the approach leaves a velocity no faster than it was.
proof fn bounce_within(velocity: Vector, outward: Vector, push: Int, limit: Size) {
  spec square = outward.x * outward.x + outward.y * outward.y
  spec approach = -(velocity.x * outward.x + velocity.y * outward.y)
  spec speed_squared = velocity.x * velocity.x + velocity.y * velocity.y

  require square > 0 and 0 <= push <= 2 * approach and speed_squared <= limit * limit

  claim (velocity.x + outward.x * push / square).abs() <= limit
  claim (velocity.y + outward.y * push / square).abs() <= limit

  // The new velocity before it's rounded, times `square`.
  spec x = velocity.x * square + outward.x * push
  spec y = velocity.y * square + outward.y * push

  // The squared speed goes down by an amount that's never negative.
  prove x * x + y * y == square * square * speed_squared - square * push * (2 * approach - push)
  prove square * push * (2 * approach - push) >= 0
  vector.parts_within(x, y, square * limit)
  rounds_within(velocity.x, outward.x * push, square, limit)
  rounds_within(velocity.y, outward.y * push, square, limit)
}

proof fn rounds_within(whole: Int, part: Int, divisor: Int, limit: Size) {
  require divisor > 0 and (whole * divisor + part).abs() <= divisor * limit
  claim (whole + part / divisor).abs() <= limit
}
