// Positions, velocities and slopes on the cot's floor. The origin is the middle of the cot, x runs
// to the right, and y runs away from the cliff.

// Lengths are whole micrometers, so that a seed plays out the same way on every machine.
pub const mm = 1000
pub const cm = 10 * mm

pub data Vector { x: Int, y: Int }

pub const zero = Vector { x: 0, y: 0 }

pub fn from_cm(x: Int, y: Int) -> Vector { Vector { x: x * cm, y: y * cm } }

pub fn Vector.plus(self, other: Vector) -> Vector { Vector { x: @x + other.x, y: @y + other.y } }

pub fn Vector.minus(self, other: Vector) -> Vector { Vector { x: @x - other.x, y: @y - other.y } }

pub fn Vector.dot(self, other: Vector) -> Int { @x * other.x + @y * other.y }

// Rounds down.
pub fn Vector.length(self) -> Int { @dot(self).isqrt() }

// Multiplies by a fraction, and rounds toward zero.
pub fn Vector.scaled(self, numerator: Int, denominator: Int) -> Vector {
  require denominator > 0

  Vector { x: @x * numerator / denominator, y: @y * numerator / denominator }
}

// Keeps the direction and takes `amount` off the length, as far as zero.
pub fn Vector.shortened(self, amount: Size) -> Vector {
  claim min(@x, 0) <= result.x <= max(@x, 0) and min(@y, 0) <= result.y <= max(@y, 0)

  length = @length()
  if length <= amount { zero } else { @scaled(length - amount, length) }
}

expect from_cm(3, -4).length() == 5 * cm
expect from_cm(6, -8).shortened(5 * cm) == from_cm(3, -4)
expect from_cm(3, -4).shortened(6 * cm) == zero
