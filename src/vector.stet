// Positions, velocities and slopes on the cot's floor. The origin is the middle of the cot, x runs
// to the right, and y runs away from the cliff.

// Lengths are whole micrometers, so that a seed plays out the same way on every machine.
pub const mm = 1000
pub const cm = 10 * mm

pub data Vector { x: Int, y: Int }

pub const zero = Vector { x: 0, y: 0 }

pub fn from_cm(x: Int, y: Int) -> Vector { Vector { x: x * cm, y: y * cm } }

pub fn Vector.plus(self, other: Vector) -> Vector { Vector { x: @x + other.x, y: @y + other.y } }

pub fn Vector.minus(self, other: Vector) -> Vector { Vector { x: @x - other.x, y: @y - other.y } }

pub fn Vector.dot(self, other: Vector) -> Int { @x * other.x + @y * other.y }

// Rounds down.
pub fn Vector.length(self) -> Int { @dot(self).isqrt() }

// Multiplies by a fraction, and rounds toward zero.
pub fn Vector.scaled(self, numerator: Int, denominator: Int) -> Vector {
  require denominator > 0

  Vector { x: @x * numerator / denominator, y: @y * numerator / denominator }
}

// Keeps the direction and takes `amount` off the length, as far as zero.
pub fn Vector.shortened(self, amount: Size) -> Vector {
  claim min(@x, 0) <= result.x <= max(@x, 0) and min(@y, 0) <= result.y <= max(@y, 0)

  length = @length()
  if length <= amount { zero } else { @scaled(length - amount, length) }
}

pub spec fn Vector.is_within(self, limit: Int) -> Bool { @x * @x + @y * @y <= limit * limit }

// Keeps the direction, and brings the length within `limit`.
pub fn Vector.limited(self, limit: Size) -> Vector {
  claim result.is_within(limit)

  length = @length()
  if length < limit { return self }

  proof scaled_within(self, limit, length + 1)
  @scaled(limit, length + 1)
}

proof fn scaled_within(vector: Vector, limit: Size, bound: Int) {
  require bound > 0 and vector.x * vector.x + vector.y * vector.y <= bound * bound

  spec x = vector.x * limit / bound
  spec y = vector.y * limit / bound
  claim x * x + y * y <= limit * limit

  quotient_is_no_larger(vector.x * limit, bound)
  quotient_is_no_larger(vector.y * limit, bound)
  prove (x * x + y * y) * (bound * bound)
    <= (vector.x * vector.x + vector.y * vector.y) * (limit * limit)
}

pub proof fn parts_within(x: Int, y: Int, limit: Int) {
  require limit >= 0 and x * x + y * y <= limit * limit
  claim x.abs() <= limit and y.abs() <= limit
}

proof fn quotient_is_no_larger(number: Int, divisor: Int) {
  require divisor > 0

  spec rounded = number / divisor * divisor
  claim rounded * rounded <= number * number
}

expect from_cm(3, -4).length() == 5 * cm
expect from_cm(6, -8).shortened(5 * cm) == from_cm(3, -4)
expect from_cm(3, -4).shortened(6 * cm) == zero
expect from_cm(3, -4).limited(6 * cm) == from_cm(3, -4)
expect from_cm(6, -8).limited(5 * cm).minus(from_cm(3, -4)).length() <= 1
