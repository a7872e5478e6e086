// The cot: its size, and how it tilts under a load.
//
// A slope is a Vector that points downhill. Its length is the drop over the run, in millionths.
import ./vector { Vector, cm }

pub const percent = 10_000
pub const ticks_per_second = 20

pub const half_length = 120 * cm
pub const half_width = 70 * cm

// The cot's own weight, which acts at its middle.
pub const empty_grams = 9000

// How far the floor hangs below the anchor.
pub const hang = 120 * cm

// Each tick, the cot swings one part in this many of the way to its balance.
const swing_parts = 5

pub data Load { grams: Size, position: Vector }

pub fn contains(position: Vector) -> Bool {
  -half_length <= position.x <= half_length and -half_width <= position.y <= half_width
}

// Returns the nearest position at which something of this radius is wholly on the floor.
pub fn confine(position: Vector, radius: Int) -> Vector {
  require 0 <= radius <= half_width
  claim contains(result)

  Vector {
    x: position.x.clamp(radius - half_length, half_length - radius),
    y: position.y.clamp(radius - half_width, half_width - radius),
  }
}

// Adds up each weight times its position.
pub fn moment(loads: [Load]) -> Vector {
  Vector {
    x: loads.sum(load => load.grams * load.position.x),
    y: loads.sum(load => load.grams * load.position.y),
  }
}

// The slope along one axis that puts the center of mass straight below the anchor.
pub spec fn lean(leverage: Int, grams: Int) -> Int {
  require grams >= 0

  leverage * (100 * percent) / ((empty_grams + grams) * hang)
}

// Returns the slope at which the cot comes to rest under these loads.
pub fn balance(loads: [Load]) -> Vector {
  spec weight = loads.sum(load => load.grams)
  spec rightward = loads.sum(load => load.grams * load.position.x)
  spec outward = loads.sum(load => load.grams * load.position.y)
  claim result.x == lean(rightward, weight) and result.y == lean(outward, weight)

  // The lighter side never goes down.
  claim result.x * rightward >= 0 and result.y * outward >= 0

  moment(loads).scaled(100 * percent, (empty_grams + loads.sum(load => load.grams)) * hang)
}

// Whether `next` is nearer to `target` than `start` was, if it can be, and hasn't passed it.
pub spec fn approaches(start: Int, next: Int, target: Int) -> Bool {
  start < next <= target or target <= next < start or (start == target and next == target)
}

// Returns the slope a tick later. The cot drags on the cliff, so it never swings past its balance.
pub fn swing(slope: Vector, target: Vector) -> Vector {
  claim approaches(slope.x, result.x, target.x) and approaches(slope.y, result.y, target.y)

  target.plus(slope.minus(target).scaled(swing_parts - 1, swing_parts))
}
