import ./vector { from_cm }

fn slope_of(x: Int, y: Int) -> Vector { Vector { x: x * percent, y: y * percent } }

const frost = Conditions { is_frosty: true }

fn after_sliding(
  take item: Item,
  slope: Vector,
  seconds: Int,
  obstacles: [Shape] = [],
  conditions: Conditions = usual,
) -> Item {
  for _ in 0..seconds * ticks_per_second { item.slide(slope, obstacles, conditions) }
  item
}

test "each item holds at exactly its grip, and starts downhill just beyond it" {
  kind = each(Kind.all)
  (x, y) = each((1, 0), (-1, 0), (0, 1), (0, -1))
  downhill = Vector { x, y }
  (conditions, grip) = each((usual, kind.grip), (frost, kind.grip / 2))
  var item = Item.new(kind, zero)
  item.slide(downhill.scaled(grip, 1), [], conditions)
  expect item == Item.new(kind, zero)

  item.slide(downhill.scaled(grip + 1, 1), [], conditions)
  expect item.position() is some(position) and position.dot(downhill) > 0
}

test "a free item starts just when the whole slope beats its grip" (kind: Kind, x: i8, y: i8) {
  slope = Vector { x: Int(x) * 2000, y: Int(y) * 2000 }
  var item = Item.new(kind, zero)
  item.slide(slope, [], usual)
  expect (item.position() != zero) == (F64(slope.x).hypot(F64(slope.y)) > F64(kind.grip))
}

test "an orange rolls at the slightest slope, and the pan needs a steep one" {
  expect Kind.all.filter(kind => kind.slips_on(slope_of(3, 0), usual)) == [Kind.orange]
  expect Kind.all.filter(kind => not kind.slips_on(slope_of(19, 0), usual)) == [Kind.pan]
}

test "a sliding item keeps going on a slope that wouldn't start it, and stops on the level" {
  started = after_sliding(Item.new(:mug, zero), slope_of(10, 0), 1)
  expect not after_sliding(started, slope_of(7, 0), 3).is_at_rest()
  expect after_sliding(started, zero, 1).is_at_rest()
}

test "a sliding item keeps going just above four fifths of its grip, and stops at that" {
  kind = each(Kind.all)

  // Each of these is five units long.
  (x, y) = each((5, 0), (-5, 0), (0, 5), (0, -5), (3, 4), (-4, -3))
  (conditions, grip) = each((usual, kind.grip), (frost, kind.grip / 2))
  at_grip = Vector { x, y }.scaled(grip, 5)
  started = after_sliding(Item.new(kind, zero), at_grip.scaled(11, 10), 1, [], conditions)
  expect after_sliding(started, at_grip.scaled(80, 100), 5, [], conditions).is_at_rest()
  expect after_sliding(started, at_grip.scaled(82, 100), 10, [], conditions).state
      is :aboard(motion)
    and motion.velocity.dot(at_grip) > 0
}

test "an item that has stopped needs its whole grip to start again" {
  kind = each(Kind.all)
  started = after_sliding(Item.new(kind, zero), Vector { x: kind.grip + percent, y: 0 }, 1)
  stopped = after_sliding(started, zero, 1)
  expect stopped.position() != zero
  expect after_sliding(stopped, Vector { x: kind.grip, y: 0 }, 1) == stopped
}

test "the hem stops an item at 20 cm a second, and no faster" {
  (x, y) = each((1, 0), (-1, 0), (0, 1))
  at_hem = from_cm(114 * x, 64 * y)
  limit = from_cm(20 * x, 20 * y).scaled(1, ticks_per_second)
  expect travel(at_hem, limit, 6 * cm) == :aboard(Motion { position: at_hem })
  expect travel(at_hem, limit.plus(Vector { x, y }), 6 * cm) is :lost
}

test "the hem stops a slow orange, and a fast one jumps it" {
  (x, y) = each((1, 0), (-1, 0), (0, 1))
  orange = Item.new(:orange, zero)
  expect after_sliding(orange, slope_of(8 * x, 8 * y), 20).position() == from_cm(114 * x, 64 * y)
  expect after_sliding(orange, slope_of(16 * x, 16 * y), 20).state is :lost
}

test "an item that rests against the hem is safe on a steep slope" {
  parked = Item.new(:egg, from_cm(115, 0))
  expect after_sliding(parked, slope_of(60, 0), 5) == parked
}

test "no slope takes an item over a side that it's resting on or sliding along" (
  kind: Kind,
  steepness: u8,
  speed: i8,
) {
  (x, y) = each((1, 0), (-1, 0), (0, 1))
  at_hem = cot.confine(from_cm(120 * x, 70 * y), kind.radius)
  velocity = Vector { x: y, y: x }.scaled(Int(speed) * 500, 1)
  var item = Item { kind, state: :aboard(Motion { position: at_hem, velocity }) }
  item.slide(Vector { x, y }.scaled(Int(steepness) * percent, 1), [], each(usual, frost))
  expect item.state is :aboard(_)
}

// The speeds are in centimeters a second.
fn rolling_egg(x: Int, y: Int) -> Item {
  velocity = from_cm(x, y).scaled(1, ticks_per_second)
  Item { kind: :egg, state: :aboard(Motion { position: zero, velocity }) }
}

test "an egg is too fast at 25 cm a second toward an open side, and not at 20" {
  (x, y) = each((1, 0), (-1, 0), (0, 1), (1, 1), (-1, -1))
  expect rolling_egg(25 * x, 25 * y).is_too_fast()
  expect not rolling_egg(20 * x, 20 * y).is_too_fast()
}

test "an egg isn't too fast toward the cliff, or against the hem" (speed: u8) {
  expect not rolling_egg(0, -Int(speed)).is_too_fast()
  expect not after_sliding(Item.new(:egg, from_cm(0, 65)), slope_of(0, speed), 1).is_too_fast()
}

test "an item is too fast just when some side's hem wouldn't stop it" (x: i8, y: i8) {
  egg = rolling_egg(x, y)
  :aboard(motion) = egg.state else panic("it's aboard")
  hems = [from_cm(115, 0), from_cm(-115, 0), from_cm(0, 65)]
  expect egg.is_too_fast() == hems.any(at => travel(at, motion.velocity, 5 * cm) is :lost)
}

test "the cliff stops everything" {
  kind = each(Kind.all)
  stopped = after_sliding(Item.new(kind, zero), slope_of(0, -60), 5)
  expect stopped.position() == Vector { x: 0, y: kind.radius - 70 * cm }
}

fn post(x: Int, y: Int) -> Shape { Shape { center: from_cm(x, y), radius: 10 * cm } }

test "on any slope, an item is too slow to skip past something in a tick" (
  kind: Kind,
  x: i8,
  y: i8,
) {
  grip = each(usual, frost).grip(kind)
  var velocity = zero
  for _ in 0..10 * ticks_per_second {
    velocity = accelerate(grip, velocity, slope_of(x, y))

    // A step this short can't take its middle from outside the egg to as far as the egg's middle.
    expect velocity.length() < kind.radius + Kind.egg.radius
  }
}

test "an item rolls around something that it hits off center" {
  rolled = after_sliding(Item.new(:orange, zero), slope_of(8, 0), 8, [post(30, 5)])
  expect rolled.position() is some(position) and position.x > 50 * cm and position.y <= -11 * cm
}

test "an item can't squeeze between two obstacles" {
  wedged =
    after_sliding(Item.new(:orange, zero), slope_of(40, 0), 30, [post(50, 13), post(50, -14)])
  expect wedged.position() is some(position) and position.x < 45 * cm
}

test "an item can't squeeze between an obstacle and the cliff" {
  orange = Item.new(:orange, from_cm(0, -64))
  wedged = after_sliding(orange, slope_of(40, 0), 30, [post(50, -52)])
  expect wedged.position() is some(position) and position.x < 45 * cm
}

test "an item rolls out from under an obstacle" {
  freed = after_sliding(Item.new(:orange, zero), slope_of(8, 0), 4, [post(0, 0)])
  expect freed.position() is some(position) and position.x > 30 * cm
}
