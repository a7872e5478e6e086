// The things on the cot, and how one of them slides.
import ./cot { Load, percent, ticks_per_second }
import ./shape { Shape }
import ./vector { Vector, cm, zero }

// `grip` is the steepest slope on which the item stays at rest. These are the usual weights and
// grips, so the rules take theirs from the day's `Conditions`.
pub table Kind | grams: Size | grip: Size   | radius: Size | is_food: Bool {
  orange       | 250         | 2 * percent  | 6 * cm       | true
  egg          | 60          | 5 * percent  | 5 * cm       | true
  mug          | 400         | 8 * percent  | 7 * cm       | false
  jam          | 600         | 11 * percent | 7 * cm       | true
  water        | 8000        | 14 * percent | 9 * cm       | false
  bread        | 500         | 16 * percent | 9 * cm       | true
  pan          | 2500        | 20 * percent | 11 * cm      | false
}

// What a day does to the items. The defaults are a single morning's.
pub data Conditions { is_frosty: Bool = false, water_grams: Size = Kind.water.grams }

pub const usual = Conditions {}

pub fn Conditions.grip(self, kind: Kind) -> Size {
  claim kind.grip == if @is_frosty { 2 * result } else { result }

  if @is_frosty { kind.grip / 2 } else { kind.grip }
}

pub fn Conditions.grams(self, kind: Kind) -> Size {
  if kind is :water { @water_grams } else { kind.grams }
}

// The water's weight, such as 8 or 6.5.
pub fn Conditions.water_kilos(self) -> Text { "{F64(@water_grams) / 1000.0}" }

// Velocities are in micrometers a tick.
pub data Motion { position: Vector, velocity: Vector = zero }

pub type State = aboard(Motion) | eaten | lost

pub type Item { pub readonly kind: Kind, pub readonly state: State }
  // Whatever is aboard is on the cot.
  claim if @state is :aboard(motion) { cot.contains(motion.position) }

// The hem around the three open sides stops whatever hits it no faster than this.
pub const hem_speed = 20 * cm / ticks_per_second

// Gravity is slowed down, and the fabric drags, to give the player time to react. These make an
// item's top speed about 2.4 cm a second for each percent of slope beyond its friction.
const slope_per_acceleration = 60
const drag_parts = 8

pub fn Item.new(kind: Kind, position: Vector) -> Item {
  require cot.contains(position)

  Item { kind, state: :aboard(Motion { position }) }
}

// Returns none unless the item is aboard.
pub fn Item.position(self) -> Vector? {
  if @state is :aboard(motion) { motion.position } else { none }
}

pub fn Item.shape(self) -> Shape? { Shape { center: try @position(), radius: @kind.radius } }

pub spec fn Item.overlaps(self, outline: Shape) -> Bool {
  @state is :aboard(motion) and outline.overlaps(motion.position, @kind.radius)
}

pub fn Item.load(self, conditions: Conditions) -> Load {
  :aboard(motion) = @state else return Load { grams: 0, position: zero }
  Load { grams: conditions.grams(@kind), position: motion.position }
}

pub fn Item.is_at_rest(self) -> Bool { @state is :aboard(motion) and motion.velocity == zero }

// Whether it's moving toward an open side faster than the hem can stop.
pub fn Item.is_too_fast(self) -> Bool {
  @state is :aboard(motion)
    and (motion.velocity.x.abs() > hem_speed or motion.velocity.y > hem_speed)
}

pub fn Item.eat(edit self) {
  require @state is :aboard(_) and @kind.is_food

  @state = :eaten
}

pub spec fn overcomes(slope: Vector, grip: Int) -> Bool {
  slope.x * slope.x + slope.y * slope.y > grip * grip
}

pub fn Kind.slips_on(self, slope: Vector, conditions: Conditions) -> Bool {
  claim result == overcomes(slope, conditions.grip(self))

  grip = conditions.grip(self)
  slope.dot(slope) > grip * grip
}

// Whether a tick at this velocity reaches past an open side, at more than the hem can stop.
spec fn jumps_hem(start: Vector, velocity: Vector, radius: Int) -> Bool {
  ((start.x + velocity.x).abs() + radius > cot.half_length and velocity.x.abs() > hem_speed)
    or (start.y + velocity.y + radius > cot.half_width and velocity.y > hem_speed)
}

// Moves the item for one tick. It glances off the first obstacle in its way, and stops if that
// doesn't get it clear.
pub fn Item.slide(edit self, slope: Vector, obstacles: [Shape], conditions: Conditions) {
  spec grip = conditions.grip(old @kind)
  claim @kind == old @kind
  claim (@state is :eaten) == (old @state is :eaten)
  claim if old @state is not :aboard(_) { self == old self }
  claim if (old self).is_at_rest() and not overcomes(slope, grip) { self == old self }
  claim every obstacle in obstacles {
    if @overlaps(obstacle) { (old self).overlaps(obstacle) }
  }

  // It only falls by jumping the hem, either straight away or as it glances off something.
  claim if old @state is :aboard(was) and @state is :lost {
    straight = accelerate(grip, was.velocity, slope)
    jumps_hem(was.position, straight, @kind.radius) or any obstacle in obstacles {
      jumps_hem(was.position, obstacle.deflect(was.position, straight), @kind.radius)
    }
  }

  // An item that hasn't moved is at rest, so it needs its whole grip to start again.
  claim if @state is :aboard(_) { @is_at_rest() == (@position() == (old self).position()) }

  // However steep the cot is, nothing falls from a standstill.
  claim if (old self).is_at_rest() { @state is :aboard(_) }

  :aboard(motion) = @state else return
  if @is_at_rest() and not @kind.slips_on(slope, conditions) { return }

  velocity = accelerate(conditions.grip(@kind), motion.velocity, slope)
  (start, radius) = (motion.position, @kind.radius)
  var next = travel(start, velocity, radius)
  if first_in_way(obstacles, start, next, radius) is some(obstacle) {
    next = travel(start, obstacle.deflect(start, velocity), radius)
  }

  is_wedged = first_in_way(obstacles, start, next, radius) is not none
  @state = if is_wedged { :aboard(Motion { position: start }) } else { next }
}

fn first_in_way(obstacles: [Shape], start: Vector, next: State, radius: Size) -> Shape? {
  :aboard(motion) = next else return none
  obstacles.first_where(obstacle => obstacle.blocks(start, motion.position, radius))
}

fn accelerate(grip: Size, velocity: Vector, slope: Vector) -> Vector {
  claim if velocity == zero { result.is_within(hem_speed - 1) }

  // It takes less slope to keep an item sliding than to start it.
  friction = grip * 4 / 5

  // One tick's pull is never more than the hem can stop, or it would tip a parked item over.
  pulled = velocity.plus(slope.scaled(1, slope_per_acceleration).limited(hem_speed))
  slowed = pulled.shortened(friction / slope_per_acceleration)
  prove slowed.x * slowed.x <= pulled.x * pulled.x and slowed.y * slowed.y <= pulled.y * pulled.y
  slowed.scaled(drag_parts - 1, drag_parts)
}

// Returns where a tick at this velocity leaves an item, given the cliff and the hem.
fn travel(start: Vector, velocity: Vector, radius: Size) -> State {
  claim result is :lost or (result is :aboard(motion) and cot.contains(motion.position))
  claim (result is :lost) == jumps_hem(start, velocity, radius)

  wanted = start.plus(velocity)
  position = cot.confine(wanted, radius)
  jumps_end = wanted.x != position.x and velocity.x.abs() > hem_speed
  jumps_front = wanted.y > position.y and velocity.y > hem_speed
  if jumps_end or jumps_front { return :lost }

  :aboard(Motion { position, velocity: position.minus(start) })
}
