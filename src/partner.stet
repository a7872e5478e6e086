// Sam, the other climber, who dozes, rolls over and sits up without a thought for the tilt.
import random
import ./cot { Load, ticks_per_second }
import ./shape { Shape }
import ./vector { Vector, cm, from_cm }

pub const grams = 55_000
pub const radius = 16 * cm

// Sam lies along the cot, with feet to the left. Sitting up moves Sam's weight toward the feet.
const lying_x = -52 * cm
const sitting_x = -78 * cm

// Rolling keeps Sam's middle between these, which leaves room for the player to counter it.
const back_limit = -28 * cm
const front_limit = 48 * cm

const speed = 20 * cm / ticks_per_second
const first_rest_seconds = 8

// How restless Sam is. The defaults are a single morning's.
pub data Pace { seconds_less_rest: Size = 0, warning_seconds: Size = 2 }

fn Pace.rest(self, usual_seconds: Int) -> Activity {
  :resting(max(usual_seconds - @seconds_less_rest, 1) * ticks_per_second)
}

pub type Move = roll_in | roll_out | sit_up | lie_down

pub data Plan { move: Move, destination: Vector }

pub type Activity = resting(ticks_left: Size) | stirring(Plan, ticks_left: Size) | moving(Plan)

pub type Partner {
  pub readonly position: Vector,  // the center of mass
  pub readonly activity: Activity,
  pub readonly pace: Pace,
  rng: random.Rng,
}
  claim is_in_range(@position)
  claim if @plan() is some(coming) { is_in_range(coming.destination) }

spec fn is_in_range(position: Vector) -> Bool {
  sitting_x <= position.x <= lying_x and back_limit <= position.y <= front_limit
}

pub fn Partner.new(take rng: random.Rng, pace: Pace = Pace {}) -> Partner {
  Partner {
    position: Vector { x: lying_x, y: 0 },
    activity: pace.rest(first_rest_seconds),
    pace,
    rng,
  }
}

pub fn Partner.is_sitting(self) -> Bool { @position.x == sitting_x }

pub fn Partner.load(self) -> Load { Load { grams, position: @position } }

// The feet stay where they are, so the body shortens to a circle as Sam sits up.
pub fn Partner.shape(self) -> Shape {
  // No part of Sam is ever over the edge.
  claim result.center.x.abs() + result.half_length + result.radius <= cot.half_length
  claim result.center.y.abs() + result.radius <= cot.half_width
  claim result.center == @position and result.center.x - result.half_length == sitting_x

  Shape { center: @position, radius, half_length: @position.x - sitting_x }
}

pub fn Partner.head(self) -> Shape {
  // It's the right-hand end of the body, however Sam lies or sits.
  spec body = @shape()
  claim result.center.x == body.center.x + body.half_length and result.center.y == body.center.y
  claim result.radius == body.radius and result.half_length == 0

  Shape { center: Vector { x: @position.x + @shape().half_length, y: @position.y }, radius }
}

// Returns the move that Sam is making, or is about to make.
pub fn Partner.plan(self) -> Plan? {
  match @activity {
    :resting(_) => none
    :stirring(plan, _) | :moving(plan) => plan
  }
}

pub fn Partner.tick(edit self) {
  match @activity {
    :resting(left) if left > 1 => @activity = :resting(left - 1)
    :resting(_) => @activity = :stirring(@choose_plan(), @pace.warning_seconds * ticks_per_second)
    :stirring(plan, left) if left > 1 => @activity = :stirring(plan, left - 1)
    :stirring(plan, _) => @activity = :moving(plan)
    :moving(plan) => @move_toward(plan.destination)
  }
}

pub spec fn Partner.after_tick(self) -> Partner {
  var next = self
  next.tick()
  next
}

fn Partner.move_toward(edit self, destination: Vector) {
  proved require is_in_range(destination)

  @position = destination.plus(@position.minus(destination).shortened(speed))
  if @position == destination { @activity = @pace.rest(@rng.between(4, 9)) }
}

fn Partner.choose_plan(edit self) -> Plan {
  y = @position.y
  if @is_sitting() {
    return Plan { move: :lie_down, destination: Vector { x: lying_x, y } }
  }

  if @rng.below(3) == 0 {
    return Plan { move: :sit_up, destination: Vector { x: sitting_x, y } }
  }

  distance = @rng.between(26, 38) * cm
  if y + distance > front_limit or (y - distance >= back_limit and @rng.below(2) == 0) {
    Plan { move: :roll_in, destination: Vector { x: lying_x, y: y - distance } }
  } else {
    Plan { move: :roll_out, destination: Vector { x: lying_x, y: y + distance } }
  }
}
