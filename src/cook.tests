// A computer player for tests. It leans each item toward its goal, a little beyond its grip.
import ./app { App }
import ./breakfast { Breakfast }
import ./camp { Camp, Direction }
import ./cot { percent }
import ./menu { Step }
import ./vector { Vector, cm, zero }

// It presses five keys a second at most, as a person could.
pub const ticks_per_key = 4

// What the cook can play: a bare breakfast, or the whole app around one.
pub trait Playable {
  breakfast(self) -> read Breakfast
  move(edit self, direction: Direction)
  wait(edit self, ticks: Int)
}

pub Breakfast is Playable {
  fn breakfast(self) -> read Breakfast { self }
  fn move(edit self, direction: Direction) { @shuffle(direction) }
  fn wait(edit self, ticks: Int) {
    for _ in 0..ticks { @tick() }
  }
}

pub App is Playable {
  fn breakfast(self) -> read Breakfast { @play.game }
  fn move(edit self, direction: Direction) { @shuffle(direction) }
  fn wait(edit self, ticks: Int) {
    for _ in 0..ticks { @tick() }
  }
}

// Presses the key, if there is one, and lets the ticks pass until the next.
pub fn press(edit game: any Playable, key: Direction?) {
  if key is some(direction) { game.move(direction) }
  game.wait(ticks_per_key)
}

// Presses the key that's best for the first course that can still be served.
pub fn take_turn(edit game: any Playable) { press(edit game, choose_direction(game.breakfast())) }

pub fn choose_direction(game: Breakfast) -> Direction? {
  world = game.world
  for order in game.orders {
    if order.status(world) is :open(step) { return steer(world, step) }
  }

  none
}

pub fn steer(world: Camp, step: Step) -> Direction? {
  lean_toward(world, wanted_slope(world, step) else zero)
}

// For a test that looks at every tick. The cook steers only on a tick when a key is due.
pub fn steer_if_due(edit game: any Playable, step: Step) {
  if game.breakfast().ticks % ticks_per_key == 0
      and steer(game.breakfast().world, step) is some(direction) {
    game.move(direction)
  }
}

pub fn lean_toward(world: Camp, wanted: Vector) -> Direction? {
  best = try Direction.all.min_by(direction => miss_after(world, direction, wanted))
  if miss_after(world, best, wanted) < wanted.minus(world.balance()).length() { best } else { none }
}

fn miss_after(take world: Camp, direction: Direction, wanted: Vector) -> Int {
  world.shuffle(direction)
  wanted.minus(world.balance()).length()
}

pub fn wanted_slope(world: Camp, step: Step) -> Vector? {
  way = try way_to_goal(world, step)
  way.scaled(world.conditions.grip(step.kind) + 3 * percent, way.length())
}

// Returns none if the item is there already.
pub fn way_to_goal(world: Camp, step: Step) -> Vector? {
  area = try step.goal.area(world)
  candidates =
    world.items.filter(thing => thing.kind == step.kind).filter_map(thing => thing.position())
  position = try candidates.min_by(candidate => area.gap(candidate, 0))
  if area.gap(position, step.kind.radius) < 0 { return none }

  area.center.minus(position)
}
