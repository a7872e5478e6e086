// A computer player that looks ahead, for tests that need a breakfast to end in a certain way. It
// keeps a few attempts going, tries several leans in each for a second, and keeps the best.
import random
import ./breakfast { Breakfast, Score }
import ./camp { Camp, Direction }
import ./cook
import ./cot { percent, ticks_per_second }
import ./item { Kind }
import ./menu { Step }
import ./vector { Vector, cm, zero }

const attempts_kept = 8
const leans_tried = 6
const max_seconds = 90
const max_searches = 20

// There's a key, or none, for each `cook.ticks_per_key` ticks.
data Attempt { game: Breakfast, keys: List<Direction?> = [] }

// Returns keys that end the breakfast with just this score.
pub fn keys_for(game: Breakfast, wish: Score) -> List<Direction?> {
  // A search can get stuck with an item behind something, and then it's quickest to start again.
  for seed in 0..max_searches {
    if search(game, wish, random.new(seed)) is some(keys) { return keys }
  }

  panic("no play was found")
}

fn search(game: Breakfast, wish: Score, take rng: random.Rng) -> List<Direction?>? {
  var attempts: List<Attempt> = [Attempt { game }]
  for _ in 0..max_seconds {
    var tried = List<Attempt>()
    for attempt in attempts {
      for _ in 0..leans_tried {
        tried.push(after_leaning(attempt, choose_lean(attempt.game, edit rng)))
      }
    }

    tried.retain(attempt => can_still_reach(attempt.game, wish))
    if tried.first_where(attempt => attempt.game.is_over()) is some(winner) { return winner.keys }
    tried.sort_by_int(attempt => -merit(attempt.game))
    tried.dedup_by(attempt => attempt.game.world.player)
    tried.truncate(attempts_kept)
    if not tried.is_empty() { attempts = tried }
  }

  none
}

// The slope that the cook would want for one of the open courses, or none, plus a random part.
fn choose_lean(game: Breakfast, edit rng: random.Rng) -> Vector {
  order = game.orders[rng.below(game.orders.size)]
  aim = if order.next_step() is some(step) { cook.wanted_slope(game.world, step) } else { none }
  spread = rng.between(1, 12) * percent
  (aim else zero).plus(Vector { x: rng.between(-spread, spread), y: rng.between(-spread, spread) })
}

fn after_leaning(take attempt: Attempt, slope: Vector) -> Attempt {
  for _ in 0..ticks_per_second / cook.ticks_per_key {
    if attempt.game.is_over() { break }
    key = cook.lean_toward(attempt.game.world, slope)
    cook.press(edit attempt.game, key)
    attempt.keys.push(key)
  }

  attempt
}

fn can_still_reach(game: Breakfast, wish: Score) -> Bool {
  score = game.score()
  if game.is_over() { return score == wish }

  score.served.all(course => wish.served.has(course)) and Kind.all.all(kind => {
    score.dropped.count(other => other == kind) <= wish.dropped.count(other => other == kind)
  })
}

// Steps and wished-for drops count most, and then how near the next step is.
fn merit(game: Breakfast) -> Int {
  world = game.world
  efforts = game.orders.filter_map(order => {
    if order.status(world) is :open(step) { effort(world, step) } else { none }
  })

  game.orders.sum(order => 1000 * order.steps_done + 10 * order.ticks_at_goal)
    + 1000 * game.score().dropped.size
    - 20 * world.items.count(thing => thing.is_too_fast())
    - (efforts.min() else 0)
}

// How many centimeters there are to go. For the pan, the other items first have to be parked.
fn effort(world: Camp, step: Step) -> Int {
  way = cook.way_to_goal(world, step) else return 0
  if step.kind is not :pan { return way.length() / cm }

  lowest = Vector { x: way.x.sign() * cot.half_length, y: way.y.sign() * cot.half_width }
  others = world.items.filter(thing => thing.kind is not :pan).filter_map(thing => thing.position())
  (way.length() + others.sum(position => lowest.minus(position).length()) / 3) / cm
}
