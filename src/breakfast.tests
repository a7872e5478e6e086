import ./cook { Playable }
import ./cot { ticks_per_second }
import ./staging { camp_with }
import ./stock { Stock }

fn game_with(things: [(Kind, Int, Int)]) -> Breakfast {
  Breakfast { ..Breakfast.new(1), world: camp_with(things) }
}

fn cooked(morning: u32, dawn: Dawn = Dawn {}) -> Breakfast {
  finished_by_cook(Breakfast.new(morning, dawn))
}

fn finished_by_cook(take game: Breakfast) -> Breakfast {
  while not game.is_over() and game.ticks < 300 * ticks_per_second { cook.take_turn(edit game) }

  game
}

fn after_leaning(morning: u32, direction: Direction, seconds: Int) -> Breakfast {
  var game = Breakfast.new(morning)
  for _ in 0..seconds * ticks_per_second {
    game.shuffle(direction)
    game.tick()
  }

  game
}

test "a new game has an empty score" (morning: u32) {
  game = Breakfast.new(morning)
  expect game.orders.all(order => order.status(game.world) is :open(_)) and not game.is_over()
  expect game.score().served_line() == "Served 0 of 4: nothing"
  expect game.score().dropped_line() == "Dropped 0: nothing"
}

test "the score names each course and each thing" {
  score = Score { served: [:tea, :toast], dropped: [:orange, :orange, :pan] }
  expect score.served_line() == "Served 2 of 4: Tea, Bread and jam"
  expect score.dropped_line() == "Dropped 3: orange, orange, pan"
}

// The cook watches only the item that it's moving, so it often loses the egg.
test "a hasty cook serves most of breakfast, and sometimes all of it" {
  served = List.filled_by(24, morning => cooked(u32(morning)).score().served.size)
  expect served.min() == 3 and served.max() == 4
}

test "Sam drops things if the player never counters" {
  var game = Breakfast.new(0)
  game.wait(120 * ticks_per_second)
  expect game.score().served.is_empty() and game.score().dropped.has(:orange)
}

test "lunging to the end of the cot throws things off" (morning: u32) {
  expect after_leaning(morning, :right, 6).score().dropped.size > 0
}

fn ingredients(course: Course) -> List<(Kind, Int, Int)> {
  match course {
    :fruit => [(:orange, 30, 55), (:orange, 90, -50)]
    :tea => [(:mug, 30, 55)]
    :toast => [(:jam, 30, 55), (:bread, 90, -50)]
    :fry_up => [(:pan, 30, 55), (:egg, 90, -50)]
  }
}

test "breakfast goes on for any one course, and is over if that lacks anything" {
  var things = ingredients(each(Course.all))
  expect not game_with(things).is_over()

  things.remove(each(0..things.size))
  expect game_with(things).is_over()
}

test "with no water at dawn, breakfast ends when the other three courses are served or off" {
  spread = Stock.of(kind => if kind is :water { 0 } else { camp.full_spread.count(kind) })
  game = cooked(3, Dawn { spread })
  expect game.is_over() and game.score().served == [Course.fruit, :toast, :fry_up]
  expect not game.score().dropped.has(:water)
}

test "Tea can still be served after the water has fallen" {
  // The mug is parked, or the lunge that throws the water off would take it too.
  var game = game_with([(:water, 60, -30), (:mug, 113, -60)])
  for _ in 0..20 { game.shuffle(:right) }
  while game.score().dropped.is_empty() { game.tick() }
  expect game.score().dropped == [Kind.water] and game.order(:tea).ticks_at_goal == 0
  expect finished_by_cook(game).score() == Score { served: [:tea], dropped: [:water] }
}

test "all four courses can make progress in the same tick" {
  var game = game_with([
    (:orange, -26, 22),
    (:orange, -26, -22),
    (:mug, 28, -42),
    (:jam, -100, 50),
    (:bread, -80, 50),
    (:pan, 85, 38),
    (:egg, 85, 55),
  ])
  game.tick()
  progress = game.orders.map(order => (order.steps_done, order.ticks_at_goal))
  expect progress == [(1, 0), (0, 1), (1, 0), (0, 1)]

  for _ in 1..30 { game.tick() }
  expect game.score().served == [Course.fruit, :toast]
  game.tick()
  expect game.score() == Score { served: [:fruit, :toast, :fry_up], dropped: [] }
  expect not game.is_over()
}

test "a day later, there's still time to serve a course" {
  var game = game_with([(:jam, 40, 40), (:bread, 80, 40)])
  game.ticks = 24 * 3600 * ticks_per_second
  for _ in 0..6 { game.shuffle(:right) }
  game.wait(5 * ticks_per_second)
  expect game.score() == Score { served: [:toast], dropped: [] }
}

test "starting over keeps an eaten orange's step, however many are left" {
  oranges = each(3, 2)
  things = [(Kind.orange, -3, 0), (Kind.orange, 60, 0), (Kind.orange, 90, 0)]
  var game = game_with(things[..oranges])
  first = game.world
  game.tick()
  expect game.order(:fruit).steps_done == 1

  game.start_over(first)
  expect game.outcome().eaten == [:orange] and game.order(:fruit).status(game.world) is :open(_)
  expect game.order(:fruit).steps_done == 1
}

test "starting over empties the mug and cools the pan, whether they're half done or done" {
  var game = game_with([(:mug, 28, -42), (:pan, 85, 38), (:egg, 0, 50)])
  first = game
  game.wait(each(15, 30))
  expect game.order(:tea) != first.order(:tea) and game.order(:fry_up) != first.order(:fry_up)

  game.start_over(first.world)
  expect game.orders == first.orders
}

test "nothing changes once breakfast is over" {
  finished = cooked(3)
  var game = copy finished
  game.shuffle(each(Direction.all))
  game.tick()
  expect finished.is_over() and game.ticks == finished.ticks
  expect game.world.player == finished.world.player and game.world.items == finished.world.items
}

test "in any play, the score agrees with the items, and a closed course stays so" (
  morning: u32,
  moves: [Direction; 16],
) {
  var game = Breakfast.new(morning)
  for direction in moves {
    statuses = game.orders.map(order => order.status(game.world))
    for _ in 0..2 * ticks_per_second {
      if game.ticks % 4 == 0 { game.shuffle(direction) }
      game.tick()
    }

    for index, status in statuses {
      expect status is :open(_) or game.orders[index].status(game.world) == status
    }
  }

  score = game.score()
  eaten = game.world.items.filter(thing => thing.state is :eaten).map(thing => thing.kind)
  aboard = game.world.items.count(thing => thing.position() is not none)
  expect game.outcome() == Outcome { score, eaten }
  expect aboard + eaten.size + score.dropped.size == 9
  expect score.served.has(:fruit) == (eaten.count(kind => kind is :orange) == 2)
  expect score.served.has(:toast) == eaten.has(:jam) and eaten.has(:jam) == eaten.has(:bread)
  expect score.served.has(:fry_up) == eaten.has(:egg)
}
