import random
import ./breakfast { Score }
import ./cook
import ./cot { percent }
import ./menu { Course }
import ./staging { after_days, day_with }
import ./vector { zero }

fn App.wait(edit self, ticks: Int) {
  for _ in 0..ticks { @tick() }
}

test "time stands still before the first move, and during a pause" {
  var app = App.new(1)
  app.wait(10)
  expect app.game.ticks == 0

  app.shuffle(:right)
  app.wait(10)
  app.toggle_pause()
  app.wait(10)
  expect app.game.ticks == 10
}

test "the selection goes round the courses" {
  var app = App.new(1)
  for expected in [1, 2, 3, 0] {
    app.select_next()
    expect app.selected == expected
  }
}

test "the selection stays on an open course, and the score follows the last one" {
  var app = App.new(3)
  app.toggle_pause()
  while not app.game.is_over() {
    expect app.selected_step() is not none
    if cook.choose_direction(app.game) is some(direction) { app.shuffle(direction) }
    app.wait(cook.ticks_per_key)
  }

  expect app.phase is :playing and app.news is some(latest) and latest.text.contains("served!")
  app.wait(card_delay_ticks)
  expect app.phase is :finished
}

test "play goes on with three courses off the menu, until the fourth is too" {
  var longest_with_one_left = 0
  for seed in 0..8 {
    var app = App.new(u32(seed)), ticks_with_one_left = 0
    for direction in [Direction.right, :outward, :left, :inward, :right] {
      for _ in 0..6 * ticks_per_second {
        app.shuffle(direction)
        app.tick()
        statuses = app.game.orders.map(order => order.status(app.game.world))
        if statuses.has(:open) and statuses.count(status => status is :spoiled) == 3 {
          expect app.phase is :playing
          ticks_with_one_left += 1
        }
      }
    }

    longest_with_one_left = max(longest_with_one_left, ticks_with_one_left)
  }

  // The score card would have had time to come up.
  expect longest_with_one_left > news_ticks
}

test "the same moves give the same breakfast on day 1 of a climb as in that morning" (
  seed: u32,
  moves: [Direction; 12],
) {
  var single = App.new(seed), first_day = App.new_climb(seed)
  for direction in moves {
    for _ in 0..3 {
      single.shuffle(direction)
      first_day.shuffle(direction)
    }

    single.wait(2 * ticks_per_second)
    first_day.wait(2 * ticks_per_second)
    expect first_day.game.world.items == single.game.world.items
    expect first_day.game.orders == single.game.orders and first_day.phase == single.phase
  }
}

test "with one orange out, Tea is selected, and Sam doesn't eat the orange" {
  careless = day_with([:fruit], [:orange])
  var app = App.at_dawn(after_days(42, [careless, careless, careless, day_with([:fruit])]))
  expect app.selected == 1

  step = Course.fruit.steps()[0]
  while not step.is_met_in(app.game.world) {
    expect app.game.ticks < 60 * ticks_per_second
    app.shuffle(cook.steer(app.game.world, step) else :inward)
    app.wait(cook.ticks_per_key)
  }

  app.wait(ticks_per_second)
  expect app.game.outcome().eaten.is_empty() and app.game.orders[0].steps_done == 0
}

// The bag as NOTES.md tells it, with one entry for each thing.
type Ledger { bag: List<Kind>, aboard: List<Kind> = [], teas: Int = 0, scores: List<Score> = [] }

fn Ledger.new() -> Ledger {
  var bag: List<Kind> = [:mug, :mug, :pan, :water] + List.filled(12, Kind.orange)
  for _ in 0..5 { bag.extend([:egg, :jam, :bread]) }
  Ledger { bag }
}

fn Ledger.top_up(edit self) {
  for kind in replace(edit @bag, []) {
    room = if kind is :orange { 3 } else { 1 }
    if @aboard.count(other => other == kind) < room { @aboard.push(kind) } else { @bag.push(kind) }
  }
}

fn Ledger.expect_dawn_of(self, app: App) {
  world = app.game.world
  expect app.phase is :waiting and world.items.all(thing => thing.is_at_rest())
  expect world.items.map(thing => thing.kind) == @aboard.sorted_by(kind => Int(kind))
  for kind in Kind.all {
    expect app.climb?.bag.count(kind) == @bag.count(other => other == kind)
  }

  expect world.conditions.water_grams == 8000 - 1500 * @teas
  expect app.game.orders.map(order => order.status(world) is :open) == [
    @aboard.count(kind => kind is :orange) >= 2,
    @aboard.has(:mug) and @aboard.has(:water),
    @aboard.has(:jam) and @aboard.has(:bread),
    @aboard.has(:pan) and @aboard.has(:egg),
  ]
}

// Starts over, and compares that with how things stood just before, and at dawn.
fn App.pause_and_start_over(edit self, dawn: Camp) {
  before = @game
  @toggle_pause()
  @start_over()
  world = @game.world
  expect @phase is :waiting and @game.ticks == 0 and @news is none and @falls.is_empty()
  expect @game.outcome() == before.outcome() and @selected_step() is not none
  expect world.balance().length() < percent / 10 and world.slope.length() == 0
  expect world.partner.position == dawn.partner.position
  expect world.partner.activity == dawn.partner.activity
  for i, thing in before.world.items {
    expect world.items[i] == if thing.state is :aboard(_) { dawn.items[i] } else { thing }
  }

  for i, order in before.orders {
    expect @game.orders[i].status(world) == order.status(before.world)
  }
}

// The cook plays for a while, and then the player lurches about until breakfast is over, and now
// and then starts over.
fn App.play_badly(edit self, careful_seconds: Int, edit rng: random.Rng) {
  dawn = @game.world
  @toggle_pause()
  for _ in 0..careful_seconds * ticks_per_second / cook.ticks_per_key {
    if cook.choose_direction(@game) is some(direction) { @shuffle(direction) }
    @wait(cook.ticks_per_key)
  }

  while @phase is not :finished {
    expect @game.ticks < 3600 * ticks_per_second
    if not @game.is_over() and rng.below(8) == 0 {
      @pause_and_start_over(dawn)
      @toggle_pause()
    }

    direction = Direction.all[rng.below(4)]
    for _ in 0..rng.below(30) { @shuffle(direction) }
    @wait(2 * ticks_per_second)
  }
}

test "in any climb, each dawn and the score agree with a plain ledger" (number: u32) {
  var app = App.new_climb(number), ledger = Ledger.new(), rng = random.new(number)
  for day in 1..=5 {
    ledger.top_up()
    ledger.expect_dawn_of(app)
    app.play_badly(rng.below(50), edit rng)

    oranges_eaten = app.game.outcome().eaten.count(kind => kind is :orange)
    expect oranges_eaten <= 2 and app.game.score().served.has(:fruit) == (oranges_eaten == 2)

    ledger.aboard =
      app.game.world.items.filter(thing => thing.state is :aboard(_)).map(thing => thing.kind)
    if app.game.orders[1].is_served() { ledger.teas += 1 }
    ledger.scores.push(app.game.score())
    expect app.climb?.scores(app.game.score()) == ledger.scores
    if day < 5 { app = app.next_day() }
  }
}

test "however often a day starts over, Sam makes the same moves" (number: u32) {
  var app = App.at_dawn(after_days(number, List.filled(each(0..5), day_with([]))))
  dawn = app.game.world
  for _ in 0..3 {
    var sam = copy dawn.partner
    app.toggle_pause()
    for _ in 0..25 * ticks_per_second {
      if cook.lean_toward(app.game.world, zero) is some(direction) { app.shuffle(direction) }
      app.tick()
      sam.tick()
      expect app.game.world.partner.activity == sam.activity
      if app.game.is_over() { return }
    }

    app.pause_and_start_over(dawn)
  }
}
