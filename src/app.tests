import random
import ./cook { Playable }
import ./cot { percent, ticks_per_second }
import ./staging { after_days, day_with }
import ./vector { zero }

fn App.trip(self) -> Climb {
  :climb(trip) = @outing else panic("it's a single morning")
  trip
}

test "the same moves give the same breakfast on day 1 of a climb as in that morning" (
  morning: u32,
  moves: [Direction; 12],
) {
  var single = App.new(morning), first_day = App.new_climb(morning)
  for direction in moves {
    for _ in 0..3 {
      single.shuffle(direction)
      first_day.shuffle(direction)
    }

    single.wait(2 * ticks_per_second)
    first_day.wait(2 * ticks_per_second)
    expect first_day.play.game.world.items == single.play.game.world.items
    expect first_day.play.game.orders == single.play.game.orders
      and first_day.play.phase == single.play.phase
  }
}

// The bag as README.md tells it, with one entry for each thing.
type Ledger { bag: List<Kind>, aboard: List<Kind> = [], teas: Int = 0, scores: List<Score> = [] }

fn Ledger.new() -> Ledger {
  var bag: List<Kind> = [:mug, :mug, :pan, :water] + List.filled(12, Kind.orange)
  for _ in 0..5 { bag.extend([:egg, :jam, :bread]) }
  Ledger { bag }
}

fn Ledger.top_up(edit self) {
  for kind in replace(edit @bag, []) {
    room = if kind is :orange { 3 } else { 1 }
    if @aboard.count(other => other == kind) < room { @aboard.push(kind) } else { @bag.push(kind) }
  }
}

fn Ledger.expect_dawn_of(self, app: App) {
  world = app.play.game.world
  expect app.play.phase is :waiting and world.items.all(thing => thing.is_at_rest())
  expect world.items.map(thing => thing.kind) == @aboard.sorted_by(kind => Int(kind))
  for kind in Kind.all {
    expect app.trip().bag.count(kind) == @bag.count(other => other == kind)
  }

  expect world.conditions.water_grams == 8000 - 1500 * @teas
  expect app.play.game.orders.map(order => order.status(world) is :open(_)) == [
    @aboard.count(kind => kind is :orange) >= 2,
    @aboard.has(:mug) and @aboard.has(:water),
    @aboard.has(:jam) and @aboard.has(:bread),
    @aboard.has(:pan) and @aboard.has(:egg),
  ]
}

// Starts over, and compares that with how things stood just before, and at dawn.
fn App.pause_and_start_over(edit self, dawn: Camp) {
  before = @play.game
  @toggle_pause()
  @start_over()
  world = @play.game.world
  expect @play.phase is :waiting
    and @play.game.ticks == 0
    and @play.news is none
    and @play.falls.is_empty()
  expect @play.game.outcome() == before.outcome() and @play.selected_step() is not none
  expect world.balance().length() < percent / 10 and world.slope.length() == 0
  expect world.partner.position == dawn.partner.position
  expect world.partner.activity == dawn.partner.activity
  for i, thing in before.world.items {
    expect world.items[i] == if thing.state is :aboard(_) { dawn.items[i] } else { thing }
  }

  for i, order in before.orders {
    // An open course may have gone back a step.
    (was, now) = (order.status(before.world), @play.game.orders[i].status(world))
    expect now == was or (now is :open(_) and was is :open(_))
  }
}

// The cook plays for a while, and then the player lurches about until breakfast is over, and now
// and then starts over.
fn App.play_badly(edit self, careful_seconds: Int, edit rng: random.Rng) {
  dawn = @play.game.world
  @toggle_pause()
  for _ in 0..careful_seconds * ticks_per_second / cook.ticks_per_key { cook.take_turn(edit self) }

  while @play.phase is not :finished {
    expect @play.game.ticks < 3600 * ticks_per_second
    if not @play.game.is_over() and rng.below(8) == 0 {
      @pause_and_start_over(dawn)
      @toggle_pause()
    }

    direction = Direction.all[rng.below(4)]
    for _ in 0..rng.below(30) { @shuffle(direction) }
    @wait(2 * ticks_per_second)
  }
}

test "in any climb, each dawn and the score agree with a plain ledger" (number: u32) {
  var app = App.new_climb(number), ledger = Ledger.new(), rng = random.new(number)
  for day in 1..=5 {
    ledger.top_up()
    ledger.expect_dawn_of(app)
    app.play_badly(rng.below(50), edit rng)

    oranges_eaten = app.play.game.outcome().eaten.count(kind => kind is :orange)
    expect oranges_eaten <= 2 and app.play.game.score().served.has(:fruit) == (oranges_eaten == 2)

    ledger.aboard =
      app.play.game.world.items.filter(thing => thing.state is :aboard(_)).map(thing => thing.kind)
    if app.play.game.order(:tea).is_served() { ledger.teas += 1 }
    ledger.scores.push(app.play.game.score())
    expect app.trip().scores(app.play.game.score()) == ledger.scores
    if day < 5 { app.go_on() }
  }
}

test "however often a day starts over, Sam makes the same moves" (number: u32) {
  var app = App.at_dawn(after_days(number, List.filled(each(0..5), day_with([]))))
  dawn = app.play.game.world
  for _ in 0..3 {
    var sam = copy dawn.partner
    app.toggle_pause()
    for _ in 0..25 * ticks_per_second {
      if cook.lean_toward(app.play.game.world, zero) is some(direction) { app.shuffle(direction) }
      app.tick()
      sam.tick()
      expect app.play.game.world.partner.activity == sam.activity
      if app.play.game.is_over() { return }
    }

    app.pause_and_start_over(dawn)
  }
}

test "only a card goes on or plays again, and a day's card doesn't play again" {
  var app = App.new_climb(42)
  while app.card() is none {
    ticks = app.play.game.ticks
    app.go_on()
    app.play_again()
    expect app.play.game.ticks == ticks and ticks < 60 * ticks_per_second
    app.shuffle(:outward)
    app.tick()
  }

  app.play_again()
  expect app.card() == :day(Climb.new(42))
}
