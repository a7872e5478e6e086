import ./camp { Camp }
import ./staging { after_days, day_with }
import ./cot { percent, ticks_per_second }
import ./item { Item }
import ./partner { time_next_move }
import ./report
import ./vector { Vector, zero }

// In the order orange, egg, mug, jam, water, bread, pan.
fn counts(things: Stock) -> List<Int> { Kind.all.map(kind => Int(things.count(kind))) }

fn Climb.courses_off(self) -> List<Course> {
  game = @breakfast()
  game.orders.filter(order => order.status(game.world) is :off_menu).map(order => order.course)
}

test "day 1 is a single morning, and the rest is in the bag" (number: u32) {
  trip = Climb.new(number)
  expect trip.day() == 1 and trip.morning() == number and trip.dawn() == Dawn {}
  expect counts(trip.bag) == [9, 4, 1, 4, 0, 4, 0]
}

test "the morning after the largest is 0" {
  trip = after_days(4294967295, [day_with([])])
  expect trip.morning() == 0 and trip.breakfast().world.items == Camp.new(0).items
}

test "the cot is topped up from the bag, and the score lists both days" {
  trip = after_days(42, [day_with([:fruit, :tea, :toast], [:orange, :egg])])
  expect trip.spread == full_spread and trip.dawn().conditions.water_grams == 6500
  expect counts(trip.bag) == [6, 3, 1, 3, 0, 3, 0]
  expect report.of_climb(trip, trip.breakfast().score()) == """
    Climb 42
    Day 1: Served 3 of 4: Oranges, Tea, Bread and jam. Dropped 2: orange, egg.
    Day 2: Served 0 of 4: nothing. Dropped 0: nothing.
    Total: served 3 of 20, dropped 2.
    """
}

test "Oranges is off on day 5 after three were dropped, and open after two" {
  (careless, careful) = (day_with([:fruit], [:orange]), day_with([:fruit]))
  short = after_days(42, [careless, careless, careful, careless])
  expect short.spread.count(:orange) == 1 and short.courses_off() == [Course.fruit]

  enough = after_days(42, [careless, careful, careful, careless])
  expect enough.spread.count(:orange) == 2 and enough.courses_off().is_empty()
}

test "once the water has fallen, Tea is off on every later day, and only one day lists the fall" {
  var trip = after_days(42, [day_with([:tea], [:water])])
  for day in 2..=5 {
    expect counts(trip.spread) == [3, 1, 1, 1, 0, 1, 1] and trip.courses_off() == [Course.tea]
    expect report.of_climb(trip, trip.breakfast().score()).count("water") == 1
    if day < 5 { trip = trip.next_day(day_with([:fruit, :toast, :fry_up])) }
  }
}

test "there's one spare mug and no spare pan, and an egg that stays aboard is kept" {
  var trip = after_days(42, [day_with([], [:mug])])
  expect trip.spread.count(:mug) == 1 and trip.bag.count(:mug) == 0

  trip = trip.next_day(day_with([], [:mug, :pan]))
  for day in 3..=5 {
    expect counts(trip.spread) == [3, 1, 0, 1, 1, 1, 0] and trip.bag.count(:egg) == 4
    expect trip.courses_off() == [Course.tea, :fry_up]
    if day < 5 { trip = trip.next_day(day_with([:fruit, :toast])) }
  }
}

// The climb on this day, after Tea on days 1 and 2.
fn after_two_teas(day: Int) -> Climb {
  outcomes = [day_with([:tea]), day_with([:tea]), day_with([]), day_with([])]
  after_days(42, outcomes[..day - 1])
}

test "two teas take 3 kg out of the tilt" {
  (day, total_grams) = each((1, 152_710), (3, 149_710))
  var world = after_two_teas(day).breakfast().world
  expect world.conditions.water_grams == total_grams - 144_710

  // A stride's leverage is shared among all the weight.
  world.shuffle(:right)
  expect (world.balance().x - 75_000 * 50_000 * 1_000_000 / (total_grams * 1_200_000)).abs() <= 1
}

test "the pan holds to 10% on days 3 and 5, and to 20% on the others" {
  (day, limit) = each((1, 20), (2, 20), (3, 10), (4, 20), (5, 10))
  conditions = after_two_teas(day).breakfast().world.conditions
  var pan = Item.new(:pan, zero)
  pan.slide(Vector { x: limit * percent, y: 0 }, [], conditions)
  expect pan == Item.new(:pan, zero)
  pan.slide(Vector { x: (limit + 1) * percent, y: 0 }, [], conditions)
  expect pan.position() != zero
}

test "Sam rests less each day, and gives less warning on the last two" {
  (day, first_rest, warning, shortest, longest) =
    each((1, 8, 2, 4, 9), (2, 7, 2, 3, 8), (3, 6, 2, 2, 7), (4, 5, 1, 1, 6), (5, 4, 1, 1, 5))
  var sam = after_two_teas(day).breakfast().world.partner, rests = List<Int>()
  for _ in 0..100 {
    (rested, warned, _) = time_next_move(edit sam)
    expect warned == warning * ticks_per_second
    rests.push(rested)
  }

  expect rests[0] == first_rest * ticks_per_second
  expect rests[1..].min() == shortest * ticks_per_second
  expect rests[1..].max() == longest * ticks_per_second
}

test "five full breakfasts leave 2 kg of water on the last day" {
  feast = day_with(Course.all)
  trip = after_days(42, [feast, feast, feast, feast])
  expect trip.is_last_day() and trip.spread == full_spread
  expect trip.dawn().conditions.water_grams == 2000
  expect trip.total(feast.score) == Total { served: 20, dropped: 0 }
}
