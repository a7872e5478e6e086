import ./staging { camp_with }

fn order_after(course: Course, edit world: Camp, ticks: Int) -> Order {
  var order = Order.new(course)
  for _ in 0..ticks { order.advance(edit world) }
  order
}

fn eaten(world: Camp) -> List<Bool> { world.items.map(thing => thing.state is :eaten) }

test "jam within reach of the bread is served, and both are eaten" {
  var world = camp_with([(:jam, 50, 0), (:bread, 72, 0), (:orange, 60, 15)])
  expect order_after(:toast, edit world, 1).status(world) == :served
  expect eaten(world) == [true, true, false]
}

test "jam that's just out of reach isn't served" {
  var world = camp_with([(:jam, 50, 0), (:bread, 73, 0)])
  expect order_after(:toast, edit world, 100).status(world) is :open(_)
}

test "Sam takes two of the oranges that arrive, and none that are elsewhere" {
  var world =
    camp_with([(:orange, -70, 22), (:orange, -26, 22), (:orange, -4, 0), (:orange, -26, -22)])
  expect order_after(:fruit, edit world, 10).is_served()
  expect eaten(world) == [false, true, true, false]
}

test "the mug fills in a second and a half, and stays aboard after Sam has drunk" {
  var pouring = camp_with([(:mug, 28, -42)]), drinking = camp_with([(:mug, -26, 23)])
  expect order_after(:tea, edit pouring, 29).steps_done == 0
  var order = order_after(:tea, edit pouring, 30)
  expect order.steps_done == 1

  order.advance(edit drinking)
  expect order.is_served() and drinking.items[0].state is :aboard(_)
}

test "filling and heating take a second and a half in all, in one visit or two" {
  (course, kind, x, y) = each((Course.tea, Kind.mug, 28, -42), (Course.fry_up, Kind.pan, 85, 38))
  var there = camp_with([(kind, x, y), (:egg, -100, 50)])
  var away = camp_with([(kind, 60, 0), (:egg, -100, 50)])
  first_visit = each(0, 1, 29)
  var order = order_after(course, edit there, first_visit)
  for _ in 0..100 { order.advance(edit away) }
  for _ in first_visit..30 {
    expect order.steps_done == 0
    order.advance(edit there)
  }

  expect order == Order { course, steps_done: 1 }
}

test "each goal is met from just so far away" {
  (course, steps_done, kind, x, y) = each(
    (Course.fruit, 0, Kind.orange, 2, 0),
    (Course.tea, 0, Kind.mug, 45, -42),
    (Course.tea, 1, Kind.mug, 3, 0),
    (Course.fry_up, 0, Kind.pan, 105, 38),
  )
  step = course.steps()[steps_done]
  expect step.is_met_by(Item.new(kind, from_cm(x, y)), camp_with([]))
  expect not step.is_met_by(Item.new(kind, from_cm(x + 1, y)), camp_with([]))
}

test "an empty mug, a cold pan and the wrong item count for nothing" {
  var world = camp_with([(:mug, -26, 23), (:pan, 28, -42), (:egg, 45, -42), (:jam, 85, 38)])
  course = each(Course.tea, Course.fry_up)
  expect order_after(course, edit world, 100) == Order.new(course)
}

test "an egg fries once the pan is hot" {
  var world = camp_with([(:pan, 85, 38), (:egg, 85, 55)])
  expect order_after(:fry_up, edit world, 31).is_served() and eaten(world) == [false, true]
}

test "a course is off the menu when any step that's left lacks an item" {
  expect Order.new(:fruit).status(camp_with([(:orange, 50, 0)])) == :off_menu
  expect Order.new(:tea).status(camp_with([(:water, 50, 0)])) == :off_menu
  expect Order.new(:toast).status(camp_with([(each(Kind.jam, Kind.bread), 50, 0)])) == :off_menu
  expect Order.new(:fry_up).status(camp_with([(each(Kind.pan, Kind.egg), 50, 0)])) == :off_menu
}

test "a course stays open while there's just enough for it" {
  expect Order { course: :fruit, steps_done: 1 }.status(camp_with([(:orange, 50, 0)])) is :open(_)
  expect Order.new(:tea).status(camp_with([(:mug, 50, 0)])) is :open(_)
}

test "a dry kettle takes Tea off the menu, and no other course" {
  var world = Camp.new(1), pouring = camp_with([(:mug, 28, -42)])
  for course in Course.all {
    status = Order.new(course, is_kettle_full: false).status(world)
    expect status == if course is :tea { Status.off_menu } else { Status.open(course.steps()[0]) }
  }

  var order = Order.new(:tea, is_kettle_full: false)
  order.advance(edit pouring)
  expect order.ticks_at_goal == 0 and order.shortages(pouring) == [Kind.water]
  expect order.shortages(camp_with([])) == [Kind.mug, :water]
}
