import ./app { App }
import ./cook { Playable }
import ./staging { after_days, day_with }

test "time stands still before the first move, and during a pause" {
  var app = App.new(1)
  app.wait(10)
  expect app.play.game.ticks == 0

  app.shuffle(:right)
  app.wait(10)
  app.toggle_pause()
  app.wait(10)
  expect app.play.game.ticks == 10
}

test "the selection goes round the courses" {
  var app = App.new(1)
  for expected in [Course.tea, :toast, :fry_up, :fruit] {
    app.select_next()
    expect app.play.selected == expected
  }
}

test "the selection stays on an open course, and the score follows the last one" {
  var app = App.new(3)
  app.toggle_pause()
  while not app.play.game.is_over() {
    expect app.play.selected_step() is not none
    cook.take_turn(edit app)
  }

  expect app.play.phase is :playing
    and app.play.news is some(latest)
    and latest.text.contains("served!")
  app.wait(card_delay_ticks)
  expect app.play.phase is :finished
}

test "play goes on with three courses off the menu, until the fourth is too" {
  var longest_with_one_left = 0
  for morning in 0..8 {
    var app = App.new(u32(morning)), ticks_with_one_left = 0
    for direction in [Direction.right, :outward, :left, :inward, :right] {
      for _ in 0..6 * ticks_per_second {
        app.shuffle(direction)
        app.tick()
        statuses = app.play.game.orders.map(order => order.status(app.play.game.world))
        if statuses.any(status => status is :open(_))
            and statuses.count(status => status is :off_menu) == 3 {
          expect app.play.phase is :playing
          ticks_with_one_left += 1
        }
      }
    }

    longest_with_one_left = max(longest_with_one_left, ticks_with_one_left)
  }

  // The score card would have had time to come up.
  expect longest_with_one_left > news_ticks
}

test "with one orange out, Tea is selected, and Sam doesn't eat the orange" {
  careless = day_with([:fruit], [:orange])
  var app = App.at_dawn(after_days(42, [careless, careless, careless, day_with([:fruit])]))
  expect app.play.selected is :tea

  step = Course.fruit.steps()[0]
  while not step.is_met_in(app.play.game.world) {
    expect app.play.game.ticks < 60 * ticks_per_second
    cook.press(edit app, cook.steer(app.play.game.world, step) else :inward)
  }

  app.wait(ticks_per_second)
  expect app.play.game.outcome().eaten.is_empty() and app.play.game.order(:fruit).steps_done == 0
}
