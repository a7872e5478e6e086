// What r does in a pause. app.tests also starts days over at random, and checks what that leaves.
import ./app { App }
import ./breakfast { Score }
import ./climb { Climb, Total }
import ./cook { Playable }
import ./cot { ticks_per_second }
import ./item { Kind }
import ./menu { Course }
import ./player { Player }
import ./staging { after_days, day_with }

test "r does nothing while a breakfast is waiting to begin, or in play" {
  var player = Player.new(42), other = Player.new(42)
  for keys in ["\t", "l"] {
    player.press("{keys}r")
    other.press(keys)
    expect player.screen() == other.screen()
    player.wait(ticks_per_second)
    other.wait(ticks_per_second)
  }

  player.press("r")
  expect player.screen() == other.screen()
  player.wait(ticks_per_second)
  player.expect_lines(["0:02"])
}

// In a single morning

test "after r in a pause with the mug half full, the morning looks and plays as a fresh one" {
  var player = Player.new(42), fresh = Player.new(42)
  player.press(" \t")
  _ = player.steer_and_record(:tea, order => order.ticks_at_goal == 15)
  player.expect_lines(["keep mug there: 50%"])
  player.press(" r")
  for has_colors in [true, false] { expect player.screen(has_colors) == fresh.screen(has_colors) }

  player.press(" ")
  fresh.press(" ")
  screens = player.steer_and_record(:tea, order => order.steps_done == 1)
  expect screens == fresh.steer_and_record(:tea, order => order.steps_done == 1)
  expect player.game().world.items == fresh.game().world.items

  // The thirtieth tick under the kettle fills the mug.
  expect screens.count(text => text.contains("keep mug there")) == 29
}

test "after each start, the same first warning comes 8 seconds after waking" {
  var player = Player.new(42), warnings = Set<Text>()
  for _ in 0..4 {
    player.press(" ")
    player.wait(8 * ticks_per_second - 1)
    expect not player.screen().contains(": go ")
    player.wait(1)
    expect player.screen().contains(": go ")
    warnings.add(player.screen())
    player.press(" r")
    player.wait(10)
  }

  expect warnings.size == 1
}

test "in a single morning, r in a pause brings back what was dropped, as on the score card" {
  var player = Player.new(1), fresh = Player.new(1)
  is_over = each(false, true)
  player.press("l".repeat(20) + "j".repeat(20))
  while player.state.play.falls.is_empty() or player.game().is_over() != is_over { player.wait(1) }
  player.press(" r")
  expect player.screen() == fresh.screen() and player.printout() == fresh.printout()
  expect player.state.play.falls.is_empty() and player.state.play.news is none
}

// In a climb

test "r in a pause starts the same day of a climb over, and the earlier days' scores stand" {
  var player = Player.on(after_days(42, [day_with(Course.all), day_with(Course.all)]))
  dawn = player.screen()
  player.press(" ")
  player.wait(ticks_per_second)
  player.press(" ")
  player.expect_lines(["0:01", "Paused. r starts over."])
  player.press("r")
  expect player.screen() == dawn
  player.expect_lines(["Day 3 of 5", "wake up", "0:00", "Frost", "Water: 5 kg"])
  player.expect_lines(["5 oranges", "2 eggs", "2 jams", "2 breads", "1 mug"])
  expect player.printout() == """
    Climb 42
    Day 1: Served 4 of 4: Oranges, Tea, Bread and jam, Fried egg. Dropped 0: nothing.
    Day 2: Served 4 of 4: Oranges, Tea, Bread and jam, Fried egg. Dropped 0: nothing.
    Day 3: Served 0 of 4: nothing. Dropped 0: nothing.
    Total: served 8 of 20, dropped 0.
    """
}

test "in a climb, what was served and dropped before starting over is still in the day's score" {
  var player = Player.on(Climb.new(0))
  player.press(" ")
  while player.game().score().served.size < 2 { cook.take_turn(edit player.state) }

  player.press(" r")
  player.expect_lines(["wake up", "Served 2 of 4   Dropped 1   0:00", "9 oranges", "Water: 8 kg"])
  expect player.printout().contains("Day 1: Served 2 of 4: Oranges, Tea. Dropped 1: orange.")
  player.press(" ")
  player.expect_lines(["✓ Oranges", "✓ Tea", "▶ Bread and jam", "orange eaten, lost"])
}

test "a pause just before a day's card doesn't offer r, and r does nothing then or on the card" {
  var player = Player.on(Climb.new(42))
  player.press("l".repeat(20) + "j".repeat(20))
  while not player.game().is_over() { player.wait(1) }
  player.press(" r")
  player.expect_lines(["Paused. A ! means"])

  player.press(" ")
  player.wait(2 * ticks_per_second)
  card = player.screen()
  player.press("r")
  expect card.contains("Day 1 of 5: breakfast is over") and player.screen() == card
}

test "after starting over, the waiting screen goes by what's still aboard, and it all fits" {
  earlier = List.filled(each(0, 2), day_with([]))
  var seen = Set<Text>()
  for number in 0..12 {
    var player = Player.on(after_days(u32(number), earlier))
    for keys in ["l", "j", "h", "ll", "lj"] {
      player.press(keys.repeat(20))
      player.state.wait(5 * ticks_per_second / 2)
      if player.game().is_over() { break }

      player.press(" r")
      game = copy player.game()
      var lines: List<Text> = [
        if game.score().dropped.has(:water) { "Water: none" } else { "Water: 8 kg" },
      ]
      for kind in [Kind.egg, :mug, :jam, :bread, :pan] {
        if game.score().dropped.has(kind) and game.score().served.is_empty() {
          lines.push("no {kind.name}")
        }
      }

      if game.orders.all(order => order.status(game.world) is not :off_menu)
          and earlier.is_empty() {
        lines.push("for the pan.")
      }

      player.expect_lines(lines.map(line => line[..]))
      seen.extend(lines)
    }
  }

  expect seen.has("Water: none") and seen.has("no egg") and seen.has("no bread")
}

// Sam's orange

// In morning 3, three steps toward the front roll an orange to Sam.
fn feed_sam_and_start_over(edit player: Player) {
  player.press("jjj")
  while player.game().outcome().eaten.is_empty() {
    expect player.game().ticks < 4 * ticks_per_second
    player.wait(1)
  }

  player.expect_lines(["0:03", "one more to Sam"])
  player.press(" r")
}

test "in a climb, Sam's orange still counts after starting over, so one can fall" {
  var player = Player.on(Climb.new(3))
  feed_sam_and_start_over(edit player)
  player.press("llllll")
  player.expect_lines(["▶ Oranges", "one more to Sam"])

  player.wait(5 * ticks_per_second)
  expect player.game().score().dropped.count(kind => kind is :orange) == 1
  player.expect_lines(["0:05", "▶ Oranges", "one more to Sam"])

  while player.game().score().dropped.count(kind => kind is :orange) == 1 {
    expect player.screen().contains("one more to Sam")
    player.wait(1)
  }

  player.expect_lines(["0:09", "✗ Oranges"])
}

test "however often a day starts over, Oranges takes two, and the third is there the next day" {
  var player = Player.on(Climb.new(3))
  feed_sam_and_start_over(edit player)
  player.press("  r  r ")
  _ = player.steer_and_record(:fruit, order => order.is_served())
  expect player.game().outcome().eaten == [Kind.orange, :orange]
  expect player.game().score() == Score { served: [:fruit], dropped: [] }

  player.press(" r")
  player.play_day(Score { served: Course.all, dropped: [] })
  player.press("n")
  player.expect_lines(["Day 2 of 5", "7 oranges"])
  player.press(" ")
  player.expect_lines(["▶ Oranges", "orange to Sam's head"])
}

test "in a single morning, starting over brings Sam's orange back, and it no longer counts" {
  var player = Player.new(3)
  feed_sam_and_start_over(edit player)
  expect player.game().world.items == App.new(3).play.game.world.items
  player.press(" ")
  player.expect_lines(["▶ Oranges", "orange to Sam's head"])
}
