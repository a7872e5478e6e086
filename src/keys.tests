// The arrows, Space, Tab and c. For r, see start_over.tests, and for a card's keys, cards.tests.
import ./climb { Climb, Total }
import ./cot { ticks_per_second }
import ./player { Player }
import ./staging { after_days, day_with }

test "each arrow, and its letter, shuffles one stride" {
  (keys, x, y) = each(("\x1b[Dh", -1, 0), ("\x1b[Cl", 1, 0), ("\x1b[Ak", 0, -1), ("\x1b[Bj", 0, 1))
  var player = Player.new(1)
  start = player.game().world.player
  player.press(keys)
  moved = player.game().world.player.minus(start)
  expect (moved.x, moved.y) == (x * 100_000, y * 100_000)
}

test "the clock runs from the first key, and Space stops it" {
  var player = Player.new(1)
  player.wait(20)
  expect player.screen().contains("0:00") and player.screen().contains("wake up")

  player.press("l")
  player.wait(20)
  player.press(" ")
  player.wait(20)
  expect player.screen().contains("0:01") and player.screen().contains("Paused")
}

test "Tab selects the next course" {
  var player = Player.new(1)
  player.press(" \t")
  expect player.state.play.selected is :tea and player.screen().contains("▶ Tea")
}

// The instructions have a ▼ too, so this only counts those in the picture's 56 columns.
fn marks_in_picture(screen: Str) -> Int {
  screen.lines().sum(row => row.char_list().first_items(56).count(char => char == '▼'))
}

test "Tab on the opening screen marks the next course, and doesn't start the clock" {
  var player = Player.new(42)
  expect marks_in_picture(player.screen()) == 3
  player.press("\t")
  expect marks_in_picture(player.screen()) == 1

  player.wait(ticks_per_second)
  player.expect_lines(["0:00", "wake up"])
  player.press(" ")
  player.expect_lines(["▶ Tea"])
}

test "Tab skips the courses that are off the menu" {
  var player = Player.after_losing_the_jam()
  for (key, marked) in [(" ", "▶ Oranges"), ("\t", "▶ Tea"), ("\t", "▶ Oranges")] {
    player.press(key)
    player.expect_lines([marked])
  }

  player.press("q")
  expect player.session.has_quit() and player.printout() == """
    Climb 56
    Day 1: Served 0 of 4: nothing. Dropped 3: orange, egg, jam.
    Total: served 0 of 20, dropped 3.
    """
}

test "the opening screen offers c, which starts the climb with that morning's number" {
  var player = Player.new(42)
  player.expect_lines(["c for a five-day climb"])
  player.press("c")
  expect player.state.outing == :climb(Climb.new(42)) and player.state.play.phase is :waiting
}

test "c does nothing in play, in a pause, on a card or during a climb" {
  var player = Player.new(1), later_day = Player.on(after_days(42, [day_with([])]))
  for keys in [" c", " c"] { player.press(keys) }
  player.wreck_breakfast()
  player.press("c")
  expect player.state.outing is :morning(_)

  later_day.press("c")
  expect later_day.screen().contains("Climb 42, Day 2") and not later_day.screen().contains("c for")
}
