import ./cook
import ./cot { ticks_per_second }
import ./player { Player }
import ./staging { after_days, day_with }

// A morning's card

test "the score card lists what was served and dropped" {
  var player = Player.new(1)
  player.wreck_breakfast()
  player.press("lj \t")
  for line in ["Morning 1: breakfast is over", "Served 0 of 4: nothing", ": orange, ", "ravens"] {
    expect player.screen().contains(line)
  }

  player.press("q")
  expect player.session.has_quit()
}

test "the tally, the menu and the score card all show what the cook served and dropped" {
  var player = Player.new(0)
  player.press(" ")
  while not player.game().is_over() { cook.take_turn(edit player.state) }

  for line in [
    "Served 3 of 4   Dropped 2",
    "✓ Oranges",
    "✓ Tea",
    "✓ Bread and jam",
    "✗ Fried egg",
  ] {
    expect player.screen().contains(line)
  }

  for line in ["orange eaten, lost", "egg    lost", "jam    eaten"] {
    expect player.screen().contains(line)
  }

  player.wait(2 * ticks_per_second)
  for line in ["is over", "Served 3 of 4: Oranges, Tea, Bread and jam", "Dropped 2: orange, egg"] {
    expect player.screen().contains(line)
  }
}

test "from the score card, r plays the same morning and n the next" {
  (key, morning) = each(("r", 1), ("n", 2))
  var player = Player.new(1), fresh = Player.new(u32(morning))
  player.wreck_breakfast()
  player.press(key)
  expect player.state.outing == :morning(u32(morning)) and player.screen() == fresh.screen()
}

test "the morning after the largest is 0, and c there starts climb 0 with no earlier score" {
  var player = Player.new(4294967295)
  player.wreck_breakfast()
  player.press("nc")
  player.expect_lines(["Climb 0, Day 1 of 5"])

  player.press("q")
  expect player.session.has_quit() and player.printout() == """
    Climb 0
    Day 1: Served 0 of 4: nothing. Dropped 0: nothing.
    Total: served 0 of 20, dropped 0.
    """
}

test "the best verdict takes every course and no drops" {
  expect verdict(Score { served: Course.all, dropped: [] }).contains("best")
  expect verdict(Score { served: Course.all, dropped: [:mug] }).contains("less to haul")
  expect verdict(Score { served: [:tea], dropped: [:pan] }).contains("any more")
}

// A climb's cards

test "a day's card has the totals so far, and goes on to the next day but never back" {
  var player = Player.on(after_days(42, [day_with([:fruit, :tea], [:egg])]))
  player.wreck_breakfast()
  player.press("r")
  score = player.game().score()
  player.expect_lines([
    "Climb 42, Day 2 of 5: breakfast is over",
    score.served_line(),
    "Dropped {score.dropped.size}: orange",
    "Total: served {2 + score.served.size} of 20, dropped {1 + score.dropped.size}.",
    "next day",
  ])
  expect not player.screen().contains("again")

  player.press("nn")
  player.wait(20)
  player.expect_lines(["Day 3 of 5", "wake up", "0:00"])
}

test "the fifth card sums up the climb, and r plays it again and n the one five higher" {
  (number, key, next) = each((42, "r", 42), (42, "n", 47), (4294967295, "n", 4))
  earlier = [day_with(Course.all), day_with([:tea], [:egg]), day_with([]), day_with([:toast])]
  var player = Player.on(after_days(u32(number), earlier)), fresh = Player.on(Climb.new(u32(next)))
  player.wreck_breakfast()
  score = player.game().score()
  player.expect_lines([
    "Climb {number}, Day 5 of 5: the climb is over",
    score.served_line(),
    "Day 1: served 4, dropped 0",
    "Day 2: served 1, dropped 1",
    "Day 5: served {score.served.size}, dropped {score.dropped.size}",
    "Total: served {6 + score.served.size} of 20, dropped {1 + score.dropped.size}.",
    "hungry",
    "this climb again",
  ])

  player.press(key)
  expect player.state.outing == :climb(Climb.new(u32(next))) and player.screen() == fresh.screen()
}

test "the best verdict on a climb takes every course and no drops" {
  (served, dropped, words) = each(
    (20, 0, "best"),
    (20, 1, "less to carry"),
    (19, 0, "a few meals"),
    (9, 0, "hungry"),
    (0, 9, "ravens"),
  )
  expect climb_verdict(Total { served, dropped }).contains(words)
}

test "all four courses can be served on every day of climb 42, frost and all, with no drops" {
  set_time_limit(120s)
  var player = Player.on(Climb.new(42))
  for day in 1..=5 {
    expect player.game().world.conditions.is_frosty == (day is 3 | 5)
    player.expect_lines(["Day {day} of 5", "Water: {F64(19 - 3 * day) / 2.0} kg"])
    player.play_day(Score { served: Course.all, dropped: [] })
    player.expect_lines(["Total: served {4 * day} of 20, dropped 0."])
    if day < 5 { player.press("n") }
  }

  player.expect_lines(["the climb is over", "Day 5: served 4, dropped 0", "best-fed"])
  for (key, number) in [("n", 47), ("r", 42)] {
    var again = Player { state: player.state, session: ui.Session.new((80, 24)) }
    again.press(key)
    again.expect_lines(["Climb {number}, Day 1 of 5", "9 oranges", "1 mug", "Water: 8 kg"])
  }
}
