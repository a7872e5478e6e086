import random
import ./cook { Playable }
import ./player { Player }
import ./report
import ./scene { has_stream }
import ./staging { after_days, day_with }
import ./vector { zero }

test "the player is warned before Sam moves" {
  var player = Player.new(1)
  start = player.game().world.partner.position
  player.press(" ")
  player.state.wait(9 * ticks_per_second)
  expect player.screen().contains(": go ") and player.game().world.partner.position == start
}

test "a pause offers r and says what a ! means, in full, beside any of Sam's warnings" {
  var player = Player.new(42), move = each(Move.all)
  player.press(" ")
  while player.game().world.partner.plan()?.move != move {
    expect player.game().ticks < 300 * ticks_per_second
    if cook.lean_toward(player.game().world, zero) is some(way) { player.state.shuffle(way) }
    player.state.tick()
  }

  expect not player.screen().contains("hem")
  player.press(" ")
  player.expect_lines(["Paused. r starts over. A ! means too fast for the hem.  ", warning(move)])
}

test "each warning sends the player the other way from Sam" {
  (move, arrow) =
    each((Move.roll_in, "↓"), (Move.roll_out, "↑"), (Move.sit_up, "→"), (Move.lie_down, "←"))
  expect warning(move).ends_with(arrow)
}

test "a screen of any size can be drawn" (columns: u8, rows: u8) {
  var player = Player.new(1, (Int(columns), Int(rows) / 4))
  player.press("lq")
  expect player.session.has_quit()
}

test "without colors, no screen from waking to the score card relies on one" (morning: u32) {
  var player = Player.new(morning)
  for keys in ["", " ", " ", "l".repeat(20) + "j".repeat(20), "h".repeat(40)] {
    player.press(keys)
    player.state.wait(5 * ticks_per_second)
    words = player.screen(has_colors: false).words().map(word => Text(word.trim_chars(".")))
    for color in ["green", "gray", "red", "yellow", "blue", "white"] { expect not words.has(color) }
  }
}

test "the score card lists what was served and dropped" {
  var player = Player.new(1)
  player.wreck_breakfast()
  player.press("lj \t")
  for line in ["Morning 1: breakfast is over", "Served 0 of 4: nothing", ": orange, ", "ravens"] {
    expect player.screen().contains(line)
  }

  player.press("q")
  expect player.session.has_quit()
}

test "the tally, the menu and the score card all show what the cook served and dropped" {
  var player = Player.new(0)
  player.press(" ")
  while not player.game().is_over() { cook.take_turn(edit player.state) }

  for line in [
    "Served 3 of 4   Dropped 2",
    "✓ Oranges",
    "✓ Tea",
    "✓ Bread and jam",
    "✗ Fried egg",
  ] {
    expect player.screen().contains(line)
  }

  for line in ["orange eaten, lost", "egg    lost", "jam    eaten"] {
    expect player.screen().contains(line)
  }

  player.wait(2 * ticks_per_second)
  for line in ["is over", "Served 3 of 4: Oranges, Tea, Bread and jam", "Dropped 2: orange, egg"] {
    expect player.screen().contains(line)
  }
}

test "from the score card, r plays the same morning and n the next" {
  (key, morning) = each(("r", 1), ("n", 2))
  var player = Player.new(1), fresh = Player.new(u32(morning))
  player.wreck_breakfast()
  player.press(key)
  expect player.state.outing == :morning(u32(morning)) and player.screen() == fresh.screen()
}

test "the best verdict takes every course and no drops" {
  expect verdict(Score { served: Course.all, dropped: [] }).contains("best")
  expect verdict(Score { served: Course.all, dropped: [:mug] }).contains("less to haul")
  expect verdict(Score { served: [:tea], dropped: [:pan] }).contains("any more")
}

test "a climb's number and day are shown in play" {
  var player = Player.on(after_days(4294967295, [day_with([])]))
  player.press("l")
  player.expect_lines(["Climb 4294967295, Day 2 of 5", "Served 0 of 4   Dropped 0"])
}

test "a day's card has the totals so far, and goes on to the next day but never back" {
  var player = Player.on(after_days(42, [day_with([:fruit, :tea], [:egg])]))
  player.wreck_breakfast()
  player.press("r")
  score = player.game().score()
  player.expect_lines([
    "Climb 42, Day 2 of 5: breakfast is over",
    score.served_line(),
    "Dropped {score.dropped.size}: orange",
    "Total: served {2 + score.served.size} of 20, dropped {1 + score.dropped.size}.",
    "next day",
  ])
  expect not player.screen().contains("again")

  player.press("nn")
  player.wait(20)
  player.expect_lines(["Day 3 of 5", "wake up", "0:00"])
}

test "the fifth card sums up the climb, and r plays it again and n the one five higher" {
  (number, key, next) = each((42, "r", 42), (42, "n", 47), (4294967295, "n", 4))
  earlier = [day_with(Course.all), day_with([:tea], [:egg]), day_with([]), day_with([:toast])]
  var player = Player.on(after_days(u32(number), earlier)), fresh = Player.on(Climb.new(u32(next)))
  player.wreck_breakfast()
  score = player.game().score()
  player.expect_lines([
    "Climb {number}, Day 5 of 5: the climb is over",
    score.served_line(),
    "Day 1: served 4, dropped 0",
    "Day 2: served 1, dropped 1",
    "Day 5: served {score.served.size}, dropped {score.dropped.size}",
    "Total: served {6 + score.served.size} of 20, dropped {1 + score.dropped.size}.",
    "hungry",
    "this climb again",
  ])

  player.press(key)
  expect player.state.outing == :climb(Climb.new(u32(next))) and player.screen() == fresh.screen()
}

test "the best verdict on a climb takes every course and no drops" {
  (served, dropped, words) = each(
    (20, 0, "best"),
    (20, 1, "less to carry"),
    (19, 0, "a few meals"),
    (9, 0, "hungry"),
    (0, 9, "ravens"),
  )
  expect climb_verdict(Total { served, dropped }).contains(words)
}

test "all four courses can be served on every day of climb 42, frost and all, with no drops" {
  set_time_limit(120s)
  var player = Player.on(Climb.new(42))
  for day in 1..=5 {
    expect player.game().world.conditions.is_frosty == (day is 3 | 5)
    player.expect_lines(["Day {day} of 5", "Water: {F64(19 - 3 * day) / 2.0} kg"])
    player.play_day(Score { served: Course.all, dropped: [] })
    player.expect_lines(["Total: served {4 * day} of 20, dropped 0."])
    if day < 5 { player.press("n") }
  }

  player.expect_lines(["the climb is over", "Day 5: served 4, dropped 0", "best-fed"])
  for (key, number) in [("n", 47), ("r", 42)] {
    var again = Player { state: player.state, session: ui.Session.new((80, 24)) }
    again.press(key)
    again.expect_lines(["Climb {number}, Day 1 of 5", "9 oranges", "1 mug", "Water: 8 kg"])
  }
}

test "after Space and r on the fifth card, quitting still prints the climb that was finished" {
  feast = Score { served: Course.all, dropped: [] }
  var player = Player.on(after_days(42, List.filled(4, day_with(Course.all))))
  player.play_day(feast)
  finished = """
    Climb 42
    Day 1: Served 4 of 4: Oranges, Tea, Bread and jam, Fried egg. Dropped 0: nothing.
    Day 2: Served 4 of 4: Oranges, Tea, Bread and jam, Fried egg. Dropped 0: nothing.
    Day 3: Served 4 of 4: Oranges, Tea, Bread and jam, Fried egg. Dropped 0: nothing.
    Day 4: Served 4 of 4: Oranges, Tea, Bread and jam, Fried egg. Dropped 0: nothing.
    Day 5: Served 4 of 4: Oranges, Tea, Bread and jam, Fried egg. Dropped 0: nothing.
    Total: served 20 of 20, dropped 0.
    """
  expect player.printout() == finished

  player.press(" rq")
  expect player.session.has_quit() and player.printout() == """
    {finished}

    Climb 42
    Day 1: Served 0 of 4: nothing. Dropped 0: nothing.
    Total: served 0 of 20, dropped 0.
    """
}

test "whatever is pressed, quitting prints each finished climb once and in order" (number: u32) {
  var player = Player.new(number), rng = random.new(number), finished = List<Text>()
  player.press("c")
  var was_on_fifth_card = false
  while finished.size < 3 {
    expect player.game().ticks < 3600 * ticks_per_second

    // The screen is read after each key or lurch, so that no fifth card goes unseen.
    if rng.below(2) == 0 {
      player.session.send_keys([" ", "r", " r", "n", "c", "\t"][rng.below(6)])
    } else {
      direction = Direction.all[rng.below(4)]
      for _ in 0..30 { player.state.shuffle(direction) }
      player.state.wait(rng.below(8 * ticks_per_second))
    }

    screen = player.screen(has_colors: false)

    :climb(trip) = player.state.outing else panic("a climb never turns into a single morning")
    score = player.game().score()
    is_on_fifth_card = screen.contains("the climb is over")
    if is_on_fifth_card and not was_on_fifth_card {
      expect screen.contains(trip.total(score).line())
      finished.push(report.of_climb(trip, score))
    }

    unfinished: List<Text> = if is_on_fifth_card { [] } else { [report.of_climb(trip, score)] }
    expect player.printout() == (finished + unfinished).join("\n\n")
    was_on_fifth_card = is_on_fifth_card
  }
}

test "the morning after the largest is 0, and c there starts climb 0 with no earlier score" {
  var player = Player.new(4294967295)
  player.wreck_breakfast()
  player.press("nc")
  player.expect_lines(["Climb 0, Day 1 of 5"])

  player.press("q")
  expect player.session.has_quit() and player.printout() == """
    Climb 0
    Day 1: Served 0 of 4: nothing. Dropped 0: nothing.
    Total: served 0 of 20, dropped 0.
    """
}

test "the kettle's stream stays in a pause, and goes on starting over" {
  var player = Player.new(16)
  player.press("\x1b[C".repeat(4))
  while not player.screen().contains("keep mug there") {
    expect player.game().ticks < 10 * ticks_per_second
    player.wait(1)
  }

  player.expect_lines(["0:09"])
  player.press(" ")
  expect has_stream(player.frame())
  player.wait(2 * ticks_per_second)
  expect has_stream(player.frame())
  player.press("r")
  expect not has_stream(player.frame())
}

test "a frosty day with no water has no stream, before waking or after" {
  var player = Player.on(Climb.new(15))
  for _ in 0..2 {
    while player.state.play.phase is not :finished {
      expect player.game().ticks < 120 * ticks_per_second
      player.press("\x1b[B")
      player.state.tick()
    }

    player.press("n")
  }

  player.expect_lines(["Day 3 of 5", "Frost", "Water: none"])
  expect not has_stream(player.frame())
  player.press(" ")
  for _ in 0..3 * ticks_per_second {
    player.wait(1)
    expect not has_stream(player.frame())
  }
}

test "a climb that's finished twice is printed twice, each with its own card's total" {
  var player = Player.on(Climb.new(15)), cards = List<Text>()
  for (first_keys, last_key) in [("", "r"), ("jjjjjjjj", "q")] {
    player.press(first_keys)
    for day in 1..=5 {
      player.wreck_breakfast()
      if day < 5 { player.press("n") }
    }

    cards.push(player.screen())
    player.press(last_key)
  }

  reports = player.printout().split_text("\n\n").map(text => Text(text))
  expect player.session.has_quit() and reports.size == 2 and reports[0] != reports[1]
  for index, text in reports {
    lines = text.lines()
    expect lines.size == 7 and lines[0] == "Climb 15"
    expect lines[6].starts_with("Total: ") and cards[index].contains(lines[6])
  }
}
