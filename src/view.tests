import random
import ./cook { Playable }
import ./item { Kind }
import ./player { Player }
import ./report
import ./scene { has_stream }
import ./staging { after_days, day_with }
import ./vector { zero }

test "the player is warned before Sam moves" {
  var player = Player.new(1)
  start = player.game().world.partner.position
  player.press(" ")
  player.state.wait(9 * ticks_per_second)
  expect player.screen().contains(": go ") and player.game().world.partner.position == start
}

test "a pause offers r and says what a ! means, in full, beside any of Sam's warnings" {
  var player = Player.new(42), move = each(Move.all)
  player.press(" ")
  while player.game().world.partner.plan()?.move != move {
    expect player.game().ticks < 300 * ticks_per_second
    if cook.lean_toward(player.game().world, zero) is some(way) { player.state.shuffle(way) }
    player.state.tick()
  }

  expect not player.screen().contains("hem")
  player.press(" ")
  player.expect_lines(["Paused. r starts over. A ! means too fast for the hem.  ", warning(move)])
}

test "each warning sends the player the other way from Sam" {
  (move, arrow) =
    each((Move.roll_in, "↓"), (Move.roll_out, "↑"), (Move.sit_up, "→"), (Move.lie_down, "←"))
  expect warning(move).ends_with(arrow)
}

test "a screen of any size can be drawn" (columns: u8, rows: u8) {
  var player = Player.new(1, (Int(columns), Int(rows) / 4))
  player.press("lq")
  expect player.session.has_quit()
}

test "without colors, no screen from waking to the score card relies on one" (morning: u32) {
  var player = Player.new(morning)
  for keys in ["", " ", " ", "l".repeat(20) + "j".repeat(20), "h".repeat(40)] {
    player.press(keys)
    player.state.wait(5 * ticks_per_second)
    words = player.screen(has_colors: false).words().map(word => Text(word.trim_chars(".")))
    for color in ["green", "gray", "red", "yellow", "blue", "white"] { expect not words.has(color) }
  }
}

test "the score card lists what was served and dropped" {
  var player = Player.new(1)
  player.wreck_breakfast()
  player.press("lj \t")
  for line in ["Morning 1: breakfast is over", "Served 0 of 4: nothing", ": orange, ", "ravens"] {
    expect player.screen().contains(line)
  }

  player.press("q")
  expect player.session.has_quit()
}

test "the tally, the menu and the score card all show what the cook served and dropped" {
  var player = Player.new(0)
  player.press(" ")
  while not player.game().is_over() { cook.take_turn(edit player.state) }

  for line in [
    "Served 3 of 4   Dropped 2",
    "✓ Oranges",
    "✓ Tea",
    "✓ Bread and jam",
    "✗ Fried egg",
  ] {
    expect player.screen().contains(line)
  }

  for line in ["orange eaten, lost", "egg    lost", "jam    eaten"] {
    expect player.screen().contains(line)
  }

  player.wait(2 * ticks_per_second)
  for line in ["is over", "Served 3 of 4: Oranges, Tea, Bread and jam", "Dropped 2: orange, egg"] {
    expect player.screen().contains(line)
  }
}

test "from the score card, r plays the same morning and n the next" {
  (key, morning) = each(("r", 1), ("n", 2))
  var player = Player.new(1), fresh = Player.new(u32(morning))
  player.wreck_breakfast()
  player.press(key)
  expect player.state.outing == :morning(u32(morning)) and player.screen() == fresh.screen()
}

test "the best verdict takes every course and no drops" {
  expect verdict(Score { served: Course.all, dropped: [] }).contains("best")
  expect verdict(Score { served: Course.all, dropped: [:mug] }).contains("less to haul")
  expect verdict(Score { served: [:tea], dropped: [:pan] }).contains("any more")
}

test "a climb's number and day are shown in play" {
  var player = Player.on(after_days(4294967295, [day_with([])]))
  player.press("l")
  player.expect_lines(["Climb 4294967295, Day 2 of 5", "Served 0 of 4   Dropped 0"])
}

test "a day's card has the totals so far, and goes on to the next day but never back" {
  var player = Player.on(after_days(42, [day_with([:fruit, :tea], [:egg])]))
  player.wreck_breakfast()
  player.press("r")
  score = player.game().score()
  player.expect_lines([
    "Climb 42, Day 2 of 5: breakfast is over",
    score.served_line(),
    "Dropped {score.dropped.size}: orange",
    "Total: served {2 + score.served.size} of 20, dropped {1 + score.dropped.size}.",
    "next day",
  ])
  expect not player.screen().contains("again")

  player.press("nn")
  player.wait(20)
  player.expect_lines(["Day 3 of 5", "wake up", "0:00"])
}

test "the fifth card sums up the climb, and r plays it again and n the one five higher" {
  (number, key, next) = each((42, "r", 42), (42, "n", 47), (4294967295, "n", 4))
  earlier = [day_with(Course.all), day_with([:tea], [:egg]), day_with([]), day_with([:toast])]
  var player = Player.on(after_days(u32(number), earlier)), fresh = Player.on(Climb.new(u32(next)))
  player.wreck_breakfast()
  score = player.game().score()
  player.expect_lines([
    "Climb {number}, Day 5 of 5: the climb is over",
    score.served_line(),
    "Day 1: served 4, dropped 0",
    "Day 2: served 1, dropped 1",
    "Day 5: served {score.served.size}, dropped {score.dropped.size}",
    "Total: served {6 + score.served.size} of 20, dropped {1 + score.dropped.size}.",
    "hungry",
    "this climb again",
  ])

  player.press(key)
  expect player.state.outing == :climb(Climb.new(u32(next))) and player.screen() == fresh.screen()
}

test "the best verdict on a climb takes every course and no drops" {
  (served, dropped, words) = each(
    (20, 0, "best"),
    (20, 1, "less to carry"),
    (19, 0, "a few meals"),
    (9, 0, "hungry"),
    (0, 9, "ravens"),
  )
  expect climb_verdict(Total { served, dropped }).contains(words)
}

test "all four courses can be served on every day of climb 42, frost and all, with no drops" {
  set_time_limit(120s)
  var player = Player.on(Climb.new(42))
  for day in 1..=5 {
    expect player.game().world.conditions.is_frosty == (day is 3 | 5)
    player.expect_lines(["Day {day} of 5", "Water: {F64(19 - 3 * day) / 2.0} kg"])
    player.play_day(Score { served: Course.all, dropped: [] })
    player.expect_lines(["Total: served {4 * day} of 20, dropped 0."])
    if day < 5 { player.press("n") }
  }

  player.expect_lines(["the climb is over", "Day 5: served 4, dropped 0", "best-fed"])
  for (key, number) in [("n", 47), ("r", 42)] {
    var again = Player { state: player.state, session: ui.Session.new((80, 24)) }
    again.press(key)
    again.expect_lines(["Climb {number}, Day 1 of 5", "9 oranges", "1 mug", "Water: 8 kg"])
  }
}

test "after Space and r on the fifth card, quitting still prints the climb that was finished" {
  feast = Score { served: Course.all, dropped: [] }
  var player = Player.on(after_days(42, List.filled(4, day_with(Course.all))))
  player.play_day(feast)
  finished = """
    Climb 42
    Day 1: Served 4 of 4: Oranges, Tea, Bread and jam, Fried egg. Dropped 0: nothing.
    Day 2: Served 4 of 4: Oranges, Tea, Bread and jam, Fried egg. Dropped 0: nothing.
    Day 3: Served 4 of 4: Oranges, Tea, Bread and jam, Fried egg. Dropped 0: nothing.
    Day 4: Served 4 of 4: Oranges, Tea, Bread and jam, Fried egg. Dropped 0: nothing.
    Day 5: Served 4 of 4: Oranges, Tea, Bread and jam, Fried egg. Dropped 0: nothing.
    Total: served 20 of 20, dropped 0.
    """
  expect player.printout() == finished

  player.press(" rq")
  expect player.session.has_quit() and player.printout() == """
    {finished}

    Climb 42
    Day 1: Served 0 of 4: nothing. Dropped 0: nothing.
    Total: served 0 of 20, dropped 0.
    """
}

test "whatever is pressed, quitting prints each finished climb once and in order" (number: u32) {
  var player = Player.new(number), rng = random.new(number), finished = List<Text>()
  player.press("c")
  var was_on_fifth_card = false
  while finished.size < 3 {
    expect player.game().ticks < 3600 * ticks_per_second

    // The screen is read after each key or lurch, so that no fifth card goes unseen.
    if rng.below(2) == 0 {
      player.session.send_keys([" ", "r", " r", "n", "c", "\t"][rng.below(6)])
    } else {
      direction = Direction.all[rng.below(4)]
      for _ in 0..30 { player.state.shuffle(direction) }
      player.state.wait(rng.below(8 * ticks_per_second))
    }

    screen = player.screen(has_colors: false)

    :climb(trip) = player.state.outing else panic("a climb never turns into a single morning")
    score = player.game().score()
    is_on_fifth_card = screen.contains("the climb is over")
    if is_on_fifth_card and not was_on_fifth_card {
      expect screen.contains(trip.total(score).line())
      finished.push(report.of_climb(trip, score))
    }

    unfinished: List<Text> = if is_on_fifth_card { [] } else { [report.of_climb(trip, score)] }
    expect player.printout() == (finished + unfinished).join("\n\n")
    was_on_fifth_card = is_on_fifth_card
  }
}

test "after r in a pause with the mug half full, the morning looks and plays as a fresh one" {
  var player = Player.new(42), fresh = Player.new(42)
  player.press(" \t")
  _ = player.steer_and_record(:tea, order => order.ticks_at_goal == 15)
  player.expect_lines(["keep mug there: 50%"])
  player.press(" r")
  for has_colors in [true, false] { expect player.screen(has_colors) == fresh.screen(has_colors) }

  player.press(" ")
  fresh.press(" ")
  screens = player.steer_and_record(:tea, order => order.steps_done == 1)
  expect screens == fresh.steer_and_record(:tea, order => order.steps_done == 1)
  expect player.game().world.items == fresh.game().world.items

  // The thirtieth tick under the kettle fills the mug.
  expect screens.count(text => text.contains("keep mug there")) == 29
}

test "after each start, the same first warning comes 8 seconds after waking" {
  var player = Player.new(42), warnings = Set<Text>()
  for _ in 0..4 {
    player.press(" ")
    player.wait(8 * ticks_per_second - 1)
    expect not player.screen().contains(": go ")
    player.wait(1)
    expect player.screen().contains(": go ")
    warnings.add(player.screen())
    player.press(" r")
    player.wait(10)
  }

  expect warnings.size == 1
}

test "r does nothing while a breakfast is waiting to begin, or in play" {
  var player = Player.new(42), other = Player.new(42)
  for keys in ["\t", "l"] {
    player.press("{keys}r")
    other.press(keys)
    expect player.screen() == other.screen()
    player.wait(ticks_per_second)
    other.wait(ticks_per_second)
  }

  player.press("r")
  expect player.screen() == other.screen()
  player.wait(ticks_per_second)
  player.expect_lines(["0:02"])
}

test "in a single morning, r in a pause brings back what was dropped, as on the score card" {
  var player = Player.new(1), fresh = Player.new(1)
  is_over = each(false, true)
  player.press("l".repeat(20) + "j".repeat(20))
  while player.state.play.falls.is_empty() or player.game().is_over() != is_over { player.wait(1) }
  player.press(" r")
  expect player.screen() == fresh.screen() and player.printout() == fresh.printout()
  expect player.state.play.falls.is_empty() and player.state.play.news is none
}

test "r in a pause starts the same day of a climb over, and the earlier days' scores stand" {
  var player = Player.on(after_days(42, [day_with(Course.all), day_with(Course.all)]))
  dawn = player.screen()
  player.press(" ")
  player.wait(ticks_per_second)
  player.press(" ")
  player.expect_lines(["0:01", "Paused. r starts over."])
  player.press("r")
  expect player.screen() == dawn
  player.expect_lines(["Day 3 of 5", "wake up", "0:00", "Frost", "Water: 5 kg"])
  player.expect_lines(["5 oranges", "2 eggs", "2 jams", "2 breads", "1 mug"])
  expect player.printout() == """
    Climb 42
    Day 1: Served 4 of 4: Oranges, Tea, Bread and jam, Fried egg. Dropped 0: nothing.
    Day 2: Served 4 of 4: Oranges, Tea, Bread and jam, Fried egg. Dropped 0: nothing.
    Day 3: Served 0 of 4: nothing. Dropped 0: nothing.
    Total: served 8 of 20, dropped 0.
    """
}

test "in a climb, what was served and dropped before starting over is still in the day's score" {
  var player = Player.on(Climb.new(0))
  player.press(" ")
  while player.game().score().served.size < 2 { cook.take_turn(edit player.state) }

  player.press(" r")
  player.expect_lines(["wake up", "Served 2 of 4   Dropped 1   0:00", "9 oranges", "Water: 8 kg"])
  expect player.printout().contains("Day 1: Served 2 of 4: Oranges, Tea. Dropped 1: orange.")
  player.press(" ")
  player.expect_lines(["✓ Oranges", "✓ Tea", "▶ Bread and jam", "orange eaten, lost"])
}

test "a pause just before a day's card doesn't offer r, and r does nothing then or on the card" {
  var player = Player.on(Climb.new(42))
  player.press("l".repeat(20) + "j".repeat(20))
  while not player.game().is_over() { player.wait(1) }
  player.press(" r")
  player.expect_lines(["Paused. A ! means"])

  player.press(" ")
  player.wait(2 * ticks_per_second)
  card = player.screen()
  player.press("r")
  expect card.contains("Day 1 of 5: breakfast is over") and player.screen() == card
}

test "after starting over, the waiting screen goes by what's still aboard, and it all fits" {
  earlier = List.filled(each(0, 2), day_with([]))
  var seen = Set<Text>()
  for number in 0..12 {
    var player = Player.on(after_days(u32(number), earlier))
    for keys in ["l", "j", "h", "ll", "lj"] {
      player.press(keys.repeat(20))
      player.state.wait(5 * ticks_per_second / 2)
      if player.game().is_over() { break }

      player.press(" r")
      game = copy player.game()
      var lines: List<Text> = [
        if game.score().dropped.has(:water) { "Water: none" } else { "Water: 8 kg" },
      ]
      for kind in [Kind.egg, :mug, :jam, :bread, :pan] {
        if game.score().dropped.has(kind) and game.score().served.is_empty() {
          lines.push("no {kind.name}")
        }
      }

      if game.orders.all(order => order.status(game.world) is not :spoiled) and earlier.is_empty() {
        lines.push("for the pan.")
      }

      player.expect_lines(lines.map(line => line[..]))
      seen.extend(lines)
    }
  }

  expect seen.has("Water: none") and seen.has("no egg") and seen.has("no bread")
}

// In morning 3, three steps toward the front roll an orange to Sam.
fn feed_sam_and_start_over(edit player: Player) {
  player.press("jjj")
  while player.game().outcome().eaten.is_empty() {
    expect player.game().ticks < 4 * ticks_per_second
    player.wait(1)
  }

  player.expect_lines(["0:03", "one more to Sam"])
  player.press(" r")
}

test "in a climb, Sam's orange still counts after starting over, so one can fall" {
  var player = Player.on(Climb.new(3))
  feed_sam_and_start_over(edit player)
  player.press("llllll")
  player.expect_lines(["▶ Oranges", "one more to Sam"])

  player.wait(5 * ticks_per_second)
  expect player.game().score().dropped.count(kind => kind is :orange) == 1
  player.expect_lines(["0:05", "▶ Oranges", "one more to Sam"])

  while player.game().score().dropped.count(kind => kind is :orange) == 1 {
    expect player.screen().contains("one more to Sam")
    player.wait(1)
  }

  player.expect_lines(["0:09", "✗ Oranges"])
}

test "however often a day starts over, Oranges takes two, and the third is there the next day" {
  var player = Player.on(Climb.new(3))
  feed_sam_and_start_over(edit player)
  player.press("  r  r ")
  _ = player.steer_and_record(:fruit, order => order.is_served())
  expect player.game().outcome().eaten == [Kind.orange, :orange]
  expect player.game().score() == Score { served: [:fruit], dropped: [] }

  player.press(" r")
  player.play_day(Score { served: Course.all, dropped: [] })
  player.press("n")
  player.expect_lines(["Day 2 of 5", "7 oranges"])
  player.press(" ")
  player.expect_lines(["▶ Oranges", "orange to Sam's head"])
}

test "in a single morning, starting over brings Sam's orange back, and it no longer counts" {
  var player = Player.new(3)
  feed_sam_and_start_over(edit player)
  expect player.game().world.items == App.new(3).play.game.world.items
  player.press(" ")
  player.expect_lines(["▶ Oranges", "orange to Sam's head"])
}

test "the morning after the largest is 0, and c there starts climb 0 with no earlier score" {
  var player = Player.new(4294967295)
  player.wreck_breakfast()
  player.press("nc")
  player.expect_lines(["Climb 0, Day 1 of 5"])

  player.press("q")
  expect player.session.has_quit() and player.printout() == """
    Climb 0
    Day 1: Served 0 of 4: nothing. Dropped 0: nothing.
    Total: served 0 of 20, dropped 0.
    """
}

test "the kettle's stream stays in a pause, and goes on starting over" {
  var player = Player.new(16)
  player.press("\x1b[C".repeat(4))
  while not player.screen().contains("keep mug there") {
    expect player.game().ticks < 10 * ticks_per_second
    player.wait(1)
  }

  player.expect_lines(["0:09"])
  player.press(" ")
  expect has_stream(player.frame())
  player.wait(2 * ticks_per_second)
  expect has_stream(player.frame())
  player.press("r")
  expect not has_stream(player.frame())
}

test "a frosty day with no water has no stream, before waking or after" {
  var player = Player.on(Climb.new(15))
  for _ in 0..2 {
    while player.state.play.phase is not :finished {
      expect player.game().ticks < 120 * ticks_per_second
      player.press("\x1b[B")
      player.state.tick()
    }

    player.press("n")
  }

  player.expect_lines(["Day 3 of 5", "Frost", "Water: none"])
  expect not has_stream(player.frame())
  player.press(" ")
  for _ in 0..3 * ticks_per_second {
    player.wait(1)
    expect not has_stream(player.frame())
  }
}

test "a climb that's finished twice is printed twice, each with its own card's total" {
  var player = Player.on(Climb.new(15)), cards = List<Text>()
  for (first_keys, last_key) in [("", "r"), ("jjjjjjjj", "q")] {
    player.press(first_keys)
    for day in 1..=5 {
      player.wreck_breakfast()
      if day < 5 { player.press("n") }
    }

    cards.push(player.screen())
    player.press(last_key)
  }

  reports = player.printout().split_text("\n\n").map(text => Text(text))
  expect player.session.has_quit() and reports.size == 2 and reports[0] != reports[1]
  for index, text in reports {
    lines = text.lines()
    expect lines.size == 7 and lines[0] == "Climb 15"
    expect lines[6].starts_with("Total: ") and cards[index].contains(lines[6])
  }
}
