// main.tests checks that q and Ctrl-C really print this.
import random
import ./camp { Direction }
import ./climb { Total }
import ./cook { Playable }
import ./cot { ticks_per_second }
import ./menu { Course }
import ./player { Player }
import ./staging { after_days, day_with }

test "after Space and r on the fifth card, quitting still prints the climb that was finished" {
  feast = Score { served: Course.all, dropped: [] }
  var player = Player.on(after_days(42, List.filled(4, day_with(Course.all))))
  player.play_day(feast)
  finished = """
    Climb 42
    Day 1: Served 4 of 4: Oranges, Tea, Bread and jam, Fried egg. Dropped 0: nothing.
    Day 2: Served 4 of 4: Oranges, Tea, Bread and jam, Fried egg. Dropped 0: nothing.
    Day 3: Served 4 of 4: Oranges, Tea, Bread and jam, Fried egg. Dropped 0: nothing.
    Day 4: Served 4 of 4: Oranges, Tea, Bread and jam, Fried egg. Dropped 0: nothing.
    Day 5: Served 4 of 4: Oranges, Tea, Bread and jam, Fried egg. Dropped 0: nothing.
    Total: served 20 of 20, dropped 0.
    """
  expect player.printout() == finished

  player.press(" rq")
  expect player.session.has_quit() and player.printout() == """
    {finished}

    Climb 42
    Day 1: Served 0 of 4: nothing. Dropped 0: nothing.
    Total: served 0 of 20, dropped 0.
    """
}

test "a climb that's finished twice is printed twice, each with its own card's total" {
  var player = Player.on(Climb.new(15)), cards = List<Text>()
  for (first_keys, last_key) in [("", "r"), ("jjjjjjjj", "q")] {
    player.press(first_keys)
    for day in 1..=5 {
      player.wreck_breakfast()
      if day < 5 { player.press("n") }
    }

    cards.push(player.screen())
    player.press(last_key)
  }

  reports = player.printout().split_text("\n\n").map(text => Text(text))
  expect player.session.has_quit() and reports.size == 2 and reports[0] != reports[1]
  for index, text in reports {
    lines = text.lines()
    expect lines.size == 7 and lines[0] == "Climb 15"
    expect lines[6].starts_with("Total: ") and cards[index].contains(lines[6])
  }
}

test "whatever is pressed, quitting prints each finished climb once and in order" (number: u32) {
  var player = Player.new(number), rng = random.new(number), finished = List<Text>()
  player.press("c")
  var was_on_fifth_card = false
  while finished.size < 3 {
    expect player.game().ticks < 3600 * ticks_per_second

    // The screen is read after each key or lurch, so that no fifth card goes unseen.
    if rng.below(2) == 0 {
      player.session.send_keys([" ", "r", " r", "n", "c", "\t"][rng.below(6)])
    } else {
      direction = Direction.all[rng.below(4)]
      for _ in 0..30 { player.state.shuffle(direction) }
      player.state.wait(rng.below(8 * ticks_per_second))
    }

    screen = player.screen(has_colors: false)

    :climb(trip) = player.state.outing else panic("a climb never turns into a single morning")
    score = player.game().score()
    is_on_fifth_card = screen.contains("the climb is over")
    if is_on_fifth_card and not was_on_fifth_card {
      expect screen.contains(trip.total(score).line())
      finished.push(of_climb(trip, score))
    }

    unfinished: List<Text> = if is_on_fifth_card { [] } else { [of_climb(trip, score)] }
    expect player.printout() == (finished + unfinished).join("\n\n")
    was_on_fifth_card = is_on_fifth_card
  }
}
