import ./camp { Direction }
import ./cook { Playable }
import ./cot { ticks_per_second }
import ./menu { Course }
import ./player { Player }
import ./staging { after_days, day_with }

// How to play

test "the instructions and the menu both fit on 80 by 24" {
  var player = Player.new(1)
  expect player.screen().contains("hold the cot level.") and not player.screen().contains("…")
  player.press(" ")
  expect player.screen().contains("mug under the kettle") and not player.screen().contains("…")
}

test "the instructions are all in sight, and the line about c doesn't run on under them" {
  has_colors = each(true, false)
  var player = Player.new(42)
  rows = player.screen(has_colors).lines()

  // The sidebar is the last 24 columns, and this goes down as far as the line about c.
  beside = rows[1..23].map(row => row.char_list().split_off(min(56, row.char_count())))
  words = beside.map(chars => chars.map(char => "{char}").join("")).join(" ").words().list()
  expect words.join(" ") == instructions(has_colors).join(" ")
  expect rows[22].contains("c for a five-day climb.")
}

test "the opening screen gives the tip about the egg" {
  var player = Player.new(1)
  text = player.screen(has_colors: each(true, false))
  expect text.contains("park") and text.contains("for the pan.")
}

test "the instructions describe the goal as it's drawn, with colors and without" {
  var player = Player.new(1)
  expect player.screen().contains("green patch")
  plain = player.screen(has_colors: false)
  expect plain.contains(":::") and plain.contains("dotted patch")
  expect plain.contains("the cot level.") and not plain.contains("…")
}

// The menu

test "once the mug has slid out from under the kettle, the menu asks for it back" {
  var player = Player.new(0)
  player.cook_up_to(:tea)
  expect player.screen().contains("keep mug there")

  player.press("k".repeat(10))
  player.wait(2 * ticks_per_second)
  expect player.game().order(:tea).steps_done == 0
  expect player.screen().contains("mug under the kettle") and not player.screen().contains("keep")
}

test "the menu says to keep an item where it is just when that helps, and else where it goes" (
  morning: u32,
  lurch: Direction,
) {
  var player = Player.new(morning)
  player.cook_up_to(each(Course.tea, Course.fry_up))
  for _ in 0..3 {
    game = copy player.game()
    if game.is_over() { return }

    text = player.screen()
    for order in game.orders {
      :open(step) = order.status(game.world) else continue
      var later = copy order, world = copy game.world
      later.advance(edit world)
      is_working = order.ticks_at_goal > 0 and later != order
      expect text.contains("keep {step.kind.name} there") == is_working
      expect text.contains(step.hint) != is_working
    }

    for _ in 0..10 { player.state.shuffle(lurch) }
    player.state.wait(ticks_per_second)
  }
}

// The gauges

test "the gauges show which grips the slope has overcome" {
  var player = Player.new(1)
  player.press("lll")
  player.wait(30)
  for line in ["Slope 6% →", "orange ■ →", "egg    ■■■ →", "mug    ■■■·", "pan    ■■■·······"] {
    expect player.screen().contains(line)
  }
}

test "in a frost, the gauges follow the halved grips" {
  var player = Player.on(after_days(1, [day_with([]), day_with([])]))
  player.press("lll")
  player.wait(30)
  player.expect_lines([
    "Slope 6% →", "mug    ■■ →", "jam    ■■■ →", "water  ■■■·\n", "pan    ■■■··\n",
  ])
}

// A day's briefing

test "the first dawn shows the bag and the water, and how to play" {
  var player = Player.on(Climb.new(42))
  player.expect_lines(["9 oranges", "4 eggs", "4 jams", "4 breads", "1 mug", "Water: 8 kg", "park"])
  expect not player.screen().contains("Frost") and not player.screen().contains("is off")
}

test "the second dawn shows what the first day left" {
  var player = Player.on(after_days(42, [day_with([:fruit, :tea, :toast], [:orange, :egg])]))
  player.expect_lines(["6 oranges", "3 eggs", "3 jams", "3 breads", "1 mug", "Water: 6.5 kg"])
}

test "the worst dawn shows the frost and why each course is off, and its gauges say what's gone" {
  earlier = [
    day_with([:fruit], [:orange, :mug, :water]),
    day_with([:fruit], [:orange, :mug, :pan]),
    day_with([:fruit], [:orange]),
    day_with([:fruit]),
  ]
  var player = Player.on(after_days(42, earlier))
  player.expect_lines(["Water: none", "Frost: every grip", "Oranges is off", "only 1 orange left"])
  player.expect_lines(["Tea is off", "no mug, no water", "Fried egg is off", "no pan"])
  player.press(" ")
  player.expect_lines(["✗ Tea", "▶ Bread and jam", "mug    none left", "water  none left"])
}

test "an empty bag says so" {
  wasteful = day_with(Course.all, [:orange])
  var player =
    Player.on(after_days(42, [wasteful, wasteful, wasteful, day_with([:toast, :fry_up], [:mug])]))
  player.expect_lines(["In the bag", "  nothing", "Water: 3.5 kg"])
}

test "day 1 says why a course is off in place of how to play, with a colon if there's room" {
  var player = Player.after_losing_the_jam()
  rows = player.screen(has_colors: each(true, false)).lines()
  for (heading, reason) in [
    ("✗ Bread and jam is off", "no jam"),
    ("✗ Fried egg is off:", "no egg"),
  ] {
    expect rows.find_where(row => row.ends_with(heading)) is some(index)
      and rows[index + 1].ends_with(reason)
  }

  for words in ["gone for good", "Shuffle to tilt", "park", "…"] {
    expect not rows.any(row => row.contains(words))
  }
}
