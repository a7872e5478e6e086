import ./cook { Playable }
import ./player { Player }
import ./staging { after_days, day_with }
import ./vector { zero }

// The heading

test "a climb's number and day are shown in play" {
  var player = Player.on(after_days(4294967295, [day_with([])]))
  player.press("l")
  player.expect_lines(["Climb 4294967295, Day 2 of 5", "Served 0 of 4   Dropped 0"])
}

// The line of news and warnings

test "the player is warned before Sam moves" {
  var player = Player.new(1)
  start = player.game().world.partner.position
  player.press(" ")
  player.state.wait(9 * ticks_per_second)
  expect player.screen().contains(": go ") and player.game().world.partner.position == start
}

test "each warning sends the player the other way from Sam" {
  (move, arrow) =
    each((Move.roll_in, "↓"), (Move.roll_out, "↑"), (Move.sit_up, "→"), (Move.lie_down, "←"))
  expect warning(move).ends_with(arrow)
}

test "a pause offers r and says what a ! means, in full, beside any of Sam's warnings" {
  var player = Player.new(42), move = each(Move.all)
  player.press(" ")
  while player.game().world.partner.plan()?.move != move {
    expect player.game().ticks < 300 * ticks_per_second
    if cook.lean_toward(player.game().world, zero) is some(way) { player.state.shuffle(way) }
    player.state.tick()
  }

  expect not player.screen().contains("hem")
  player.press(" ")
  player.expect_lines(["Paused. r starts over. A ! means too fast for the hem.  ", warning(move)])
}

// The whole screen

test "a screen of any size can be drawn" (columns: u8, rows: u8) {
  var player = Player.new(1, (Int(columns), Int(rows) / 4))
  player.press("lq")
  expect player.session.has_quit()
}

test "without colors, no screen from waking to the score card relies on one" (morning: u32) {
  var player = Player.new(morning)
  for keys in ["", " ", " ", "l".repeat(20) + "j".repeat(20), "h".repeat(40)] {
    player.press(keys)
    player.state.wait(5 * ticks_per_second)
    words = player.screen(has_colors: false).words().map(word => Text(word.trim_chars(".")))
    for color in ["green", "gray", "red", "yellow", "blue", "white"] { expect not words.has(color) }
  }
}
