// When the picture shows the kettle's stream.
import extra/tui { Frame }
import ./app { App }
import ./climb { Climb }
import ./cook { Playable }
import ./cot { ticks_per_second }
import ./menu { Course }
import ./picture
import ./player { Player }
import ./scene { picture_of }
import ./staging { after_days, day_with }

// Whether any pixel of the picture is the color of the kettle's stream.
fn has_stream(frame: Frame) -> Bool {
  tea = picture.terminal_color(0xD98A3D)
  frame.runs().any(row => row.any(run => run.style.color == tea or run.style.background == tea))
}

fn mug_to_kettle() -> menu.Step { Course.tea.steps()[0] }

fn steer_mug_for_a_tick(edit state: App) {
  cook.steer_if_due(edit state, mug_to_kettle())
  state.tick()
}

// Steers the mug for 15 seconds, and returns whether it was ever seen filling.
fn expect_stream_just_while_filling(take trip: Climb) -> Bool {
  var state = App.at_dawn(trip), was_seen = false
  state.toggle_pause()
  for _ in 0..30 {
    // The mug is filling if it isn't full, and the rules would give the Tea credit for it now.
    tea = state.play.game.order(:tea)
    var later = copy tea, world = copy state.play.game.world
    later.advance(edit world)
    is_filling = tea.steps_done == 0 and later != tea
    expect has_stream(picture_of(state)) == is_filling
    if is_filling { was_seen = true }

    for _ in 0..ticks_per_second / 2 { steer_mug_for_a_tick(edit state) }
  }

  was_seen
}

test "on any day, the picture has a stream just while the mug is filling" (number: u32) {
  set_time_limit(120s)
  var earlier = List.filled(each(0..climb.days), day_with([]))
  if not earlier.is_empty() and each(false, true) { earlier[0] = day_with([], [:water]) }
  _ = expect_stream_just_while_filling(after_days(number, earlier))
}

// The test above would pass if the mug never got there. In climb 15, the cook gets it there daily.
test "the stream is seen on each day of a climb" {
  earlier = List.filled(each(0..climb.days), day_with([]))
  expect expect_stream_just_while_filling(after_days(15, earlier))
}

test "after the water has fallen, the kettle still fills that day's mug, and then stops" {
  var state = App.new_climb(28), ticks_with_stream = 0
  while not state.play.game.score().dropped.has(:water) {
    state.shuffle(:outward)
    state.tick()
  }

  while state.play.game.order(:tea).steps_done == 0 {
    expect state.play.game.ticks < 30 * ticks_per_second
    if has_stream(picture_of(state)) { ticks_with_stream += 1 }
    steer_mug_for_a_tick(edit state)
  }

  // The thirtieth tick under the kettle fills the mug.
  expect ticks_with_stream == 29
  expect mug_to_kettle().is_met_in(state.play.game.world) and not has_stream(picture_of(state))

  while not state.play.game.score().served.has(:tea) {
    expect state.play.game.ticks < 60 * ticks_per_second and not state.play.game.is_over()
    cook.press(edit state, cook.steer(state.play.game.world, Course.tea.steps()[1]))
  }
}

test "on a day with no water, nothing pours into a mug that's under the kettle" {
  var state = App.new_climb(15)
  while state.play.phase is not :finished {
    state.shuffle(:outward)
    state.tick()
  }

  expect state.play.game.score().dropped.has(:water)
  state.go_on()
  for _ in 0..4 { state.shuffle(:right) }
  state.wait(each(9, 18) * ticks_per_second)
  expect mug_to_kettle().is_met_in(state.play.game.world) and not has_stream(picture_of(state))
}

test "a frosty day with no water has no stream, before waking or after" {
  var player = Player.on(Climb.new(15))
  for _ in 0..2 {
    while player.state.play.phase is not :finished {
      expect player.game().ticks < 120 * ticks_per_second
      player.press("\x1b[B")
      player.state.tick()
    }

    player.press("n")
  }

  player.expect_lines(["Day 3 of 5", "Frost", "Water: none"])
  expect not has_stream(player.frame())
  player.press(" ")
  for _ in 0..3 * ticks_per_second {
    player.wait(1)
    expect not has_stream(player.frame())
  }
}

test "the kettle's stream stays in a pause, and goes on starting over" {
  var player = Player.new(16)
  player.press("\x1b[C".repeat(4))
  while not player.screen().contains("keep mug there") {
    expect player.game().ticks < 10 * ticks_per_second
    player.wait(1)
  }

  player.expect_lines(["0:09"])
  player.press(" ")
  expect has_stream(player.frame())
  player.wait(2 * ticks_per_second)
  expect has_stream(player.frame())
  player.press("r")
  expect not has_stream(player.frame())
}
