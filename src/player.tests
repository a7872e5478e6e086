// A player for tests, who presses keys and reads the screen. A Session stands in for the terminal.
import extra/term_ui as ui
import extra/tui
import ./app { App }
import ./breakfast { Breakfast, Score }
import ./climb { Climb }
import ./cook { Playable }
import ./cot { ticks_per_second }
import ./menu { Course, Order }
import ./planner
import ./report
import ./staging
import ./view

pub data Player { state: App, session: ui.Session }

pub fn Player.new(morning: u32, size: (Int, Int) = (80, 24)) -> Player {
  Player { state: App.new(morning), session: ui.Session.new(size) }
}

pub fn Player.on(take trip: Climb) -> Player {
  Player { state: App.at_dawn(trip), session: ui.Session.new((80, 24)) }
}

// In climb 56, eight steps toward the front throw off an egg, an orange and then the jam. This
// player has then started the day over.
pub fn Player.after_losing_the_jam() -> Player {
  var player = Player.on(Climb.new(56))
  player.press("\x1b[B".repeat(8))
  while not player.screen().contains("The jam is about to be spread very thin.") {
    expect player.game().ticks < 20 * ticks_per_second
    player.wait(1)
  }

  player.press(" r")
  player
}

pub fn Player.frame(edit self, has_colors: Bool = true) -> tui.Frame {
  @session.render((edit provider) => with ui.View = edit provider {
    view.show(edit @state, has_colors)
  })
}

pub fn Player.screen(edit self, has_colors: Bool = true) -> Text { @frame(has_colors).text() }

pub fn Player.game(self) -> read Breakfast { @state.play.game }

// What quitting now would print.
pub fn Player.printout(self) -> Text { report.on_quitting(@state) }

pub fn Player.press(edit self, keys: Str) {
  @session.send_keys(keys)
  _ = @screen()
}

// Lets the clock run, and draws each tick.
pub fn Player.wait(edit self, ticks: Int) {
  for _ in 0..ticks {
    @session.advance(50ms)
    _ = @screen()
  }
}

// Each has to be on the screen, with colors and without, and nothing may be cut off.
pub fn Player.expect_lines(edit self, lines: [Str]) {
  for has_colors in [true, false] {
    text = @screen(has_colors)
    for line in lines { expect text.contains(line) }
    expect not text.contains("…")
  }
}

// Throws things off until the card comes.
pub fn Player.wreck_breakfast(edit self) {
  staging.wreck_breakfast((keys, seconds) => {
    @press(keys)
    @state.wait(seconds * ticks_per_second)
  })

  expect @state.play.phase is :finished
}

// Plays the day on the screen until its card comes, with this score.
pub fn Player.play_day(edit self, wish: Score) {
  @press(" ")
  for key in planner.keys_for(@game(), wish) { cook.press(edit @state, key) }
  @wait(2 * ticks_per_second)
  expect @state.play.phase is :finished and @game().score() == wish
}

// Wakes up, and lets the cook work down the menu until this course's mug starts to fill or its pan
// to heat. It gives up quietly after two minutes, since the cook may have dropped something.
pub fn Player.cook_up_to(edit self, course: Course) {
  @press(" ")
  for _ in 0..120 * ticks_per_second / cook.ticks_per_key {
    if @game().order(course).ticks_at_goal > 0 { return }
    cook.take_turn(edit @state)
  }
}

// Steers only this course's items until `is_done`, and returns the screen after each tick. The test
// fails if the clock reaches a minute.
pub fn Player.steer_and_record(
  edit self,
  course: Course,
  is_done: fn(Order) -> Bool,
) -> List<Text> {
  var screens = List<Text>()
  while not is_done(@game().order(course)) {
    expect @game().ticks < 60 * ticks_per_second
    :open(step) = @game().order(course).status(@game().world) else panic("it can't be served")
    cook.steer_if_due(edit @state, step)
    @wait(1)
    screens.push(@screen())
  }

  screens
}
