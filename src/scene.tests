import ./app { App }
import ./camp { Direction }
import ./cook { Playable }
import ./item { Kind }
import ./staging { after_days, day_with }

pub fn picture_of(state: App) -> Frame {
  var frame = Frame.new((56, 21))
  draw(edit frame, state.play)
  frame
}

fn drawn(state: App) -> Text { picture_of(state).text() }

fn sketched(state: App) -> Text {
  var frame = Frame.new((56, 21))
  sketch(edit frame, state.play)
  frame.text()
}

test "everything is named before the game starts" (morning: u32) {
  text = drawn(App.new(morning))
  expect Kind.all.all(kind => text.contains(kind.name)) and text.count("orange") == 3
  expect ["you", "Sam", "kettle", "stove"].all(name => text.contains(name))
}

test "the ▼ and the + that the instructions speak of are there before the game starts" (
  morning: u32,
) {
  for text in [drawn(App.new(morning)), sketched(App.new(morning))] {
    expect text.count("▼") == 3 and text.count("+") == 1
  }
}

test "in play, only the items for the selected course are marked" {
  var state = App.new(1)
  state.toggle_pause()
  expect drawn(state).count("▼") == 3 and not drawn(state).contains("orange")
  state.select_next()
  expect drawn(state).count("▼") == 1
}

test "an arrow on Sam shows the move that's coming" {
  var state = App.new(1)
  state.toggle_pause()
  state.wait(9 * ticks_per_second)
  expect state.play.game.world.partner.plan() is some(plan)
    and drawn(state).contains(move_cue(plan.move))
}

test "the steepest tilts can be drawn, with things falling" {
  corner = [each(Direction.inward, Direction.outward), each(Direction.left, Direction.right)]
  var state = App.new(1)
  for direction in corner {
    for _ in 0..40 { state.shuffle(direction) }
  }

  for _ in 0..6 * ticks_per_second {
    state.tick()
    _ = drawn(state)
  }

  expect state.play.game.score().dropped.size > 0
}

test "without colors, everything is shown by its name" (morning: u32) {
  text = sketched(App.new(morning))
  expect Kind.all.all(kind => text.contains(kind.name)) and not text.contains("▀")
  expect ["you", "Sam", "kettle", "stove", ":::"].all(name => text.contains(name))
}

test "the player is still in sight in the lowest corner" {
  var state = App.new(11)
  for direction in [Direction.outward, :left] {
    for _ in 0..40 { state.shuffle(direction) }
  }

  state.wait(2 * ticks_per_second)
  expect state.play.phase is :playing and sketched(state).contains("you")
}

test "an orange that's beside the stove doesn't hide it, and a warning doesn't hide Sam" {
  var state = App.new(0)
  state.toggle_pause()
  for _ in 0..8 * ticks_per_second / cook.ticks_per_key { cook.take_turn(edit state) }

  state.toggle_pause()
  text = each(drawn(state), sketched(state))
  expect text.contains("stove") and text.count("orange") == 3 and text.contains("Sam")
}

fn expect_every_name(text: Str, world: Camp) {
  for name in ["you", "Sam", "kettle", "stove"] { expect text.count(name) == 1 }
  for kind in Kind.all {
    aboard = world.items.count(thing => thing.kind == kind and thing.state is :aboard(_))
    expect text.count(kind.name) == aboard
  }
}

test "in any play, everything is named in a pause, and without colors all the time" (
  morning: u32,
  moves: [Direction; 6],
) {
  var state = App.new(morning)
  for direction in moves {
    // Short moves gather the items along the edges, and don't throw many off.
    for _ in 0..5 { state.shuffle(direction) }
    state.wait(3 * ticks_per_second)
    expect_every_name(sketched(state), state.play.game.world)
    state.toggle_pause()
    if state.play.phase is :paused { expect_every_name(drawn(state), state.play.game.world) }
  }
}

test "each item that's too fast has a !, in play and in a pause, with colors and without" {
  var state = App.new(u32(each(0..3))), most_marked = 0
  direction = each(Direction.left, Direction.right, Direction.outward)
  for _ in 0..12 {
    for _ in 0..5 {
      state.shuffle(direction)
      state.tick()
    }

    if state.play.game.is_over() { break }
    too_fast = state.play.game.world.items.filter(thing => thing.is_too_fast())
    most_marked = max(most_marked, too_fast.size)
    expect drawn(state).count("!") == too_fast.size
    state.toggle_pause()
    for text in [drawn(state), sketched(state)] {
      expect text.count("!") == too_fast.size
      expect too_fast.all(thing => text.contains("{thing.kind.name}!"))
    }
  }

  expect most_marked > 0
}

test "nothing has a ! once breakfast is over, since it all stands still" {
  var state = App.new(1)
  for direction in [Direction.right, :outward] {
    for _ in 0..20 { state.shuffle(direction) }
  }

  while not state.play.game.is_over() { state.tick() }
  expect state.play.game.world.items.any(thing => thing.is_too_fast())
  expect not drawn(state).contains("!") and not sketched(state).contains("!")
}

test "a frosty cot looks different from the same morning's, with colors and without" {
  frosty = App.at_dawn(after_days(1, [day_with([]), day_with([])]))
  expect sketched(frosty).count("*") > 10 and not sketched(App.new(3)).contains("*")
  expect_every_name(sketched(frosty), frosty.play.game.world)

  (icy, dry) = (picture_of(frosty), picture_of(App.new(3)))
  expect icy.runs()[0] == dry.runs()[0] and icy.runs()[12] != dry.runs()[12]
}
