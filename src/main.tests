// These tests run the real main on a fake terminal. Time is simulated, so waiting takes no time.
import sockets { FakeSignals }
import system { FakeEnv, FakeLog, FakeStdin, FakeStdout }
import tasks
import unix { FakeTerminal }
import ./breakfast { Breakfast, Score }
import ./camp { Direction }
import ./cook
import ./planner
import ./staging

with Env = FakeEnv.new(),
  Log = FakeLog.new(),
  Signals = FakeSignals.new(),
  Stdin = FakeStdin { input: [], stays_open: true },
  Stdout, Console = FakeStdout.new(),
  Terminal = FakeTerminal.new()

test "q and Ctrl-C quit with the score, before waking or after, and the terminal is put back" {
  // If the key were lost, the program would rightly keep running.
  run_as_written()
  (key, exit_code) = each(("q", 0), ("\x03", 130))
  if each(false, true) { Stdin.after(1s, "l") }
  Stdin.after(2s, key)
  expect main() == exit_code and Terminal.mode is :normal
  expect Stdout.out.ends_with("Served 0 of 4: nothing\nDropped 0: nothing\n")
}

test "the example in README.md prints its score" {
  run_as_written()
  Env.arguments = ["495"]
  Stdin.after(1s, "\x1b[C")
  Stdin.after(21025ms, "q")
  expect main() == 0
  expect Stdout.out.ends_with("""
    Morning 495
    Served 2 of 4: Oranges, Bread and jam
    Dropped 1: orange

    """)
}

table letter(direction: Direction) -> Str {
  :left    => "h"
  :right   => "l"
  :inward  => "k"
  :outward => "j"
}

// Schedules the keys that the cook presses to serve this many courses, and returns the time by
// which it has. Each key comes halfway between two ticks.
fn type_like_the_cook(morning: u32, courses: Int) -> Duration {
  Env.arguments = ["{morning}"]
  Stdin.after(1s, " ")
  var game = Breakfast.new(morning), time = 1025ms
  while game.score().served.size < courses {
    expect not game.is_over() and time < 5m
    key = cook.choose_direction(game)
    if key is some(direction) { Stdin.after(time, letter(direction)) }
    cook.press(edit game, key)
    time += 50ms * cook.ticks_per_key
  }

  time
}

test "q and Ctrl-C both print what's been served and dropped so far" {
  run_as_written()
  (key, exit_code) = each(("q", 0), ("\x03", 130))
  Stdin.after(type_like_the_cook(0, courses: 2), key)
  expect main() == exit_code
  expect Stdout.out.ends_with("Morning 0\nServed 2 of 4: Oranges, Tea\nDropped 1: orange\n")
}

test "quitting after the score card prints the morning that's on the screen" {
  set_time_limit(120s)
  run_as_written()
  (card_key, score) = each(
    (" ", "Morning 0\nServed 3 of 4: Oranges, Tea, Bread and jam\nDropped 2: orange, egg\n"),
    ("r", "Morning 0\nServed 0 of 4: nothing\nDropped 0: nothing\n"),
    ("n", "Morning 1\nServed 0 of 4: nothing\nDropped 0: nothing\n"),
  )
  (key, exit_code) = each(("q", 0), ("\x03", 130))
  end = type_like_the_cook(0, courses: 3)
  Stdin.after(end + 2s, card_key)
  Stdin.after(end + 3s, key)
  expect main() == exit_code and Stdout.out.ends_with(score)
}

test "quitting a climb prints every day up to the one on the screen" {
  run_as_written()
  (key, exit_code) = each(("q", 0), ("\x03", 130))
  Env.arguments = ["--climb", "42"]
  Stdin.after(1s, " ")

  // These keys are planned for the single morning.
  wish = Score { served: [:fruit, :tea, :toast], dropped: [:orange, :egg] }
  var end = 1025ms
  for move in planner.keys_for(Breakfast.new(42), wish) {
    if move is some(direction) { Stdin.after(end, letter(direction)) }
    end += 50ms * cook.ticks_per_key
  }

  Stdin.after(end + 2s, "r")
  Stdin.after(end + 3s, "n")
  Stdin.after(end + 4s, key)
  expect main() == exit_code
  expect Stdout.out.ends_with("""
    Climb 42
    Day 1: Served 3 of 4: Oranges, Tea, Bread and jam. Dropped 2: orange, egg.
    Day 2: Served 0 of 4: nothing. Dropped 0: nothing.
    Total: served 3 of 20, dropped 2.

    """)
}

// Schedules the keys that wreck a day, and then `n`. Returns a time just after that.
fn type_a_wrecked_day(start: Duration) -> Duration {
  Stdin.after(start, " ")
  var time = start + 25ms
  staging.wreck_breakfast((keys, seconds) => {
    Stdin.after(time, keys)
    time += 1s * seconds
  })

  Stdin.after(time, "n")
  time + 1s
}

test "Ctrl-C prints each finished climb, oldest first, and then the one on the screen" {
  set_time_limit(120s)
  run_as_written()
  Env.arguments = ["--climb", "15"]
  var time = 1s
  for _ in 0..10 { time = type_a_wrecked_day(time) }
  Stdin.after(time, "l r")
  Stdin.after(type_a_wrecked_day(time + 1s), "\x03")
  expect main() == 130
  expect Stdout.out.ends_with("""
    Climb 15
    Day 1: Served 1 of 4: Bread and jam. Dropped 4: orange, orange, egg, mug.
    Day 2: Served 0 of 4: nothing. Dropped 6: orange, orange, mug, jam, water, pan.
    Day 3: Served 0 of 4: nothing. Dropped 5: orange, orange, egg, jam, bread.
    Day 4: Served 0 of 4: nothing. Dropped 5: orange, orange, egg, jam, bread.
    Day 5: Served 0 of 4: nothing. Dropped 4: orange, orange, egg, bread.
    Total: served 1 of 20, dropped 24.

    Climb 20
    Day 1: Served 0 of 4: nothing. Dropped 8: orange, orange, orange, egg, mug, jam, water, pan.
    Day 2: Served 0 of 4: nothing. Dropped 4: orange, orange, egg, bread.
    Day 3: Served 0 of 4: nothing. Dropped 5: orange, orange, egg, mug, jam.
    Day 4: Served 0 of 4: nothing. Dropped 5: orange, orange, egg, jam, bread.
    Day 5: Served 0 of 4: nothing. Dropped 4: orange, orange, jam, bread.
    Total: served 0 of 20, dropped 26.

    Climb 25
    Day 1: Served 0 of 4: nothing. Dropped 9: orange, orange, orange, egg, mug, jam, water, bread, pan.
    Day 2: Served 0 of 4: nothing. Dropped 0: nothing.
    Total: served 0 of 20, dropped 9.

    """)
}

test "--help prints the usage, and exits with 0" {
  Env.arguments = ["--help"]

  // The help ends the program without returning from main, so main gets a task of its own.
  tasks.each_index(1, _ => { _ = main() })
  expect tasks.Exit.quit.calls.map(call => call.args.code) == [0]
  expect Stdout.out.contains("MORNING") and Stdout.out.contains("--climb")
}

test "two mornings are refused, with no score" {
  Env.arguments = ["1", "2"]
  expect main() == 2 and Stdout.out.is_empty()
}

test "--climb can come after the number" {
  run_as_written()
  Env.arguments = ["42", "--climb"]
  Stdin.after(1s, "q")
  expect main() == 0 and Stdout.out.ends_with("""
    Climb 42
    Day 1: Served 0 of 4: nothing. Dropped 0: nothing.
    Total: served 0 of 20, dropped 0.

    """)
}

test "a climb needs no number" {
  run_as_written()
  Env.arguments = ["--climb"]
  Stdin.after(1s, "q")
  expect main() == 0 and Stdout.out.ends_with("Total: served 0 of 20, dropped 0.\n")
}

test "a climb's number has to be a morning's" {
  Env.arguments = ["--climb", each("x", "-1", "4294967296")]
  expect main() == 2
}

test "the terminal is put back after SIGTERM" {
  run_as_written()  // If the signal were lost, the program would rightly keep running.
  Signals.after(1s, :term)
  _ = main()
  expect Terminal.mode is :normal and Signals.exit_signal == :term
}

test "it says so if there's no terminal" {
  Terminal.attached = false
  expect main() == 1 and Log.lines.any(line => line.contains("can't use the terminal"))
}
