// What the screen shows, and what each key does.
import extra/term_ui as ui
import extra/tui { Style }
import ./app { App }
import ./breakfast { Score }
import ./camp { Direction }
import ./climb { Climb, Total }
import ./cot { ticks_per_second }
import ./menu { Course }
import ./partner { Move }
import ./scene
import ./sidebar

table keys_for(direction: Direction) -> [tui.Key; 2] {
  :left    => [:left, :char('h')]
  :right   => [:right, :char('l')]
  :inward  => [:up, :char('k')]
  :outward => [:down, :char('j')]
}

// This runs again after every key or timer, so change the state only inside a handler.
pub fn show(edit state: App, has_colors: Bool) {
  // No key loses, repeats or changes a finished climb, and only a fifth card adds one.
  claim if (old state).is_on_fifth_card() {
    state.finished_climbs() == (old state).finished_climbs()
  } else {
    state.past_climbs == old state.past_climbs
  }

  header(state)
  ui.row(height: :fill, () => {
    ui.canvas((edit frame) => {
      if has_colors {
        scene.draw(edit frame, state.play)
      } else {
        scene.sketch(edit frame, state.play)
      }
    })

    sidebar.show(state, has_colors)
  })

  news_line(state)
  ui.label(" ←↑↓→ shuffle   Tab next course   Space pause and name things   q quit", style: Style {
    dim: true,
  })

  if state.play.phase is not :finished {
    handle_input(edit state)
  } else {
    match state.outing {
      :morning(morning) => score_card(edit state, morning)
      :climb(trip) => day_card(edit state, trip)
    }
  }
}

fn offers_climb(state: App) -> Bool { state.play.phase is :waiting and state.outing is :morning(_) }

fn handle_input(edit state: App) {
  for direction in Direction.all {
    for key in keys_for(direction) {
      if ui.is_pressed(key) { state.shuffle(direction) }
    }
  }

  if ui.is_pressed(:char(' ')) { state.toggle_pause() }
  if ui.is_pressed(:char('r')) { state.start_over() }
  if offers_climb(state) and state.outing is :morning(morning) and ui.is_pressed(:char('c')) {
    state = App.new_climb(morning)
  }

  if ui.is_pressed(:tab) { state.select_next() }
  if ui.is_pressed(:char('q')) { ui.quit() }
  if state.play.phase is :playing and ui.every("tick", 1s / ticks_per_second) { state.tick() }
}

fn header(state: App) {
  score = state.play.game.score()
  tally =
    "Served {score.served.size} of {state.play.game.orders.size}   Dropped {score.dropped.size}"
  title = if state.outing is :climb(trip) { day_title(trip) } else { "Breakfast on the Cliff" }
  ui.row(() => {
    ui.label(" {title}", style: Style { bold: true })
    ui.spacer()
    ui.label("{tally}   {stopwatch(state.play.game.ticks)} ")
  })
}

fn day_title(trip: Climb) -> Text { "Climb {trip.number}, Day {trip.day()} of {climb.days}" }

fn stopwatch(ticks: Size) -> Text {
  seconds = ticks / ticks_per_second
  "{seconds / 60}:{(seconds % 60).zero_pad(2)}"
}

table warning(move: Move) -> Str {
  :roll_in  => "Sam rolls in: go ↓"
  :roll_out => "Sam rolls out: go ↑"
  :sit_up   => "Sam sits up: go →"
  :lie_down => "Sam lies down: go ←"
}

fn news_line(state: App) {
  ui.row(height: :fixed(1), () => {
    if offers_climb(state) {
      // Any longer, and it would run on under the instructions at 80 columns.
      ui.label(" Press an arrow key to wake up, c for a five-day climb.", style: Style {
        bold: true,
      })
    } else if state.play.phase is :waiting {
      ui.label(" Press an arrow key to wake up.", style: Style { bold: true })
    } else if state.play.phase is :paused {
      offer = if state.can_start_over() { " r starts over." } else { "" }
      ui.label(" Paused.{offer} A ! means too fast for the hem.", style: Style { bold: true })
    } else if state.play.news is some(news) {
      ui.label(" {news.text}", style: Style { color: if news.is_good { :green } else { :red } })
    }

    ui.spacer()
    if state.play.game.world.partner.plan() is some(plan) {
      ui.label("{warning(plan.move)} ", style: Style { color: :yellow, bold: true })
    }
  })
}

// It appears by itself, so it takes none of the keys that a player is likely to be holding.
fn score_card(edit state: App, morning: u32) {
  score = state.play.game.score()
  ui.dialog("score", "Morning {morning}: breakfast is over", width: :fixed(58), () => {
    ui.column(gap: 1, padding: (1, 1), () => {
      score_lines(score)
      ui.text(verdict(score))
      if ui.is_pressed(:char('n'), help: "next morning") { state = App.new(morning +% 1) }
      if ui.is_pressed(:char('r'), help: "this one again") { state = App.new(morning) }
      if ui.is_pressed(:char('q'), help: "quit") { ui.quit() }
      ui.key_help()
    })
  })
}

fn score_lines(score: Score) {
  ui.text(score.served_line(), style: Style { color: :green })
  ui.text(score.dropped_line(), style: Style {
    color: if score.dropped.is_empty() { :green } else { :red },
  })
}

fn verdict(score: Score) -> Str {
  match score.served.size {
    0 => "The ravens had a lovely breakfast."
    count if count < Course.all.size => "Sam asks whether there's any more."
    _ if score.dropped.is_empty() => "The best table on the wall."
    else => "Well fed, with a little less to haul."
  }
}

// The score card for a day of a climb.
fn day_card(edit state: App, trip: Climb) {
  score = state.play.game.score()
  ending = if trip.is_last_day() { "the climb is over" } else { "breakfast is over" }
  ui.dialog("score", "{day_title(trip)}: {ending}", width: :fixed(58), () => {
    ui.column(gap: 1, padding: (1, 1), () => {
      score_lines(score)
      ui.column(() => {
        if trip.is_last_day() { day_counts(trip.scores(score)) }
        ui.text(trip.total(score).line(), style: Style { bold: true })
      })

      if trip.is_last_day() {
        ui.text(climb_verdict(trip.total(score)))
        next_number = trip.number +% u32(climb.days)
        if ui.is_pressed(:char('n'), help: "next climb") { state.next_climb(next_number) }
        if ui.is_pressed(:char('r'), help: "this climb again") { state.next_climb(trip.number) }
      } else if ui.is_pressed(:char('n'), help: "next day") {
        state.next_day()
      }

      if ui.is_pressed(:char('q'), help: "quit") { ui.quit() }
      ui.key_help()
    })
  })
}

fn day_counts(scores: [Score]) {
  for index, score in scores {
    ui.text("Day {index + 1}: served {score.served.size}, dropped {score.dropped.size}")
  }
}

fn climb_verdict(total: Total) -> Str {
  match total.served {
    0 => "The ravens followed you all the way up."
    count if 2 * count < climb.course_count => "You top out hungry, and Sam cooks next time."
    count if count < climb.course_count => "You top out with a few meals to make up."
    _ if total.dropped == 0 => "The best-fed climb that the wall has seen."
    else => "Well fed to the top, with less to carry down."
  }
}
