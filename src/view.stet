// The screen's layout, its heading and its line of news, and the keys during breakfast.
import extra/term_ui as ui
import extra/tui { Style }
import ./app { App }
import ./camp { Direction }
import ./cards
import ./cot { ticks_per_second }
import ./partner { Move }
import ./scene
import ./sidebar

table keys_for(direction: Direction) -> [tui.Key; 2] {
  :left    => [:left, :char('h')]
  :right   => [:right, :char('l')]
  :inward  => [:up, :char('k')]
  :outward => [:down, :char('j')]
}

// This runs again after every key or timer, so change the state only inside a handler.
pub fn show(edit state: App, has_colors: Bool) {
  // No key loses, repeats or changes a finished climb, and only a fifth card adds one.
  claim if (old state).is_on_fifth_card() {
    state.finished_climbs() == (old state).finished_climbs()
  } else {
    state.past_climbs == old state.past_climbs
  }

  header(state)
  ui.row(height: :fill, () => {
    ui.canvas((edit frame) => {
      if has_colors {
        scene.draw(edit frame, state.play)
      } else {
        scene.sketch(edit frame, state.play)
      }
    })

    sidebar.show(state, has_colors)
  })

  news_line(state)
  ui.label(" ←↑↓→ shuffle   Tab next course   Space pause and name things   q quit", style: Style {
    dim: true,
  })

  if state.card() is some(card) { cards.show(edit state, card) } else { handle_input(edit state) }
}

fn handle_input(edit state: App) {
  for direction in Direction.all {
    for key in keys_for(direction) {
      if ui.is_pressed(key) { state.shuffle(direction) }
    }
  }

  if ui.is_pressed(:char(' ')) { state.toggle_pause() }
  if ui.is_pressed(:char('r')) { state.start_over() }
  if ui.is_pressed(:char('c')) { state.start_climb() }
  if ui.is_pressed(:tab) { state.select_next() }
  if ui.is_pressed(:char('q')) { ui.quit() }
  if state.play.phase is :playing and ui.every("tick", 1s / ticks_per_second) { state.tick() }
}

fn header(state: App) {
  score = state.play.game.score()
  tally =
    "Served {score.served.size} of {state.play.game.orders.size}   Dropped {score.dropped.size}"
  title = if state.outing is :climb(trip) { trip.title() } else { "Breakfast on the Cliff" }
  ui.row(() => {
    ui.label(" {title}", style: Style { bold: true })
    ui.spacer()
    ui.label("{tally}   {stopwatch(state.play.game.ticks)} ")
  })
}

fn stopwatch(ticks: Size) -> Text {
  seconds = ticks / ticks_per_second
  "{seconds / 60}:{(seconds % 60).zero_pad(2)}"
}

table warning(move: Move) -> Str {
  :roll_in  => "Sam rolls in: go ↓"
  :roll_out => "Sam rolls out: go ↑"
  :sit_up   => "Sam sits up: go →"
  :lie_down => "Sam lies down: go ←"
}

fn news_line(state: App) {
  ui.row(height: :fixed(1), () => {
    if state.can_start_climb() {
      // Any longer, and it would run on under the instructions at 80 columns.
      ui.label(" Press an arrow key to wake up, c for a five-day climb.", style: Style {
        bold: true,
      })
    } else if state.play.phase is :waiting {
      ui.label(" Press an arrow key to wake up.", style: Style { bold: true })
    } else if state.play.phase is :paused {
      offer = if state.can_start_over() { " r starts over." } else { "" }
      ui.label(" Paused.{offer} A ! means too fast for the hem.", style: Style { bold: true })
    } else if state.play.news is some(news) {
      ui.label(" {news.text}", style: Style { color: if news.is_good { :green } else { :red } })
    }

    ui.spacer()
    if state.play.game.world.partner.plan() is some(plan) {
      ui.label("{warning(plan.move)} ", style: Style { color: :yellow, bold: true })
    }
  })
}
