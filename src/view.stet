// What the screen shows, and what each key does.
import extra/term_ui as ui
import extra/tui { Style }
import ./app { App }
import ./breakfast { Score }
import ./camp { Direction }
import ./cot { ticks_per_second }
import ./menu { Course }
import ./partner { Move }
import ./scene
import ./sidebar

table keys_for(direction: Direction) -> [tui.Key; 2] {
  :left    => [:left, :char('h')]
  :right   => [:right, :char('l')]
  :inward  => [:up, :char('k')]
  :outward => [:down, :char('j')]
}

// This runs again after every key or timer, so change the state only inside a handler.
pub fn show(edit state: App, has_colors: Bool) {
  header(state)
  ui.row(height: :fill, () => {
    ui.canvas((edit frame) => {
      if has_colors { scene.draw(edit frame, state) } else { scene.sketch(edit frame, state) }
    })

    sidebar.show(state, has_colors)
  })

  news_line(state)
  ui.label(" ←↑↓→ shuffle   Tab next course   Space pause and name things   q quit", style: Style {
    dim: true,
  })

  if state.phase is :finished { score_card(edit state) } else { handle_input(edit state) }
}

fn handle_input(edit state: App) {
  for direction in Direction.all {
    for key in keys_for(direction) {
      if ui.is_pressed(key) { state.shuffle(direction) }
    }
  }

  if ui.is_pressed(:char(' ')) { state.toggle_pause() }
  if ui.is_pressed(:tab) { state.select_next() }
  if ui.is_pressed(:char('q')) { ui.quit() }
  if state.phase is :playing and ui.every("tick", 1s / ticks_per_second) { state.tick() }
}

fn header(state: App) {
  score = state.game.score()
  tally = "Served {score.served.size} of {state.game.orders.size}   Dropped {score.dropped.size}"
  ui.row(() => {
    ui.label(" Breakfast on the Cliff", style: Style { bold: true })
    ui.spacer()
    ui.label("{tally}   {stopwatch(state.game.ticks)} ")
  })
}

fn stopwatch(ticks: Size) -> Text {
  seconds = ticks / ticks_per_second
  "{seconds / 60}:{(seconds % 60).zero_pad(2)}"
}

table warning(move: Move) -> Str {
  :roll_in  => "Sam rolls in: go ↓"
  :roll_out => "Sam rolls out: go ↑"
  :sit_up   => "Sam sits up: go →"
  :lie_down => "Sam lies down: go ←"
}

fn news_line(state: App) {
  ui.row(height: :fixed(1), () => {
    if state.phase is :waiting {
      ui.label(" Press an arrow key to wake up.", style: Style { bold: true })
    } else if state.phase is :paused {
      ui.label(" Paused.", style: Style { bold: true })
    } else if state.news is some(news) {
      ui.label(" {news.text}", style: Style { color: if news.is_good { :green } else { :red } })
    }

    ui.spacer()
    if state.game.world.partner.plan() is some(plan) {
      ui.label("{warning(plan.move)} ", style: Style { color: :yellow, bold: true })
    }
  })
}

// It appears by itself, so it takes none of the keys that a player is likely to be holding.
fn score_card(edit state: App) {
  score = state.game.score()
  ui.dialog("score", "Morning {state.seed}: breakfast is over", width: :fixed(58), () => {
    ui.column(gap: 1, padding: (1, 1), () => {
      ui.text(score.served_line(), style: Style { color: :green })
      ui.text(score.dropped_line(), style: Style {
        color: if score.dropped.is_empty() { :green } else { :red },
      })

      ui.text(verdict(score))
      if ui.is_pressed(:char('n'), help: "next morning") { state = state.next_morning() }
      if ui.is_pressed(:char('r'), help: "this one again") { state = App.new(state.seed) }
      if ui.is_pressed(:char('q'), help: "quit") { ui.quit() }
      ui.key_help()
    })
  })
}

fn verdict(score: Score) -> Str {
  match score.served.size {
    0 => "The ravens had a lovely breakfast."
    count if count < Course.all.size => "Sam asks whether there's any more."
    _ if score.dropped.is_empty() => "The best table on the wall."
    else => "Well fed, with a little less to haul."
  }
}
