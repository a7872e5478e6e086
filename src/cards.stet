// The score cards that end a morning, a day of a climb and a whole climb. App says which one is up,
// and where its keys lead.
import extra/term_ui as ui
import extra/tui { Style }
import ./app { App, Card }
import ./breakfast { Score }
import ./climb { Climb, Total }
import ./menu { Course }

// A card appears by itself, so it takes none of the keys that a player is likely to be holding.
pub fn show(edit state: App, card: Card) {
  score = state.play.game.score()
  ui.dialog("score", title(card), width: :fixed(58), () => {
    ui.column(gap: 1, padding: (1, 1), () => {
      score_lines(score)
      match card {
        :morning(_) => ui.text(verdict(score))
        :day(trip) => total_line(trip.total(score))
        :climb(trip) => climb_summary(trip, score)
      }

      (next, again) = key_help(card)
      if ui.is_pressed(:char('n'), help: next) { state.go_on() }
      if again is some(help) and ui.is_pressed(:char('r'), help: help) { state.play_again() }
      if ui.is_pressed(:char('q'), help: "quit") { ui.quit() }
      ui.key_help()
    })
  })
}

fn title(card: Card) -> Text {
  match card {
    :morning(morning) => "Morning {morning}: breakfast is over"
    :day(trip) => "{trip.title()}: breakfast is over"
    :climb(trip) => "{trip.title()}: the climb is over"
  }
}

// What the card says that n does, and r if it offers that.
fn key_help(card: Card) -> (Str, Str?) {
  match card {
    :morning(_) => ("next morning", "this one again")
    :day(_) => ("next day", none)
    :climb(_) => ("next climb", "this climb again")
  }
}

fn score_lines(score: Score) {
  ui.text(score.served_line(), style: Style { color: :green })
  ui.text(score.dropped_line(), style: Style {
    color: if score.dropped.is_empty() { :green } else { :red },
  })
}

fn total_line(total: Total) { ui.text(total.line(), style: Style { bold: true }) }

fn climb_summary(trip: Climb, today: Score) {
  total = trip.total(today)
  ui.column(() => {
    for index, score in trip.scores(today) {
      ui.text("Day {index + 1}: served {score.served.size}, dropped {score.dropped.size}")
    }

    total_line(total)
  })

  ui.text(climb_verdict(total))
}

fn verdict(score: Score) -> Str {
  match score.served.size {
    0 => "The ravens had a lovely breakfast."
    count if count < Course.all.size => "Sam asks whether there's any more."
    _ if score.dropped.is_empty() => "The best table on the wall."
    else => "Well fed, with a little less to haul."
  }
}

fn climb_verdict(total: Total) -> Str {
  match total.served {
    0 => "The ravens followed you all the way up."
    count if 2 * count < climb.course_count => "You top out hungry, and Sam cooks next time."
    count if count < climb.course_count => "You top out with a few meals to make up."
    _ if total.dropped == 0 => "The best-fed climb that the wall has seen."
    else => "Well fed to the top, with less to carry down."
  }
}
