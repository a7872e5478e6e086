// What's printed when the player quits.
import ./app { App }
import ./breakfast { Score }
import ./climb { Climb }

pub fn on_quitting(state: App) -> Text {
  score = state.play.game.score()
  current = match state.outing {
    :morning(morning) => of_morning(morning, score)
    :climb(trip) => of_climb(trip, score)
  }

  (state.past_climbs.map(past => of_climb(past.trip, past.last_score)) + [current]).join("\n\n")
}

fn of_morning(morning: u32, score: Score) -> Text {
  "Morning {morning}\n{score.served_line()}\n{score.dropped_line()}"
}

pub fn of_climb(trip: Climb, today: Score) -> Text {
  var text = "Climb {trip.number}\n"
  for index, score in trip.scores(today) {
    text.add("Day {index + 1}: {score.served_line()}. {score.dropped_line()}.\n")
  }

  text + trip.total(today).line()
}
