// Helpers for tests that start partway through a climb.
import ./breakfast { Outcome, Score }
import ./climb { Climb }
import ./item { Kind }
import ./menu { Course }

fn food_in(course: Course) -> List<Kind> {
  match course {
    :fruit => [:orange, :orange]
    :tea => []
    :toast => [:jam, :bread]
    :fry_up => [:egg]
  }
}

pub fn day_with(served: List<Course>, dropped: List<Kind> = []) -> Outcome {
  Outcome { score: Score { served, dropped }, eaten: served.flat_map(food_in) }
}

pub fn after_days(number: u32, outcomes: [Outcome]) -> Climb {
  var trip = Climb.new(number)
  for outcome in outcomes { trip = trip.next_day(outcome) }
  trip
}
