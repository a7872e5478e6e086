// Helpers that set a test's scene: a camp with just a few things, a climb that's partway through,
// or a breakfast that's thrown away.
import random
import ./breakfast { Outcome, Score }
import ./camp { Camp }
import ./climb { Climb }
import ./item { Item, Kind }
import ./menu { Course }
import ./partner { Partner }
import ./vector { from_cm }

// Each thing's place is in centimeters. Sam's head is at (-26, 0).
pub fn camp_with(things: [(Kind, Int, Int)]) -> Camp {
  items = things.map(((kind, x, y)) => Item.new(kind, from_cm(x, y)))
  Camp.with_items(items, Partner.new(random.new(1)))
}

fn food_in(course: Course) -> List<Kind> {
  match course {
    :fruit => [:orange, :orange]
    :tea => []
    :toast => [:jam, :bread]
    :fry_up => [:egg]
  }
}

pub fn day_with(served: List<Course>, dropped: List<Kind> = []) -> Outcome {
  Outcome { score: Score { served, dropped }, eaten: served.flat_map(food_in) }
}

pub fn after_days(number: u32, outcomes: [Outcome]) -> Climb {
  var trip = Climb.new(number)
  for outcome in outcomes { trip = trip.next_day(outcome) }
  trip
}

// Lurches about, throwing things off until the card comes. `type_and_wait` gets each burst of keys,
// and the number of seconds to wait after it.
pub fn wreck_breakfast(type_and_wait: fn(Str, Int)) {
  for key in ["l", "j", "h", "k", "l", "j"] { type_and_wait(key.repeat(30), 5) }
}
