// Five breakfasts in a row: what's in the bag, how each day begins, and how the earlier ones went.
import ./breakfast { Outcome, Score }
import ./camp { Dawn, full_spread }
import ./item { Conditions, Kind }
import ./menu { Course }
import ./partner { Pace }
import ./stock { Stock }

pub const days = 5
const grams_per_tea = 1500

table packed(kind: Kind) -> Size {
  :orange                => 12
  :egg or :jam or :bread => 5
  :mug                   => 2
  :pan or :water         => 1
}

pub type Climb {
  pub readonly number: u32,
  pub readonly bag: Stock,
  pub readonly spread: Stock,  // what was laid out at dawn today
  pub readonly earlier: List<Outcome>,
}

pub fn Climb.new(number: u32) -> Climb { Climb.at_dawn(number, Stock.of(packed), []) }

// Shares out all that's left between the cot and the bag. What stayed aboard is never more than a
// full spread, so this only ever takes things out of the bag.
fn Climb.at_dawn(number: u32, left: Stock, take earlier: List<Outcome>) -> Climb {
  spread = Stock.of(kind => min(left.count(kind), full_spread.count(kind)))
  Climb { number, bag: Stock.of(kind => left.count(kind) - spread.count(kind)), spread, earlier }
}

pub fn Climb.next_day(take self, today: Outcome) -> Climb {
  require not @is_last_day()

  left = Stock.of(kind => @bag.count(kind) + @spread.count(kind) - today.count_gone(kind))
  Climb.at_dawn(@number, left, @earlier + [today])
}

// The first day is 1.
pub fn Climb.day(self) -> Size { @earlier.size + 1 }

pub fn Climb.is_last_day(self) -> Bool { @day() == days }

// The morning that gives today its places and Sam's moves.
pub fn Climb.morning(self) -> u32 { @number +% u32(@earlier.size) }

pub fn Climb.dawn(self) -> Dawn {
  teas = @earlier.count(outcome => outcome.score.served.has(:tea))
  Dawn {
    spread: @spread,
    conditions: Conditions {
      is_frosty: @day() is 3 | 5,
      water_grams: Kind.water.grams - teas * grams_per_tea,
    },
    pace: Pace { seconds_less_rest: @day() - 1, warning_seconds: if @day() >= 4 { 1 } else { 2 } },
  }
}

// The score of each day so far, ending with today's.
pub fn Climb.scores(self, today: Score) -> List<Score> {
  @earlier.map(outcome => outcome.score) + [today]
}

pub const course_count = days * Course.all.size

pub data Total { served: Size, dropped: Size }

pub fn Climb.total(self, today: Score) -> Total {
  scores = @scores(today)
  Total {
    served: scores.sum(score => score.served.size),
    dropped: scores.sum(score => score.dropped.size),
  }
}

pub fn Total.line(self) -> Text {
  "Total: served {@served} of {course_count}, dropped {@dropped}."
}

pub fn Climb.report(self, today: Score) -> Text {
  var text = "Climb {@number}\n"
  for index, score in @scores(today) {
    text.add("Day {index + 1}: {score.served_line()}. {score.dropped_line()}.\n")
  }

  text + @total(today).line()
}
