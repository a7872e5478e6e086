// Five breakfasts in a row: what's in the bag, how each day begins, and how the earlier ones went.
import ./breakfast { Breakfast, Outcome, Score }
import ./camp { Dawn, full_spread }
import ./item { Conditions, Kind }
import ./menu { Course }
import ./partner { Pace }
import ./stock { Stock }

pub const days = 5
const grams_per_tea = 1500

pub table packed(kind: Kind) -> Size {
  :orange                => 12
  :egg or :jam or :bread => 5
  :mug                   => 2
  :pan or :water         => 1
}

pub type Climb {
  pub readonly number: u32,
  pub readonly bag: Stock,
  pub readonly spread: Stock,  // what was laid out at dawn today
  pub readonly earlier: List<Outcome>,
}
  claim @earlier.size < days

  // Each thing that was packed is in the bag, was laid out today, or went on an earlier day.
  claim every kind: Kind {
    @bag.count(kind) + @spread.count(kind) + count_gone(@earlier, kind) == packed(kind)
  }

  // Three oranges and one of everything else are out, while the bag lasts.
  claim every kind: Kind {
    @spread.count(kind)
      == min(@bag.count(kind) + @spread.count(kind), if kind is :orange { 3 } else { 1 })
  }

pub spec fn count_gone(outcomes: [Outcome], kind: Kind) -> Int {
  outcomes.sum(outcome => outcome.count_gone(kind))
}

pub fn Climb.new(number: u32) -> Climb {
  claim result.number == number and result.earlier.is_empty()

  Climb.at_dawn(number, Stock.of(packed), [])
}

// Shares out all that's left between the cot and the bag. What stayed aboard is never more than a
// full spread, so this only ever takes things out of the bag.
fn Climb.at_dawn(number: u32, left: Stock, take earlier: List<Outcome>) -> Climb {
  proved require earlier.size < days
  proved require every kind: Kind { left.count(kind) + count_gone(earlier, kind) == packed(kind) }

  spread = Stock.of(kind => min(left.count(kind), full_spread.count(kind)))
  Climb { number, bag: Stock.of(kind => left.count(kind) - spread.count(kind)), spread, earlier }
}

pub fn Climb.next_day(take self, today: Outcome) -> Climb {
  require not @is_last_day()
  proved require every kind: Kind { today.count_gone(kind) <= @spread.count(kind) }
  claim result.number == @number and result.earlier == @earlier + [today]

  // Nothing goes back into the bag.
  claim every kind: Kind { result.bag.count(kind) <= @bag.count(kind) }

  left = Stock.of(kind => @bag.count(kind) + @spread.count(kind) - today.count_gone(kind))
  Climb.at_dawn(@number, left, @earlier + [today])
}

// The first day is 1.
pub fn Climb.day(self) -> Size { @earlier.size + 1 }

pub fn Climb.is_last_day(self) -> Bool { @day() == days }

// The morning that gives today its places and Sam's moves.
pub fn Climb.morning(self) -> u32 { @number +% u32(@earlier.size) }

// The climb that begins with the morning after this one's last.
pub fn Climb.next_number(self) -> u32 { @number +% u32(days) }

pub fn Climb.title(self) -> Text { "Climb {@number}, Day {@day()} of {days}" }

pub fn Climb.dawn(self) -> Dawn {
  // Tea never uses all the water, so only a fall leaves the kettle dry.
  claim 2000 <= result.conditions.water_grams <= 8000

  teas = @earlier.count(outcome => outcome.score.served.has(:tea))
  Dawn {
    spread: @spread,
    conditions: Conditions {
      is_frosty: @day() is 3 | 5,
      water_grams: Kind.water.grams - teas * grams_per_tea,
    },
    pace: Pace { seconds_less_rest: @day() - 1, warning_seconds: if @day() >= 4 { 1 } else { 2 } },
  }
}

// Today's breakfast, as it is at dawn.
pub fn Climb.breakfast(self) -> Breakfast { Breakfast.new(@morning(), @dawn()) }

// The score of each day so far, ending with today's.
pub fn Climb.scores(self, today: Score) -> List<Score> {
  claim result.size == @day() and result[@earlier.size] == today
  claim every i, outcome in @earlier { result[i] == outcome.score }

  @earlier.map(outcome => outcome.score) + [today]
}

pub const course_count = days * Course.all.size

pub data Total { served: Size, dropped: Size }

pub fn Climb.total(self, today: Score) -> Total {
  claim result.served == @earlier.sum(outcome => outcome.score.served.size) + today.served.size
  claim result.dropped == @earlier.sum(outcome => outcome.score.dropped.size) + today.dropped.size

  scores = @scores(today)
  Total {
    served: scores.sum(score => score.served.size),
    dropped: scores.sum(score => score.dropped.size),
  }
}

pub fn Total.line(self) -> Text {
  "Total: served {@served} of {course_count}, dropped {@dropped}."
}
