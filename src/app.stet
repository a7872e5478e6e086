// All that the player has done since starting the game: the morning or climb that's on the screen,
// its breakfast, and the climbs that came before.
import ./breakfast { Breakfast, Score }
import ./camp { Camp, Direction }
import ./climb { Climb }
import ./item { Kind }
import ./menu
import ./play { Play }

// A climb that was left on its fifth card, with the score of its fifth day.
pub data PastClimb { trip: Climb, last_score: Score }

pub type App {
  pub readonly seed: u32,
  pub readonly play: Play,
  pub readonly climb: Climb? = none,               // none in a single morning
  pub readonly past_climbs: List<PastClimb> = [],  // oldest first
}
  // A day of a climb is played with that day's things, weights and grips.
  claim if @climb is some(trip) { is_day_of(trip, @play.game) }

  // A single morning keeps its number.
  claim every pub method {
    if @climb is none { @seed == old @seed }
  }

  // No past climb is forgotten, and a single morning has none.
  claim every pub method { @past_climbs == old @past_climbs }
  claim if @climb is none { @past_climbs.is_empty() }

  // Only starting over turns the clock back, or makes the game wait for a key again.
  claim every pub method except [start_over] {
    @play.game.ticks >= old @play.game.ticks
      and (@play.phase is not :waiting or old @play.phase is :waiting)
  }

  // Nothing leaves the bag during breakfast, and no earlier day's score changes.
  claim every pub method except [next_day] { @climb == old @climb }

  // Apart from starting over, only a tick tilts the cot, moves an item or advances a course.
  claim every pub method except [tick, start_over] {
    @play.game.world.slope == old @play.game.world.slope
      and @play.game.world.items == old @play.game.world.items
      and @play.game.orders == old @play.game.orders
  }

  // Apart from starting over, no key delays the score card or takes it away.
  claim every pub method except [tick, start_over] {
    @play.news == old @play.news and (@play.phase is :finished) == (old @play.phase is :finished)
  }

// The camp as it was when the climb's current day first dawned.
spec fn first_camp(trip: Climb) -> Camp { Breakfast.new(trip.morning(), trip.dawn()).world }

spec fn is_day_of(trip: Climb, game: Breakfast) -> Bool {
  game.world.conditions == trip.dawn().conditions
    and camp.keeps_account(first_camp(trip).items, game.world.items)
    and every kind: Kind {
      game.world.items.count(thing => thing.kind == kind) == trip.spread.count(kind)
    }
}

pub fn App.new(seed: u32) -> App { App { seed, play: Play.new(Breakfast.new(seed)) } }

pub fn App.next_morning(self) -> App { App.new(@seed +% 1) }

// The dawn of the day that the climb has reached.
pub fn App.at_dawn(take trip: Climb) -> App {
  claim result.climb == trip and result.play.phase is :waiting
  claim identical(result.play.game, Breakfast.new(trip.morning(), trip.dawn()))
  claim every kind: Kind {
    menu.count_aboard(result.play.game.world.items, kind) == trip.spread.count(kind)
  }

  App.before_waking(trip, Breakfast.new(trip.morning(), trip.dawn()))
}

fn App.before_waking(take trip: Climb, take game: Breakfast) -> App {
  proved require is_day_of(trip, game)

  App { seed: trip.morning(), play: Play.new(game), climb: trip }
}

pub fn App.new_climb(number: u32) -> App { App.at_dawn(Climb.new(number)) }

pub fn App.next_day(take self) -> App {
  require @play.phase is :finished and @climb?.is_last_day() == false

  claim result.climb is some(tomorrow)
    and identical(result.play.game, Breakfast.new(tomorrow.morning(), tomorrow.dawn()))

  claim result.past_climbs == @past_climbs

  // Today's score goes into the record, and the night neither adds a thing nor takes one away.
  claim @climb is some(before)
    and result.climb is some(after)
    and after.earlier == before.earlier + [@play.game.outcome()]
    and every kind: Kind {
      after.bag.count(kind) + menu.count_aboard(result.play.game.world.items, kind)
        == before.bag.count(kind) + menu.count_aboard(@play.game.world.items, kind)
    }

  trip = @climb else panic("only a climb has days")
  App { ..App.at_dawn(trip.next_day(@play.game.outcome())), past_climbs: @past_climbs }
}

pub fn App.is_on_fifth_card(self) -> Bool {
  @play.phase is :finished and @climb?.is_last_day() == true
}

// Each climb that has reached its fifth card, oldest first, whether or not it's still on the
// screen.
pub spec fn App.finished_climbs(self) -> [PastClimb] {
  if @is_on_fifth_card() and @climb is some(trip) {
    @past_climbs + [PastClimb { trip, last_score: @play.game.score() }]
  } else {
    @past_climbs
  }
}

// Leaves the fifth card for the first dawn of the climb with this number.
pub fn App.next_climb(take self, number: u32) -> App {
  require @is_on_fifth_card()
  claim result.climb == Climb.new(number)
    and identical(result.play.game, App.new_climb(number).play.game)
  claim result.past_climbs == @finished_climbs()

  trip = @climb else panic("only a climb has a fifth card")
  finished = PastClimb { trip, last_score: @play.game.score() }
  App { ..App.new_climb(number), past_climbs: @past_climbs + [finished] }
}

// At any moment of a climb, each thing that was packed is in the bag, aboard, eaten or lost.
pub proof fn everything_is_in_one_place(app: App, kind: Kind) {
  claim if app.climb is some(trip) {
    trip.bag.count(kind)
        + menu.count_aboard(app.play.game.world.items, kind)
        + app.play.game.world.items.count(
          thing => thing.kind == kind and thing.state is :eaten | :lost
        )
        + climb.count_gone(trip.earlier, kind)
      == climb.packed(kind)
  }
}

// Day 1 begins just as the morning with the climb's number does.
pub proof fn first_day_is_a_morning(number: u32) {
  claim identical(App.new_climb(number).play.game, App.new(number).play.game)
}

// The player can pause just before the card comes, when a day of a climb is already settled.
pub fn App.can_start_over(self) -> Bool {
  @play.phase is :paused and (@climb is none or not @play.game.is_over())
}

// A single morning becomes a new game. A climb goes on, so its day keeps what's gone or served.
pub fn App.start_over(edit self) {
  claim if old @play.phase is not :paused { identical(self, old self) }
  claim if old @play.phase is :paused and @climb is none { identical(self, App.new(old @seed)) }
  claim if old @play.phase is :paused and @climb is some(trip) {
    if (old @play.game).has_more_to_serve() {
      @play.phase is :waiting
        and breakfast.is_started_over(first_camp(trip), old @play.game, @play.game)
    } else {
      identical(self, old self)
    }
  }

  // It's no way to get a thing back in a climb, or to change the day's score.
  claim if @climb is not none {
    camp.keeps_account(old @play.game.world.items, @play.game.world.items)
      and every i, order in @play.game.orders {
        order.is_served() == (old @play.game.orders)[i].is_served()
      }
  }

  if not @can_start_over() { return }

  if @climb is some(trip) {
    var game = @play.game
    game.start_over(Camp.new(trip.morning(), trip.dawn()))
    @play = Play.new(game)
  } else {
    self = App.new(@seed)
  }
}

pub fn App.shuffle(edit self, direction: Direction) { @play.shuffle(direction) }

pub fn App.toggle_pause(edit self) { @play.toggle_pause() }

pub fn App.select_next(edit self) { @play.select_next() }

pub fn App.tick(edit self) {
  // It's exactly one tick of the play, so all that's claimed of that holds here too.
  claim identical(@play, (old @play).after_tick(@has_spare_mug()))

  @play.tick(@has_spare_mug())
}

fn App.has_spare_mug(self) -> Bool { @climb is some(trip) and trip.bag.count(:mug) > 0 }
