// The passage from one breakfast to the next, and the climbs that have been finished on the way.
import ./breakfast { Breakfast, Score }
import ./camp { Camp, Direction }
import ./climb { Climb }
import ./item { Kind }
import ./menu
import ./play { Play }

// A single morning, by its number, or a climb as far as the day that's on the screen.
pub type Outing = morning(u32) | climb(Climb)

// The score card that ends a breakfast. A climb's fifth day has the card for the whole climb.
pub type Card = morning(u32) | day(Climb) | climb(Climb)

// A climb that was left on its fifth card, with the score of its fifth day.
pub data PastClimb { trip: Climb, last_score: Score }

pub type App {
  pub readonly outing: Outing,
  pub readonly play: Play,
  pub readonly past_climbs: List<PastClimb> = [],  // oldest first
}
  // A day of a climb is played with that day's things, weights and grips.
  claim if @outing is :climb(trip) { is_day_of(trip, @play.game) }

  // No past climb is forgotten, and a single morning has none.
  claim every pub method except [go_on, play_again] { @past_climbs == old @past_climbs }
  claim if @outing is :morning(_) { @past_climbs.is_empty() }

  // During breakfast, a single morning keeps its number, nothing leaves the bag, and no earlier
  // day's score changes.
  claim every pub method except [start_climb, go_on, play_again] { @outing == old @outing }

  // Within a breakfast, only starting over turns the clock back, or makes the game wait for a key
  // again.
  claim every pub method except [start_over, start_climb, go_on, play_again] {
    @play.game.ticks >= old @play.game.ticks
      and (@play.phase is not :waiting or old @play.phase is :waiting)
  }

  // Apart from starting over, only a tick tilts the cot, moves an item or advances a course.
  claim every pub method except [tick, start_over, start_climb, go_on, play_again] {
    @play.game.world.slope == old @play.game.world.slope
      and @play.game.world.items == old @play.game.world.items
      and @play.game.orders == old @play.game.orders
  }

  // Apart from starting over, no key delays the score card or takes it away.
  claim every pub method except [tick, start_over, start_climb, go_on, play_again] {
    @play.news == old @play.news and (@play.phase is :finished) == (old @play.phase is :finished)
  }

// The camp as it was when the climb's current day first dawned.
spec fn first_camp(trip: Climb) -> Camp { Breakfast.new(trip.morning(), trip.dawn()).world }

spec fn is_day_of(trip: Climb, game: Breakfast) -> Bool {
  game.world.conditions == trip.dawn().conditions
    and camp.keeps_account(first_camp(trip).items, game.world.items)
    and every kind: Kind {
      game.world.items.count(thing => thing.kind == kind) == trip.spread.count(kind)
    }
}

// At any moment of a climb, each thing that was packed is in the bag, aboard, eaten or lost.
pub proof fn everything_is_in_one_place(app: App, kind: Kind) {
  spec items = app.play.game.world.items
  claim if app.outing is :climb(trip) {
    trip.bag.count(kind)
        + menu.count_aboard(items, kind)
        + items.count(thing => thing.kind == kind and thing.state is :eaten | :lost)
        + climb.count_gone(trip.earlier, kind)
      == climb.packed(kind)
  }
}

// Day 1 begins just as the morning with the climb's number does.
pub proof fn first_day_is_a_morning(number: u32) {
  claim identical(App.new_climb(number).play.game, App.new(number).play.game)
}

pub fn App.new(morning: u32) -> App {
  App { outing: :morning(morning), play: Play.new(Breakfast.new(morning)) }
}

pub fn App.new_climb(number: u32) -> App { App.at_dawn(Climb.new(number)) }

// The dawn of the day that the climb has reached.
pub fn App.at_dawn(take trip: Climb) -> App {
  claim result.outing == :climb(trip) and result.play.phase is :waiting
  claim identical(result.play.game, Breakfast.new(trip.morning(), trip.dawn()))
  claim every kind: Kind {
    menu.count_aboard(result.play.game.world.items, kind) == trip.spread.count(kind)
  }

  App { play: Play.new(trip.breakfast()), outing: :climb(trip) }
}

pub fn App.shuffle(edit self, direction: Direction) { @play.shuffle(direction) }

pub fn App.toggle_pause(edit self) { @play.toggle_pause() }

pub fn App.select_next(edit self) { @play.select_next() }

pub fn App.tick(edit self) {
  // It's exactly one tick of the play, so all that's claimed of that holds here too.
  claim identical(@play, (old @play).after_tick(@has_spare_mug()))

  @play.tick(@has_spare_mug())
}

fn App.has_spare_mug(self) -> Bool { @outing is :climb(trip) and trip.bag.count(:mug) > 0 }

// The player can pause just before the card comes, when a day of a climb is already settled.
pub fn App.can_start_over(self) -> Bool {
  @play.phase is :paused and (@outing is :morning(_) or not @play.game.is_over())
}

// A single morning becomes a new game. A climb goes on, so its day keeps what's gone or served.
pub fn App.start_over(edit self) {
  spec was_paused = old @play.phase is :paused
  spec before = old @play.game
  claim if not was_paused { identical(self, old self) }
  claim if was_paused and old @outing is :morning(morning) { identical(self, App.new(morning)) }
  claim if was_paused and @outing is :climb(trip) {
    if before.has_more_to_serve() {
      @play.phase is :waiting and breakfast.is_started_over(first_camp(trip), before, @play.game)
    } else {
      identical(self, old self)
    }
  }

  // It's no way to get a thing back in a climb, or to change the day's score.
  claim if @outing is :climb(_) {
    camp.keeps_account(before.world.items, @play.game.world.items)
      and every i, order in @play.game.orders { order.is_served() == before.orders[i].is_served() }
  }

  if not @can_start_over() { return }

  match @outing {
    :morning(morning) => @begin_morning(morning)
    :climb(trip) => {
      var game = @play.game
      game.start_over(trip.breakfast().world)
      @play = Play.new(game)
    }
  }
}

pub fn App.can_start_climb(self) -> Bool { @play.phase is :waiting and @outing is :morning(_) }

// Leaves a single morning's opening screen for the climb with the same number.
pub fn App.start_climb(edit self) {
  claim if old @play.phase is not :waiting or old @outing is :climb(_) { identical(self, old self) }

  if @can_start_climb() and @outing is :morning(morning) { @begin_day(Climb.new(morning)) }
}

// Returns none until the score card comes.
pub fn App.card(self) -> Card? {
  if @play.phase is not :finished { return none }

  match @outing {
    :morning(morning) => :morning(morning)
    :climb(trip) if trip.is_last_day() => :climb(trip)
    :climb(trip) => :day(trip)
  }
}

spec fn App.is_on_day_card(self) -> Bool {
  @play.phase is :finished and @outing is :climb(trip) and not trip.is_last_day()
}

pub spec fn App.is_on_fifth_card(self) -> Bool {
  @play.phase is :finished and @outing is :climb(trip) and trip.is_last_day()
}

// Each climb that has reached its fifth card, oldest first, whether or not it's still on the
// screen.
pub spec fn App.finished_climbs(self) -> [PastClimb] {
  if @is_on_fifth_card() and @outing is :climb(trip) {
    @past_climbs + [PastClimb { trip, last_score: @play.game.score() }]
  } else {
    @past_climbs
  }
}

// Leaves the card for the next morning, day or climb.
pub fn App.go_on(edit self) {
  claim if old @play.phase is not :finished { identical(self, old self) }
  claim @finished_climbs() == (old self).finished_climbs()
  claim if (old self).is_on_day_card() {
    old @outing is :climb(before) and @outing == :climb(before.next_day((old @play.game).outcome()))
  }

  card = @card() else return
  match card {
    :morning(morning) => @begin_morning(morning +% 1)
    :day(_) => @next_day()
    :climb(trip) => @next_climb(trip.next_number())
  }
}

// Leaves the card for the same morning or climb again. One day of a climb can't be replayed.
pub fn App.play_again(edit self) {
  claim if old @play.phase is not :finished { identical(self, old self) }
  claim @finished_climbs() == (old self).finished_climbs()
  claim if (old self).is_on_day_card() { identical(self, old self) }

  card = @card() else return
  match card {
    :morning(morning) => @begin_morning(morning)
    :day(_) => {}
    :climb(trip) => @next_climb(trip.number)
  }
}

fn App.next_day(edit self) {
  require @card() is some(:day(_))
  claim @past_climbs == old @past_climbs
  claim @outing is :climb(tomorrow)
    and identical(@play.game, Breakfast.new(tomorrow.morning(), tomorrow.dawn()))

  // Today's score goes into the record, and the night neither adds a thing nor takes one away.
  claim old @outing is :climb(before)
    and @outing is :climb(after)
    and after.earlier == before.earlier + [(old @play.game).outcome()]
    and every kind: Kind {
      after.bag.count(kind) + menu.count_aboard(@play.game.world.items, kind)
        == before.bag.count(kind) + menu.count_aboard(old @play.game.world.items, kind)
    }

  :climb(trip) = @outing else panic("only a climb has days")
  @begin_day(trip.next_day(@play.game.outcome()))
}

// Leaves the fifth card for the first dawn of the climb with this number.
fn App.next_climb(edit self, number: u32) {
  require @card() is some(:climb(_))
  claim @outing == :climb(Climb.new(number))
  claim identical(@play.game, App.new_climb(number).play.game)
  claim @past_climbs == (old self).finished_climbs()

  :climb(trip) = @outing else panic("only a climb has a fifth card")
  @past_climbs.push(PastClimb { trip, last_score: @play.game.score() })
  @begin_day(Climb.new(number))
}

fn App.begin_morning(edit self, morning: u32) {
  proved require @outing is :morning(_)

  (@outing, @play) = (:morning(morning), Play.new(Breakfast.new(morning)))
}

fn App.begin_day(edit self, take trip: Climb) {
  claim every kind: Kind {
    menu.count_aboard(@play.game.world.items, kind) == trip.spread.count(kind)
  }

  @play = Play.new(trip.breakfast())
  @outing = :climb(trip)
}
