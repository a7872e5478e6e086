// A game as the player meets it: pausing, the course in hand, the news and things in mid-fall.
import ./breakfast { Breakfast, Score }
import ./camp { Camp, Direction }
import ./climb { Climb }
import ./cot { ticks_per_second }
import ./item { Kind, Motion }
import ./menu { Step }
import ./news { News, news_ticks }
import ./shape { Shape }

// How long a falling thing stays in sight.
const fall_ticks = 3 * ticks_per_second / 2

// How long the score card waits after the last news, so that the player can see what happened.
const card_delay_ticks = 3 * ticks_per_second / 2

pub type Phase = waiting | playing | paused | finished

// An item that's already lost, but is still in sight. `motion` is from its last tick aboard.
pub data Fall { kind: Kind, motion: Motion, age: Size = 0 }

// A climb that was left on its fifth card, with the score of its fifth day.
pub data PastClimb { trip: Climb, last_score: Score }

pub type App {
  pub readonly seed: u32,
  pub readonly game: Breakfast,
  pub readonly climb: Climb? = none,               // none in a single morning
  pub readonly past_climbs: List<PastClimb> = [],  // oldest first
  pub readonly phase: Phase = :waiting,
  pub readonly selected: Size = 0,  // the order whose item and goal are marked
  pub readonly news: News? = none,
  pub readonly falls: List<Fall> = [],
}
  // The score card never comes while there's something left to serve.
  claim if @phase is :finished { not @game.has_more_to_serve() }

  // A day of a climb is played with that day's things, weights and grips.
  claim if @climb is some(trip) { is_day_of(trip, @game) }

  // A single morning keeps its number.
  claim every pub method {
    if @climb is none { @seed == old @seed }
  }

  // No past climb is forgotten, and a single morning has none.
  claim every pub method { @past_climbs == old @past_climbs }
  claim if @climb is none { @past_climbs.is_empty() }

  // Only starting over turns the clock back, or makes the game wait for a key again.
  claim every pub method except [start_over] {
    @game.ticks >= old @game.ticks and (@phase is not :waiting or old @phase is :waiting)
  }

  // Nothing leaves the bag during breakfast, and no earlier day's score changes.
  claim every pub method except [next_day] { @climb == old @climb }

  // Apart from starting over, only a tick tilts the cot, moves an item or advances a course.
  claim every pub method except [tick, start_over] {
    @game.world.slope == old @game.world.slope
      and @game.world.items == old @game.world.items
      and @game.orders == old @game.orders
  }

  // Apart from starting over, no key delays the score card or takes it away.
  claim every pub method except [tick, start_over] {
    @news == old @news and (@phase is :finished) == (old @phase is :finished)
  }

// The camp as it was when the climb's current day first dawned.
spec fn first_camp(trip: Climb) -> Camp { Breakfast.new(trip.morning(), trip.dawn()).world }

spec fn is_day_of(trip: Climb, game: Breakfast) -> Bool {
  game.world.conditions == trip.dawn().conditions
    and camp.keeps_account(first_camp(trip).items, game.world.items)
    and every kind: Kind {
      game.world.items.count(thing => thing.kind == kind) == trip.spread.count(kind)
    }
}

pub fn App.new(seed: u32) -> App { App { seed, game: Breakfast.new(seed) } }

pub fn App.next_morning(self) -> App { App.new(@seed +% 1) }

// The dawn of the day that the climb has reached.
pub fn App.at_dawn(take trip: Climb) -> App {
  claim result.climb == trip and result.phase is :waiting
  claim identical(result.game, Breakfast.new(trip.morning(), trip.dawn()))
  claim every kind: Kind {
    menu.count_aboard(result.game.world.items, kind) == trip.spread.count(kind)
  }

  App.before_waking(trip, Breakfast.new(trip.morning(), trip.dawn()))
}

fn App.before_waking(take trip: Climb, take game: Breakfast) -> App {
  proved require is_day_of(trip, game)

  var app = App { seed: trip.morning(), game, climb: trip }
  if app.selected_step() is none { app.select_next() }
  app
}

pub fn App.new_climb(number: u32) -> App { App.at_dawn(Climb.new(number)) }

pub fn App.next_day(take self) -> App {
  require @phase is :finished and @climb?.is_last_day() == false

  claim result.climb is some(tomorrow)
    and identical(result.game, Breakfast.new(tomorrow.morning(), tomorrow.dawn()))

  claim result.past_climbs == @past_climbs

  // Today's score goes into the record, and the night neither adds a thing nor takes one away.
  claim @climb is some(before)
    and result.climb is some(after)
    and after.earlier == before.earlier + [@game.outcome()]
    and every kind: Kind {
      after.bag.count(kind) + menu.count_aboard(result.game.world.items, kind)
        == before.bag.count(kind) + menu.count_aboard(@game.world.items, kind)
    }

  trip = @climb else panic("only a climb has days")
  App { ..App.at_dawn(trip.next_day(@game.outcome())), past_climbs: @past_climbs }
}

pub fn App.is_on_fifth_card(self) -> Bool { @phase is :finished and @climb?.is_last_day() == true }

// Each climb that has reached its fifth card, oldest first, whether or not it's still on the
// screen.
pub spec fn App.finished_climbs(self) -> [PastClimb] {
  if @is_on_fifth_card() and @climb is some(trip) {
    @past_climbs + [PastClimb { trip, last_score: @game.score() }]
  } else {
    @past_climbs
  }
}

// Leaves the fifth card for the first dawn of the climb with this number.
pub fn App.next_climb(take self, number: u32) -> App {
  require @is_on_fifth_card()
  claim result.climb == Climb.new(number) and identical(result.game, App.new_climb(number).game)
  claim result.past_climbs == @finished_climbs()

  trip = @climb else panic("only a climb has a fifth card")
  finished = PastClimb { trip, last_score: @game.score() }
  App { ..App.new_climb(number), past_climbs: @past_climbs + [finished] }
}

// At any moment of a climb, each thing that was packed is in the bag, aboard, eaten or lost.
pub proof fn everything_is_in_one_place(app: App, kind: Kind) {
  claim if app.climb is some(trip) {
    trip.bag.count(kind)
        + menu.count_aboard(app.game.world.items, kind)
        + app.game.world.items.count(thing => thing.kind == kind and thing.state is :eaten | :lost)
        + climb.count_gone(trip.earlier, kind)
      == climb.packed(kind)
  }
}

// Day 1 begins just as the morning with the climb's number does.
pub proof fn first_day_is_a_morning(number: u32) {
  claim identical(App.new_climb(number).game, App.new(number).game)
}

// A move also starts or resumes the game.
pub fn App.shuffle(edit self, direction: Direction) {
  if @phase is :finished { return }
  @phase = :playing
  @game.shuffle(direction)
}

pub fn App.toggle_pause(edit self) {
  @phase = match @phase {
    :waiting | :paused => :playing
    :playing => :paused
    :finished => :finished
  }
}

// The player can pause just before the card comes, when a day of a climb is already settled.
pub fn App.can_start_over(self) -> Bool {
  @phase is :paused and (@climb is none or not @game.is_over())
}

// A single morning becomes a new game. A climb goes on, so its day keeps what's gone or served.
pub fn App.start_over(edit self) {
  claim if old @phase is not :paused { identical(self, old self) }
  claim if old @phase is :paused and @climb is none { identical(self, App.new(old @seed)) }
  claim if old @phase is :paused and @climb is some(trip) {
    if (old @game).has_more_to_serve() {
      @phase is :waiting and breakfast.is_started_over(first_camp(trip), old @game, @game)
    } else {
      identical(self, old self)
    }
  }

  // It's no way to get a thing back in a climb, or to change the day's score.
  claim if @climb is not none {
    camp.keeps_account(old @game.world.items, @game.world.items)
      and every i, order in @game.orders { order.is_served() == (old @game.orders)[i].is_served() }
  }

  if not @can_start_over() { return }

  if @climb is some(trip) {
    @game.start_over(Camp.new(trip.morning(), trip.dawn()))
    self = App { ..App.before_waking(trip, @game), past_climbs: @past_climbs }
  } else {
    self = App.new(@seed)
  }
}

// Selects the next course that can still be served, if there is one.
pub fn App.select_next(edit self) {
  for distance in 1..=@game.orders.size {
    index = (@selected + distance) % @game.orders.size
    if @game.orders[index].status(@game.world) is :open {
      @selected = index
      return
    }
  }
}

pub fn App.selected_step(self) -> Step? {
  order = @game.orders[@selected]
  if order.status(@game.world) is :open { order.next_step() } else { none }
}

pub fn App.selected_goal(self) -> Shape? { (try @selected_step()).goal.area(@game.world) }

pub fn App.tick(edit self) {
  // In play, this is exactly one tick of the game, so all that's claimed of that holds here too.
  claim if old @phase is :playing {
    identical(@game, (old @game).after_tick())
  } else {
    identical(self, old self)
  }

  // The clock never pauses the game by itself.
  claim if old @phase is :playing { @phase is :playing | :finished }

  // Once breakfast is over, only news that's under a second and a half old holds the score card
  // back, and no more news comes.
  claim if @phase is :playing and not @game.has_more_to_serve() {
    @news is some(latest)
      and latest.age < 3 * ticks_per_second / 2
      and ((old @game).has_more_to_serve() or (old @news)?.age == latest.age - 1)
  }

  if @phase is not :playing { return }

  for edit fall in @falls { fall.age += 1 }
  @falls.retain(fall => fall.age < fall_ticks)
  if edit @news is some(latest) { latest.age += 1 }
  if @news?.age == news_ticks { @news = none }

  before = @game
  @game.tick()
  @announce_steps(before)
  @announce_falls(before)
  if @selected_step() is none { @select_next() }

  is_news_fresh = @news is some(latest) and latest.age < card_delay_ticks
  if @game.is_over() and not is_news_fresh { @phase = :finished }
}

fn App.announce_steps(edit self, before: Breakfast) {
  claim if before.orders == @game.orders { @news == old @news }

  for index, earlier in before.orders {
    order = @game.orders[index]
    if order.steps_done > earlier.steps_done and earlier.next_step() is some(step) {
      @news = News.of_step(step, order)
    }
  }
}

fn App.announce_falls(edit self, before: Breakfast) {
  claim if before.world.items == @game.world.items { @news == old @news }

  for index, earlier in before.world.items {
    if earlier.state is :aboard(motion) and @game.world.items[index].state is :lost {
      @falls.push(Fall { kind: earlier.kind, motion })
      @news = News.of_fall(earlier.kind, @game.world.conditions, @has_spare_mug())
    }
  }
}

fn App.has_spare_mug(self) -> Bool { @climb is some(trip) and trip.bag.count(:mug) > 0 }
