// One breakfast as the player meets it: pausing, the course in hand, the news and things in
// mid-fall. It's the same in a single morning and on a day of a climb.
import ./breakfast { Breakfast }
import ./camp { Direction }
import ./cot { ticks_per_second }
import ./item { Kind, Motion }
import ./menu { Course, Step }
import ./news { News, news_ticks }
import ./shape { Shape }

// How long a falling thing stays in sight.
const fall_ticks = 3 * ticks_per_second / 2

// How long the score card waits after the last news, so that the player can see what happened.
const card_delay_ticks = 3 * ticks_per_second / 2

pub type Phase = waiting | playing | paused | finished

// An item that's already lost, but is still in sight. `motion` is from its last tick aboard.
pub data Fall { kind: Kind, motion: Motion, age: Size = 0 }

pub type Play {
  pub readonly game: Breakfast,
  pub readonly phase: Phase = :waiting,
  pub readonly selected: Course = :fruit,  // the one whose item and goal are marked
  pub readonly news: News? = none,
  pub readonly falls: List<Fall> = [],
}
  // The score card never comes while there's something left to serve.
  claim if @phase is :finished { not @game.has_more_to_serve() }

// It waits for a key, with the first course that's on the menu selected.
pub fn Play.new(take game: Breakfast) -> Play {
  claim identical(result.game, game) and result.phase is :waiting

  var fresh = Play { game }
  if fresh.selected_step() is none { fresh.select_next() }
  fresh
}

// A move also starts or resumes the game.
pub fn Play.shuffle(edit self, direction: Direction) {
  if @phase is :finished { return }
  @phase = :playing
  @game.shuffle(direction)
}

pub fn Play.toggle_pause(edit self) {
  @phase = match @phase {
    :waiting | :paused => :playing
    :playing => :paused
    :finished => :finished
  }
}

// Selects the next course that can still be served, if there is one.
pub fn Play.select_next(edit self) {
  for distance in 1..=Course.all.size {
    course = Course.all[(Int(@selected) + distance) % Course.all.size]
    if @game.order(course).status(@game.world) is :open(_) {
      @selected = course
      return
    }
  }
}

pub fn Play.selected_step(self) -> Step? {
  if @game.order(@selected).status(@game.world) is :open(step) { step } else { none }
}

pub fn Play.selected_goal(self) -> Shape? { (try @selected_step()).goal.area(@game.world) }

// The spare mug only changes the wording of the news.
pub fn Play.tick(edit self, has_spare_mug: Bool) {
  // In play, this is exactly one tick of the game, so all that's claimed of that holds here too.
  claim if old @phase is :playing {
    identical(@game, (old @game).after_tick())
  } else {
    identical(self, old self)
  }

  // The clock never pauses the game by itself.
  claim if old @phase is :playing { @phase is :playing | :finished }

  // Once breakfast is over, only news that's under a second and a half old holds the score card
  // back, and no more news comes.
  claim if @phase is :playing and not @game.has_more_to_serve() {
    @news is some(latest)
      and latest.age < 3 * ticks_per_second / 2
      and ((old @game).has_more_to_serve() or (old @news)?.age == latest.age - 1)
  }

  if @phase is not :playing { return }

  for edit fall in @falls { fall.age += 1 }
  @falls.retain(fall => fall.age < fall_ticks)
  if edit @news is some(latest) { latest.age += 1 }
  if @news?.age == news_ticks { @news = none }

  before = @game
  @game.tick()
  @announce_steps(before)
  @announce_falls(before, has_spare_mug)
  if @selected_step() is none { @select_next() }

  is_news_fresh = @news is some(latest) and latest.age < card_delay_ticks
  if @game.is_over() and not is_news_fresh { @phase = :finished }
}

pub spec fn Play.after_tick(self, has_spare_mug: Bool) -> Play {
  var next = self
  next.tick(has_spare_mug)
  next
}

fn Play.announce_steps(edit self, before: Breakfast) {
  claim if before.orders == @game.orders { @news == old @news }

  for index, earlier in before.orders {
    order = @game.orders[index]
    if order.steps_done > earlier.steps_done and earlier.next_step() is some(step) {
      @news = News.of_step(step, order)
    }
  }
}

fn Play.announce_falls(edit self, before: Breakfast, has_spare_mug: Bool) {
  claim if before.world.items == @game.world.items { @news == old @news }

  for index, earlier in before.world.items {
    if earlier.state is :aboard(motion) and @game.world.items[index].state is :lost {
      @falls.push(Fall { kind: earlier.kind, motion })
      @news = News.of_fall(earlier.kind, @game.world.conditions, has_spare_mug)
    }
  }
}
