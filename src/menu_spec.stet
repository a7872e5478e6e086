// The menu as README.md gives it, for claims. It's spelled out again here, without `Course.steps`
// or `Goal.area`, so that a slip in those breaks a proof.
part of menu

pub spec fn Order.steps_left(self) -> Int {
  (if @course is :toast { 1 } else { 2 }) - @steps_done
}

pub spec fn count_aboard(items: [Item], kind: Kind) -> Int {
  items.count(thing => thing.kind == kind and thing.state is :aboard(_))
}

pub spec fn count_eaten(items: [Item], kind: Kind) -> Int {
  items.count(thing => thing.kind == kind and thing.state is :eaten)
}

// Whether the course is unfinished, and all that it still needs is aboard.
pub spec fn Order.can_be_served(self, items: [Item]) -> Bool {
  @steps_left() > 0 and not @lacks_water and match @course {
    :fruit => count_aboard(items, :orange) >= @steps_left()
    :tea => count_aboard(items, :mug) > 0
    :toast => count_aboard(items, :jam) > 0 and count_aboard(items, :bread) > 0
    :fry_up => count_aboard(items, :pan) > 0 and count_aboard(items, :egg) > 0
  }
}

// Whether the course is on the menu at dawn, with these things laid out.
pub spec fn Course.can_be_made_from(self, spread: Stock) -> Bool {
  match self {
    :fruit => spread.count(:orange) >= 2
    :tea => spread.count(:mug) > 0 and spread.count(:water) > 0
    :toast => spread.count(:jam) > 0 and spread.count(:bread) > 0
    :fry_up => spread.count(:pan) > 0 and spread.count(:egg) > 0
  }
}

pub spec fn Order.is_off_menu(self, items: [Item]) -> Bool {
  @steps_left() > 0 and not @can_be_served(items)
}

// Whether the item is aboard, and no more than this many whole micrometers from the outline.
spec fn is_within(thing: Item, distance: Int, outline: Shape) -> Bool {
  thing.state is :aboard(motion)
    and outline.overlaps(motion.position, thing.kind.radius + distance + 1)
}

spec fn is_at(thing: Item, goal: Goal, world: Camp) -> Bool {
  match goal {
    :sam => is_within(thing, 6 * cm, world.partner.head())
    :kettle => is_within(thing, 0, kettle_spot)
    :stove => is_within(thing, 0, stove_spot)
    :beside(kind) => {
      index = world.items.find_where(other => other.kind == kind and other.state is :aboard(_))
      index is some(i)
        and world.items[i].shape() is some(outline)
        and is_within(thing, 6 * cm, outline)
    }
  }
}

spec fn has_reached(kind: Kind, goal: Goal, world: Camp) -> Bool {
  any thing in world.items { thing.kind == kind and is_at(thing, goal, world) }
}

// Whether the item that the course needs next is where it's needed.
pub spec fn Order.is_in_place(self, world: Camp) -> Bool {
  match (@course, @steps_done) {
    (:fruit, 0 | 1) => has_reached(:orange, :sam, world)
    (:tea, 0) => has_reached(:mug, :kettle, world)
    (:tea, 1) => has_reached(:mug, :sam, world)
    (:toast, 0) => has_reached(:jam, :beside(:bread), world)
    (:fry_up, 0) => has_reached(:pan, :stove, world)
    (:fry_up, 1) => has_reached(:egg, :beside(:pan), world)
    else => false
  }
}

// The mug fills, and the pan heats, in a second and a half. Any other step is done at a touch.
spec fn Order.ticks_needed(self) -> Int {
  if @course is :tea | :fry_up and @steps_done == 0 { 3 * ticks_per_second / 2 } else { 1 }
}

// What a tick in this world has to do to an order. Time away from the goal takes nothing back.
pub spec fn is_fair_credit(before: Order, after: Order, world: Camp) -> Bool {
  if not (before.can_be_served(world.items) and before.is_in_place(world)) {
    return after == before
  }

  after.course == before.course
    and after.lacks_water == before.lacks_water
    and if before.ticks_at_goal + 1 < before.ticks_needed() {
      after.steps_done == before.steps_done and after.ticks_at_goal == before.ticks_at_goal + 1
    } else {
      after.steps_done == before.steps_done + 1 and after.ticks_at_goal == 0
    }
}

// Starting over neither serves a course, nor takes one off the menu or puts it back. One that's on
// the menu loses its progress, unless it's Oranges.
pub spec fn is_fair_restart(before: Order, after: Order, items: [Item]) -> Bool {
  if before.course is :fruit or not before.can_be_served(items) { return after == before }

  after == Order { ..before, steps_done: 0, ticks_at_goal: 0 } and after.can_be_served(items)
}

pub spec fn Course.calls_for(self, kind: Kind) -> Bool {
  match self {
    :fruit => kind is :orange
    :tea => kind is :mug
    :toast => kind is :jam | :bread
    :fry_up => kind is :pan | :egg
  }
}

// How many of this kind have been eaten for the steps that are done.
pub spec fn Order.portions(self, kind: Kind) -> Int {
  match (@course, kind) {
    (:fruit, :orange) | (:toast, :jam | :bread) => @steps_done
    (:fry_up, :egg) => max(@steps_done - 1, 0)
    else => 0
  }
}

// Whether the steps that are done account for all of this course's food that has been eaten.
pub spec fn Order.counts_all_eaten(self, items: [Item]) -> Bool {
  every kind: Kind {
    if @course.calls_for(kind) { count_eaten(items, kind) == @portions(kind) }
  }
}

// Whether two camps differ only in items that this course has no use for.
pub spec fn Course.is_alike_in(self, one: Camp, other: Camp) -> Bool {
  identical(one.partner, other.partner)
    and one.items.size == other.items.size
    and every i, thing in one.items {
      thing.kind == other.items[i].kind and (thing == other.items[i] or not @calls_for(thing.kind))
    }
}

pub proof fn other_items_do_not_matter(order: Order, one: Camp, other: Camp) {
  claim if order.course.is_alike_in(one, other) {
    order.can_be_served(one.items) == order.can_be_served(other.items)
      and order.is_in_place(one) == order.is_in_place(other)
  }
}

// Whether all that's aboard in `fewer` is aboard in `more` too.
pub spec fn has_all_aboard(more: [Item], fewer: [Item]) -> Bool {
  more.size == fewer.size and every i, thing in fewer {
    thing.kind == more[i].kind and (thing.state is not :aboard(_) or more[i].state is :aboard(_))
  }
}

pub proof fn more_items_never_hurt(order: Order, more: [Item], fewer: [Item]) {
  claim if has_all_aboard(more, fewer) and order.can_be_served(fewer) { order.can_be_served(more) }
}
