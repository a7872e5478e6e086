// One game: a camp, an order for each course, and the score.
import ./camp { Camp, Dawn, Direction }
import ./cot
import ./item { Item, Kind }
import ./menu { Course, Order }

pub type Breakfast {
  pub readonly world: Camp,
  pub readonly orders: List<Order>,
  pub readonly ticks: Size = 0,
}
  // There's one order for each course.
  claim @orders.size == Course.all.size and every i, order in @orders { Int(order.course) == i }

  // No food is wasted. All that's been eaten counts toward its course, and a course takes no more
  // than it needs.
  claim every order in @orders {
    order.steps_left() >= 0 and order.counts_all_eaten(@world.items)
  }

  claim every method { camp.keeps_account(old @world.items, @world.items) }
  claim every method { @world.conditions == old @world.conditions }

  // Once breakfast is over, everything stands still.
  claim every method { (old self).has_more_to_serve() or identical(self, old self) }

  // Only starting over undoes a step.
  claim every method except [start_over] {
    every i, before in old @orders { @orders[i].steps_done >= before.steps_done }
  }

  // A course that's off the menu stays so.
  claim every method {
    every i, before in old @orders {
      @orders[i].is_off_menu(@world.items) or not before.is_off_menu(old @world.items)
    }
  }

  // Only a fall takes a course off the menu.
  claim every method {
    every i, before in old @orders {
      if @orders[i].is_off_menu(@world.items) and not before.is_off_menu(old @world.items) {
        has_fall(old @world.items, @world.items)
      }
    }
  }

spec fn has_fall(before: [Item], after: [Item]) -> Bool {
  any i, thing in before {
    thing.state is :aboard(_) and after.get(i)?.state is some(:lost)
  }
}

pub data Score { served: List<Course>, dropped: List<Kind> }

// All that one day of a climb passes on to the next.
pub data Outcome { score: Score, eaten: List<Kind> }

pub fn Outcome.count_gone(self, kind: Kind) -> Int {
  @eaten.count(listed => listed == kind) + @score.dropped.count(listed => listed == kind)
}

pub fn Breakfast.new(morning: u32, dawn: Dawn = Dawn {}) -> Breakfast {
  claim every thing in result.world.items { thing.is_at_rest() }
  claim every order in result.orders {
    order.steps_done == 0
      and order.ticks_at_goal == 0
      and order.can_be_served(result.world.items) == order.course.can_be_made_from(dawn.spread)
  }

  // The kettle is filled at dawn, so a later fall of the water doesn't matter.
  is_kettle_full = dawn.spread.count(:water) > 0
  orders = Course.all.map(course => Order.new(course, is_kettle_full))
  Breakfast { world: Camp.new(morning, dawn), orders }
}

pub fn Breakfast.order(self, course: Course) -> read Order {
  claim result.course == course

  @orders[Int(course)]
}

// This holds of any breakfast, however often it has started over.
pub proof fn oranges_takes_just_two(game: Breakfast) {
  claim menu.count_eaten(game.world.items, :orange) <= 2
  claim game.score().served.has(:fruit) == (menu.count_eaten(game.world.items, :orange) == 2)

  prove menu.count_eaten(game.world.items, :orange) == game.order(:fruit).steps_done
}

pub spec fn Breakfast.has_more_to_serve(self) -> Bool {
  any order in @orders { order.can_be_served(@world.items) }
}

pub fn Breakfast.is_over(self) -> Bool {
  claim result == not @has_more_to_serve()

  @orders.all(order => order.status(@world) is not :open(_))
}

pub fn Breakfast.shuffle(edit self, direction: Direction) {
  claim @world.items == old @world.items and @orders == old @orders

  if not @is_over() { @world.shuffle(direction) }
}

pub spec fn is_started_over(first: Camp, before: Breakfast, after: Breakfast) -> Bool {
  after.ticks == 0
    and camp.is_laid_out_again(first, before.world, after.world)
    and every i, order in before.orders {
      menu.is_fair_restart(order, after.orders[i], after.world.items)
    }
}

// Begins again with what's still aboard. `first` is this morning's camp at dawn.
pub fn Breakfast.start_over(edit self, first: Camp) {
  proved require camp.keeps_account(first.items, @world.items)
  claim if (old self).has_more_to_serve() { is_started_over(first, old self, self) }

  if @is_over() { return }

  @ticks = 0
  @world.start_over(first)
  prove every order in @orders {
    order.can_be_served(@world.items) == order.can_be_served(old @world.items)
  } by {
    menu.more_items_never_hurt(order, @world.items, old @world.items)
  }

  for edit order in @orders { order.start_over(@world) }
}

pub fn Breakfast.tick(edit self) {
  // An item at rest neither moves nor falls while its grip holds, though it may be eaten.
  claim every i, before in old @world.items {
    if before.is_at_rest()
        and not item.overcomes(@world.slope, @world.conditions.grip(before.kind)) {
      @world.items[i] == before or @world.items[i].state is :eaten
    }
  }

  // The cot swings toward its balance for as long as breakfast is on.
  spec is_on = (old self).has_more_to_serve()
  claim if is_on {
    cot.approaches(old @world.slope.x, @world.slope.x, (old @world).balance().x)
      and cot.approaches(old @world.slope.y, @world.slope.y, (old @world).balance().y)
  }

  // Things move by one tick of the camp, and then each order is credited once for where they are.
  spec moved = (old @world).after_tick()
  claim if is_on { menu.only_eats(moved, @world) }
  claim if is_on {
    every i, order in @orders { menu.is_fair_credit((old @orders)[i], order, moved) }
  }

  // Food is only eaten in a tick in which its own course does a step.
  claim if is_on {
    every i, order in @orders {
      order.steps_done > (old @orders)[i].steps_done or order.course.is_alike_in(moved, @world)
    }
  }

  if @is_over() { return }
  @ticks += 1
  @world.tick()
  prove every order in @orders {
    if order.is_off_menu(moved.items) != order.is_off_menu(old @world.items) {
      order.is_off_menu(moved.items) and has_fall(old @world.items, moved.items)
    }
  } by {
    menu.more_items_never_hurt(order, moved.items, old @world.items)
  }

  prove every kind: Kind {
    menu.count_eaten(moved.items, kind) == menu.count_eaten(old @world.items, kind)
  }

  for index in 0..@orders.size {
    invariant every order in @orders {
      order.steps_left() >= 0 and order.counts_all_eaten(@world.items)
    }

    // No two courses call for the same kind of item, so what one eats can't change another's
    // credit.
    invariant every i in 0..index { menu.is_fair_credit((old @orders)[i], @orders[i], moved) }

    // Nor can it take a course off the menu.
    invariant every i, order in @orders {
      order.is_off_menu(@world.items) == (old @orders)[i].is_off_menu(moved.items)
    }

    invariant every i in index..@orders.size {
      @orders[i] == (old @orders)[i] and @orders[i].course.is_alike_in(moved, @world)
    }

    proof menu.other_items_do_not_matter(@orders[index], moved, @world)
    spec before = @world
    @orders[index].advance(edit @world)
    prove every i, order in @orders {
      if i != index {
        order.is_off_menu(@world.items) == order.is_off_menu(before.items)
      }
    } by {
      menu.other_items_do_not_matter(order, before, @world)
    }
  }
}

pub spec fn Breakfast.after_tick(self) -> Breakfast {
  var next = self
  next.tick()
  next
}

pub fn Breakfast.score(self) -> Score {
  claim every course: Course {
    result.served.count(listed => listed == course)
      == @orders.count(order => order.course == course and order.is_served())
  }

  claim every kind: Kind {
    result.dropped.count(listed => listed == kind)
      == @world.items.count(thing => thing.kind == kind and thing.state is :lost)
  }

  Score {
    served: @orders.filter(order => order.is_served()).map(order => order.course),
    dropped: @world.items.filter(thing => thing.state is :lost).map(thing => thing.kind),
  }
}

pub fn Breakfast.outcome(self) -> Outcome {
  claim result.score == @score()
  claim every kind: Kind {
    result.count_gone(kind) + menu.count_aboard(@world.items, kind)
      == @world.items.count(thing => thing.kind == kind)
  }

  eaten = @world.items.filter(thing => thing.state is :eaten).map(thing => thing.kind)
  prove every kind: Kind {
    eaten.count(listed => listed == kind)
      == @world.items.count(thing => thing.kind == kind and thing.state is :eaten)
  }

  Outcome { score: @score(), eaten }
}

pub fn Score.served_line(self) -> Text {
  "Served {@served.size} of {Course.all.size}: {listing(@served.map(course => Text(course.title)))}"
}

pub fn Score.dropped_line(self) -> Text {
  "Dropped {@dropped.size}: {listing(@dropped.map(kind => Text(kind.name)))}"
}

fn listing(names: [Text]) -> Text {
  if names.is_empty() { "nothing" } else { names.join(", ") }
}
