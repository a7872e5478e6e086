// The courses, and where each item is needed.
part menu_spec

import ./camp { Camp }
import ./cot { ticks_per_second }
import ./item { Item, Kind }
import ./shape { Shape }
import ./stock { Stock }
import ./vector { cm, from_cm }

pub type Goal = sam | kettle | stove | beside(Kind)

// A step is done when an item of this kind has spent `ticks` at the goal, in one visit or several.
// The item is then eaten if it's food, and so is an item that was its goal.
pub data Step { kind: Kind, goal: Goal, ticks: Size = 1, hint: Text, outcome: Text }

pub table Course | title: Str {
  fruit          | "Oranges"
  tea            | "Tea"
  toast          | "Bread and jam"
  fry_up         | "Fried egg"
}

const heating_ticks = 3 * ticks_per_second / 2

pub fn Course.steps(self) -> List<Step> {
  match self {
    :fruit => [
      Step {
        kind: :orange,
        goal: :sam,
        hint: "orange to Sam's head",
        outcome: "Sam eats it, eyes shut.",
      },
      Step {
        kind: :orange,
        goal: :sam,
        hint: "one more to Sam",
        outcome: "Sam peels this one for you.",
      },
    ]
    :tea => [
      Step {
        kind: :mug,
        goal: :kettle,
        ticks: heating_ticks,
        hint: "mug under the kettle",
        outcome: "The tea is poured.",
      },
      Step { kind: :mug, goal: :sam, hint: "mug to Sam's head", outcome: "Sam drains the mug." },
    ]
    :toast => [
      Step {
        kind: :jam,
        goal: :beside(:bread),
        hint: "jam to the bread",
        outcome: "Sticky fingers all round.",
      },
    ]
    :fry_up => [
      Step {
        kind: :pan,
        goal: :stove,
        ticks: heating_ticks,
        hint: "pan onto the stove",
        outcome: "The pan is hot.",
      },
      Step {
        kind: :egg,
        goal: :beside(:pan),
        hint: "egg to the pan",
        outcome: "Sunny side up, like the morning.",
      },
    ]
  }
}

pub const kettle_spot = Shape { center: from_cm(28, -42), radius: 10 * cm }
pub const stove_spot = Shape { center: camp.stove.position, radius: 9 * cm }

// How near an item has to get to Sam's head, or to another item.
const reach = 6 * cm

// The area that an item has to touch. It's none if the goal is an item that has gone.
pub fn Goal.area(self, world: Camp) -> Shape? {
  match self {
    :sam => within_reach(world.partner.head())
    :kettle => kettle_spot
    :stove => stove_spot
    :beside(kind) => within_reach(try world.items[try find_aboard(world, kind)].shape())
  }
}

fn within_reach(outline: Shape) -> Shape { Shape { ..outline, radius: outline.radius + reach } }

fn find_aboard(world: Camp, kind: Kind) -> Size? {
  world.items.find_where(thing => thing.kind == kind and thing.state is :aboard(_))
}

// Whether this item is of the kind that the step needs, and is at its goal.
pub fn Step.is_met_by(self, thing: Item, world: Camp) -> Bool {
  claim result == (thing.kind == @kind and is_at(thing, @goal, world))

  thing.kind == @kind
    and thing.position() is some(position)
    and @goal.area(world) is some(area)
    and area.gap(position, thing.kind.radius) <= 0
}

pub fn Step.is_met_in(self, world: Camp) -> Bool {
  world.items.any(thing => @is_met_by(thing, world))
}

fn Step.uses_kind(self, kind: Kind) -> Bool { @kind == kind or @goal == :beside(kind) }

// Food is used up by each step, while one mug or pan does for them all.
fn has_enough(world: Camp, steps: [Step], kind: Kind) -> Bool {
  use_count = steps.count(step => step.uses_kind(kind))
  needed = if kind.is_food { use_count } else { min(use_count, 1) }
  world.count_aboard(kind) >= needed
}

// An open course can still be served, and this is its next step.
pub type Status = open(Step) | served | off_menu

// A course, and how far along it is. It lacks water if it needs some and the kettle is dry.
pub type Order {
  pub readonly course: Course,
  pub readonly steps_done: Size = 0,
  pub readonly ticks_at_goal: Size = 0,
  pub readonly lacks_water: Bool = false,
}

pub fn Order.new(course: Course, is_kettle_full: Bool = true) -> Order {
  Order { course, lacks_water: course is :tea and not is_kettle_full }
}

// A served course stays served. An eaten orange doesn't come back, so it still counts.
pub fn Order.start_over(edit self, world: Camp) {
  claim is_fair_restart(old self, self, world.items)

  if @course is not :fruit and @status(world) is :open(_) { (@steps_done, @ticks_at_goal) = (0, 0) }
}

// Returns none once the course is served. To learn whether the step can be done, ask `status`.
pub fn Order.next_step(self) -> Step? { @course.steps().get(@steps_done) }

pub fn Order.is_served(self) -> Bool {
  claim result == (@steps_left() <= 0)

  @steps_done >= @course.steps().size
}

pub fn Order.status(self, world: Camp) -> Status {
  claim (result is :served) == (@steps_left() <= 0)
  claim (result is :open(_)) == @can_be_served(world.items)

  // The step that the player is shown is the one that earns credit.
  claim if result is :open(step) {
    @next_step() == step and step.is_met_in(world) == @is_in_place(world)
  }

  step = @next_step() else return :served
  if @shortages(world).is_empty() { :open(step) } else { :off_menu }
}

// What there's too little of to finish the course.
pub fn Order.shortages(self, world: Camp) -> List<Kind> {
  require not @is_served()

  steps = @course.steps()
  Kind.all.filter(kind => {
    (kind is :water and @lacks_water) or not has_enough(world, steps[@steps_done..], kind)
  })
}

// Whether the camp is the same, except that some food aboard may have been eaten.
pub spec fn only_eats(before: Camp, after: Camp) -> Bool {
  after.slope == before.slope
    and after.conditions == before.conditions
    and after.player == before.player
    and identical(after.partner, before.partner)
    and camp.keeps_account(before.items, after.items)
    and every i, thing in after.items {
      thing == before.items[i] or (thing.kind.is_food and thing.state is :eaten)
    }
}

// Gives the course one tick's credit if its next item is in place.
pub fn Order.advance(edit self, edit world: Camp) {
  claim @course == old @course and only_eats(old world, world)
  claim is_fair_credit(old self, self, old world)

  // Nothing is eaten for nothing.
  claim if @steps_done == old @steps_done { world.items == old world.items }

  // A step uses up its own food and no other.
  claim every kind: Kind {
    count_aboard(world.items, kind) + @portions(kind)
      == count_aboard(old world.items, kind) + (old self).portions(kind)
  }

  // And all that it uses up is eaten.
  claim every kind: Kind {
    count_eaten(world.items, kind) - @portions(kind)
      == count_eaten(old world.items, kind) - (old self).portions(kind)
  }

  // Sam eats an orange that has arrived, and not one of the others.
  claim every i, before in old world.items {
    if world.items[i] != before {
      @course.calls_for(before.kind)
        and (before.kind is not :orange or is_at(before, :sam, old world))
    }
  }

  // Doing a step never takes the rest of the course off the menu.
  claim @is_off_menu(world.items) == (old self).is_off_menu(old world.items)

  :open(step) = @status(world) else return
  index = world.items.find_where(thing => step.is_met_by(thing, world)) else return
  @ticks_at_goal += 1
  if @ticks_at_goal < step.ticks { return }

  if step.kind.is_food { world.eat(index) }
  if step.goal is :beside(kind) and kind.is_food {
    world.eat(find_aboard(world, kind) else panic("a goal that was reached is aboard"))
  }

  (@steps_done, @ticks_at_goal) = (@steps_done + 1, 0)
}
