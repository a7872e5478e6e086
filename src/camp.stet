// Everything that hangs from the anchor: the cot, both climbers and the items. This is the whole
// physical world, and it knows nothing about the menu.
import random
import ./cot { Load }
import ./item { Conditions, Item, Kind }
import ./partner { Pace, Partner }
import ./shape { Shape }
import ./stock { Stock }
import ./vector { Vector, cm, from_cm, zero }

pub const player_grams = 75_000
pub const player_radius = 13 * cm
pub const stride = 5 * cm

// The stove is clamped to the cot. The kettle hangs from the anchor, so it doesn't tilt anything.
pub const stove = Load { grams: 900, position: from_cm(85, 38) }

pub table Direction | x: Int | y: Int {
  left              | -1     | 0
  right             | 1      | 0
  inward            | 0      | -1
  outward           | 0      | 1
}

const provisions: [Kind; 9] = [:orange, :orange, :orange, :egg, :mug, :jam, :water, :bread, :pan]

pub const full_spread = Stock.of(kind => provisions.count(other => other == kind))

// The provisions are dealt onto these places, which are in centimeters.
const starting_places = [
  (-100, -45),
  (-108, 0),
  (-98, 45),
  (-62, -52),
  (-22, -54),
  (18, 48),
  (48, 42),
  (72, -42),
  (95, -12),
]

pub type Camp {
  pub readonly player: Vector,
  pub readonly partner: Partner,
  pub readonly items: List<Item>,
  pub readonly slope: Vector,
  pub readonly conditions: Conditions,
}
  claim cot.contains(@player)

  // No item appears, vanishes or turns into another, and what's eaten or lost stays so.
  claim every method { keeps_account(old @items, @items) }

  // The weights and the grips stay the same all morning.
  claim every method { @conditions == old @conditions }

pub spec fn keeps_account(before: [Item], after: [Item]) -> Bool {
  after.size == before.size and every i in 0..before.size {
    after[i].kind == before[i].kind and (before[i].state is :aboard(_) or after[i] == before[i])
  }
}

// How a morning begins. The defaults are a single morning's.
pub data Dawn {
  spread: Stock = full_spread,
  conditions: Conditions = item.usual,
  pace: Pace = Pace {},
}

// The morning's number fixes the layout and what Sam does. The place of a missing item stays empty,
// and the player starts at the spot that holds the cot level.
pub fn Camp.new(morning: u32, dawn: Dawn = Dawn {}) -> Camp {
  claim every thing in result.items { thing.is_at_rest() }
  claim every kind: Kind {
    result.items.count(thing => thing.kind == kind)
      == min(dawn.spread.count(kind), full_spread.count(kind))
  }

  claim result.conditions == dawn.conditions and result.partner.pace == dawn.pace

  var rng = random.new(morning), places = starting_places
  rng.shuffle(edit places)
  var items = List<Item>()
  for i, kind in provisions {
    invariant every any_kind: Kind {
      items.count(thing => thing.kind == any_kind)
        == min(dawn.spread.count(any_kind), provisions[..i].count(other => other == any_kind))
    }

    if items.count(thing => thing.kind == kind) < dawn.spread.count(kind) {
      items.push(Item.new(kind, from_cm(places[i].0, places[i].1)))
    }
  }

  prove every kind: Kind {
    provisions[..provisions.size].count(other => other == kind) == full_spread.count(kind)
  }

  Camp.with_items(items, Partner.new(rng, dawn.pace), dawn.conditions)
}

pub fn Camp.with_items(
  take items: List<Item>,
  take sleeper: Partner,
  conditions: Conditions = item.usual,
) -> Camp {
  claim result.items == items

  var camp = Camp { player: zero, partner: sleeper, items, slope: zero, conditions }
  camp.player = cot.confine(camp.level_spot(), player_radius)
  camp
}

// Whether the cot is level, with Sam and what's aboard as in `first`, and what's gone still gone.
pub spec fn is_laid_out_again(first: Camp, before: Camp, after: Camp) -> Bool {
  after.slope == zero
    and identical(after.partner, first.partner)
    and after.items.size == before.items.size
    and every i, thing in before.items {
      after.items[i] == if thing.state is :aboard(_) { first.items[i] } else { thing }
    }
}

// Puts Sam and all that's still aboard back as they were in `first`, which is this camp at dawn.
pub fn Camp.start_over(edit self, first: Camp) {
  proved require keeps_account(first.items, @items)
  claim is_laid_out_again(first, old self, self)

  var items = first.items
  for i, thing in @items {
    if thing.state is not :aboard(_) { items[i] = thing }
  }

  self = Camp.with_items(items, first.partner, @conditions)
}

pub fn Camp.count_aboard(self, kind: Kind) -> Size {
  @items.count(thing => thing.kind == kind and thing.state is :aboard(_))
}

pub fn Camp.player_shape(self) -> Shape { Shape { center: @player, radius: player_radius } }

// Where the player would have to be for the cot to hang level.
pub fn Camp.level_spot(self) -> Vector { cot.moment(@other_loads()).scaled(-1, player_grams) }

fn Camp.other_loads(self) -> List<Load> {
  @items.map(thing => thing.load(@conditions)) + [@partner.load(), stove]
}

// The weight of everything aboard, each part times `measure` of its position.
spec fn Camp.weighted(self, measure: fn(Vector) -> Int) -> Int {
  player_grams * measure(@player)
    + partner.grams * measure(@partner.position)
    + stove.grams * measure(stove.position)
    + @items.sum(thing => {
      grams = if thing.kind is :water { @conditions.water_grams } else { thing.kind.grams }
      if thing.state is :aboard(motion) { grams * measure(motion.position) } else { 0 }
    })
}

// The slope that the cot is swinging toward.
pub fn Camp.balance(self) -> Vector {
  claim result.x == cot.lean(@weighted(at => at.x), @weighted(_ => 1))
  claim result.y == cot.lean(@weighted(at => at.y), @weighted(_ => 1))

  loads = @other_loads() + [Load { grams: player_grams, position: @player }]
  prove loads.sum(load => load.grams) == @weighted(_ => 1)
  prove loads.sum(load => load.grams * load.position.x) == @weighted(at => at.x)
  prove loads.sum(load => load.grams * load.position.y) == @weighted(at => at.y)
  cot.balance(loads)
}

// Moves the player one stride, unless that's into Sam. The player steps over items.
pub fn Camp.shuffle(edit self, direction: Direction) {
  claim @items == old @items and @slope == old @slope
  claim if @partner.shape().overlaps(@player, player_radius) {
    @partner.shape().overlaps(old @player, player_radius)
  }

  offset = Vector { x: direction.x * stride, y: direction.y * stride }
  next = cot.confine(@player.plus(offset), player_radius)
  if not @partner.shape().blocks(@player, next, player_radius) { @player = next }
}

// What a tick that ends on this slope may do to an item.
pub spec fn is_fair_slide(
  before: Item,
  after: Item,
  slope: Vector,
  conditions: Conditions,
) -> Bool {
  is_held = before.is_at_rest() and not item.overcomes(slope, conditions.grip(before.kind))
  if before.state is not :aboard(_) or is_held { return after == before }
  if before.is_at_rest() and after.state is :lost { return false }
  after.kind == before.kind and after.state is not :eaten
}

spec fn collide(one: Item, other: Item) -> Bool {
  other.shape() is some(outline) and one.overlaps(outline)
}

proof fn collisions_are_mutual(one: Item, other: Item) {
  claim collide(one, other) == collide(other, one)
}

// Whether any two items that were apart still are.
spec fn stay_apart(before: [Item], after: [Item]) -> Bool {
  after.size == before.size and every i in 0..after.size {
    every j in 0..after.size {
      if i != j and collide(after[i], after[j]) { collide(before[i], before[j]) }
    }
  }
}

pub fn Camp.tick(edit self) {
  claim cot.approaches(old @slope.x, @slope.x, (old self).balance().x)
  claim cot.approaches(old @slope.y, @slope.y, (old self).balance().y)
  claim @items.size == old @items.size
  claim every i in 0..@items.size {
    is_fair_slide((old @items)[i], @items[i], @slope, @conditions)
  }

  // An item is at rest just when the tick leaves it where it was.
  claim every i, thing in @items {
    if thing.state is :aboard(_) {
      thing.is_at_rest() == (thing.position() == (old @items)[i].position())
    }
  }

  // Nothing pushes the player, and nothing hurries Sam or holds Sam up.
  claim @player == old @player and identical(@partner, (old @partner).after_tick())

  // No item slides into a climber, though a climber may have moved onto it.
  claim every i, thing in @items {
    every climber in [@player_shape(), @partner.shape()] {
      if thing.overlaps(climber) { (old @items)[i].overlaps(climber) }
    }
  }

  // Nor does it slide into another item.
  claim stay_apart(old @items, @items)

  @slope = cot.swing(@slope, @balance())
  @partner.tick()
  for index in 0..@items.size {
    spec before = @items[index]
    obstacles = @obstacles_for(index)
    @items[index].slide(@slope, obstacles, @conditions)
    prove every i, other in @items {
      if i != index and collide(@items[index], other) { collide(before, other) }
    }

    prove every i, other in @items {
      if i != index and collide(other, @items[index]) { collide(other, before) }
    } by {
      collisions_are_mutual(other, @items[index])
    }
  }
}

pub spec fn Camp.after_tick(self) -> Camp {
  var next = self
  next.tick()
  next
}

pub fn Camp.eat(edit self, index: Size) {
  require index < @items.size

  @items[index].eat()
}

fn Camp.obstacles_for(self, index: Size) -> List<Shape> {
  claim result.has(@player_shape()) and result.has(@partner.shape())
  claim every i, other in @items {
    if i != index and other.shape() is some(outline) { result.has(outline) }
  }

  // Nothing else is in the way.
  claim every outline in result {
    outline == @player_shape()
      or outline == @partner.shape()
      or any i, other in @items { i != index and other.shape() == outline }
  }

  var obstacles: List<Shape> = [@player_shape(), @partner.shape()]
  for other_index, other in @items {
    if other_index != index and other.shape() is some(outline) { obstacles.push(outline) }
  }

  obstacles
}
