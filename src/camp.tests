import ./cot { percent, ticks_per_second }
import ./staging { camp_with }

fn Camp.wait(edit self, seconds: Int) {
  for _ in 0..seconds * ticks_per_second { @tick() }
}

const hard_dawn = Dawn { conditions: Conditions { is_frosty: true, water_grams: 2000 } }

test "the morning starts level, with everything apart and still" (morning: u32) {
  var camp = Camp.new(morning, each(Dawn {}, hard_dawn))
  for index, thing in camp.items {
    position = thing.position() else panic("it isn't aboard")
    expect camp.obstacles_for(index).all(other => other.gap(position, thing.kind.radius) > 0)
  }

  camp.wait(5)
  expect camp.slope == zero and camp.items == Camp.new(morning).items
}

test "with some things missing, the rest are in their usual places, and it's level" (
  morning: u32,
  counts: [u8; 7],
) {
  spread = Stock.of(kind => Int(counts[Int(kind)]) % (full_spread.count(kind) + 1))
  var camp = Camp.new(morning, Dawn { ..hard_dawn, spread })
  camp.wait(5)
  expect camp.slope == zero and camp.items.all(thing => Camp.new(morning).items.has(thing))
  expect Stock.of(kind => camp.items.count(thing => thing.kind == kind)) == spread
}

test "the cot tilts the way that the player shuffles" {
  direction = each(Direction.all)
  var camp = camp_with([])
  camp.shuffle(direction)
  camp.wait(1)
  expect (camp.slope.x.sign(), camp.slope.y.sign()) == (direction.x, direction.y)
}

test "the player stops at the edge, and at Sam" {
  var camp = camp_with([])
  y = camp.player.y
  for _ in 0..50 { camp.shuffle(:right) }
  expect camp.player == Vector { x: 107 * cm, y }
  for _ in 0..50 { camp.shuffle(:left) }
  expect camp.player == Vector { x: 7 * cm, y }
}

test "from the start, there's room to slide the mug toward Sam, and the pan any other way" (
  morning: u32,
  direction: Direction,
) {
  var camp = Camp.new(morning)
  for _ in 0..50 { camp.shuffle(direction) }
  kind: Kind = if direction is :left { :mug } else { :pan }
  expect kind.slips_on(camp.balance(), item.usual)
}

test "Sam's first move tilts the cot" {
  var camp = camp_with([])
  camp.wait(13)
  expect camp.slope.length() > 6 * percent
}

test "the water is 8 kg of ballast" {
  // At 75 cm out, it takes 8 cm of the player's 75 kg to counter it.
  laden = camp_with([(:water, -75, 0)])
  expect laden.level_spot().minus(camp_with([]).level_spot()) == from_cm(8, 0)
}

test "the cot swings back when the water falls off" {
  var camp = camp_with([(:water, 50, 40)])
  for _ in 0..20 { camp.shuffle(:right) }
  for _ in 0..8 * ticks_per_second {
    if camp.items[0].state is :aboard(_) { camp.tick() }
  }

  expect camp.items[0].state is :lost
  at_the_fall = camp.slope
  camp.wait(1)
  expect camp.slope.x < at_the_fall.x - 2 * percent and camp.slope.y < at_the_fall.y - percent
}

test "a parked egg stays aboard with both climbers and the ballast at its end of the cot" {
  egg = Item.new(:egg, from_cm(-115, -65))
  ballast = [Item.new(:water, from_cm(-111, 40)), Item.new(:pan, from_cm(-109, 15))]

  // This Sam's first move is to sit up.
  var camp = Camp.with_items([egg] + ballast, Partner.new(random.new(2)))
  for _ in 0..7 { camp.shuffle(:inward) }
  for _ in 0..40 { camp.shuffle(:left) }
  camp.wait(14)
  expect camp.slope.x < -72 * percent and camp.items[0] == egg
}

test "an orange that hits the pan doesn't move it" {
  var camp = camp_with([(:orange, 60, 40), (:pan, 90, 40)])
  pan = camp.items[1]
  for _ in 0..5 { camp.shuffle(:right) }
  camp.wait(2)
  expect camp.items[0].position() is some(position) and 72 * cm < position.x < 75 * cm
  expect camp.items[1] == pan
}

test "an orange stops against Sam's side" {
  var camp = camp_with([(:orange, -52, -40)])
  for _ in 0..4 { camp.shuffle(:outward) }
  camp.wait(5)
  expect camp.items[0].position() is some(position) and -23 * cm < position.y <= -22 * cm
}

test "an orange comes up against the player" {
  var camp = camp_with([(:orange, 20, 0)])
  camp.player = from_cm(60, 0)
  camp.wait(5)

  // The stove's weight draws it a little to the side.
  offset = (camp.items[0].position() else panic("it fell")).minus(camp.player)
  expect offset.x < 0 and 19 * cm <= offset.length() < 20 * cm
}

test "the player steps over an item without moving it" {
  var camp = camp_with([(:pan, 62, 0)])
  (start, pan) = (camp.player, camp.items[0])
  for _ in 0..5 { camp.shuffle(:right) }
  camp.wait(2)
  expect camp.player == start.plus(from_cm(25, 0)) and camp.items == [pan]
}

// Worked out in floats and meters, from the center of mass of a body that hangs from a point.
fn model_balance(camp: Camp) -> (F64, F64) {
  var masses: List<(F64, Vector)> = [
    (9.0, zero),
    (0.9, from_cm(85, 38)),
    (75.0, camp.player),
    (55.0, camp.partner.position),
  ]
  for thing in camp.items {
    if thing.state is :aboard(motion) {
      grams = if thing.kind is :water { camp.conditions.water_grams } else { thing.kind.grams }
      masses.push((F64(grams) / 1e3, motion.position))
    }
  }

  var total = 0.0, x = 0.0, y = 0.0
  for (mass, position) in masses {
    total += mass
    x += mass * F64(position.x) / 1e6
    y += mass * F64(position.y) / 1e6
  }

  (x / total / 1.2, y / total / 1.2)
}

test "in any play, the balance matches a model and no two items overlap" (
  morning: u32,
  moves: [Direction; 12],
) {
  var camp = Camp.new(morning, each(Dawn {}, hard_dawn))
  for direction in moves {
    for _ in 0..5 { camp.shuffle(direction) }
    camp.wait(1)
    (x, y) = model_balance(camp)
    expect (F64(camp.balance().x) - x * 1e6).hypot(F64(camp.balance().y) - y * 1e6) < 2.0

    outlines = camp.items.filter_map(thing => thing.shape())
    for index, outline in outlines {
      expect outlines[..index].all(other => other.gap(outline.center, outline.radius) >= 0)
    }
  }
}

// Whether both climbers and every other item are too far off to be met in a tick.
fn Camp.has_room_around(self, index: Size) -> Bool {
  outline = @items[index].shape() else return false
  shapes = @items.filter_map(thing => thing.shape()) + [@player_shape(), @partner.shape()]
  shapes.count(other => other.gap(outline.center, outline.radius) < 25 * cm) == 1
}

test "in any play, an item with room around it moves as it would alone on that slope" (
  morning: u32,
  moves: [Direction; 6],
) {
  dawn = each(Dawn {}, hard_dawn)
  var camp = Camp.new(morning, dawn)
  for direction in moves {
    for _ in 0..ticks_per_second {
      camp.shuffle(direction)
      before = camp
      camp.tick()
      for index, thing in before.items {
        if not before.has_room_around(index) { continue }
        var alone = copy thing
        alone.slide(camp.slope, [], dawn.conditions)
        expect camp.items[index] == alone
      }
    }
  }
}
