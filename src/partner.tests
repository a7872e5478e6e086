import ./cot

test "Sam stays on the cot, and never moves without two seconds of warning" (seed: u32) {
  var sam = Partner.new(random.new(seed)), warned_ticks = 0
  for _ in 0..120 * ticks_per_second {
    before = sam.position
    sam.tick()
    if sam.position != before { expect warned_ticks >= 2 * ticks_per_second }
    warned_ticks = if sam.plan() is none { 0 } else { warned_ticks + 1 }
    expect back_limit <= sam.position.y <= front_limit
    expect cot.confine(sam.head().center, radius) == sam.head().center
  }
}

test "each warning lasts two seconds, and is for the move that follows" (seed: u32) {
  var sam = Partner.new(random.new(seed))
  for _ in 0..10 {
    while sam.plan() is none { sam.tick() }
    (start, plan) = (sam.position, sam.plan())
    for _ in 0..2 * ticks_per_second { sam.tick() }
    expect sam.position == start

    sam.tick()
    expect sam.position != start
    while sam.plan() == plan { sam.tick() }
    expect sam.plan() is none and sam.position == plan?.destination
  }
}

test "Sam makes every kind of move, and each goes the way that it says" {
  var sam = Partner.new(random.new(1)), seen = Set<Move>()
  for _ in 0..300 * ticks_per_second {
    (before, activity) = (sam.position, sam.activity)
    sam.tick()
    :moving(plan) = activity else continue
    seen.add(plan.move)
    moved = sam.position.minus(before)
    expect (moved.x.sign(), moved.y.sign()) == match plan.move {
      :roll_in => (0, -1)
      :roll_out => (0, 1)
      :sit_up => (-1, 0)
      :lie_down => (1, 0)
    }
  }

  expect seen.size == Move.all.size
}
