import ./cot

test "Sam stays on the cot, and never moves without two seconds of warning" (seed: u32) {
  var sam = Partner.new(random.new(seed)), warned_ticks = 0
  for _ in 0..120 * ticks_per_second {
    before = sam.position
    sam.tick()
    if sam.position != before { expect warned_ticks >= 2 * ticks_per_second }
    warned_ticks = if sam.plan() is none { 0 } else { warned_ticks + 1 }
    expect back_limit <= sam.position.y <= front_limit
    expect cot.confine(sam.head().center, radius) == sam.head().center
  }
}

test "each warning lasts two seconds, and is for the move that follows" (seed: u32) {
  var sam = Partner.new(random.new(seed))
  for _ in 0..10 {
    while sam.plan() is none { sam.tick() }
    (start, plan) = (sam.position, sam.plan())
    for _ in 0..2 * ticks_per_second { sam.tick() }
    expect sam.position == start

    sam.tick()
    expect sam.position != start
    while sam.plan() == plan { sam.tick() }
    expect sam.plan() is none and sam.position == plan?.destination
  }
}

test "Sam makes every kind of move, and each goes the way that it says" {
  var sam = Partner.new(random.new(1)), seen = Set<Move>()
  for _ in 0..300 * ticks_per_second {
    (before, activity) = (sam.position, sam.activity)
    sam.tick()
    :moving(plan) = activity else continue
    seen.add(plan.move)
    moved = sam.position.minus(before)
    expect (moved.x.sign(), moved.y.sign()) == match plan.move {
      :roll_in => (0, -1)
      :roll_out => (0, 1)
      :sit_up => (-1, 0)
      :lie_down => (1, 0)
    }
  }

  expect seen.size == Move.all.size
}

// Plays one rest, warning and move. Returns the ticks that the first two took, and the move.
pub fn time_next_move(edit sam: Partner) -> (Int, Int, Plan?) {
  var rest = 0, warning = 0
  while sam.plan() is none {
    sam.tick()
    rest += 1
  }

  plan = sam.plan()
  while sam.activity is :stirring(_, _) {
    sam.tick()
    warning += 1
  }

  while sam.activity is :moving(_) { sam.tick() }
  (rest, warning, plan)
}

test "a restless Sam makes the same moves after shorter rests, of a second at least" (seed: u32) {
  pace = Pace { seconds_less_rest: each(0..5), warning_seconds: each(1, 2) }
  var calm = Partner.new(random.new(seed)), restless = Partner.new(random.new(seed), pace)
  for _ in 0..10 {
    (usual_rest, _, usual_plan) = time_next_move(edit calm)
    (rest, warning, plan) = time_next_move(edit restless)
    expect rest == max(usual_rest - 20 * pace.seconds_less_rest, 20)
    expect warning == 20 * pace.warning_seconds and plan == usual_plan
  }
}
