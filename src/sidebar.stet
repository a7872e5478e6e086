// The column beside the picture: how to play at first, and then the menu and the grip gauges.
// In a climb, a briefing on the day takes the place of the instructions.
import extra/term_ui as ui
import extra/tui { Run, Style }
import ./app { App }
import ./camp { Camp }
import ./climb { Climb }
import ./cot { percent }
import ./item { Kind }
import ./menu { Order, Step }
import ./picture { terminal_color }
import ./sprites
import ./stock { Stock }
import ./vector { Vector }

const width = 24
const margin = 1
const slope_per_gauge_cell = 2 * percent

const bold = Style { bold: true }
const dim = Style { dim: true }

const egg_tip = "park the egg at the low edge before you tilt hard for the pan."

fn aim(has_colors: Bool) -> Text {
  patch = if has_colors { "green patch" } else { "dotted patch" }
  "Shuffle to tilt it, and slide each ▼ item to the {patch}."
}

pub fn instructions(has_colors: Bool) -> List<Text> {
  mark = if has_colors { "gray +" } else { "+" }
  [
    "You and Sam wake on a cot that hangs from one bolt.",
    aim(has_colors),
    "Oranges roll at once. The pan takes a steep slope. Anything fast jumps the hem, so {egg_tip}",
    "When Sam moves, go the other way.",
    "Sit on the {mark} to hold the cot level.",
  ]
}

pub fn show(state: App, has_colors: Bool) {
  ui.column(width: :fixed(width), gap: 1, padding: (margin, 0), () => {
    if state.play.phase is not :waiting {
      ui.column(() => course_list(state))
      ui.column(() => gauges(state.play.game.world))
    } else if state.outing is :climb(trip) {
      briefing(state, trip, has_colors)
    } else {
      for paragraph in instructions(has_colors) { ui.text(paragraph) }
    }
  })
}

// It goes by what's aboard, which after starting over can be less than was laid out at dawn.
fn briefing(state: App, trip: Climb, has_colors: Bool) {
  world = state.play.game.world
  ui.column(() => bag_list(trip.bag))
  has_water = world.count_aboard(:water) > 0
  ui.label(if has_water { "Water: {world.conditions.water_kilos()} kg" } else { "Water: none" })
  if world.conditions.is_frosty {
    ui.text("Frost: every grip is halved today.", style: Style { color: :cyan, bold: true })
  }

  // This is for a player who started with --climb. It only fits while nothing is off.
  off_menu = state.play.game.orders.filter(order => order.status(world) is :off_menu)
  if trip.day() == 1 and off_menu.is_empty() {
    ui.text("What falls off the cot is gone for good.")
    ui.text(aim(has_colors))
    ui.text("Anything fast jumps the hem, so {egg_tip}")
  }

  for order in off_menu {
    reasons = order.shortages(world).map(kind => shortage(kind, world.count_aboard(kind)))
    heading = with_colon_if_it_fits("✗ {order.course.title} is off")
    ui.column(() => course_entry(heading, reasons.join(", "), Style { color: :red }))
  }
}

fn with_colon_if_it_fits(line: Str) -> Text {
  if line.char_count() < width - 2 * margin { "{line}:" } else { line }
}

fn bag_list(bag: Stock) {
  ui.label("In the bag", style: bold)
  entries = Kind.all
    .filter(kind => bag.count(kind) > 0)
    .map(kind => { bag.count(kind).with_noun(kind.name, "{kind.name}s") })

  if entries.is_empty() { ui.label("  nothing") }
  for row in entries.chunks(2) {
    ui.label("  " + row.map(entry => entry.pad_end(10)).join(" ").trim_end())
  }
}

fn shortage(kind: Kind, aboard: Size) -> Text {
  if aboard > 0 { return "only {aboard} {kind.name} left" }
  if kind is :orange { "no oranges" } else { "no {kind.name}" }
}

fn course_list(state: App) {
  world = state.play.game.world
  ui.separator()
  for order in state.play.game.orders {
    title = order.course.title
    match order.status(world) {
      :served => course_entry("✓ {title}", "served", Style { color: :green })
      :off_menu => course_entry("✗ {title}", "off the menu", Style { color: :red })
      :open(step) => {
        (mark, style) = if order.course == state.play.selected { ("▶", bold) } else { (" ", dim) }
        course_entry("{mark} {title}", progress(order, step, world), style)
      }
    }
  }
}

fn course_entry(heading: Str, detail: Str, style: Style) {
  ui.label(heading, style: style)
  ui.label("  {detail}", style: Style { ..style, bold: false })
}

fn progress(order: Order, step: Step, world: Camp) -> Text {
  if order.ticks_at_goal == 0 or not step.is_met_in(world) { return step.hint }
  "keep {step.kind.name} there: {100 * order.ticks_at_goal / step.ticks}%"
}

fn gauges(world: Camp) {
  ui.label("Slope {world.slope.length() / percent}% {downhill_arrow(world.slope)}", style: bold)
  for kind in Kind.all {
    ui.styled_text(
      [
        Run { text: "● ", style: Style { color: terminal_color(sprites.swatch(kind)) } },
        Run { text: kind.name.pad_end(7) },
        gauge(world, kind),
      ],
      wraps: false,
    )
  }
}

// A bar that's as long as the item's grip, and fills as the slope grows.
fn gauge(world: Camp, kind: Kind) -> Run {
  states = world.items.filter(thing => thing.kind == kind).map(thing => thing.state)
  if states.is_empty() { return Run { text: "none left", style: dim } }
  if not states.any(state => state is :aboard(_)) {
    var fates = states.map(state => if state is :eaten { "eaten" } else { "lost" }).sorted()
    fates.dedup()
    return Run { text: fates.join(", "), style: dim }
  }

  grip = world.conditions.grip(kind)
  cells = grip.ceil_div(slope_per_gauge_cell)
  if kind.slips_on(world.slope, world.conditions) {
    return Run {
      text: "{"■".repeat(cells)} {downhill_arrow(world.slope)}",
      style: Style { color: :yellow },
    }
  }

  filled = cells * world.slope.length() / grip
  Run { text: "■".repeat(filled) + "·".repeat(cells - filled) }
}

fn downhill_arrow(slope: Vector) -> Str {
  if slope.length() < percent { return "level" }

  // An axis counts if the slope is within about 67 degrees of it.
  threshold = slope.length() * 3 / 8
  arrows: [Str; 9] = ["↖", "↑", "↗", "←", "", "→", "↙", "↓", "↘"]
  arrows[4 + 3 * (slope.y / threshold).sign() + (slope.x / threshold).sign()]
}

expect downhill_arrow(Vector { x: 9 * percent, y: -2 * percent }) == "→"
expect downhill_arrow(Vector { x: -5 * percent, y: 4 * percent }) == "↙"
expect downhill_arrow(Vector { x: 0, y: -percent }) == "↑"
expect shortage(:orange, 0) == "no oranges" and shortage(:pan, 0) == "no pan"
expect with_colon_if_it_fits("✗".repeat(21)).ends_with(":")
expect with_colon_if_it_fits("✗".repeat(22)) == "✗".repeat(22)
