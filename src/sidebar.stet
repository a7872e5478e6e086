// The column beside the picture: how to play at first, and then the menu and the grip gauges.
import extra/term_ui as ui
import extra/tui { Run, Style }
import ./app { App }
import ./camp { Camp }
import ./cot { percent }
import ./item { Kind }
import ./menu { Order }
import ./picture { terminal_color }
import ./sprites
import ./vector { Vector }

const width = 24
const slope_per_gauge_cell = 2 * percent

const bold = Style { bold: true }
const dim = Style { dim: true }

const egg_tip = "park the egg at the low edge before you tilt hard for the pan."

fn instructions(has_colors: Bool) -> List<Text> {
  (patch, mark) = if has_colors { ("green patch", "gray +") } else { ("dotted patch", "+") }
  [
    "You and Sam wake on a cot that hangs from one bolt.",
    "Shuffle to tilt it, and slide each ▼ item to the {patch}.",
    "Oranges roll at once. The pan takes a steep slope. Anything fast jumps the hem, so {egg_tip}",
    "When Sam moves, go the other way.",
    "Sit on the {mark} to hold the cot level.",
  ]
}

pub fn show(state: App, has_colors: Bool) {
  ui.column(width: :fixed(width), gap: 1, padding: (1, 0), () => {
    if state.phase is :waiting {
      for paragraph in instructions(has_colors) { ui.text(paragraph) }
    } else {
      ui.column(() => course_list(state))
      ui.column(() => gauges(state.game.world))
    }
  })
}

fn course_list(state: App) {
  world = state.game.world
  ui.separator()
  for index, order in state.game.orders {
    title = order.course.title
    match order.status(world) {
      :served => course_entry("✓ {title}", "served", Style { color: :green })
      :spoiled => course_entry("✗ {title}", "off the menu", Style { color: :red })
      :open if index == state.selected => course_entry("▶ {title}", progress(order, world), bold)
      :open => course_entry("  {title}", progress(order, world), dim)
    }
  }
}

fn course_entry(heading: Str, detail: Str, style: Style) {
  ui.label(heading, style: style)
  ui.label("  {detail}", style: Style { ..style, bold: false })
}

fn progress(order: Order, world: Camp) -> Text {
  step = order.next_step() else panic("an open course has a step left")
  if order.ticks_at_goal == 0 or not step.is_met_in(world) { return step.hint }
  "keep {step.kind.name} there: {100 * order.ticks_at_goal / step.ticks}%"
}

fn gauges(world: Camp) {
  ui.label("Slope {world.slope.length() / percent}% {downhill_arrow(world.slope)}", style: bold)
  for kind in Kind.all {
    ui.styled_text(
      [
        Run { text: "● ", style: Style { color: terminal_color(sprites.swatch(kind)) } },
        Run { text: kind.name.pad_end(7) },
        gauge(world, kind),
      ],
      wraps: false,
    )
  }
}

// A bar that's as long as the item's grip, and fills as the slope grows.
fn gauge(world: Camp, kind: Kind) -> Run {
  states = world.items.filter(thing => thing.kind == kind).map(thing => thing.state)
  if not states.any(state => state is :aboard(_)) {
    var fates = states.map(state => if state is :eaten { "eaten" } else { "lost" }).sorted()
    fates.dedup()
    return Run { text: fates.join(", "), style: dim }
  }

  grip = world.conditions.grip(kind)
  cells = grip.ceil_div(slope_per_gauge_cell)
  if kind.slips_on(world.slope, world.conditions) {
    return Run {
      text: "{"■".repeat(cells)} {downhill_arrow(world.slope)}",
      style: Style { color: :yellow },
    }
  }

  filled = cells * world.slope.length() / grip
  Run { text: "■".repeat(filled) + "·".repeat(cells - filled) }
}

fn downhill_arrow(slope: Vector) -> Str {
  if slope.length() < percent { return "level" }

  // An axis counts if the slope is within about 67 degrees of it.
  threshold = slope.length() * 3 / 8
  arrows: [Str; 9] = ["↖", "↑", "↗", "←", "", "→", "↙", "↓", "↘"]
  arrows[4 + 3 * (slope.y / threshold).sign() + (slope.x / threshold).sign()]
}

expect downhill_arrow(Vector { x: 9 * percent, y: -2 * percent }) == "→"
expect downhill_arrow(Vector { x: -5 * percent, y: 4 * percent }) == "↙"
expect downhill_arrow(Vector { x: 0, y: -percent }) == "↑"
