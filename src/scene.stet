// The picture of the camp: the rigging, the climbers and the items, drawn over the stage.
import extra/tui { Frame, Style }
import ./breakfast { Breakfast }
import ./camp { Camp }
import ./cot { half_length, half_width, ticks_per_second }
import ./menu { kettle_spot, stove_spot }
import ./partner { Move, Partner }
import ./picture { Picture, Point }
import ./play { Fall, Play }
import ./sprites { Sprite }
import ./stage { Stage }
import ./tags { Tag }
import ./vector { Vector, cm, zero }

// Heights above the floor, in the stage's units.
const anchor_lift = 23.0
const kettle_lift = 7.5

// Something that stands on the floor. `lift` is the height of its sprite's middle.
data Figure { name: Str, sprite: Sprite, position: Vector, lift: F64, is_in_danger: Bool = false }

fn Figure.caption(self) -> Text {
  if @is_in_danger { "{@name}!" } else { @name }
}

pub fn draw(edit frame: Frame, state: Play) {
  if frame.columns == 0 or frame.rows == 0 { return }

  world = state.game.world
  camera = Stage.new(frame.columns, frame.rows, world.slope, world.conditions.is_frosty)
  goal = state.selected_goal()
  seconds = F64(state.game.ticks) / F64(ticks_per_second)
  var canvas = Picture.new(frame.columns, frame.rows, point => camera.shade(point, goal, seconds))

  draw_straps(edit canvas, camera)
  stamp(edit canvas, sprites.level_mark, camera.project(world.level_spot()), camera.zoom)
  for figure in figures(state.game) {
    stamp(edit canvas, figure.sprite, camera.project(figure.position, figure.lift), camera.zoom)
  }

  draw_kettle(edit canvas, camera, is_pouring(state))
  for fall in state.falls { draw_fall(edit canvas, camera, fall) }
  canvas.show(edit frame)

  match state.phase {
    :waiting => {
      marks = level_cues(camera, state) + item_cues(camera, state)
      tags.write(edit frame, marks + names(camera, state.game))
    }
    :paused => tags.write(edit frame, names(camera, state.game))
    :playing => {
      cues = danger_cues(camera, state.game) + item_cues(camera, state) + sam_cues(camera, world)
      tags.write(edit frame, cues)
    }
    :finished => {}
  }
}

// The pixels are unreadable with fewer than 256 colors, so this shows each thing as its name.
pub fn sketch(edit frame: Frame, state: Play) {
  if frame.columns == 0 or frame.rows == 0 { return }

  world = state.game.world
  camera = Stage.new(frame.columns, frame.rows, world.slope, world.conditions.is_frosty)
  goal = state.selected_goal()
  for row in 0..frame.rows {
    for column in 0..frame.columns {
      middle = Point { x: F64(column) + 0.5, y: F64(2 * row + 1) }
      frame.put(column, row, camera.sketch(middle, goal), Style { dim: true })
    }
  }

  // The level mark is no use anywhere but in its true place, so in play a name may cover it.
  tags.write(edit frame, [Tag { text: "+", center: camera.project(world.level_spot()) }])

  movers = figures(state.game).map(figure => {
    Tag { text: figure.caption(), center: camera.project(figure.position) }
  })

  fixtures: List<Tag> = [
    Tag { text: "kettle", center: camera.project(kettle_spot.center, kettle_lift) },
    Tag { text: "stove", center: camera.project(stove_spot.center) },
  ]
  marks = level_cues(camera, state) + item_cues(camera, state)
  tags.write(edit frame, marks + movers + sam_cues(camera, world) + fixtures)
}

fn stamp(edit canvas: Picture, sprite: Sprite, center: Point, zoom: F64) {
  match sprite {
    :pixels(rows) => canvas.stamp(rows.words().list(), center, zoom, sprites.ink)
    :ball(width, height, color) => canvas.ball(center, (width * zoom, height * zoom), color)
  }
}

// Everything on the floor, in the order to draw it. Items come last, so a climber never hides one.
fn figures(game: Breakfast) -> List<Figure> {
  world = game.world
  player = Figure { name: "you", sprite: sprites.player, position: world.player, lift: 1.0 }
  items = world.items.filter_map(thing => {
    Figure {
      name: thing.kind.name,
      sprite: sprites.of_item(thing.kind),
      position: try thing.position(),
      lift: 0.5,
      is_in_danger: thing.is_too_fast() and not game.is_over(),
    }
  })

  [sam_figure(world.partner), player] + items.sorted_by(figure => figure.position.y)
}

fn sam_figure(sam: Partner) -> Figure {
  length = sam.shape().half_length
  (sprite, lift) = if length > 18 * cm {
    (sprites.sam_lying, 0.0)
  } else if length > 6 * cm {
    (sprites.sam_rising, 1.0)
  } else {
    (sprites.sam_sitting, 1.5)
  }

  Figure { name: "Sam", sprite, position: sam.position, lift }
}

fn draw_straps(edit canvas: Picture, camera: Stage) {
  anchor = camera.project(zero, anchor_lift)
  for x in [2 * cm - half_length, half_length - 2 * cm] {
    canvas.line(anchor, camera.project(Vector { x, y: -half_width }), 0xF0D9A8, 0.8)

    // The front straps cross the floor, so they're faint.
    canvas.line(anchor, camera.project(Vector { x, y: half_width }), 0xF0D9A8, 0.18)
  }

  canvas.line(anchor, camera.project(kettle_spot.center, kettle_lift), 0x2A2428, 0.7)
  stamp(edit canvas, sprites.anchor, anchor, camera.zoom)
}

fn is_pouring(state: Play) -> Bool {
  // It's just when the rules are filling the mug.
  spec tea = state.game.order(:tea)
  claim result
    == (tea.can_be_served(state.game.world.items)
      and tea.steps_done == 0
      and tea.is_in_place(state.game.world))

  world = state.game.world
  state.game.orders.any(order => {
    order.status(world) is :open(step) and step.goal is :kettle and step.is_met_in(world)
  })
}

fn draw_kettle(edit canvas: Picture, camera: Stage, pours: Bool) {
  center = camera.project(kettle_spot.center, kettle_lift)
  if pours {
    canvas.line(center, camera.project(kettle_spot.center, 1.0), 0xD98A3D, 1.0)
  }

  stamp(edit canvas, sprites.kettle, center, camera.zoom)
}

// It carries on outward, speeds up downward, and shrinks into the distance.
fn draw_fall(edit canvas: Picture, camera: Stage, fall: Fall) {
  seconds = F64(fall.age) / F64(ticks_per_second)
  position = fall.motion.position.plus(fall.motion.velocity.scaled(16 * fall.age, 8 + fall.age))
  center = camera.project(position, -18.0 * seconds * seconds)
  stamp(edit canvas, sprites.of_item(fall.kind), center, camera.zoom / (1.0 + seconds * seconds))
}

fn names(camera: Stage, game: Breakfast) -> List<Tag> {
  movers = figures(game).map(figure => {
    Tag { text: figure.caption(), center: camera.project(figure.position, -2.8) }
  })

  movers + [
    Tag { text: "kettle", center: camera.project(kettle_spot.center, kettle_lift + 3.0) },
    Tag { text: "stove", center: camera.project(stove_spot.center, -3.5) },
  ]
}

table move_cue(move: Move) -> Str {
  :roll_in  => "↑↑"
  :roll_out => "↓↓"
  :sit_up   => "←←"
  :lie_down => "→→"
}

// Shows which way Sam's weight is about to go.
fn sam_cues(camera: Stage, world: Camp) -> List<Tag> {
  plan = world.partner.plan() else return []
  center = camera.project(world.partner.position)
  [Tag { text: move_cue(plan.move), center, color: 0xFFDD33 }]
}

// The player starts on the level mark, and would hide it just when the instructions speak of it.
fn level_cues(camera: Stage, state: Play) -> List<Tag> {
  if state.phase is not :waiting { return [] }
  [Tag { text: "+", center: camera.project(state.game.world.level_spot()), color: 0x9AA2AE }]
}

fn danger_cues(camera: Stage, game: Breakfast) -> List<Tag> {
  figures(game).filter(figure => figure.is_in_danger).map(figure => {
    Tag { text: "!", center: camera.project(figure.position, figure.lift), color: 0xFFDD33 }
  })
}

// Points at each item that's wanted.
fn item_cues(camera: Stage, state: Play) -> List<Tag> {
  step = state.selected_step() else return []
  state.game.world.items.filter(thing => thing.kind == step.kind).filter_map(thing => {
    Tag { text: "▼", center: camera.project(try thing.position(), 3.2), color: 0xC8F59A }
  })
}
