// Draws the pool of honey, and what's in it.
import math { pi }
import random
import vectors { vec2 }
import extra/tui { Color, Frame }
import ./course { Course }
import ./current { flow_at }
import ./drag { Point }
import ./gate { Gate }
import ./palette
import ./picture { Picture, along_line, dots_across, dots_down, over_disc, whole }
import ./race { Race }
import ./swimmer { Place, Swimmer }

// In a small window the camera shows less of the pool, so that the swimmer can still be made out.
const min_dots_per_length = 7.0

// The camera follows a swimmer whose center comes this close to the edge, in lengths.
const edge_margin = 1.7

const gate_margin = 1.0

// A speck in a current drifts for this many ticks, and then starts again.
const speck_life = 100

// A square's x is multiplied by this to seed its speck. Any large number would do, so that no two
// squares in sight share a seed, but another would move every speck.
const seeds_per_column = 7919

// The arrow to a gate goes this much of the way from the middle to the edge, or to the gate if
// that's nearer. The edge itself is outside the picture, where nothing is drawn.
const arrow_reach = 0.92

// A current this fast, in lengths for each tick, gives the honey its lightest color.
const brisk_flow = 0.008

// Counterclockwise from the x axis.
const arrows: [Char; 8] = ['→', '↗', '↑', '↖', '←', '↙', '↓', '↘']

// `scale` is in dots for each length, and `middle` is the middle of the picture.
type Camera { focus: Point, scale: F64, middle: Point }

pub fn draw(edit frame: Frame, run: Race, trail: [Place], ghost: Swimmer?) {
  if frame.columns == 0 or frame.rows == 0 { return }
  size = vec2(F64(frame.columns * dots_across), F64(frame.rows * dots_down))
  (center, extent) = area_of(run.course)
  camera = Camera.new(size, center, extent, run.swimmer.place.point())
  var canvas = Picture.new(frame.columns, frame.rows, dot => {
    honey_color(flow_at(run.course.currents, camera.in_pool(dot)).length())
  })

  draw_specks(edit canvas, camera, run)
  for place in trail { canvas.dot(camera.on_screen(place.point()), palette.trail) }
  draw_gate_lines(edit canvas, camera, run)
  if ghost is some(rival) {
    draw_swimmer(edit canvas, camera, rival, palette.ghost, palette.ghost_head)
  }

  draw_swimmer(edit canvas, camera, run.swimmer, palette.player, palette.player_head)
  draw_posts(edit canvas, camera, run)
  if run.next_gate() is some(gate) {
    // It's the center that has to go through, and that's off the body when the swimmer is curled.
    canvas.glyph(camera.on_screen(run.swimmer.place.point()), '◆', palette.success)
    if not is_in_sight(canvas, camera, gate) { point_toward(edit canvas, camera, gate.middle()) }
  }

  canvas.paint(edit frame)
}

// Returns the center and the size of an area that has the start and every gate in it.
fn area_of(course: Course) -> (Point, Point) {
  if course.is_practice() { return (vec2(1.0, 0.0), vec2(8.0, 5.5)) }
  var low = vec2(-edge_margin, -edge_margin), high = vec2(edge_margin, edge_margin)
  for gate in course.gates {
    for post in [gate.post.point(), gate.other_post.point()] {
      low = low.min(post - gate_margin)
      high = high.max(post + gate_margin)
    }
  }

  (low.mix(high, 0.5), high - low)
}

// Shows the area around `center` that's `extent` in size, unless the swimmer has left it.
fn Camera.new(size: Point, center: Point, extent: Point, swimmer: Point) -> Camera {
  scale = max(min(size.x / extent.x, size.y / extent.y), min_dots_per_length)
  slack = (size / (2.0 * scale) - edge_margin).max(vec2(0.0, 0.0))
  Camera { focus: center.max(swimmer - slack).min(swimmer + slack), scale, middle: size / 2.0 }
}

fn Camera.on_screen(self, point: Point) -> Point { @middle + flipped(point - @focus) * @scale }

fn Camera.in_pool(self, dot: Point) -> Point { @focus + flipped(dot - @middle) / @scale }

fn Camera.posts(self, gate: Gate) -> [Point; 2] {
  [@on_screen(gate.post.point()), @on_screen(gate.other_post.point())]
}

// The pool's y goes up, and the screen's goes down.
fn flipped(point: Point) -> Point { vec2(point.x, -point.y) }

fn honey_color(speed: F64) -> Color {
  shades = palette.honey_shades
  shades[min(whole(speed / brisk_flow * F64(shades.size - 1) + 0.5), shades.size - 1)]
}

fn arrow_for(direction: Point) -> Char {
  arrows[whole(direction.y.atan2(direction.x) / (pi / 4.0) + 0.5).floor_mod(8)]
}

// One speck hangs in each square of the pool, to judge the swimmer's progress by. In a current it's
// an arrow, which drifts at the current's own speed.
fn draw_specks(edit canvas: Picture, camera: Camera, run: Race) {
  top_left = camera.in_pool(vec2(0.0, 0.0))
  bottom_right = camera.in_pool(camera.middle * 2.0)
  for y in whole(bottom_right.y)..=whole(top_left.y) {
    for x in whole(top_left.x)..=whole(bottom_right.x) {
      var scatter = random.new(u64.wrap(x * seeds_per_column + y))
      speck = vec2(F64(x) + scatter.float(), F64(y) + scatter.float())
      flow = flow_at(run.course.currents, speck)
      if flow.length() == 0.0 {
        canvas.dot(camera.on_screen(speck), palette.speck)
      } else {
        age = (run.ticks() + scatter.below(speck_life)) % speck_life - speck_life / 2
        canvas.glyph(camera.on_screen(speck + flow * F64(age)), arrow_for(flow), palette.flow)
      }
    }
  }
}

// The next gate has a solid line, and those after it have dotted ones.
fn draw_gate_lines(edit canvas: Picture, camera: Camera, run: Race) {
  for at, gate in run.course.gates {
    if at < run.gates_passed { continue }
    [post, other_post] = camera.posts(gate)
    spacing = if at == run.gates_passed { 0.5 } else { 3.0 }
    along_line(post, other_post, spacing, (dot, _) => canvas.dot(dot, gate_color(run, at)))
  }
}

// A gate's posts show its number until it's passed. In a small pool two gates can share a cell, so
// the next gate is drawn last.
fn draw_posts(edit canvas: Picture, camera: Camera, run: Race) {
  gates = run.course.gates
  for at in List.filled_by(gates.size, at => at).sorted_by(at => at == run.gates_passed) {
    mark = if at < run.gates_passed { "✓" } else { "{at + 1}" }
    for post in camera.posts(gates[at]) { canvas.label(post, mark, gate_color(run, at)) }
  }
}

fn gate_color(run: Race, at: Size) -> Color {
  if at < run.gates_passed { return palette.muted }
  if at == run.gates_passed { palette.success } else { palette.later_gate }
}

// Whether the picture has the gate's middle in it, and a post's number that the ◆ isn't covering.
// This asks the picture, so that it can't disagree with what was drawn.
fn is_in_sight(canvas: Picture, camera: Camera, gate: Gate) -> Bool {
  canvas.has(camera.on_screen(gate.middle()))
    and camera.posts(gate).any(post => canvas.glyph_at(post) is some(mark) and mark.is_digit())
}

// Puts an arrow on the way to `target`, and just inside the edge if that's outside the picture.
fn point_toward(edit canvas: Picture, camera: Camera, target: Point) {
  offset = camera.on_screen(target) - camera.middle
  overshoot = (offset.abs() / camera.middle).max_abs_component()
  edge = camera.middle + offset * (arrow_reach / max(overshoot, 1.0))
  canvas.label(edge, "{arrow_for(flipped(offset))} gate", palette.success)
}

// Each part is a paddle that narrows toward its ends, so the hinges show.
fn draw_swimmer(edit canvas: Picture, camera: Camera, swimmer: Swimmer, body: Color, head: Color) {
  spine = swimmer.spine().map(point => camera.on_screen(point))
  for part in 0..3 {
    along_line(spine[part], spine[part + 1], 0.5, (point, fraction) => {
      over_disc(
        point,
        0.7 + 0.07 * camera.scale * (fraction * pi).sin(),
        dot => canvas.dot(dot, body),
      )
    })
  }

  // A dot in the head's ink would wipe out the body's dots in its cell, and leave a gap at the
  // neck. So the whole face is drawn in the body's ink first, and only then are its cells
  // recolored.
  face = spine[2].mix(spine[3], 0.85)
  over_disc(face, 0.2 * camera.scale, dot => canvas.dot(dot, body))
  over_disc(face, 0.2 * camera.scale, dot => canvas.recolor(dot, head))
}
