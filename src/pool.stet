// Draws the pool of honey, and what's in it.
import math { pi }
import random
import vectors { vec2 }
import extra/tui { Color, Frame }
import ./drag { Point }
import ./palette
import ./picture { Picture, along_line, dots_across, dots_down, over_disc, whole }
import ./race { Race }
import ./swimmer { Swimmer }

// In a small window the camera shows less of the pool, so that the swimmer can still be made out.
const min_dots_per_length = 7.0

// The camera follows a swimmer whose center comes this close to the edge, in lengths.
const edge_margin = 1.7

// `scale` is in dots for each length, and `middle` is the middle of the picture.
type Camera { focus: Point, scale: F64, middle: Point }

pub fn draw(edit frame: Frame, run: Race) {
  size = vec2(F64(frame.columns * dots_across), F64(frame.rows * dots_down))
  camera = Camera.new(size, vec2(1.0, 0.0), vec2(8.0, 5.5), run.swimmer.place.point())
  var canvas = Picture.new(frame.columns, frame.rows, _ => palette.honey)
  draw_specks(edit canvas, camera)
  draw_swimmer(edit canvas, camera, run.swimmer, palette.player, palette.player_head)
  canvas.paint(edit frame)
}

// Shows the area around `center` that's `extent` in size, unless the swimmer has left it.
fn Camera.new(size: Point, center: Point, extent: Point, swimmer: Point) -> Camera {
  scale = max(min(size.x / extent.x, size.y / extent.y), min_dots_per_length)
  slack = (size / (2.0 * scale) - edge_margin).max(vec2(0.0, 0.0))
  Camera { focus: center.max(swimmer - slack).min(swimmer + slack), scale, middle: size / 2.0 }
}

fn Camera.on_screen(self, point: Point) -> Point { @middle + flipped(point - @focus) * @scale }

fn Camera.in_pool(self, dot: Point) -> Point { @focus + flipped(dot - @middle) / @scale }

// The pool's y goes up, and the screen's goes down.
fn flipped(point: Point) -> Point { vec2(point.x, -point.y) }

// One speck hangs in each square of the pool, to judge the swimmer's progress by.
fn draw_specks(edit canvas: Picture, camera: Camera) {
  top_left = camera.in_pool(vec2(0.0, 0.0))
  bottom_right = camera.in_pool(camera.middle * 2.0)
  for y in whole(bottom_right.y)..=whole(top_left.y) {
    for x in whole(top_left.x)..=whole(bottom_right.x) {
      var scatter = random.new(u64.wrap(x * 7919 + y))
      speck = vec2(F64(x) + scatter.float(), F64(y) + scatter.float())
      canvas.dot(camera.on_screen(speck), palette.speck)
    }
  }
}

// Each part is a paddle that narrows toward its ends, so the hinges show.
fn draw_swimmer(edit canvas: Picture, camera: Camera, swimmer: Swimmer, body: Color, head: Color) {
  spine = swimmer.spine().map(point => camera.on_screen(point))
  for part in 0..3 {
    along_line(spine[part], spine[part + 1], 0.5, (point, fraction) => {
      over_disc(
        point,
        0.7 + 0.07 * camera.scale * (fraction * pi).sin(),
        dot => canvas.dot(dot, body),
      )
    })
  }

  face = spine[2].mix(spine[3], 0.85)
  over_disc(face, 0.2 * camera.scale, dot => canvas.dot(dot, body))
  over_disc(face, 0.2 * camera.scale, dot => canvas.recolor(dot, head))
}
