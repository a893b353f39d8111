// A gate is the line between two posts. The posts are only markers, and don't block anything.
part gate_proofs

import vectors { vec2 }
import ./drag { Point }
import ./swimmer { Place }

pub data Gate { post: Place, other_post: Place }

pub fn Gate.between(post: (F64, F64), other_post: (F64, F64)) -> Gate {
  Gate {
    post: Place.of(vec2(post.0, post.1)),
    other_post: Place.of(vec2(other_post.0, other_post.1)),
  }
}

pub fn Gate.middle(self) -> Point { @post.point().mix(@other_post.point(), 0.5) }

// Whether a point that goes straight from `from` to `to` passes through, in either direction. A
// point that's exactly on the line counts as being on its left, so no crossing is missed or counted
// twice.
pub fn Gate.is_crossed(self, from: Place, to: Place) -> Bool {
  // It counts just when the move changes sides, and meets the line at or between the posts.
  claim result == (is_on_left(self, from) != is_on_left(self, to) and meets_between(self, from, to))

  // Staying still never counts, and nor does a move that's off to one side of both posts.
  claim if result { from != to }
  claim if result { overlap(from.x, to.x, @post.x, @other_post.x) }
  claim if result { overlap(from.y, to.y, @post.y, @other_post.y) }

  changes_side =
    (leftness(@post, @other_post, from) >= 0) != (leftness(@post, @other_post, to) >= 0)
  one = leftness(from, to, @post)
  other = leftness(from, to, @other_post)
  proof posts_straddle_the_move(self, from, to)
  changes_side and min(one, other) <= 0 <= max(one, other)
}

// Above zero if `point` is to the left of the line from `start` to `end`, and zero if it's on it.
fn leftness(start: Place, end: Place, point: Place) -> Int {
  (end.x - start.x) * (point.y - start.y) - (end.y - start.y) * (point.x - start.x)
}

// Whether the range between a and b meets the range between c and d.
spec fn overlap(a: Int, b: Int, c: Int, d: Int) -> Bool {
  min(a, b) <= max(c, d) and min(c, d) <= max(a, b)
}

// How far a place is to the left of the gate's line, times the gate's width.
spec fn offset(gate: Gate, place: Place) -> Int {
  (gate.post.y - gate.other_post.y) * (place.x - gate.post.x)
    + (gate.other_post.x - gate.post.x) * (place.y - gate.post.y)
}

// How far a place is along the gate from its first post, times the gate's width.
spec fn reach(gate: Gate, place: Place) -> Int {
  (gate.other_post.x - gate.post.x) * (place.x - gate.post.x)
    + (gate.other_post.y - gate.post.y) * (place.y - gate.post.y)
}

spec fn is_on_left(gate: Gate, place: Place) -> Bool { offset(gate, place) >= 0 }

// A move that changes sides meets the line at an average of its two ends, in which each is weighted
// by the other's distance from the line.
spec fn meets_between(gate: Gate, from: Place, to: Place) -> Bool {
  from_weight = offset(gate, to).abs()
  to_weight = offset(gate, from).abs()
  meeting = from_weight * reach(gate, from) + to_weight * reach(gate, to)
  0 <= meeting <= (from_weight + to_weight) * reach(gate, gate.other_post)
}

// The same rule with no sides or weights. Say that a move isn't parallel to the gate, and that
// `of_move / whole` of the way along it is the point that's `of_gate / whole` of the way from one
// post to the other. Then it counts just if that point is at or between the posts.
pub proof fn counts_between_the_posts(
  gate: Gate,
  from: Place,
  to: Place,
  whole: Int,
  of_move: Int,
  of_gate: Int,
) {
  require offset(gate, from) != offset(gate, to), 0 < of_move < whole
  require from.x * whole + (to.x - from.x) * of_move
    == gate.post.x * whole + (gate.other_post.x - gate.post.x) * of_gate
  require from.y * whole + (to.y - from.y) * of_move
    == gate.post.y * whole + (gate.other_post.y - gate.post.y) * of_gate

  claim gate.is_crossed(from, to) == (0 <= of_gate <= whole)

  // The point is on the line, so the ends of the move are on opposite sides of it.
  prove offset(gate, from) * (whole - of_move) + offset(gate, to) * of_move == 0

  opposite_sides(offset(gate, from), offset(gate, to), whole - of_move, of_move)

  // The fraction that the code tests is the same as `of_gate / whole`.
  prove sweep(gate, from, to) * whole == (offset(gate, to) - offset(gate, from)) * of_gate
  same_fraction(sweep(gate, from, to), offset(gate, to) - offset(gate, from), of_gate, whole)
}
