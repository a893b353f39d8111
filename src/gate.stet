// A gate is the line between two posts. The posts are only markers, and don't block anything.
import vectors { vec2 }
import ./drag { Point }
import ./swimmer { Place }

pub data Gate { post: Place, other_post: Place }

pub fn Gate.between(post: (F64, F64), other_post: (F64, F64)) -> Gate {
  Gate {
    post: Place.of(vec2(post.0, post.1)),
    other_post: Place.of(vec2(other_post.0, other_post.1)),
  }
}

pub fn Gate.middle(self) -> Point { @post.point().mix(@other_post.point(), 0.5) }

// Whether a point that goes straight from `from` to `to` passes through, in either direction. A
// point that's exactly on the line counts as being on its left, so no crossing is missed or counted
// twice.
pub fn Gate.is_crossed(self, from: Place, to: Place) -> Bool {
  // Staying still never counts, and nor does a move that's off to one side of both posts.
  claim if result { from != to }
  claim if result { overlap(from.x, to.x, @post.x, @other_post.x) }
  claim if result { overlap(from.y, to.y, @post.y, @other_post.y) }

  changes_side =
    (leftness(@post, @other_post, from) >= 0) != (leftness(@post, @other_post, to) >= 0)
  one = leftness(from, to, @post)
  other = leftness(from, to, @other_post)
  changes_side and min(one, other) <= 0 <= max(one, other)
}

// Above zero if `point` is to the left of the line from `start` to `end`, and zero if it's on it.
fn leftness(start: Place, end: Place, point: Place) -> Int {
  (end.x - start.x) * (point.y - start.y) - (end.y - start.y) * (point.x - start.x)
}

// Whether the range between a and b meets the range between c and d.
spec fn overlap(a: Int, b: Int, c: Int, d: Int) -> Bool {
  min(a, b) <= max(c, d) and min(c, d) <= max(a, b)
}
