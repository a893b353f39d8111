// The algebra behind the claims about a crossing.
part of gate

// How far the first post is to the left of the move, times the move's length.
spec fn sweep(gate: Gate, from: Place, to: Place) -> Int {
  (to.x - from.x) * (gate.post.y - from.y) - (to.y - from.y) * (gate.post.x - from.x)
}

spec fn lies_within(part: Int, whole: Int) -> Bool { min(0, whole) <= part <= max(0, whole) }

// A move that changes sides meets the gate just if it has a post on each side of it.
proof fn posts_straddle_the_move(gate: Gate, from: Place, to: Place) {
  claim if is_on_left(gate, from) != is_on_left(gate, to) {
    meets_between(gate, from, to)
      == lies_within(sweep(gate, from, to), offset(gate, to) - offset(gate, from))
  }

  width_squared = reach(gate, gate.other_post)
  prove if offset(gate, from) != offset(gate, to) { width_squared > 0 }
  prove reach(gate, from) * offset(gate, to) - reach(gate, to) * offset(gate, from)
    == width_squared * sweep(gate, from, to)
}

proof fn opposite_sides(a: Int, b: Int, a_weight: Int, b_weight: Int) {
  require a != b, a_weight > 0, b_weight > 0, a * a_weight + b * b_weight == 0

  claim (a >= 0) != (b >= 0)
}

proof fn same_fraction(part: Int, whole: Int, other_part: Int, other_whole: Int) {
  require whole != 0, other_whole > 0, part * other_whole == whole * other_part

  claim lies_within(part, whole) == (0 <= other_part <= other_whole)
}
