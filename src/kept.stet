// The loops that the player keeps on the number keys.
import ./loops { Loop }

pub const key_count = 6

pub type Number = Int where 1 <= it <= key_count

pub type Kept { pub readonly by_key: Map<Number, Loop> }

// Starts with the loops from earlier games.
pub fn Kept.new(take by_key: Map<Number, Loop> = Map()) -> Kept { Kept { by_key } }

pub fn Kept.keep(edit self, key: Number, take lap: Loop) { @by_key[key] = lap }
