// Places, directions and paths for a hand to take.
import ../garden/grid { point }

pub const east = point(1.0, 0.0)
pub const south = point(0.0, 1.0)
pub const middle = point(384.0, 256.0)
