import ./frame { Frame }

// One frame alone would shrink the picture to a dot.
pub const fewest_parts = 2
pub const most_parts = 8

pub data Part { frame: Frame, is_locked: Bool = false }

pub data Fern { parts: List<Part> } where fewest_parts <= parts.size <= most_parts

pub fn Fern.frames(self) -> List<Frame> { @parts.map(part => part.frame) }
