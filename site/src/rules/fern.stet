import json { Json }
import ./frame { Frame }

// One frame alone would shrink the picture to a dot.
pub const fewest_parts = 2
pub const most_parts = 8

pub data Part { frame: Frame, is_locked: Bool = false }
pub Part is Json

pub data Fern { parts: List<Part> } where fewest_parts <= parts.size <= most_parts
pub Fern is Json

pub fn Fern.frames(self) -> List<Frame> { @parts.map(part => part.frame) }

pub fn Fern.unlocked(self) -> Fern {
  Fern { parts: @parts.map(part => Part { frame: part.frame }) }
}
