import random { Rng }
import ./bouncer { tip_of }
import ./bounds { spot_of }
import ./fern { Fern }
import ./frame { Frame }
import ./pose { Pose, shortest_side }
import ./shape { Shape }

pub table Wildness | label: Str | strength: F64 {
  gentle           | "Gentle"   | 0.4
  bold             | "Bold"     | 1.0
  wild             | "Wild"     | 2.2
}

// The child has its parent's locks, and each locked frame has exactly the same six numbers.
pub fn inherits(child: Fern, parent: Fern) -> Bool {
  child.parts.size == parent.parts.size and every i in 0..parent.parts.size {
    if parent.parts[i].is_locked {
      child.parts[i] == parent.parts[i]
    } else {
      not child.parts[i].is_locked
    }
  }
}

// Each of this fern's locked frames is in the other too, in its place and still locked.
pub fn keeps_locks(other: Fern, fern: Fern) -> Bool {
  every i in 0..fern.parts.size {
    not fern.parts[i].is_locked or other.parts.get(i) == fern.parts[i]
  }
}

pub fn mutate(parent: Fern, wildness: Wildness, edit rng: Rng) -> Fern {
  claim inherits(result, parent)

  child = with_unlocked_changed(parent, frame => jostled(frame, wildness.strength, edit rng))

  // Moving every root by one factor resizes a fern without changing its form, which stops the
  // generations from drifting in size. A locked root can't take part in that.
  if parent.parts.any(part => part.is_locked) { return child }
  scale = height_of(parent) / height_of(child)
  with_unlocked_changed(child, frame => with_root_scaled(frame, scale))
}

fn with_unlocked_changed(fern: Fern, change: fn(Frame) -> Frame) -> Fern {
  claim inherits(result, fern)

  var parts = fern.parts
  for edit part in parts {
    if not part.is_locked { part.frame = change(part.frame) }
  }

  Fern { parts }
}

fn jostled(frame: Frame, strength: F64, edit rng: Rng) -> Frame {
  pose = Pose.of(frame)
  amount = strength * looseness(pose)
  growth = (rng.normal() * 0.14 * amount).exp()

  // A root mostly slides along the stem, so that a frond stays attached to it.
  Pose {
    x: pose.x + rng.normal() * 0.002 * amount * amount,
    y: pose.y + rng.normal() * 0.025 * amount,
    width: max(pose.width * growth * (rng.normal() * 0.2 * amount).exp(), shortest_side),
    height: max(pose.height * growth, shortest_side),
    turn: pose.turn + rng.normal() * 20.0 * amount,
    skew: pose.skew + rng.normal() * 12.0 * amount,
    is_flipped: pose.is_flipped != rng.chance(0.08 * strength * strength),
  }.frame()
}

// A change to a large frame is compounded many times over, and a thin one is a stem that holds the
// rest together. So both are changed less than a side shoot is.
fn looseness(pose: Pose) -> F64 {
  longer = max(max(pose.width, pose.height), shortest_side)
  plumpness = (4.0 * min(pose.width, pose.height) / longer).clamp(0.1, 1.0)
  min(2.0 * (1.0 - longer), 1.0) * plumpness
}

// How far the farthest tip is from the picture's root.
fn height_of(fern: Fern) -> F64 {
  var height = 0.1
  for part in fern.parts { height = max(height, spot_of(tip_of(part.frame)).length()) }
  height
}

fn with_root_scaled(frame: Frame, scale: F64) -> Frame {
  shape = Shape.of(frame)
  Shape { ..shape, root: shape.root * scale }.nearest_frame()
}
