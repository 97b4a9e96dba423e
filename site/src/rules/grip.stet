// What dragging each part of a frame does to it.
import vectors { vec2 }
import ./frame { Frame }
import ./pose { shortest_side }
import ./shape { Shape, Vector, safe_stretch }

pub table Grip | hint: Str {
  body         | "Move"
  knob         | "Turn and resize"
  top          | "Skew and lengthen"
  side         | "Skew and widen"
}

// The frame that results from taking hold at `from` and pulling to `to`.
pub fn Grip.pull(self, frame: Frame, from: Vector, to: Vector) -> Frame {
  shape = Shape.of(frame)
  pulled = match self {
    :body => Shape { ..shape, root: shape.root + (to - from) }
    :knob => swung(shape, from - shape.root, to - shape.root)
    :top => Shape { ..shape, up: shape.up + (to - from) }
    :side => Shape { ..shape, across: shape.across + (to - from) * 2.0 }
  }

  pulled.nearest_frame()
}

// Turns and resizes a shape about its root. It keeps its proportions, even at the limit.
fn swung(shape: Shape, from: Vector, to: Vector) -> Shape {
  turn = vec2(from.dot(to), from.cross(to)).normalize() else return shape
  height = max(shape.up.length(), shortest_side)
  wanted = max(height + to.length() - from.length(), shortest_side) / height
  scale = min(wanted, max(safe_stretch / shape.stretch(), 1.0))
  Shape {
    root: shape.root,
    across: shape.across.rotate(turn) * scale,
    up: shape.up.rotate(turn) * scale,
  }
}
