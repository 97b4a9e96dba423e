// Ferns whose pictures can be worked out by hand.
import ./fern { Fern, Part }
import ./pose { Pose }

pub fn upright_copies(size: F64, roots: [(F64, F64)]) -> Fern {
  Fern {
    parts: roots.map(((x, y)) => Part { frame: Pose { x, y, width: size, height: size }.frame() }),
  }
}

// This fills the whole picture.
pub fn solid_square() -> Fern {
  upright_copies(0.5, [(-0.25, 0.0), (0.25, 0.0), (-0.25, 0.5), (0.25, 0.5)])
}

// Sierpinski's triangle, which leaves the top right quarter bare at every scale.
pub fn triangle() -> Fern {
  upright_copies(0.5, [(-0.25, 0.0), (0.25, 0.0), (-0.25, 0.5)])
}
