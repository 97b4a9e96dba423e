// Ferns whose pictures can be worked out by hand.
import random
import ./fern { Fern, Part }
import ./pose { Pose }
import ./shape { Shape }

pub fn upright_copies(size: F64, roots: [(F64, F64)]) -> Fern {
  Fern {
    parts: roots.map(((x, y)) => Part { frame: Pose { x, y, width: size, height: size }.frame() }),
  }
}

// This fills the whole picture.
pub fn solid_square() -> Fern {
  upright_copies(0.5, [(-0.25, 0.0), (0.25, 0.0), (-0.25, 0.5), (0.25, 0.5)])
}

// Sierpinski's triangle, which leaves the top right quarter bare at every scale.
pub fn triangle() -> Fern {
  upright_copies(0.5, [(-0.25, 0.0), (0.25, 0.0), (-0.25, 0.5)])
}

// A parallelogram is tiled by four copies of half its size, so this fills it.
pub fn filled(shape: Shape) -> Fern {
  upright_copies(0.5, shape.corners().map(corner => (corner.x / 2.0, corner.y / 2.0)))
}

// Copies that are rooted at random, and turned any way.
pub fn scattered_copies(count: Int, size: F64, seed: Int) -> Fern {
  var rng = random.new(seed)
  poses = List.filled_by(count, _ => Pose {
    x: rng.float(),
    y: rng.float(),
    width: size,
    height: size,
    turn: 360.0 * rng.float(),
  })

  Fern { parts: poses.map(pose => Part { frame: pose.frame() }) }
}
