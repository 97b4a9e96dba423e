// Ferns to begin from.
import ./fern { Fern, Part }
import ./pose { Pose }

pub table Starter | label: Str {
  frond           | "Frond"
}

pub fn Starter.fern(self) -> Fern {
  poses = match self {
    :frond => frond
  }

  Fern { parts: poses.map(pose => Part { frame: pose.frame() }) }
}

const frond: List<Pose> = [
  Pose { y: 0.17, width: 0.83, height: 0.84, turn: 3.0 },
  Pose { y: 0.17, width: 0.31, height: 0.39, turn: -54.0 },
  Pose { y: 0.09, width: 0.31, height: 0.41, turn: 56.0, is_flipped: true },
  Pose { width: 0.01, height: 0.18 },
]
