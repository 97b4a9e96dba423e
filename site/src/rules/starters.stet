// Ferns to begin from.
import ./fern { Fern, Part }
import ./pose { Pose }

pub table Starter | label: Str {
  frond           | "Frond"
  dendrite        | "Dendrite"
  crozier         | "Crozier"
  plume           | "Plume"
  moss            | "Moss"
  frost           | "Frost"
}

pub fn Starter.fern(self) -> Fern {
  poses = match self {
    :frond => frond
    :dendrite => dendrite
    :crozier => crozier
    :plume => plume
    :moss => moss
    :frost => frost
  }

  Fern { parts: poses.map(pose => Part { frame: pose.frame() }) }
}

const frond: List<Pose> = [
  Pose { y: 0.17, width: 0.83, height: 0.84, turn: 3.0 },
  Pose { y: 0.17, width: 0.29, height: 0.39, turn: -56.0 },
  Pose { y: 0.09, width: 0.28, height: 0.41, turn: 60.0, is_flipped: true },
  Pose { width: 0.01, height: 0.18 },
]

const dendrite: List<Pose> = [
  Pose { y: 0.3, width: 0.66, height: 0.7, turn: 9.0, is_flipped: true },
  Pose { y: 0.24, width: 0.32, height: 0.5, turn: -47.0 },
  Pose { y: 0.13, width: 0.32, height: 0.55, turn: 46.0, is_flipped: true },
  Pose { y: 0.06, width: 0.22, height: 0.34, turn: -64.0 },
  Pose { width: 0.02, height: 0.33 },
]

const crozier: List<Pose> = [
  Pose { y: 0.2, width: 0.89, height: 0.89, turn: 14.0 },
  Pose { y: 0.16, width: 0.17, height: 0.32, turn: -66.0 },
  Pose { y: 0.08, width: 0.13, height: 0.2, turn: 72.0, is_flipped: true },
  Pose { width: 0.01, height: 0.22 },
]

const plume: List<Pose> = [
  Pose { y: 0.1, width: 0.88, height: 0.9, turn: -2.0 },
  Pose { y: 0.1, width: 0.15, height: 0.46, turn: -38.0 },
  Pose { y: 0.06, width: 0.15, height: 0.5, turn: 33.0, is_flipped: true },
  Pose { width: 0.01, height: 0.12 },
]

const moss: List<Pose> = [
  Pose { y: 0.36, width: 0.6, height: 0.64, turn: -24.0 },
  Pose { y: 0.3, width: 0.58, height: 0.62, turn: 36.0 },
  Pose { y: 0.12, width: 0.36, height: 0.38, turn: -64.0, is_flipped: true },
  Pose { width: 0.03, height: 0.42 },
]

const frost: List<Pose> = [
  Pose { y: 0.4, width: 0.58, height: 0.6 },
  Pose { y: 0.36, width: 0.42, height: 0.5, turn: -60.0 },
  Pose { y: 0.36, width: 0.42, height: 0.5, turn: 60.0 },
  Pose { y: 0.42, width: 0.36, height: 0.42, turn: 180.0 },
]
