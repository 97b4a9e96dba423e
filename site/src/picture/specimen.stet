import json { Json }
import ../rules/bounds { Bounds }
import ../rules/camera { Camera }
import ../rules/coverage { landings }
import ../rules/fern { Fern }
import ./bitmap { Bitmap, Side }
import ./mineral { Mineral }
import ./stain { soaked, stain_of }
import ./stone { square_of_stone }
import ./tally { Exposure }

const hops_per_pixel = 4

pub data Specimen { fern: Fern, mineral: Mineral = :manganese }
pub Specimen is Json

// A number that follows from the frames, so that a fern is always found in the same piece of stone.
pub fn Specimen.seed(self) -> Int {
  var seed = 0
  for part in @fern.parts {
    for number in part.frame.numbers() { seed = (seed * 31 + number).floor_mod(1_000_003) }
  }

  seed
}

// The stone with the fern in its middle, where it takes up `share` of the width or the height.
pub fn Specimen.on_stone(self, stone: Bitmap, share: F64) -> Bitmap {
  Bitmap { width, height, .. } = stone
  camera = Camera.around(Bounds.around(landings(@fern)), share, aspect: F64(width) / F64(height))
  exposure = Exposure { camera, width, height, hops: u32(width * height * hops_per_pixel) }
  soaked(stone, stain_of(@fern, @mineral, exposure))
}

pub fn Specimen.chip(self, side: Side) -> Bitmap { @on_stone(square_of_stone(side, @seed()), 0.86) }

const genera: List<Text> = ["Dendrites", "Filicites", "Lithopteris", "Petrofilix", "Muscites"]

const epithets: List<Text> = [
  "gracilis", "latens", "elegans", "mirabilis", "fallax", "tenuis", "vagans", "repetens",
  "dormiens", "insignis", "nobilis",
]

// Collectors once took these stains for fossil plants, and named them to match.
pub fn Specimen.latin_name(self) -> Text {
  "{genera[@seed() % genera.size]} {epithets[@seed() % epithets.size]}"
}
