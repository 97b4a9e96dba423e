import vectors { vec2 }
import ../rules/bouncer { Bouncer }
import ../rules/bounds { spot_of }
import ../rules/camera { Camera }
import ../rules/fern { Fern }
import ./bitmap { Side }

// What a picture shows, how large it is, and how long the point hops to make it.
pub data Exposure { camera: Camera, width: Side, height: Side, hops: u32 }

// Counts how often the point lands on each pixel, row by row.
pub fn tally(fern: Fern, exposure: Exposure) -> List<u32> {
  Exposure { camera, width, height, hops } = exposure
  size = vec2(F64(width), F64(height))
  var counts = List.filled(width * height, u32(0))
  var bouncer = Bouncer(fern)
  for _ in 0..hops {
    bouncer.hop()
    at = camera.project(spot_of(bouncer.point), size)
    x = at.x.floor().to_int(0, width - 1) else continue
    y = at.y.floor().to_int(0, height - 1) else continue
    counts[y * width + x] += 1
  }

  counts
}

// The median count of the pixels that were landed on. A mean would be dragged up by a few hot
// spots.
pub fn typical_count(counts: [u32]) -> Int {
  var pixels_with = [0; 4096]
  for count in counts { pixels_with[min(Int(count), pixels_with.size - 1)] += 1 }

  var left = (counts.size - pixels_with[0]) / 2
  for count in 1..pixels_with.size {
    left -= pixels_with[count]
    if left < 0 { return count }
  }

  1
}
