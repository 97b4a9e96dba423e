// A slab that has been split along the layer with the fern in it, and opened like a book.
import shading { Rgba, Vec2, direction, noise, saturate, smoothstep, vec2 }
import ./bitmap { Bitmap, Side }
import ./specimen { Specimen }
import ./stone { limestone, quarry_spot, rough_noise }

// These lengths are in widths of one half.
const half_size = vec2(1.0, 1.3)
const thickness = 0.024

// The slab broke along a line in each of these directions, in degrees clockwise from the hinge, and
// about this far from the middle of the half.
const breaks: List<(F32, F32)> = [
  (50.0, 0.72), (90.0, 0.6), (138.0, 0.67), (180.0, 0.475), (228.0, 0.67), (270.0, 0.61),
  (308.0, 0.72),
]

// A straight line, by the direction that it faces and its distance from the middle.
type Edge { facing: Vec2, distance: F32 }

pub fn split_slab(specimen: Specimen, half_width: Side) -> Bitmap {
  claim result.width % 2 == 0 and is_mirrored(result)

  opened(specimen.on_stone(bare_half(half_width, specimen.seed()), 0.74))
}

pub spec fn is_mirrored(slab: Bitmap) -> Bool {
  every y in 0..slab.height {
    every x in 0..slab.width {
      slab.pixels[y * slab.width + x] == slab.pixels[y * slab.width + slab.width - 1 - x]
    }
  }
}

// The half, with its mirror image to its right.
fn opened(half: Bitmap) -> Bitmap {
  claim result.width == 2 * half.width and result.height == half.height
  claim is_mirrored(result)
  claim every y in 0..half.height {
    every x in 0..half.width {
      result.pixels[y * result.width + x] == half.pixels[y * half.width + x]
    }
  }

  width = 2 * half.width
  pixels = List.filled_by(
    width * half.height,
    at => half.pixels[at / width * half.width + min(at % width, width - 1 - at % width)],
  )
  Bitmap { width, height: half.height, pixels }
}

fn bare_half(width: Side, seed: Int) -> Bitmap {
  (edges, corner, pixel) = (edges_for(seed), quarry_spot(seed), 1.0 / F32(width))
  Bitmap.painted(width, width * 13 / 10, (x, y) => {
    stone_at(vec2(F32(x), F32(y)) * pixel - half_size * 0.5, edges, corner, pixel)
  })
}

fn edges_for(seed: Int) -> List<Edge> {
  var edges: List<Edge> = [Edge { facing: vec2(1.0, 0.0), distance: 0.5 }]
  for i, (degrees, distance) in breaks {
    tilt = (shading.random(seed + 2 * i) - 0.5) * 9.0
    edges.push(Edge {
      facing: direction((degrees + tilt).to_radians()),
      distance: distance - shading.random(seed + 2 * i + 1) * 0.02,
    })
  }

  edges
}

// How far a spot is inside the face's ragged outline.
fn inset(at: Vec2, edges: [Edge], corner: Vec2) -> F32 {
  var nearest = min(0.5 + at.x, half_size.y / 2.0 - thickness - at.y.abs())
  for edge in edges { nearest = min(nearest, edge.distance - at.dot(edge.facing)) }
  if nearest > 0.1 { nearest } else { nearest - rough_noise((corner + at) * 7.0) * 0.028 }
}

// The slab is seen from a little below, so its side shows under its face.
fn stone_at(at: Vec2, edges: [Edge], corner: Vec2, pixel: F32) -> Rgba {
  in_face = inset(at, edges, corner)
  in_side = inset(at - vec2(0.0, thickness), edges, corner)
  opacity = saturate(max(in_face, in_side) / pixel)
  if opacity == 0.0 { return shading.transparent }

  stone = limestone(corner + at)
  weathered = stone.times(shading.rgb(0.9, 0.83, 0.7)).mix(stone, smoothstep(-0.02, 0.06, in_face))
  side = weathered * (0.42 + 0.26 * noise(vec2(at.x * 14.0, in_face * 330.0)))
  side.mix(weathered, saturate(in_face / pixel / 2.0)).with_alpha(opacity)
}
