// Bare limestone: cloudy cream, with rusty bands where water once seeped through it.
import shading { Rgb, Vec2, noise, smoothstep, vec2 }
import ./bitmap { Bitmap, Side, color }

const cream = color(0xf0e5cb)
const buff = color(0xdcc8a0)
const ochre = color(0xcf9f58)
const fleck = color(0x6b5a45)

pub fn square_of_stone(side: Side, seed: Int) -> Bitmap {
  corner = quarry_spot(seed)
  Bitmap.painted(
    side,
    side,
    (x, y) => limestone(corner + vec2(F32(x), F32(y)) * (1.0 / F32(side))).opaque(),
  )
}

// All the stone is one endless bed, and a seed picks the spot that a piece is cut from.
pub fn quarry_spot(seed: Int) -> Vec2 {
  vec2(shading.random(seed), shading.random(seed + 1)) * 40.0
}

pub fn limestone(at: Vec2) -> Rgb {
  clouds = rough_noise(at * 2.5)
  seepage = noise(at * 1.1) * 7.0 + clouds * 1.1
  bands = smoothstep(0.35, 1.0, noise(vec2(seepage * 2.5, 0.5))) * noise(at * 1.7)
  flecks = smoothstep(0.9, 1.0, noise(turned(at) * 210.0)) * smoothstep(0.45, 0.85, noise(at * 9.0))
  grain = noise(turned(at) * 430.0) - 0.5
  tint =
    cream.mix(buff, smoothstep(0.2, 0.9, clouds)).mix(ochre, bands * 0.42).mix(fleck, flecks * 0.6)
  tint * (1.0 + grain * 0.045 + relief(at))
}

// The stone has flaked in thin layers, whose edges catch the light from above.
fn relief(at: Vec2) -> F32 {
  here = rough_noise(at * 3.3)
  above = rough_noise((at - vec2(0.0, 0.002)) * 3.3)
  (here - above) * 2.2 + (layer(here) - layer(above)) * 0.06
}

fn layer(height: F32) -> F32 {
  smoothstep(0.3, 0.304, height) + smoothstep(0.64, 0.644, height)
}

// This runs from 0 to 1, with detail at five scales.
pub fn rough_noise(at: Vec2) -> F32 {
  var total: F32 = 0.0, share: F32 = 16.0 / 31.0, spot = at
  for _ in 0..5 {
    total += noise(spot) * share
    share *= 0.5
    spot = turned(spot) * 2.3
  }

  total
}

// Noise is made on a square grid, which shows unless each layer is turned.
fn turned(at: Vec2) -> Vec2 { at.rotate(vec2(0.8, 0.6)) }
