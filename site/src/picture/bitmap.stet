import shading { Rgb, Rgba, rgb }

pub type Side = Int where 1 <= it <= 8192

// The pixels run row by row. Each holds its red, green, blue and opacity, from the low byte up.
pub data Bitmap { width: Side, height: Side, pixels: List<u32> } where pixels.size == width * height

pub fn Bitmap.painted(width: Side, height: Side, color_at: fn(Int, Int) -> Rgba) -> Bitmap {
  var pixels = List.filled(width * height, u32(0))
  for y in 0..height {
    for x in 0..width { pixels[y * width + x] = color_at(x, y).to_bytes() }
  }

  Bitmap { width, height, pixels }
}

pub fn Bitmap.color_at(self, x: Int, y: Int) -> Rgba { Rgba.from_bytes(@pixels[y * @width + x]) }

// The pixels as a canvas takes them.
pub fn Bitmap.bytes(self) -> List<u8> {
  claim result.size == 4 * @pixels.size
  claim every i, pixel in @pixels { result.le32(4 * i) == pixel }

  var bytes = List<u8>()
  bytes.reserve(4 * @pixels.size)
  for pixel in @pixels { bytes.put_le32(pixel) }
  bytes
}

// Colors are mixed just as they're written in CSS, with no change of gamma, since a canvas does
// that.
pub fn color(hex: u32) -> Rgb {
  rgb(F32((hex >> 16) & 255), F32((hex >> 8) & 255), F32(hex & 255)) * (1.0 / 255.0)
}
