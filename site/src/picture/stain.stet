// Shades each pixel by how often the point landed on it.
import shading { Rgba, smoothstep }
import ../rules/fern { Fern }
import ./bitmap { Bitmap, color }
import ./halo { Halo }
import ./mineral { Mineral }
import ./tally { Exposure, tally, typical_count }

const halo_opacity = 0.62

// The stain by itself, which is clear wherever the stone is bare.
pub fn stain_of(fern: Fern, mineral: Mineral, exposure: Exposure) -> Bitmap {
  Exposure { width, height, .. } = exposure
  counts = tally(fern, exposure)
  typical = F32(typical_count(counts))
  halo = Halo(width, height, (x, y) => depth_of(counts[y * width + x], typical))
  (thin, thick, bled) = (color(mineral.thin), color(mineral.thick), color(mineral.halo))

  Bitmap.painted(width, height, (x, y) => {
    level = halo.level_at(x, y)
    if level == 0.0 { return shading.transparent }
    depth = depth_of(counts[y * width + x], typical)
    opacity = depth + (1.0 - depth) * halo_opacity * level / (level + 0.25)
    bled.mix(thin.mix(thick, smoothstep(0.35, 0.85, depth)), depth / opacity).with_alpha(opacity)
  })
}

// This rises from 0 toward 1, and a typical pixel gets three quarters.
fn depth_of(count: u32, typical: F32) -> F32 { F32(count) / (F32(count) + typical / 3.0) }

pub fn soaked(stone: Bitmap, stain: Bitmap) -> Bitmap {
  require stone.width == stain.width, stone.height == stain.height

  Bitmap.painted(
    stone.width,
    stone.height,
    (x, y) => soak(stone.color_at(x, y), stain.color_at(x, y)),
  )
}

// Where there's no stone, there's nothing to stain.
fn soak(stone: Rgba, stain: Rgba) -> Rgba {
  stone.rgb().mix(stain.rgb(), stain.a).with_alpha(stone.a)
}
