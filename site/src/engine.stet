// The page's heavy work, which runs as Wasm.
import ./picture/bitmap { Side }
import ./picture/mineral { Mineral }
import ./picture/slab { split_slab }
import ./picture/specimen { Specimen }
import ./picture/stain { stain_of }
import ./picture/stone { square_of_stone }
import ./picture/tally { Exposure }
import ./rules/bounds { Bounds }
import ./rules/brood { Brood, Range, breed, cross }
import ./rules/coverage { Percent, coverage, landings }
import ./rules/fern { Fern }
import ./rules/mutation { Wildness }

export fn bounds_of(fern: Fern) -> Bounds { Bounds.around(landings(fern)) }

export fn stone_pixels(side: Side, seed: Int) -> List<u8> { square_of_stone(side, seed).bytes() }

export fn stain_pixels(fern: Fern, mineral: Mineral, exposure: Exposure) -> List<u8> {
  stain_of(fern, mineral, exposure).bytes()
}

export fn chip_pixels(specimen: Specimen, side: Side) -> List<u8> { specimen.chip(side).bytes() }

export fn coverage_of(fern: Fern) -> Percent { coverage(fern) }

export fn brood_of(parent: Fern, range: Range, wildness: Wildness, seed: Int) -> Brood {
  breed(parent, range, wildness, seed)
}

export fn cross_of(parent: Fern, mate: Fern, range: Range, seed: Int) -> Brood {
  cross(parent, mate, range, seed)
}

export fn slab_pixels(specimen: Specimen, half_width: Side) -> List<u8> {
  split_slab(specimen, half_width).bytes()
}
