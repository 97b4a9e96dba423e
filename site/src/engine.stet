// The page's heavy work, which runs as Wasm.
import ./picture/bitmap { Side }
import ./picture/mineral { Mineral }
import ./picture/specimen { Specimen }
import ./picture/stain { stain_of }
import ./picture/stone { square_of_stone }
import ./picture/tally { Exposure }
import ./rules/bounds { Bounds }
import ./rules/coverage { landings }
import ./rules/fern { Fern }

export fn bounds_of(fern: Fern) -> Bounds { Bounds.around(landings(fern)) }

export fn stone_pixels(side: Side, seed: Int) -> List<u8> { square_of_stone(side, seed).bytes() }

export fn stain_pixels(fern: Fern, mineral: Mineral, exposure: Exposure) -> List<u8> {
  stain_of(fern, mineral, exposure).bytes()
}

export fn chip_pixels(specimen: Specimen, side: Side) -> List<u8> { specimen.chip(side).bytes() }
