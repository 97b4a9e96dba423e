// The page's heavy work, which runs as Wasm.
import ./picture/bitmap { Side }
import ./picture/stone { square_of_stone }

export fn stone(side: Side, seed: Int) -> List<u8> { square_of_stone(side, seed).bytes() }
