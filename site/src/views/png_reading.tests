// Reads the PNGs that a browser saves, which have 8-bit RGBA pixels and aren't interlaced. It skips
// the checksums, and panics at anything else. The compression is that of RFC 1951.
import ../picture/bitmap { Bitmap }

pub fn read_png(file: [u8]) -> Bitmap {
  expect file[1..4] == "PNG".bytes and file[24..29] == [8, 6, 0, 0, 0]
  (width, height) = (number_at(file, 16), number_at(file, 20))

  var packed = List<u8>(), at = 8
  while at < file.size {
    size = number_at(file, at)
    if file[at + 4..at + 8] == "IDAT".bytes { packed.extend(file[at + 8..at + 8 + size]) }
    at += size + 12
  }

  var pixels = List<u32>(), row = List.filled(4 * width, u8(0))
  for line in inflated(packed[2..]).chunks(1 + 4 * width) {
    row = unfiltered(line[0], line[1..], row)
    for x in 0..width { pixels.push(row.load_le32(4 * x)) }
  }

  Bitmap { width, height, pixels }
}

fn number_at(file: [u8], at: Int) -> Int { file.be32(at) else panic("the file is cut short") }

// Each byte is stored as its difference from a guess that's made from its neighbors.
fn unfiltered(filter: u8, line: [u8], above: [u8]) -> List<u8> {
  var row = List<u8>()
  for i, byte in line {
    (left, corner) = if i < 4 { (0, 0) } else { (Int(row[i - 4]), Int(above[i - 4])) }
    up = Int(above[i])
    guess = match filter {
      0 => 0
      1 => left
      2 => up
      3 => (left + up) / 2
      4 => [left, up, corner].min_by(it => (left + up - corner - it).abs()) else never
      else => panic("there's no such filter")
    }

    row.push(u8.wrap(guess + byte))
  }

  row
}

type Bits { bytes: [u8], at: Int = 0 }

fn Bits.number(edit self, count: Int) -> Int {
  var number = 0
  for place in 0..count {
    number += ((Int(@bytes[@at / 8]) >> (@at % 8)) & 1) << place
    @at += 1
  }

  number
}

// A Huffman code, as the symbols that have each length.
type Code = List<List<Int>>

fn code_of(lengths: [Int]) -> Code {
  var code = List.filled(16, List<Int>())
  for symbol, length in lengths { code[length].push(symbol) }
  code
}

fn Bits.symbol(edit self, code: Code) -> Int {
  var rank = 0
  for symbols in code[1..] {
    rank = 2 * rank + @number(1)
    if rank < symbols.size { return symbols[rank] }
    rank -= symbols.size
  }

  panic("there's no such symbol")
}

// A block's code for bytes and lengths, and its code for distances.
fn Bits.codes(edit self) -> (Code, Code) {
  (literals, distances, listed) = (@number(5) + 257, @number(5) + 1, @number(4) + 4)
  var header = [0; 19]
  for symbol in [16, 17, 18, 0, 8, 7, 9, 6, 10, 5, 11, 4, 12, 3, 13, 2, 14, 1, 15][..listed] {
    header[symbol] = @number(3)
  }

  code = code_of(header)
  var lengths = List<Int>()
  while lengths.size < literals + distances {
    match @symbol(code) {
      16 => lengths.grow_by(3 + @number(2), lengths[lengths.size - 1])
      17 => lengths.grow_by(3 + @number(3), 0)
      18 => lengths.grow_by(11 + @number(7), 0)
      length => lengths.push(length)
    }
  }

  (code_of(lengths[..literals]), code_of(lengths[literals..]))
}

// Lengths and distances come in groups of symbols, and each group takes one more bit than the last.
fn Bits.amount(edit self, symbol: Int, group: Int) -> Int {
  if symbol < group { return symbol }
  extra = symbol / group - 1
  ((group + symbol % group) << extra) + @number(extra)
}

fn Bits.expand(edit self, codes: (Code, Code), edit plain: List<u8>) {
  (literals, distances) = codes
  loop {
    symbol = @symbol(literals)
    if symbol == 256 { return }
    if symbol < 256 {
      plain.push(u8(symbol))
    } else {
      length = if symbol == 285 { 258 } else { 3 + @amount(symbol - 257, 4) }
      how_far = @symbol(distances)
      distance = 1 + @amount(how_far, 2)
      for _ in 0..length { plain.push(plain[plain.size - distance]) }
    }
  }
}

fn Bits.copy_stored(edit self, edit plain: List<u8>) {
  @at = @at.round_up(8)
  size = @number(32) & 0xffff
  for _ in 0..size { plain.push(u8(@number(8))) }
}

fn fixed_codes() -> (Code, Code) {
  lengths = List.filled(144, 8) + List.filled(112, 9) + List.filled(24, 7) + List.filled(8, 8)
  (code_of(lengths), code_of([5; 30]))
}

fn inflated(bytes: [u8]) -> List<u8> {
  var bits = Bits { bytes }, plain = List<u8>()
  loop {
    is_last = bits.number(1) == 1
    match bits.number(2) {
      0 => bits.copy_stored(edit plain)
      1 => bits.expand(fixed_codes(), edit plain)
      2 => {
        codes = bits.codes()
        bits.expand(codes, edit plain)
      }
      else => panic("there's no such kind of block")
    }

    if is_last { return plain }
  }
}
