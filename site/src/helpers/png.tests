// Reads the PNG files that a browser saves from a canvas, so that a test can look at every pixel.
// It follows RFC 2083 and RFC 1951, and trusts its input.

// There are four bytes to a pixel.
pub data Image { width: Int, height: Int, bytes: List<u8> }

pub fn decode(file: [u8]) -> Image {
  expect file[24] == 8 and file[25] == 6  // It has eight bits each of red, green, blue and alpha.
  var packed = List<u8>(), at = 8
  while at < file.size {
    length = number_at(file, at)
    if file[at + 4..].starts_with("IDAT") { packed.extend(file[at + 8..at + 8 + length]) }
    at += length + 12
  }

  width = number_at(file, 16)
  Image { width, height: number_at(file, 20), bytes: unfiltered(inflated(packed[2..]), 4 * width) }
}

fn number_at(file: [u8], at: Int) -> Int { Int(file.be32(at) else panic("the file is cut short")) }

fn unfiltered(rows: [u8], stride: Int) -> List<u8> {
  var bytes = List<u8>()
  for row in rows.chunks(stride + 1) {
    for x in 0..stride {
      at = bytes.size
      left = if x >= 4 { Int(bytes[at - 4]) } else { 0 }
      up = if at >= stride { Int(bytes[at - stride]) } else { 0 }
      corner = if x >= 4 and at >= stride { Int(bytes[at - stride - 4]) } else { 0 }
      bytes.push(u8.wrap(Int(row[x + 1]) + predicted(row[0], left, up, corner)))
    }
  }

  bytes
}

fn predicted(filter: u8, left: Int, up: Int, corner: Int) -> Int {
  match filter {
    0 => 0
    1 => left
    2 => up
    3 => (left + up) / 2
    else => [left, up, corner].min_by(near => (left + up - corner - near).abs()) else 0
  }
}

type Bits { bytes: [u8], at: Int = 0 }

fn Bits.next(edit self, count: Int) -> Int {
  var value = 0
  for bit in 0..count {
    value += ((Int(@bytes[@at / 8]) >> (@at % 8)) & 1) << bit
    @at += 1
  }

  value
}

// A Huffman code, as the symbols that have each length from 1 to 15 bits.
type Code { by_length: List<List<Int>> }

fn Code.new(lengths: [Int]) -> Code {
  symbols = List.filled_by(lengths.size, symbol => symbol)
  Code { by_length: List.filled_by(15, at => symbols.filter(symbol => lengths[symbol] == at + 1)) }
}

fn Bits.symbol(edit self, code: Code) -> Int {
  var rank = 0
  for symbols in code.by_length {
    rank = 2 * rank + @next(1)
    if rank < symbols.size { return symbols[rank] }
    rank -= symbols.size
  }

  panic("no symbol has that code")
}

fn inflated(packed: [u8]) -> List<u8> {
  var bits = Bits { bytes: packed }, out = List<u8>()
  loop {
    is_last = bits.next(1) == 1
    kind = bits.next(2)
    if kind == 0 {
      bits.copy_block(edit out)
    } else {
      (literals, distances) = if kind == 1 { fixed_codes() } else { bits.codes() }
      bits.read_block(literals, distances, edit out)
    }

    if is_last { return out }
  }
}

fn Bits.copy_block(edit self, edit out: List<u8>) {
  @at = @at.ceil_div(8) * 8
  length = @next(16)
  expect length + @next(16) == 0xffff
  for _ in 0..length { out.push(u8(@next(8))) }
}

fn fixed_codes() -> (Code, Code) {
  (Code(List.filled_by(288, symbol => fixed_length(symbol))), Code([5; 30]))
}

table fixed_length(symbol: Int) -> Int {
  144..=255 => 9
  256..=279 => 7
  else      => 8
}

fn Bits.codes(edit self) -> (Code, Code) {
  literal_count = @next(5) + 257
  total = literal_count + @next(5) + 1
  order = [16, 17, 18, 0, 8, 7, 9, 6, 10, 5, 11, 4, 12, 3, 13, 2, 14, 1, 15]
  var short = List.filled(19, 0), lengths = List<Int>()
  for at in 0..@next(4) + 4 { short[order[at]] = @next(3) }
  code = Code(short)
  while lengths.size < total {
    symbol = @symbol(code)
    match symbol {
      16 => lengths.grow_by(3 + @next(2), lengths[lengths.size - 1])
      17 => lengths.grow_by(3 + @next(3), 0)
      18 => lengths.grow_by(11 + @next(7), 0)
      else => lengths.push(symbol)
    }
  }

  (Code(lengths[..literal_count]), Code(lengths[literal_count..]))
}

fn Bits.read_block(edit self, literals: Code, distances: Code, edit out: List<u8>) {
  loop {
    symbol = @symbol(literals)
    if symbol == 256 { return }
    if symbol < 256 {
      out.push(u8(symbol))
      continue
    }

    length = if symbol == 285 { 258 } else { 3 + @widened(symbol - 257, 4) }
    distance_symbol = @symbol(distances)
    distance = 1 + @widened(distance_symbol, 2)
    for _ in 0..length { out.push(out[out.size - distance]) }
  }
}

// Each `group` of symbols takes one more extra bit than the group before it.
fn Bits.widened(edit self, symbol: Int, group: Int) -> Int {
  extra = symbol / group - 1
  if extra <= 0 { symbol } else { ((group + symbol % group) << extra) + @next(extra) }
}
