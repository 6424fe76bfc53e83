// Reads the PNG files that Chromium writes, so that a test can look at a saved picture.
import colors

pub type Picture { pub readonly width: Int, pub readonly height: Int, bytes: List<u8> }

pub fn Picture.color_at(self, x: Int, y: Int) -> colors.Color {
  at = 4 * (y * @width + x)
  colors.rgb(@bytes[at], @bytes[at + 1], @bytes[at + 2]).with_alpha(@bytes[at + 3])
}

pub fn read(file: [u8]) -> Picture {
  // The pixels have to be 8-bit red, green, blue and alpha, and not interlaced.
  require file[1..4] == "PNG".bytes and file[24] == 8 and file[25] == 6 and file[28] == 0

  var packed = List<u8>(), at = 8
  while file.be32(at) is some(size) {
    if file[at + 4..at + 8] == "IDAT".bytes { packed.extend(file[at + 8..at + 8 + Int(size)]) }
    at += 12 + Int(size)
  }

  (width, height) = (Int(file.be32(16) else 0), Int(file.be32(20) else 0))
  Picture { width, height, bytes: unfilter(inflate(packed[2..]), 4 * width) }
}

// Each row begins with a byte that says how its others were predicted from their neighbors.
fn unfilter(rows: [u8], row_size: Int) -> List<u8> {
  var bytes = List<u8>()
  for row in rows.chunks(row_size + 1) {
    for column, residue in row[1..] {
      (at, has_left, has_above) = (bytes.size, column >= 4, bytes.size >= row_size)
      left = if has_left { Int(bytes[at - 4]) } else { 0 }
      above = if has_above { Int(bytes[at - row_size]) } else { 0 }
      corner = if has_left and has_above { Int(bytes[at - row_size - 4]) } else { 0 }
      predicted = match row[0] {
        0 => 0
        1 => left
        2 => above
        3 => (left + above) / 2
        else => [left, above, corner].min_by(it => (left + above - corner - it).abs()) else 0
      }

      bytes.push(u8.wrap(predicted + residue))
    }
  }

  bytes
}

data Bits { bytes: [u8], at: Int = 0 }

fn Bits.number(edit self, size: Int) -> Int {
  var value = 0
  for place in 0..size {
    value |= Int((@bytes[@at / 8] >> (@at % 8)) & 1) << place
    @at += 1
  }

  value
}

// A Huffman code, as the symbols of each length.
type Code = List<List<Int>>

fn code_of(lengths: [Int]) -> Code {
  var code = List.filled(16, List<Int>())
  for symbol, length in lengths { code[length].push(symbol) }
  code
}

fn Bits.symbol(edit self, code: Code) -> Int {
  var rank = 0
  for symbols in code[1..] {
    rank = 2 * rank + @number(1)
    if rank < symbols.size { return symbols[rank] }
    rank -= symbols.size
  }

  panic("those bits aren't in the code")
}

// DEFLATE, from RFC 1951.
fn inflate(packed: [u8]) -> List<u8> {
  var bits = Bits { bytes: packed }, bytes = List<u8>()
  loop {
    is_last = bits.number(1) == 1
    kind = bits.number(2)
    if kind == 0 {
      bits.at = bits.at.round_up(8)
      size = bits.number(32) & 0xffff
      for _ in 0..size { bytes.push(u8(bits.number(8))) }
    } else {
      (literals, distances) = if kind == 1 { fixed_codes() } else { bits.codes() }
      bits.block(literals, distances, edit bytes)
    }

    if is_last { return bytes }
  }
}

fn fixed_codes() -> (Code, Code) {
  lengths = List.filled(144, 8) + List.filled(112, 9) + List.filled(24, 7) + List.filled(8, 8)
  (code_of(lengths), code_of(List.filled(30, 5)))
}

fn Bits.codes(edit self) -> (Code, Code) {
  literal_count = 257 + @number(5)
  total = literal_count + 1 + @number(5)
  given = 4 + @number(4)
  var first = List.filled(19, 0), lengths = List<Int>()
  for symbol in [16, 17, 18, 0, 8, 7, 9, 6, 10, 5, 11, 4, 12, 3, 13, 2, 14, 1, 15][..given] {
    first[symbol] = @number(3)
  }

  code = code_of(first)
  while lengths.size < total {
    (length, times) = match @symbol(code) {
      16 => (lengths[lengths.size - 1], 3 + @number(2))
      17 => (0, 3 + @number(3))
      18 => (0, 11 + @number(7))
      other => (other, 1)
    }

    lengths.grow_by(times, length)
  }

  (code_of(lengths[..literal_count]), code_of(lengths[literal_count..]))
}

fn Bits.block(edit self, literals: Code, distances: Code, edit bytes: List<u8>) {
  loop {
    symbol = @symbol(literals)
    if symbol == 256 { return }
    if symbol < 256 {
      bytes.push(u8(symbol))
      continue
    }

    size = if symbol == 285 { 258 } else { 3 + @in_band(symbol - 257, 4) }
    distance = 1 + @in_band(@symbol(distances), 2)
    for _ in 0..size { bytes.push(bytes[bytes.size - distance]) }
  }
}

// A size or a distance. The bands double in width after every few, and extra bits choose within
// one.
fn Bits.in_band(edit self, band: Int, per_width: Int) -> Int {
  extra = band / per_width - 1
  if extra <= 0 { band } else { ((per_width + band % per_width) << extra) + @number(extra) }
}
