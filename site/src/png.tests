// Reads a PNG with eight bits for each of red, green and blue, so that a test can look into one.
import test_tabs { TestColor }

// Each row of `bytes` begins with the number of its filter, which has been undone.
pub data Png { width: Int, height: Int, channels: Int, bytes: List<u8> }

pub fn Png.read(file: [u8]) -> Png {
  expect file[1..4] == "PNG" and file[24] == 8
  var packed = List<u8>(), at = 8
  while at < file.size {
    size = number_at(file, at)
    if file[at + 4..at + 8] == "IDAT" { packed.extend(file[at + 8..at + 8 + size]) }
    at += size + 12
  }

  var png = Png {
    width: number_at(file, 16),
    height: number_at(file, 20),
    channels: if file[25] == 6 { 4 } else { 3 },
    bytes: inflate(packed[2..]),
  }

  png.undo_filters()
  png
}

pub fn Png.color_at(self, x: Int, y: Int) -> TestColor {
  pixel = @bytes[y * (@width * @channels + 1) + 1 + x * @channels..]
  TestColor {
    r: pixel[0],
    g: pixel[1],
    b: pixel[2],
    a: if @channels == 4 { pixel[3] } else { 255 },
  }
}

fn number_at(file: [u8], at: Int) -> Int { Int(file.be32(at) else panic("the PNG is cut short")) }

fn Png.undo_filters(edit self) {
  (row, step) = (@width * @channels + 1, @channels)
  for y in 0..@height {
    for x in 1..row {
      at = y * row + x
      left = if x > step { Int(@bytes[at - step]) } else { 0 }
      up = if y > 0 { Int(@bytes[at - row]) } else { 0 }
      corner = if x > step and y > 0 { Int(@bytes[at - row - step]) } else { 0 }
      guess = match @bytes[y * row] {
        0 => 0
        1 => left
        2 => up
        3 => (left + up) / 2
        else => [left, up, corner].min_by(near => (left + up - corner - near).abs()) else left
      }

      @bytes[at] = u8.wrap(Int(@bytes[at]) + guess)
    }
  }
}

// The rest is RFC 1951.
data Bits { bytes: [u8], at: Int = 0 }

fn Bits.next(edit self, count: Int) -> Int {
  var number = 0
  for k in 0..count {
    number |= ((Int(@bytes[@at / 8]) >> (@at % 8)) & 1) << k
    @at += 1
  }

  number
}

// A Huffman code, as the symbols that have each length.
fn code_of(lengths: [Int]) -> List<List<Int>> {
  List.filled_by(
    16,
    length => List.filled_by(lengths.size, k => k).filter(k => lengths[k] == length),
  )
}

fn Bits.symbol(edit self, code: [List<Int>]) -> Int {
  var rest = 0
  for symbols in code[1..] {
    rest = rest * 2 + @next(1)
    if rest < symbols.size { return symbols[rest] }
    rest -= symbols.size
  }

  panic("the PNG has a bad code")
}

// The lengths of a block's two codes.
fn Bits.lengths(edit self, is_fixed: Bool) -> (List<Int>, List<Int>) {
  if is_fixed {
    literals =
      List.filled_by(288, k => if k is 144..=255 { 9 } else if k is 256..=279 { 7 } else { 8 })
    return (literals, List.filled(30, 5))
  }

  (literals, distances, given) = (@next(5) + 257, @next(5) + 1, @next(4) + 4)
  var short = [0; 19], all = List<Int>()
  for k in [16, 17, 18, 0, 8, 7, 9, 6, 10, 5, 11, 4, 12, 3, 13, 2, 14, 1, 15][..given] {
    short[k] = @next(3)
  }

  code = code_of(short)
  while all.size < literals + distances {
    match @symbol(code) {
      16 => all.grow_by(@next(2) + 3, all[all.size - 1])
      17 => all.grow_by(@next(3) + 3, 0)
      18 => all.grow_by(@next(7) + 11, 0)
      length => all.push(length)
    }
  }

  (all[..literals], all[literals..])
}

// A length or a distance, whose symbols double their reach after every `group` of them.
fn Bits.span(edit self, symbol: Int, group: Int) -> Int {
  if symbol < group { return symbol }
  extra = symbol / group - 1
  ((group + symbol % group) << extra) + @next(extra)
}

fn inflate(packed: [u8]) -> List<u8> {
  var bits = Bits { bytes: packed }, out = List<u8>(), is_last = false
  while not is_last {
    is_last = bits.next(1) == 1
    kind = bits.next(2)
    if kind == 0 {
      bits.at = bits.at.ceil_div(8) * 8
      for _ in 0..bits.next(32) % 65_536 { out.push(u8(bits.next(8))) }
      continue
    }

    lengths = bits.lengths(kind == 1)
    (literals, distances) = (code_of(lengths.0), code_of(lengths.1))
    loop {
      match bits.symbol(literals) {
        256 => break
        byte if byte < 256 => out.push(u8(byte))
        symbol => {
          length = if symbol == 285 { 258 } else { bits.span(symbol - 257, 4) + 3 }
          distance = bits.span(bits.symbol(distances), 2) + 1
          for _ in 0..length { out.push(out[out.size - distance]) }
        }
      }
    }
  }

  out
}
