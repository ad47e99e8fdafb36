// Decodes a JPEG's Huffman-coded coefficients (ITU T.81, annexes F and G).
import cursor/bits
import ./jpeg_pixels { Block }
import ./picture { Unreadable }

pub fn damaged(what: Str) -> Unreadable { Unreadable { why: "it's a damaged JPEG: {what}" } }
fn bad_data() -> Unreadable { damaged("its compressed data isn't valid") }

// Where each coefficient goes in a block, in the order that they're stored.
pub const zigzag = zigzag_order()

fn zigzag_order() -> [u8; 64] {
  var order = [u8(0); 64]
  for i in 0..64 { order[i] = u8(i) }
  order.sort_by(at => {
    (x, y) = (at % 8, at / 8)
    (x + y, if (x + y) % 2 == 0 { x } else { y })
  })

  order
}

const quick_bits = 10

// `quick` has a symbol times 32 plus its code's length, for each value of the next few bits, or 0
// if the code is longer than those. For longer ones, `ends` has the first code past each length's,
// and `offsets` takes a code to its place in `symbols`.
pub type Huffman {
  quick: [u16; 1 << quick_bits],
  ends: [Int; 17],
  offsets: [Int; 17],
  symbols: List<u8>,
}

// `counts` says how many codes have each length from 1 to 16.
pub fn Huffman.of(counts: [u8], symbols: [u8]) -> Huffman {
  require counts.size == 16, symbols.size == counts.sum(count => Int(count))

  var huffman = Huffman {
    quick: [0; 1 << quick_bits],
    ends: [0; 17],
    offsets: [0; 17],
    symbols: copy symbols,
  }

  var code = 0, index = 0
  for length in 1..=16 {
    code *= 2
    huffman.offsets[length] = index - code
    huffman.ends[length] = code + counts[length - 1]
    if huffman.ends[length] > 1 << length { fail damaged("a Huffman table has too many codes") }
    while code < huffman.ends[length] {
      if length <= quick_bits {
        spare = quick_bits - length
        huffman.quick[code << spare..(code + 1) << spare].fill(
          u16(Int(symbols[index]) * 32 + length)
        )
      }

      (code, index) = (code + 1, index + 1)
    }
  }

  huffman
}

fn Huffman.long_entry(self, ahead: u64) -> u16 {
  for length in quick_bits + 1..=16 {
    code = Int(ahead >> (64 - length))
    if code < @ends[length] {
      return u16(Int(@symbols[code + @offsets[length]]) * 32 + length)
    }
  }

  fail bad_data()
}

// Reads the data between two markers. Past its end it reads zeros, so call `check_end` often.
// `empty_blocks` counts the blocks, from the next one, that have no new coefficients in this scan.
pub type Input { data: List<u8>, position: Size = 0, empty_blocks: Int = 0 }

// Takes the data from `at` up to the next marker, and leaves `at` there.
pub fn Input.take_from(file: [u8], edit at: Size) -> Input {
  var data = List<u8>()
  loop {
    end = at + file[at..].find_or_end(0xff)
    data.extend(file[at..end])
    at = end

    // A 0xff in the data is followed by 0, so that it doesn't look like a marker.
    if file.get(end + 1) != 0 { return Input { data } }
    data.push(0xff)
    at += 2
  }
}

pub fn Input.check_end(self) {
  if @position > 8 * @data.size { fail damaged("it ends too soon") }
}

inline fn Input.symbol(edit self, huffman: Huffman) -> Int {
  ahead = bits.peek_at(@data, @position)
  var entry = huffman.quick[Int(ahead >> (64 - quick_bits))]
  if entry == 0 { entry = huffman.long_entry(ahead) }
  @position += entry & 31
  entry >> 5
}

inline fn Input.unsigned(edit self, count: Int) -> Int {
  require 0 <= count <= 15

  value = Int(bits.peek_at(@data, @position) >> 1 >> (63 - count))
  @position += count
  value
}

// The lower half of the values stand for negative numbers.
inline fn Input.signed(edit self, count: Int) -> Int {
  require 0 <= count <= 15

  value = @unsigned(count)
  value - Int(2 * value < 1 << count) * ((1 << count) - 1)
}

inline fn coefficient(value: Int) -> i16 { i16.of(value) else fail bad_data() }

// What one scan holds of each block: the coefficients from `first` to `last` in zigzag order, down
// to the bit `low_bit`. A refinement has only that bit. A baseline scan has everything.
pub data Band { first: Size, last: Size, low_bit: Size, is_refinement: Bool }
  where first <= last <= 63, low_bit <= 13

// A block's first coefficient is stored as its difference from the previous block's.
pub fn Input.read_dc(
  edit self,
  huffman: Huffman,
  band: Band,
  edit previous: Int,
  edit block: Block,
) {
  size = @symbol(huffman)
  if size > 15 { fail bad_data() }
  previous += @signed(size)
  block[0] = coefficient(previous * (1 << band.low_bit))
}

pub fn Input.refine_dc(edit self, band: Band, edit block: Block) {
  block[0] |= i16(@unsigned(1) << band.low_bit)
}

// Each symbol is a run of zeros and the size of the coefficient after them, or else ends the block.
pub fn Input.read_ac(edit self, huffman: Huffman, band: Band, edit block: Block) {
  var k = max(band.first, 1)
  while @empty_blocks == 0 and k <= band.last {
    symbol = @symbol(huffman)
    (zeros, size) = (symbol >> 4, symbol & 15)
    if size == 0 and zeros < 15 {
      @empty_blocks = (1 << zeros) + @unsigned(zeros)
      break
    }

    k += zeros
    if k > band.last { fail bad_data() }
    block[zigzag[k]] = coefficient(@signed(size) * (1 << band.low_bit))
    k += 1
  }

  if @empty_blocks > 0 { @empty_blocks -= 1 }
}

// Here a run counts only the coefficients that are still zero, and a new one is 1 or -1.
pub fn Input.refine_ac(edit self, huffman: Huffman, band: Band, edit block: Block) {
  var k = band.first
  while @empty_blocks == 0 and k <= band.last {
    symbol = @symbol(huffman)
    (zeros, size) = (symbol >> 4, symbol & 15)
    if size == 0 and zeros < 15 {
      @empty_blocks = (1 << zeros) + @unsigned(zeros)
      break
    }

    if size > 1 { fail bad_data() }
    value = @signed(size)
    k = @refine_past(zeros, band, k, edit block)
    if k > band.last { fail bad_data() }
    block[zigzag[k]] = coefficient(value * (1 << band.low_bit))
    k += 1
  }

  if @empty_blocks > 0 {
    _ = @refine_past(64, band, k, edit block)
    @empty_blocks -= 1
  }
}

// Passes this many zeros, and returns where the next is. The others on the way each get one more
// bit.
inline fn Input.refine_past(
  edit self,
  zeros: Int,
  band: Band,
  start: Size,
  edit block: Block,
) -> Size {
  var left = zeros
  for k in start..=band.last {
    value = Int(block[zigzag[k]])
    if value != 0 {
      block[zigzag[k]] = coefficient(value + value.sign() * (@unsigned(1) << band.low_bit))
    } else if left == 0 {
      return k
    } else {
      left -= 1
    }
  }

  band.last + 1
}
