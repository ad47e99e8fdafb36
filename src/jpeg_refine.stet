// Reads a scan that adds one bit to a band of coefficients. Its runs count only the coefficients
// that are still zero, and a new one is 1 or -1. Each of the others on the way has a bit that
// corrects it. Those bits are only collected at first, and are applied to a whole block at once.
import masks
import cpu/simd512
import cursor/bits { peek_at }
import ./area { Span }
import ./jpeg_codes { Huffman, bad_data, signed, sixteen_zeros, unsigned }
import ./jpeg_transform { Block }
import ./jpeg_scan { Band, Cursor, check_end }

const symbol_bits = 10

// What the next few bits hold, which `bits` counts. Up to 15, `run` is how many zeros to pass
// before a coefficient with this `sign`. From `first_end`, the bits are followed by a count of
// blocks that end here. `shift` finds the run's byte in a word.
type Symbol { bits: u8, run: u8, shift: u8, sign: i8 }

const first_end = 16
const unknown = Symbol { bits: 0, run: 255, shift: 0, sign: 0 }

pub type Symbols = [Symbol; 1 << symbol_bits]

pub fn symbols(huffman: Huffman) -> Box<Symbols> {
  var found = Box.of([unknown; 1 << symbol_bits])
  for index in 0..1 << symbol_bits {
    ahead = u64(index) << (64 - symbol_bits)
    (code, length) = huffman.next_within(ahead, symbol_bits)
    if length > 0 and length + (code & 15) <= symbol_bits {
      found[index] = Symbol.of(code, length, ahead)
    }
  }

  found
}

fn Symbol.of(code: Int, length: Int, ahead: u64) -> Symbol {
  (run, size) = (code >> 4, code & 15)
  if size > 1 { return unknown }
  if size == 0 and code != sixteen_zeros {
    return Symbol { bits: u8(length), run: u8(first_end + run), shift: 0, sign: 0 }
  }

  Symbol {
    bits: u8(length + size),
    run: u8(run),
    shift: u8(run % 8 * 8),
    sign: i8(signed(ahead <<% length, size)),
  }
}

// `known` has a bit for each coefficient of the band that wasn't zero before this scan, and
// `corrections` has their bits, with the last lowest. `before` says, for each zero in turn, how
// many of them come before it. Past the last zero, it has them all.
type Layout { known: u64, corrections: u64, before: [u8; 80] }

// Scratch space, which has the blocks that were last read.
pub type Refiner { layouts: List<Layout> = [] }

pub fn Refiner.new() -> Refiner { Refiner {} }

const every_byte: u64 = 0x0101_0101_0101_0101

// `before` for a band of eight coefficients, as the bytes of a word.
const before_in_byte = count_before_zeros()

fn count_before_zeros() -> [u64; 256] {
  var words = [u64(0); 256]
  for known in 0..256 {
    var ones = 0, zeros = 0
    for k in 0..8 {
      if ((known >> k) & 1) == 1 {
        ones += 1
      } else {
        words[known] |= u64(ones) << (8 * zeros)
        zeros += 1
      }
    }

    for past in zeros..8 { words[known] |= u64(ones) << (8 * past) }
  }

  words
}

simd fn lay_out(blocks: [Block], band: Band, edit layouts: [Layout]) {
  require layouts.size == blocks.size

  simd512.enable()
  in_band = (~u64(0) >> (63 - band.last)) & (~u64(0) <<% band.first)
  first = band.first
  for i, block in blocks {
    edit layout = layouts[i]
    layout.known = masks.bitmask_x64(k => block[k] != 0) & in_band
    known = layout.known >> first
    count = u8(known.count_ones())
    for k in 0..64 { layout.before[k] = count }
    for k in 64..80 { layout.before[k] = count }
    lay_out_bytes(known, 0, edit layout.before)

    // Only large coefficients are known by now, and few of those are at high frequencies.
    if (known >> 32) != 0 { lay_out_bytes(known, 4, edit layout.before) }
  }
}

inline fn lay_out_bytes(known: u64, first: Int, edit before: [u8; 80]) {
  for byte in first..first + 4 {
    ones = (known & ((u64(1) << (8 * byte)) - 1)).count_ones()
    word = before_in_byte[Int((known >> (8 * byte)) & 0xff)]
    before.store_le64(8 * byte - ones, word +% u64(ones) *% every_byte)
  }
}

// How far the reading has come: to a block, and past this many of its zeros and of its others.
data Progress { block: Size = 0, zeros: Size = 0, passed: Size = 0, corrections: u64 = 0 }

// Stores the new coefficients, and leaves the corrections for `correct`.
pub fn Refiner.read(
  edit self,
  data: [u8],
  huffman: Huffman,
  table: Symbols,
  band: Band,
  edit cursor: Cursor,
  edit blocks: [Block],
) {
  @layouts.grow_to(blocks.size, Layout { known: 0, corrections: 0, before: [0; 80] })
  edit layouts = @layouts[..blocks.size]
  lay_out(blocks, band, edit layouts)
  var progress = Progress {}
  loop {
    read_quickly(data, table, band, edit cursor, edit progress, edit layouts, edit blocks)
    if progress.block == blocks.size { return }
    i = progress.block
    progress.read_symbol(data, huffman, band, edit cursor, edit layouts[i], edit blocks[i])
  }
}

// With its symbol, this many corrections leave enough of a window to look up the next.
const quick_corrections = 32

// Stops at anything unusual, which includes the band's last coefficient and the end of the data.
simd fn read_quickly(
  data: [u8],
  table: Symbols,
  band: Band,
  edit cursor: Cursor,
  edit progress: Progress,
  edit layouts: [Layout],
  edit blocks: [Block],
) {
  require layouts.size == blocks.size

  (first, last, step) = (band.first, band.last, i16(1 << band.low_bit))
  var position = u64(cursor.position)
  var empty_blocks: Int = cursor.empty_blocks
  var i: Int = progress.block
  var zeros = u64(progress.zeros), passed = u64(progress.passed), corrections = progress.corrections
  var ahead = peek_at(data, cursor.position)

  // A block never takes this much, so nothing here reads past the end.
  while i < blocks.size and (position >> 3) + 128 < u64(data.size) {
    edit layout = layouts[i]
    edit coefficients = blocks[i][first..last]
    window_start = Int(position >> 3)
    near = data[window_start..window_start + 128]
    var bit = position & 7, window = peek(near, bit), used: u64 = 0
    if empty_blocks == 0 {
      var symbol = table[Int(ahead >> (64 - symbol_bits))]
      while symbol.run < first_end {
        // These are loaded while the symbol is, so that only a shift has to wait for it.
        low = layout.before.load_le64(Int(zeros)) -% passed *% every_byte
        high = layout.before.load_le64(Int(zeros) + 8) -% passed *% every_byte
        (from_low, from_high) = (low >> Int(symbol.shift & 63), high >> Int(symbol.shift & 63))
        more = (if symbol.run < 8 { from_low } else { from_high }) & 63
        place = zeros +% passed +% u64(symbol.run) +% more
        if place >= u64(coefficients.size) or more > quick_corrections { break }

        rest = window <<% Int(symbol.bits & 63)
        ahead = rest <<% Int(more)
        coefficients[Int(place)] = i16(symbol.sign) *% step
        corrections = (corrections <<% Int(more)) | (rest >> 1 >> Int(more ^ 63))
        (zeros, passed, bit) =
          (zeros +% u64(symbol.run) +% 1, passed +% more, bit +% u64(symbol.bits) +% more)
        (symbol, window) = (table[Int(ahead >> (64 - symbol_bits))], peek(near, bit))
      }

      if symbol.run < first_end or symbol.run == unknown.run {
        position = (position & ~u64(7)) +% bit
        break
      }

      extra = Int(symbol.run - first_end)
      empty_blocks = (1 << extra) + unsigned(window <<% Int(symbol.bits & 63), extra)
      used = u64(symbol.bits) +% u64(extra)
    }

    more = u64(layout.before[79]) -% passed
    position = (position & ~u64(7)) +% bit +% used
    if used +% more > symbol_bits + quick_corrections { break }
    rest = window <<% Int(used & 63)
    layout.corrections = (corrections <<% Int(more & 63)) | (rest >> 1 >> Int((more ^ 63) & 63))
    (ahead, position) = (rest <<% Int(more & 63), position +% more)
    (i, empty_blocks, zeros, passed) = (i + 1, empty_blocks - 1, 0, 0)
  }

  cursor = Cursor { position: Int(position), empty_blocks }
  progress = Progress { block: i, zeros: Int(zeros), passed: Int(passed), corrections }
}

inline fn peek(data: [u8], bit: u64) -> u64 { data.load_be64(Int(bit >> 3)) <<% Int(bit & 7) }

// Reads any one symbol, or the rest of a block that has no more.
fn Progress.read_symbol(
  edit self,
  data: [u8],
  huffman: Huffman,
  band: Band,
  edit cursor: Cursor,
  edit layout: Layout,
  edit block: Block,
) {
  var before = layout.known.count_ones(), is_last = true
  if cursor.empty_blocks > 0 {
    cursor.empty_blocks -= 1
  } else {
    window = peek_at(data, cursor.position)
    (code, length) = huffman.next(window)
    symbol = Symbol.of(code, length, window)
    if symbol == unknown { fail bad_data() }
    cursor.position += symbol.bits
    if symbol.run >= first_end {
      extra = Int(symbol.run - first_end)
      cursor.empty_blocks = (1 << extra) + unsigned(window <<% length, extra) - 1
      cursor.position += extra
    } else {
      @zeros += symbol.run
      before = layout.before[@zeros]
      k = band.first + @zeros + before
      if k > band.last { fail bad_data() }
      block[k] = i16(symbol.sign) * i16(1 << band.low_bit)
      (@zeros, is_last) = (@zeros + 1, k == band.last)
    }
  }

  while @passed < before {
    more = min(before - @passed, quick_corrections)
    @corrections = (@corrections <<% more) | u64(unsigned(peek_at(data, cursor.position), more))
    (@passed, cursor.position) = (@passed + more, cursor.position + more)
  }

  if is_last {
    layout.corrections = @corrections
    check_end(data, cursor.position)
    self = Progress { block: @block + 1 }
  }
}

// Moves each coefficient whose bit is set away from zero, in some of the blocks that were just
// read.
pub simd fn Refiner.correct(self, band: Band, edit blocks: [Block], span: Span) {
  simd512.enable()
  step = i16(1 << band.low_bit)
  for i in span.start..span.end {
    chosen = deposit(@layouts[i].corrections, @layouts[i].known)
    edit block = blocks[i]
    if (masks.bitmask_x64(k => block[k] == i16.min_value()) & chosen) != 0 { fail bad_data() }
    var moved = [i16(0); 64]
    for k in 0..64 {
      moved[k] = if block[k] < 0 { block[k] -% step } else { block[k] +% step }
    }

    for k in 0..64 {
      block[k] = if ((chosen >> k) & 1) != 0 { moved[k] } else { block[k] }
    }
  }
}

// Deals out `bits` to the set bits of `places`, with the lowest going to the highest.
inline fn deposit(bits: u64, places: u64) -> u64 {
  var later = [u8(0); 64], values = [u8(0); 64], dealt = [u8(0); 64]
  for k in 0..64 {
    later[k] = if ((places >> 1 >> k) & 1) != 0 { 1 } else { 0 }
  }

  later =
    add_later(add_later(add_later(add_later(add_later(add_later(later, 1), 2), 4), 8), 16), 32)
  for k in 0..64 {
    values[k] = if ((bits >> k) & 1) != 0 { 1 } else { 0 }
  }

  for k in 0..64 { dealt[k] = values[Int(later[k] & 63)] }
  masks.bitmask_x64(k => dealt[k] != 0) & places
}

inline fn add_later(counts: [u8; 64], distance: Int) -> [u8; 64] {
  var out = [u8(0); 64]
  for k in 0..64 {
    out[k] = counts[k] +% (if k + distance < 64 { counts[k + distance] } else { 0 })
  }

  out
}
