// Reads a scan that adds one bit to a band of coefficients. Its runs count only the coefficients
// that are still zero, and a new one is 1 or -1. Each of the others on the way has a bit that
// corrects it. Those bits are only collected at first, and are applied to a whole block at once.
import masks
import cpu/simd512
import cursor/bits { peek_at }
import ./area { Span }
import ./jpeg_codes { Huffman, Refinements, bad_data, refinement_bits, signed, unsigned }
import ./jpeg_transform { Block }
import ./jpeg_scan { Band, Cursor, check_end }

// `known` has a bit for each coefficient of the band that wasn't zero before this scan, and
// `corrections` has their bits, with the last lowest. `before` says, for each zero in turn, how
// many of them come before it.
type Layout { known: u64, corrections: u64, before: [u8; 80] }

// Scratch space, which has the blocks that were last read.
pub type Refiner { layouts: List<Layout> = [] }

pub fn Refiner.new() -> Refiner { Refiner {} }

// `before` for a band of eight coefficients, as the bytes of a word.
const before_in_byte = count_before_zeros()

fn count_before_zeros() -> [u64; 256] {
  var words = [u64(0); 256]
  for known in 0..256 {
    var ones = 0, zeros = 0
    for k in 0..8 {
      if ((known >> k) & 1) == 1 {
        ones += 1
      } else {
        words[known] |= u64(ones) << (8 * zeros)
        zeros += 1
      }
    }
  }

  words
}

simd fn lay_out(blocks: [Block], band: Band, edit layouts: [Layout]) {
  require layouts.size == blocks.size

  simd512.enable()
  in_band = (~u64(0) >> (63 - band.last)) & (~u64(0) <<% band.first)
  first = band.first
  for i, block in blocks {
    edit layout = layouts[i]
    layout.known = masks.bitmask_x64(k => block[k] != 0) & in_band
    known = layout.known >> first
    var ones = 0
    for byte in 0..8 {
      part = (known >> (8 * byte)) & 0xff
      layout.before.store_le64(
        8 * byte - ones,
        before_in_byte[Int(part)] +% u64.wrap(ones) *% 0x0101_0101_0101_0101,
      )
      ones += part.count_ones()
    }
  }
}

// Stores the new coefficients, and leaves the corrections for `correct`.
pub simd fn Refiner.read(
  edit self,
  data: [u8],
  huffman: Huffman,
  refinements: Refinements,
  band: Band,
  edit cursor: Cursor,
  edit blocks: [Block],
) {
  @layouts.grow_to(blocks.size, Layout { known: 0, corrections: 0, before: [0; 80] })
  edit layouts = @layouts[..blocks.size]
  lay_out(blocks, band, edit layouts)
  var position = cursor.position, empty_blocks = cursor.empty_blocks
  for i in 0..blocks.size {
    edit layout = layouts[i]
    edit coefficients = blocks[i][band.first..=band.last]
    count = layout.known.count_ones()
    zero_count = coefficients.size - count

    // These count the zeros and the others that have been passed.
    var zeros = 0, passed = 0, corrections: u64 = 0
    var ahead = peek_at(data, position)
    while empty_blocks == 0 and zeros + passed < coefficients.size {
      window = peek_at(data, position)
      var next = refinements[Int(ahead >> (64 - refinement_bits))]
      if zeros + next.zeros >= zero_count {
        (symbol, length) = huffman.next(window)
        (run, size) = (symbol >> 4, symbol & 15)
        if size == 0 and run < 15 {
          empty_blocks = (1 << run) + unsigned(window <<% length, run)
          position += length + run
          break
        }

        if size > 1 or zeros + run >= zero_count { fail bad_data() }
        value = i16(signed(window <<% length, size) * (1 << band.low_bit))
        next = jpeg_codes.Refinement { bits: u8(length + size), zeros: u8(run), value }
      }

      zeros += next.zeros
      before = Int(layout.before[zeros])
      coefficients[zeros + before] = next.value
      zeros += 1
      more = before - passed
      passed = before
      position += next.bits
      if more <= 30 {
        rest = window <<% Int(next.bits & 63)
        corrections = (corrections <<% more) | u64(unsigned(rest, more))
        ahead = rest <<% more
        position += more
      } else {
        add_corrections(data, more, edit position, edit corrections)
        ahead = peek_at(data, position)
      }
    }

    if empty_blocks > 0 {
      add_corrections(data, count - passed, edit position, edit corrections)
      empty_blocks -= 1
    }

    layout.corrections = corrections
    check_end(data, position)
  }

  cursor = Cursor { position, empty_blocks }
}

inline fn add_corrections(data: [u8], count: Int, edit position: Size, edit corrections: u64) {
  var left = count
  if left > 32 {
    corrections = (corrections <<% 32) | (peek_at(data, position) >> 32)
    (position, left) = (position + 32, left - 32)
  }

  corrections = (corrections <<% left) | u64(unsigned(peek_at(data, position), left))
  position += left
}

// Moves each coefficient whose bit is set away from zero, in some of the blocks that were just
// read.
pub simd fn Refiner.correct(self, band: Band, edit blocks: [Block], span: Span) {
  simd512.enable()
  step = i16(1 << band.low_bit)
  for i in span.start..span.end {
    chosen = deposit(@layouts[i].corrections, @layouts[i].known)
    edit block = blocks[i]
    if (masks.bitmask_x64(k => block[k] == i16.min_value()) & chosen) != 0 { fail bad_data() }
    var moved = [i16(0); 64]
    for k in 0..64 {
      moved[k] = if block[k] < 0 { block[k] -% step } else { block[k] +% step }
    }

    for k in 0..64 {
      block[k] = if ((chosen >> k) & 1) != 0 { moved[k] } else { block[k] }
    }
  }
}

// Deals out `bits` to the set bits of `places`, with the lowest going to the highest.
inline fn deposit(bits: u64, places: u64) -> u64 {
  var later = [u8(0); 64], values = [u8(0); 64], dealt = [u8(0); 64]
  for k in 0..64 {
    later[k] = if ((places >> 1 >> k) & 1) != 0 { 1 } else { 0 }
  }

  later =
    add_later(add_later(add_later(add_later(add_later(add_later(later, 1), 2), 4), 8), 16), 32)
  for k in 0..64 {
    values[k] = if ((bits >> k) & 1) != 0 { 1 } else { 0 }
  }

  for k in 0..64 { dealt[k] = values[Int(later[k] & 63)] }
  masks.bitmask_x64(k => dealt[k] != 0) & places
}

inline fn add_later(counts: [u8; 64], distance: Int) -> [u8; 64] {
  var out = [u8(0); 64]
  for k in 0..64 {
    out[k] = counts[k] +% (if k + distance < 64 { counts[k + distance] } else { 0 })
  }

  out
}
