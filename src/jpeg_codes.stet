// A JPEG's Huffman codes, and tables that decode more than a code at a time.
import ./picture { Unreadable }

pub fn damaged(what: Str) -> Unreadable { Unreadable { why: "it's a damaged JPEG: {what}" } }
pub fn bad_data() -> Unreadable { damaged("its compressed data isn't valid") }

const quick_bits = 10

// `quick` has a symbol times 32 plus its code's length, for each value of the next few bits, or 0
// if the code is longer than those. For longer ones, `ends` has the first code past each length's,
// and `offsets` takes a code to its place in `symbols`.
pub type Huffman {
  quick: [u16; 1 << quick_bits],
  ends: [Int; 17],
  offsets: [Int; 17],
  symbols: List<u8>,
}

// `counts` says how many codes have each length from 1 to 16.
pub fn Huffman.of(counts: [u8], symbols: [u8]) -> Huffman {
  require counts.size == 16, symbols.size == counts.sum(count => Int(count))

  var huffman = Huffman {
    quick: [0; 1 << quick_bits],
    ends: [0; 17],
    offsets: [0; 17],
    symbols: copy symbols,
  }

  var code = 0, index = 0
  for length in 1..=16 {
    code *= 2
    huffman.offsets[length] = index - code
    huffman.ends[length] = code + counts[length - 1]

    // No code may be all ones, since those pad the data.
    if huffman.ends[length] >= 1 << length or symbols.size > 256 {
      fail damaged("a Huffman table has too many codes")
    }

    while code < huffman.ends[length] {
      if length <= quick_bits {
        spare = quick_bits - length
        huffman.quick[code << spare..(code + 1) << spare].fill(
          u16(Int(symbols[index]) * 32 + length)
        )
      }

      (code, index) = (code + 1, index + 1)
    }
  }

  huffman
}

fn Huffman.long_entry(self, ahead: u64) -> u16 {
  for length in quick_bits + 1..=16 {
    code = Int(ahead >> (64 - length))
    if code < @ends[length] {
      return u16(Int(@symbols[code + @offsets[length]]) * 32 + length)
    }
  }

  0
}

// Returns the symbol that `ahead` starts with, and the length of its code.
pub inline fn Huffman.next(self, ahead: u64) -> (Int, Int) {
  (symbol, length) = @next_within(ahead, 16)
  if length == 0 { fail bad_data() }
  (symbol, length)
}

// The same, but the length is 0 unless there's a code of at most `bits`.
pub inline fn Huffman.next_within(self, ahead: u64, bits: Int) -> (Int, Int) {
  var entry = @quick[Int(ahead >> (64 - quick_bits))]
  if entry == 0 and bits > quick_bits { entry = @long_entry(ahead) }
  (Int(entry >> 5), if (entry & 31) <= bits { Int(entry & 31) } else { 0 })
}

// The number in the first `count` bits of `ahead`.
pub inline fn unsigned(ahead: u64, count: Int) -> Int {
  require 0 <= count <= 63

  Int(ahead >> 1 >> (63 - count))
}

// The lower half of the values stand for negative numbers.
pub inline fn signed(ahead: u64, count: Int) -> Int {
  require 0 <= count <= 15

  unsigned(ahead, count) - (Int(ahead >> 63 == 0) << count) + Int(ahead >> 63 == 0)
}

// A symbol is a run of zeros and the size of the coefficient after them. These two have no size.
pub const end_of_block = 0x00
pub const sixteen_zeros = 0xf0

pub const step_bits = 11
pub const step_count = 1 << step_bits

// The most bits that a step takes, and what's added to them if it ends the block.
const max_step_bits = 22
pub const ends_block = 0x80

// What the next few bits hold: up to three coefficients, and maybe the block's end. It passes
// `advance` places, and the last of those has the number in all of its bits, plus `bias`. So the
// last coefficient's low bits needn't be among those that were looked up.
pub data Step {
  bits: u8,
  advance: u8,
  first_at: u8,
  second_at: u8,
  first: i8,
  second: i8,
  bias: i16,
} where first_at < advance, second_at < advance

// No block has room for this one, which stands for any bits that don't fit a step.
pub const no_step = Step {
  bits: 0,
  advance: 65,
  first_at: 0,
  second_at: 0,
  first: 0,
  second: 0,
  bias: 0,
}

pub inline fn Step.last(self, ahead: u64) -> i16 {
  i16.wrap(ahead >> Int((0 -% @bits) & 63)) +% @bias
}

// Returns the steps that start with a symbol of `dc`, or else of `ac`, and go on with those of
// `ac`. A block that has no `ac` ends after its first symbol.
pub fn steps(dc: Huffman?, ac: Huffman?, max_size: Int = 15) -> List<Step> {
  var found = List.filled(step_count, no_step), index = 0
  while index < step_count {
    (step, looked_at) = step_from(u64(index) << (64 - step_bits), dc, ac, max_size)
    alike = 1 << (step_bits - looked_at)
    found[index..index + alike].fill(step)
    index += alike
  }

  found
}

// Also returns how many of the bits decided it.
inline fn step_from(start: u64, dc: Huffman?, ac: Huffman?, max_size: Int) -> (Step, Int) {
  var values = [0; 3], places = [0; 3], count = 0, advance = 0, used = 0, ends = false
  while used < step_bits and not ends {
    is_dc = count == 0 and dc is not none
    huffman: read Huffman = (if is_dc { dc } else { ac }) else break
    (symbol, length) = huffman.next_within(start <<% used, step_bits - used)
    (zeros, size) = if is_dc { (0, symbol) } else { (symbol >> 4, symbol & 15) }

    // A coefficient's sign is its first bit.
    if length == 0 or used + length + min(size, 1) > step_bits { break }
    if not is_dc and symbol == end_of_block {
      (used, ends) = (used + length, true)
      break
    }

    is_run_of_blocks = not is_dc and size == 0 and symbol != sixteen_zeros
    if is_run_of_blocks or size > max_size or used + length + size > max_step_bits { break }
    if count == 3 or (count > 0 and values[count - 1].abs() > 127) { break }
    (values[count], places[count]) = (signed(start <<% (used + length), size), advance + zeros)
    (count, advance, used, ends) =
      (count + 1, advance + zeros + 1, used + length + size, ac is none)
  }

  if used == 0 { return (no_step, step_bits) }

  // The last value is written last, so a step with fewer has the others write to its place.
  last = max(count, 1) - 1
  step = Step {
    bits: u8(used) | (if ends { ends_block } else { 0 }),
    advance: u8(max(advance, 1)),
    first_at: u8(places[0]),
    second_at: u8(places[min(1, last)]),
    first: i8.wrap(values[0]),
    second: i8.wrap(values[1]),
    bias: i16.wrap(values[last] - unsigned(start, used)),
  }

  (step, if ends { min(used, step_bits) } else { step_bits })
}
