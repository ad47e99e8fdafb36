// A JPEG's Huffman codes, and tables that decode more than a code at a time.
import ./picture { Unreadable }

pub fn damaged(what: Str) -> Unreadable { Unreadable { why: "it's a damaged JPEG: {what}" } }
pub fn bad_data() -> Unreadable { damaged("its compressed data isn't valid") }

const quick_bits = 10

// `quick` has a symbol times 32 plus its code's length, for each value of the next few bits, or 0
// if the code is longer than those. For longer ones, `ends` has the first code past each length's,
// and `offsets` takes a code to its place in `symbols`.
pub type Huffman {
  quick: [u16; 1 << quick_bits],
  ends: [Int; 17],
  offsets: [Int; 17],
  symbols: List<u8>,
}

// `counts` says how many codes have each length from 1 to 16.
pub fn Huffman.of(counts: [u8], symbols: [u8]) -> Huffman {
  require counts.size == 16, symbols.size == counts.sum(count => Int(count))

  var huffman = Huffman {
    quick: [0; 1 << quick_bits],
    ends: [0; 17],
    offsets: [0; 17],
    symbols: copy symbols,
  }

  var code = 0, index = 0
  for length in 1..=16 {
    code *= 2
    huffman.offsets[length] = index - code
    huffman.ends[length] = code + counts[length - 1]
    if huffman.ends[length] > 1 << length { fail damaged("a Huffman table has too many codes") }
    while code < huffman.ends[length] {
      if length <= quick_bits {
        spare = quick_bits - length
        huffman.quick[code << spare..(code + 1) << spare].fill(
          u16(Int(symbols[index]) * 32 + length)
        )
      }

      (code, index) = (code + 1, index + 1)
    }
  }

  huffman
}

fn Huffman.long_entry(self, ahead: u64) -> u16 {
  for length in quick_bits + 1..=16 {
    code = Int(ahead >> (64 - length))
    if code < @ends[length] {
      return u16(Int(@symbols[code + @offsets[length]]) * 32 + length)
    }
  }

  fail bad_data()
}

// Returns the symbol that `ahead` starts with, and the length of its code.
pub inline fn Huffman.next(self, ahead: u64) -> (Int, Int) {
  var entry = @quick[Int(ahead >> (64 - quick_bits))]
  if entry == 0 { entry = @long_entry(ahead) }
  (Int(entry >> 5), Int(entry & 31))
}

// The same, but the length is 0 unless the code is a short one.
pub inline fn Huffman.next_short(self, ahead: u64) -> (Int, Int) {
  entry = @quick[Int(ahead >> (64 - quick_bits))]
  (Int(entry >> 5), Int(entry & 31))
}

// The number in the first `count` bits of `ahead`.
pub inline fn unsigned(ahead: u64, count: Int) -> Int {
  require 0 <= count <= 63

  Int(ahead >> 1 >> (63 - count))
}

// The lower half of the values stand for negative numbers.
pub inline fn signed(ahead: u64, count: Int) -> Int {
  require 0 <= count <= 15

  unsigned(ahead, count) - (Int(ahead >> 63 == 0) << count) + Int(ahead >> 63 == 0)
}

// A symbol is a run of zeros and the size of the coefficient after them. These two have no size.
pub const end_of_block = 0x00
pub const sixteen_zeros = 0xf0

pub const pair_bits = 11

// What the next few bits hold: up to two coefficients, and maybe the block's end. The places count
// from the next coefficient, and a pair only applies if the band goes on for `reach` more.
pub data Pair { bits: u8, reach: u8, first_at: u8, second_at: u8, first: i16, second: i16 }

// It's added to `bits` if the block ends.
pub const ends_block = 0x80

pub type Pairs = [Pair; 1 << pair_bits]

// The coefficients are shifted up to `low_bit`. What doesn't fit gets a pair that never applies.
pub fn Huffman.pairs(self, low_bit: Size) -> Box<Pairs> {
  var pairs = Box.of(
    [Pair { bits: 0, reach: 64, first_at: 0, second_at: 0, first: 0, second: 0 }; 1 << pair_bits]
  )
  var index = 0
  while index < 1 << pair_bits {
    var pair = Pair { bits: 0, reach: 0, first_at: 0, second_at: 0, first: 0, second: 0 }
    var used = 0, found = 0, place = 0, spare = 0
    loop {
      ahead = u64(index) << (64 - pair_bits) <<% used
      (symbol, length) = @next_short(ahead)
      (zeros, size) = (symbol >> 4, symbol & 15)
      if length == 0 or used + length + size > pair_bits { break }
      if symbol == end_of_block {
        (pair.reach, pair.bits) = (u8(place), u8(used + length) | ends_block)
        spare = pair_bits - used - length
        break
      }

      if found == 2 or (size == 0 and symbol != sixteen_zeros) or size + low_bit > 15 { break }
      (pair.second_at, pair.second) =
        (u8(place + zeros), i16(signed(ahead <<% length, size) * (1 << low_bit)))
      if found == 0 { (pair.first_at, pair.first) = (pair.second_at, pair.second) }
      (used, found, place) = (used + length + size, found + 1, place + zeros + 1)
      (pair.reach, pair.bits) = (pair.second_at, u8(used))
    }

    if pair.bits != 0 { pairs[index..index + (1 << spare)].fill(pair) }
    index += 1 << spare
  }

  pairs
}

pub const refinement_bits = 10

// A refining scan's next symbol with its sign: the zeros to pass, and the coefficient after them.
pub data Refinement { bits: u8, zeros: u8, value: i16 }

// It stands for `zeros` if the bits hold anything else. No band has that many.
pub const other_symbol = 64

pub type Refinements = [Refinement; 1 << refinement_bits]

pub fn Huffman.refinements(self, low_bit: Size) -> Box<Refinements> {
  var found = Box.of([Refinement { bits: 0, zeros: other_symbol, value: 0 }; 1 << refinement_bits])
  for index in 0..1 << refinement_bits {
    ahead = u64(index) << (64 - refinement_bits)
    (symbol, length) = @next_short(ahead)
    size = symbol & 15
    if length > 0 and length + size <= refinement_bits and (size == 1 or symbol == sixteen_zeros) {
      value = i16(signed(ahead <<% length, size) * (1 << low_bit))
      found[index] = Refinement { bits: u8(length + size), zeros: u8(symbol >> 4), value }
    }
  }

  found
}
