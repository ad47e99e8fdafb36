// Writes the Huffman codes of bytes, 64 at a time.
import cpu/simd512
import cursor/low_bits
import ./lanes { Table }
import ./zlib { CodeLength }

// Four codes fit in a word, after the bits that are waiting there.
pub const max_code_length = 14

// A stream of bits, lowest first. `size` bytes are whole, and `count` more bits wait in `word`.
pub type Output { bytes: List<u8> = [], size: Int = 0, word: u64 = 0, count: Int = 0 }

pub fn Output.new() -> Output { Output {} }

// Makes room for the codes of this many bytes, and a block's header.
pub fn Output.make_room(edit self, literals: Size) { @bytes.grow_to(@size + 2 * literals + 512, 0) }

pub inline fn Output.put(edit self, value: u64, bits: Int) {
  low_bits.add_bits(edit @word, edit @count, value, bits)
  low_bits.flush_bytes(edit @bytes, edit @size, edit @word, edit @count)
}

pub fn Output.align(edit self) { @put(0, (8 - @count) % 8) }
pub fn Output.whole_bytes(self) -> [u8] { @bytes[..@size] }
pub fn Output.clear(edit self) { @size = 0 }

// Each code's low byte, its high byte and its length.
pub type LiteralCodes { low: Table, high: Table, lengths: Table }

pub fn LiteralCodes.of(codes: [u16], lengths: [CodeLength]) -> LiteralCodes {
  require codes.size == 256, lengths.size == 256, lengths.all(length => length <= max_code_length)

  LiteralCodes {
    low: Table.of(byte => u8(codes[byte] & 0xff)),
    high: Table.of(byte => u8(codes[byte] >> 8)),
    lengths: Table.of(byte => lengths[byte]),
  }
}

pub inline fn LiteralCodes.length(self, byte: u8) -> u8 { @lengths.get(byte) }

// In each lane, `low` and `high` are the halves of some codes that were joined.
type Joined<T, n> { low: [T; n], high: [T; n], lengths: [T; n] }

inline fn LiteralCodes.pairs(self, row: [u8; 64]) -> Joined<u16, 32> {
  (low, high, lengths) = (@low.look_up(row), @high.look_up(row), @lengths.look_up(row))
  var out = Joined<u16, 32> { low: [0; 32], high: [0; 32], lengths: [0; 32] }
  for k in 0..32 {
    (lows, highs, both) = (low.load_le16(2 * k), high.load_le16(2 * k), lengths.load_le16(2 * k))
    (first, second) = ((lows & 0xff) | (highs <<% 8), (lows >> 8) | (highs & 0xff00))
    shift = both & 15
    out.low[k] = first | (second <<% Int(shift))
    out.high[k] = (second >> 1) >> Int(shift ^ 15)
    out.lengths[k] = shift + (both >> 8)
  }

  out
}

inline fn fours(pairs: Joined<u16, 32>) -> Joined<u32, 16> {
  var out = Joined<u32, 16> { low: [0; 16], high: [0; 16], lengths: [0; 16] }
  for k in 0..16 {
    first = u32(pairs.low[2 * k]) | (u32(pairs.high[2 * k]) << 16)
    second = u32(pairs.low[2 * k + 1]) | (u32(pairs.high[2 * k + 1]) << 16)
    shift = u32(pairs.lengths[2 * k]) & 31
    out.low[k] = first | (second <<% Int(shift))
    out.high[k] = (second >> 1) >> Int(shift ^ 31)
    out.lengths[k] = shift + u32(pairs.lengths[2 * k + 1])
  }

  out
}

const queue_rows = 8

// Vectors join the codes into words of up to 56 bits, and scalar code stores those. The words wait
// in a queue for a few passes, so that neither kind of code has to wait for the other.
pub simd fn LiteralCodes.write(self, bytes: [u8], edit out: Output) {
  simd512.enable()
  var codes = copy self
  var words = [u64(0); 8 * queue_rows]
  var lengths = [u64(0); 8 * queue_rows]
  var queued: u64 = 0
  var stored: u64 = 0
  var at = out.size, word = out.word, count = u64(out.count)
  edit space = out.bytes[..]
  for group in 0..bytes.size / 64 {
    var row = [u8(0); 64]
    for k in 0..64 { row[k] = bytes[64 * group + k] }
    quads = fours(codes.pairs(row))

    var eights = [u64(0); 8], sums = [u64(0); 8], too_long: u8 = 0
    for k in 0..8 {
      first = u64(quads.low[2 * k]) | (u64(quads.high[2 * k]) << 32)
      second = u64(quads.low[2 * k + 1]) | (u64(quads.high[2 * k + 1]) << 32)
      shift = u64(quads.lengths[2 * k]) & 63
      eights[k] = first | (second <<% Int(shift))
      sums[k] = shift + u64(quads.lengths[2 * k + 1])
    }

    for k in 0..8 {
      too_long |= if sums[k] > 56 { u8(1) << k } else { 0 }
    }

    if too_long == 0 {
      for k in 0..8 { words[slot(queued) + k] = eights[k] }
      for k in 0..8 { lengths[slot(queued) + k] = sums[k] }
      queued = queued +% 1
    } else {
      for half in 0..2 {
        for k in 0..8 {
          words[slot(queued) + k] =
            u64(quads.low[8 * half + k]) | (u64(quads.high[8 * half + k]) << 32)
        }

        for k in 0..8 { lengths[slot(queued) + k] = u64(quads.lengths[8 * half + k]) }
        queued = queued +% 1
      }
    }

    while queued -% stored > 4 {
      store_words(words, lengths, slot(stored), edit space, edit at, edit word, edit count)
      stored = stored +% 1
    }
  }

  for row in stored..queued {
    store_words(words, lengths, slot(row), edit space, edit at, edit word, edit count)
  }

  (out.size, out.word, out.count) = (at, word, Int(count))
  for byte in bytes[bytes.size / 64 * 64..] {
    out.put(u64(@low.get(byte)) | (u64(@high.get(byte)) << 8), @length(byte))
  }
}

inline fn slot(row: u64) -> Int { 8 * Int(row % queue_rows) }

inline fn store_words(
  words: [u64; 8 * queue_rows],
  lengths: [u64; 8 * queue_rows],
  first: Int,
  edit space: [u8],
  edit at: Int,
  edit word: u64,
  edit count: u64,
) {
  edit window = space[at..at + 64]
  var offset = 0
  for k in 0..8 {
    word |= words[first + k] <<% Int(count & 63)
    total = count +% lengths[first + k]
    window.store_le64(offset, word)
    whole = total & 56
    offset += Int(whole >> 3)
    word >>= Int(whole)
    count = total & 7
  }

  at += offset
}
