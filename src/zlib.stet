// What reading and writing zlib streams have in common (RFC 1950 and RFC 1951).
import cpu/simd512

pub const end_of_block = 256
pub const first_length_symbol = 257
pub const max_match = 258

pub type CodeLength = u8 where it <= 15

// A length or a distance is a symbol's base, plus a number in that many extra bits.
pub data Span { base: u16, extra_bits: CodeLength }

pub const length_spans = spans(28, 3, 4) + [Span { base: max_match, extra_bits: 0 }]
pub const distance_spans = spans(30, 1, 2)

// After two groups with no extra bits, each group of symbols has one more.
fn spans(count: Size, first: u16, group: Int) -> List<Span> {
  var out = List<Span>(), base = Int(first)
  for symbol in 0..count {
    extra_bits = max(symbol / group - 1, 0)
    out.push(Span { base: u16(base), extra_bits: u8(extra_bits) })
    base += 1 << extra_bits
  }

  out
}

// The order in which a block's header gives the code that its code lengths are written in.
pub const header_order: [u8; 19] = [
  16, 17, 18, 0, 8, 7, 9, 6, 10, 5, 11, 4, 12, 3, 13, 2, 14, 1, 15,
]

// Returns each symbol's Huffman code with its first bit lowest, or none if there aren't enough
// codes of these lengths.
pub fn codes(lengths: [CodeLength]) -> List<u16>? {
  var counts = [0; 16], next = [0; 16]
  for length in lengths { counts[length] += Int(length > 0) }
  for length in 1..16 {
    next[length] = (next[length - 1] + counts[length - 1]) * 2
    if next[length] + counts[length] > 1 << length { return none }
  }

  var out = List.filled(lengths.size, u16(0))
  for symbol, length in lengths {
    if length == 0 { continue }
    out[symbol] = u16(next[length]).reverse_bits() >> (16 - length)
    next[length] += 1
  }

  out
}

// Returns the checksum of some earlier bytes, whose own is `before`, followed by these.
pub simd fn adler32(bytes: [u8], before: u32 = 1) -> u32 {
  simd512.enable()
  var ones = [i8(1); 64], weights = [i8(0); 64]
  for k in 0..64 { weights[k] = i8(64 - k) }
  var low = Int(before & 0xffff), high = Int(before >> 16)

  // Each lane adds up four bytes of every 64. A chunk is short enough that its sums can't wrap.
  for chunk in bytes[..bytes.size / 64 * 64].chunks(8192) {
    var sums = [i32(0); 16], earlier_sums = [i32(0); 16], weighted = [i32(0); 16]
    for group in 0..chunk.size / 64 {
      var row = [u8(0); 64]
      for k in 0..64 { row[k] = chunk[64 * group + k] }
      for k in 0..16 {
        earlier_sums[k] = earlier_sums[k] +% sums[k]
        sums[k] = sums[k] +% four_products(row, ones, k)
        weighted[k] = weighted[k] +% four_products(row, weights, k)
      }
    }

    high += chunk.size * low
    for k in 0..16 {
      (low, high) = (low + sums[k], high + 64 * Int(earlier_sums[k]) + weighted[k])
    }

    (low, high) = (low % 65_521, high % 65_521)
  }

  for byte in bytes[bytes.size / 64 * 64..] {
    low += byte
    high += low
  }

  u32(high % 65_521 * 65_536 + low % 65_521)
}

inline fn four_products(bytes: [u8; 64], factors: [i8; 64], k: Int) -> i32 {
  i32(bytes[4 * k]) * i32(factors[4 * k])
    + i32(bytes[4 * k + 1]) * i32(factors[4 * k + 1])
    + i32(bytes[4 * k + 2]) * i32(factors[4 * k + 2])
    + i32(bytes[4 * k + 3]) * i32(factors[4 * k + 3])
}
