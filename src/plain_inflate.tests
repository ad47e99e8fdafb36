// The plain version of the decompressor. It decodes a symbol at a time, into one whole list.
import cursor/low_bits
import ./picture { Unreadable }
import ./zlib { CodeLength, Span }

// No stream grows by more than this, which takes two bits for each longest match.
const max_growth = 4 * zlib.max_match

// A match is copied 16 bytes at a time, and may write that far past its end.
const slack = 16

fn damaged() -> Unreadable { Unreadable { why: "its compressed data is damaged" } }

// For a short stream whose size isn't known.
pub fn inflate_all(stream: [u8]) -> List<u8> { inflate_up_to(stream, stream.size * max_growth) }

fn inflate_up_to(stream: [u8], size: Size) -> List<u8> {
  header = stream.be16(0) else fail damaged()
  has_dictionary = (header & 0x20) != 0
  if (header & 0x8f00) != 0x0800 or header % 31 != 0 or has_dictionary { fail damaged() }

  var input = low_bits.reader(stream[2..])
  var out = List.filled(size + slack, u8(0))
  var written: Size = 0
  loop {
    is_last = bits(edit input, 1) == 1
    match bits(edit input, 2) {
      0 => written = copy_stored(stream[2..], edit input, edit out[..size], written)
      1 => written = expand(stream[2..], edit input, fixed_codes, edit out, written)
      2 => {
        codes = read_codes(edit input)
        written = expand(stream[2..], edit input, codes, edit out, written)
      }
      else => fail damaged()
    }

    if is_last { break }
  }

  out.truncate(written)
  checksum = stream.be32(2 + input.position.ceil_div(8))
  if checksum != zlib.adler32(out) { fail damaged() }
  out
}

fn bits(edit input: low_bits.Reader, count: Int) -> Int {
  input.unsigned(count) catch _ { fail damaged() }
}

fn skip(edit input: low_bits.Reader, count: Int) {
  input.skip(count) catch _ { fail damaged() }
}

fn copy_stored(stream: [u8], edit input: low_bits.Reader, edit out: [u8], written: Size) -> Size {
  _ = input.align()
  size = bits(edit input, 16)
  if bits(edit input, 16) != (size ^ 0xffff) or size > out.size - written { fail damaged() }
  start = input.position / 8
  skip(edit input, size * 8)
  out[written..written + size].copy_from(stream[start..start + size])
  written + size
}

const quick_bits = 11

// An entry is a symbol times 16, plus its code's length. `quick` has one for each value of the next
// few bits, or 0 if the code is longer than those. `long` has the longer codes, shortest first.
type Huffman { quick: [u16; 1 << quick_bits], long: List<(u16, u16)> }
type Codes { literals: Huffman, distances: Huffman }

fn Huffman.of(lengths: [CodeLength]) -> Huffman {
  codes = zlib.codes(lengths) else fail damaged()
  var huffman = Huffman { quick: [0; 1 << quick_bits], long: [] }
  for symbol, length in lengths {
    entry = u16(symbol * 16 + length)
    if length > quick_bits {
      huffman.long.push((codes[symbol], entry))
    } else if length > 0 {
      var at = Int(codes[symbol])
      while at < 1 << quick_bits {
        huffman.quick[at] = entry
        at += 1 << length
      }
    }
  }

  huffman.long.sort_by(((_, entry)) => entry & 15)
  huffman
}

// Returns the symbol that `ahead` starts with, and how many bits it takes.
fn Huffman.next(self, ahead: u64) -> (Int, Int) {
  var entry = @quick[Int(ahead & ((1 << quick_bits) - 1))]
  if entry == 0 { entry = @long_entry(ahead) }
  (Int(entry >> 4), Int(entry & 15))
}

fn Huffman.long_entry(self, ahead: u64) -> u16 {
  for (code, entry) in @long {
    if (ahead & ((1 << (entry & 15)) - 1)) == code { return entry }
  }

  fail damaged()
}

const fixed_codes = make_fixed_codes() catch _ { panic("the fixed codes are valid") }

fn make_fixed_codes() -> Codes {
  var lengths: [CodeLength; 288] = [8; 288]
  lengths[144..256].fill(9)
  lengths[256..280].fill(7)
  distances: [CodeLength; 30] = [5; 30]
  Codes { literals: Huffman.of(lengths), distances: Huffman.of(distances) }
}

fn read_codes(edit input: low_bits.Reader) -> Codes {
  literal_count = bits(edit input, 5) + 257
  total = literal_count + bits(edit input, 5) + 1
  var header_lengths: [CodeLength; 19] = [0; 19]
  for i in 0..bits(edit input, 4) + 4 {
    header_lengths[zlib.header_order[i]] = u8(bits(edit input, 3))
  }

  header = Huffman.of(header_lengths)

  var lengths = List<CodeLength>()
  while lengths.size < total {
    (symbol, used) = header.next(input.peek())
    skip(edit input, used)
    match symbol {
      16 => {
        previous = lengths.last() else fail damaged()
        lengths.grow_by(3 + bits(edit input, 2), previous)
      }
      17 => lengths.grow_by(3 + bits(edit input, 3), 0)
      18 => lengths.grow_by(11 + bits(edit input, 7), 0)
      else => lengths.push(u8(symbol))
    }
  }

  if lengths.size > total { fail damaged() }
  Codes {
    literals: Huffman.of(lengths[..literal_count]),
    distances: Huffman.of(lengths[literal_count..]),
  }
}

// Decodes one compressed block, and returns how much of `out` is then written.
fn expand(
  stream: [u8],
  edit input: low_bits.Reader,
  codes: Codes,
  edit out: [u8],
  written: Size,
) -> Size {
  size = out.size - slack
  var at = written, next = input.position / 8, ahead: u64 = 0, count = 0
  low_bits.refill_padded(stream, edit next, edit ahead, edit count)
  drop_bits(edit ahead, edit count, input.position % 8)
  loop {
    // A match takes at most 48 bits, with its distance.
    low_bits.refill_padded(stream, edit next, edit ahead, edit count)
    (symbol, used) = codes.literals.next(ahead)
    drop_bits(edit ahead, edit count, used)
    if symbol < zlib.end_of_block {
      if at >= size { fail damaged() }
      out[at] = u8(symbol)
      at += 1
      continue
    }

    if symbol == zlib.end_of_block { break }
    length = read_span(zlib.length_spans, symbol - zlib.first_length_symbol, edit ahead, edit count)
    (distance_symbol, distance_used) = codes.distances.next(ahead)
    drop_bits(edit ahead, edit count, distance_used)
    distance = read_span(zlib.distance_spans, distance_symbol, edit ahead, edit count)
    if distance > at or length > size - at { fail damaged() }
    if distance >= slack {
      for to in at..at + length by slack { out.copy16(to - distance, to) }
    } else if distance == 1 {
      repeated = out[at - 1]
      out[at..at + length].fill(repeated)
    } else {
      for to in at..at + length { out[to] = out[to - distance] }
    }

    at += length
  }

  // This fails if the loop ran into the zeros that stand in for a missing end.
  skip(edit input, 8 * next - count - input.position)
  at
}

fn drop_bits(edit ahead: u64, edit count: Int, used: Int) {
  ahead >>= used
  count -= used
}

fn read_span(spans: [Span], symbol: Int, edit ahead: u64, edit count: Int) -> Int {
  span = spans.get(symbol) else fail damaged()
  extra = Int(ahead & ((1 << span.extra_bits) - 1))
  drop_bits(edit ahead, edit count, span.extra_bits)
  span.base + extra
}
