// Decompresses the zlib stream inside a PNG, as it's read.
import cpu/simd512
import ./inflate_codes { Codes, Entry, code_length, damaged, extra_bits, value }
import ./inflate_tokens { Cursor, Tokens, literal_place, max_stretch, peek, position, read_ahead }
import ./zlib { CodeLength }

// No stream grows by more than this, which takes two bits for each longest match.
pub const max_growth = 4 * zlib.max_match

// A match reaches this far back at most. Output is passed on whenever there's a piece more than
// that.
const history = 1 << 15
const piece_size = 1 << 16

// Copies are made in whole vectors, and may write this far past their end.
const slack = 64

// `bytes` has `size` bytes of the stream, and then zeros to read ahead into. `at` counts bits.
type Input { bytes: List<u8> = [], size: Size = 0, at: Size = 0, has_ended: Bool = false }

// Gets a longest stretch ready, or else all that's left.
fn Input.fill<E>(edit self, more: fn(edit List<u8>) -> Bool fails E) {
  if @at > 8 * @size { fail damaged() }
  if @has_ended or 8 * @size - @at >= 2 * max_stretch { return }
  @bytes.truncate(@size)
  @bytes.remove_range(0, @at / 8)
  @at %= 8
  while not @has_ended and 8 * @bytes.size < 8 * max_stretch { @has_ended = not more(edit @bytes) }
  @size = @bytes.size
  @bytes.grow_by(read_ahead, 0)
}

inline fn Input.bits(edit self, count: Int) -> Int {
  found = Int(peek(@bytes, @at) & ((u64(1) << count) - 1))
  @at += count
  if @at > 8 * @size { fail damaged() }
  found
}

fn Input.align(edit self) { @at = @at.round_up(8) }

// The output up to `passed_on` is only kept for matches to copy. `room` is how much more the stream
// may hold after that.
type Output {
  bytes: List<u8> = [],
  size: Size = 0,
  passed_on: Size = 0,
  room: Size,
  checksum: u32 = 1,
}

fn Output.pass_on<E>(edit self, write: fn([u8]) fails E) {
  fresh = @bytes[@passed_on..@size]
  @room = Size.of(@room - fresh.size) else fail damaged()
  @checksum = zlib.adler32(fresh, @checksum)
  write(fresh)
  kept = min(@size, history)
  @bytes.copy_items(@size - kept, 0, kept)
  (@size, @passed_on) = (kept, kept)
}

fn Output.add<E>(edit self, bytes: [u8], write: fn([u8]) fails E) {
  @bytes.grow_to(@size + bytes.size, 0)
  @bytes[@size..@size + bytes.size].copy_from(bytes)
  @size += bytes.size
  if @size > history + piece_size { @pass_on(write) }
}

// `more` adds some of the stream to a list, or returns false at its end. `write` gets the output in
// pieces, before its checksum has been seen. Returns the output's size, which can't be over
// `limit`.
pub fn inflate_with<E>(
  limit: Size,
  more: fn(edit List<u8>) -> Bool fails E,
  write: fn([u8]) fails E,
) -> Size {
  var input = Input {}, output = Output { room: limit }
  input.fill(more)
  header = u16(input.bits(16)).swap_bytes()
  has_dictionary = (header & 0x20) != 0
  if (header & 0x8f00) != 0x0800 or header % 31 != 0 or has_dictionary { fail damaged() }

  var codes = Box.of(Codes.new()), tokens = Tokens.new(), block_bits = 0
  loop {
    input.fill(more)
    is_last = input.bits(1) == 1
    kind = input.bits(2)
    if kind == 3 { fail damaged() }
    if kind == 0 {
      copy_stored(edit input, edit output, more, write)
    } else {
      if kind == 2 { read_codes(edit input, edit codes) }
      used: read Codes = if kind == 2 { codes } else { inflate_codes.fixed_codes }
      block_bits = expand(used, block_bits, edit tokens, edit input, edit output, more, write)
    }

    if is_last { break }
  }

  input.align()
  input.fill(more)
  output.pass_on(write)
  if u32(input.bits(32)).swap_bytes() != output.checksum { fail damaged() }
  limit - output.room
}

// For a short stream whose size isn't known.
pub fn inflate_all(stream: [u8]) -> List<u8> { inflate_up_to(stream, stream.size * max_growth) }

pub fn inflate_up_to(stream: [u8], limit: Size) -> List<u8> {
  var out = List<u8>(), at = 0
  _ = inflate_with(
    limit,
    (edit input) => {
      piece = stream[at..].first_items(piece_size)
      input.extend(piece)
      at += piece.size
      at < stream.size
    },
    piece => out.extend(piece),
  )

  out
}

fn copy_stored<E>(
  edit input: Input,
  edit output: Output,
  more: fn(edit List<u8>) -> Bool fails E,
  write: fn([u8]) fails E,
) {
  input.align()
  var left = input.bits(16)
  if input.bits(16) != (left ^ 0xffff) { fail damaged() }
  while left > 0 {
    input.fill(more)
    piece = input.bytes[input.at / 8..input.size].first_items(left)
    if piece.is_empty() { fail damaged() }
    output.add(piece, write)
    left -= piece.size
    input.at += 8 * piece.size
  }
}

fn read_codes(edit input: Input, edit codes: Codes) {
  first_count = input.bits(5) + 257
  total = first_count + input.bits(5) + 1
  var header_lengths: [CodeLength; 19] = [0; 19]
  for i in 0..input.bits(4) + 4 { header_lengths[zlib.header_order[i]] = u8(input.bits(3)) }
  header = inflate_codes.header_table(header_lengths)

  var lengths: [CodeLength; 320] = [0; 320], count = 0
  while count < total {
    entry = header[Int(peek(input.bytes, input.at) & 127)]
    if entry == 0 { fail damaged() }
    _ = input.bits(code_length(entry))
    if value(entry) < 16 {
      lengths[count] = u8(value(entry))
      count += 1
      continue
    }

    (length, repeats) = match value(entry) {
      16 => (lengths.get(count - 1) else fail damaged(), 3 + input.bits(2))
      17 => (CodeLength(0), 3 + input.bits(3))
      else => (CodeLength(0), 11 + input.bits(7))
    }

    if count + repeats > total { fail damaged() }
    lengths[count..count + repeats].fill(length)
    count += repeats
  }

  codes.set(lengths[..first_count], lengths[first_count..total])
}

// Decodes one compressed block, and returns how many bits it took. Whatever is read past its end is
// wasted, so the stretches shrink toward where it would end if it were like the last one.
fn expand<E>(
  codes: Codes,
  last_block_bits: Size,
  edit tokens: Tokens,
  edit input: Input,
  edit output: Output,
  more: fn(edit List<u8>) -> Bool fails E,
  write: fn([u8]) fails E,
) -> Size {
  var done = 0
  loop {
    input.fill(more)
    start = input.at
    bits = min((last_block_bits - done).abs().clamp(1000, max_stretch), 8 * input.size + 1 - start)
    has_ended = tokens.read(codes, input.bytes, edit input.at, bits)
    done += input.at - start
    for part in tokens.parts {
      var next = part.literals.start, matches = tokens.matches[part.matches.start..part.matches.end]
      while not matches.is_empty() {
        full = min(history + piece_size, output.passed_on + output.room)
        output.bytes.grow_to(full + part.literals.end - next + zlib.max_match + slack, 0)
        count = copy_matches(
          codes,
          input.bytes,
          tokens.literals,
          matches,
          full,
          edit next,
          edit output.bytes[..],
          edit output.size,
        )
        matches = matches[count..]
        if output.size > full { output.pass_on(write) }
      }

      output.add(tokens.literals[next..part.literals.end], write)
    }

    if has_ended { return done }
  }
}

// Writes each match after the literals that come before it, until `size` is past `full`. Returns
// how many it wrote.
simd fn copy_matches(
  codes: Codes,
  input: [u8],
  literals: [u8],
  matches: [Cursor],
  full: Size,
  edit next_literal: Size,
  edit out: [u8],
  edit size: Size,
) -> Size {
  simd512.enable()
  var next: Int = next_literal, at: Int = size, count = 0
  while count < matches.size and at <= full {
    cursor = matches[count]
    count += 1
    run = literal_place(cursor) - next
    out[at..at + slack].copy_from(literals[next..next + slack])
    if run > slack { out[at..at + run].copy_from(literals[next..next + run]) }
    (next, at) = (next + run, at + run)

    var ahead = peek(input, position(cursor))
    length = read_span(codes.first(ahead), edit ahead)
    distance = read_span(codes.distance(ahead), edit ahead)
    if distance > at { fail damaged() }
    if distance >= 16 {
      out.copy16(at - distance, at)
      if length > 16 {
        for to in at + 16..at + length by 16 { out.copy16(to - distance, to) }
      }
    } else if distance == 1 {
      repeated = out[at - 1]
      out[at..at + length].fill(repeated)
    } else {
      for to in at..at + length { out[to] = out[to - distance] }
    }

    at += length
  }

  (next_literal, size) = (next, at)
  count
}

inline fn read_span(entry: Entry, edit ahead: u64) -> Int {
  rest = ahead >> code_length(entry)
  ahead = rest >> extra_bits(entry)
  Int(value(entry)) + Int(rest & ((u64(1) << extra_bits(entry)) - 1))
}
