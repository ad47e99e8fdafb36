// Splits a stretch of a compressed block into its literals and its matches.
//
// Each code has to be read to know where the next begins, which leaves a processor mostly waiting.
// So four cursors read a quarter of the stretch each, side by side. The later ones start at a
// guess, but a Huffman code falls into step after a few symbols. A cursor's tokens are only used
// from the bit where the cursor before it has been seen to meet it.
import ./area { Span }
import ./inflate_codes {
  Codes, code_length, damaged, end_of_block, extra_bits, literal, one_literal, one_match,
  quick_bits, span, value,
}

const cursor_count = 4

// These count bits: the least and the most that a cursor is given, and how far it may go on to meet
// the next. That leaves each room for a literal in every bit.
const min_share = 500
const max_share = 15_000
const max_overlap = 1000
pub const max_stretch = cursor_count * max_share

// A cursor reads less than this many bytes past the end of its stretch.
pub const read_ahead = 32

// From the lowest bit, it has 32 bits for its position in the input, 16 for the place of its next
// literal, and 16 for that of its next match. So one addition moves all three.
pub type Cursor = u64

pub inline fn position(cursor: Cursor) -> Int { Int(cursor & 0xffff_ffff) }
pub inline fn literal_place(cursor: Cursor) -> Int { Int((cursor >> 32) & 0xffff) }
inline fn match_place(cursor: Cursor) -> Int { Int(cursor >> 48) }

// At least 57 bits.
pub inline fn peek(input: [u8], at: Int) -> u64 { input.load_le64(at >> 3) >> (at & 7) }

// The tokens that one cursor found.
pub data Part { literals: Span, matches: Span }

// A match is only noted, as the cursor that came to it. The `parts` are in order.
pub type Tokens {
  pub readonly literals: List<u8> = [],
  pub readonly matches: List<Cursor> = [],
  pub readonly parts: List<Part> = [],
}

pub fn Tokens.new() -> Tokens { Tokens {} }

// Reads about `bits` bits from `at`, and moves `at` past them. Returns whether the block has ended.
pub fn Tokens.read(edit self, codes: Codes, input: [u8], edit at: Size, bits: Size) -> Bool {
  require bits <= max_stretch

  count = if bits >= cursor_count * min_share { cursor_count } else { 1 }
  share = bits / count
  room = share + max_overlap + 128
  @literals.grow_to(count * room + 64, 0)
  @matches.grow_to(count * (room / 2), 0)
  @parts.clear()

  var starts: [Cursor; cursor_count] = [0; cursor_count], limits = [0; cursor_count]
  for i in 0..count {
    starts[i] = u64(at + i * share) + u64(i * room) * one_literal + u64(i * (room / 2)) * one_match
    limits[i] = at + (i + 1) * share
  }

  var cursors = copy starts
  if count == cursor_count { @advance(codes, input, edit cursors, limits) }
  for i in 0..count {
    var alone = [cursors[i]]
    @advance(codes, input, edit alone, [limits[i]])
    var cursor = alone[0]
    has_met = i + 1 < count
      and position(cursor) >= limits[i]
      and @meet(
        codes,
        input,
        edit cursor,
        edit starts[i + 1],
        min(limits[i] + max_overlap, limits[i + 1]),
      )
    @parts.push(Part {
      literals: Span { start: literal_place(starts[i]), end: literal_place(cursor) },
      matches: Span { start: match_place(starts[i]), end: match_place(cursor) },
    })

    if has_met {
      cursors[i + 1] = max(cursors[i + 1], starts[i + 1])
      continue
    }

    at = position(cursor)
    if at >= limits[i] { return false }
    entry = codes.first(peek(input, at))
    if (entry & end_of_block) == 0 { fail damaged() }
    at += code_length(entry)
    break
  }

  true
}

// Moves whichever cursor is behind, until they're at the same bit.
fn Tokens.meet(
  edit self,
  codes: Codes,
  input: [u8],
  edit known: Cursor,
  edit guess: Cursor,
  limit: Int,
) -> Bool {
  while position(known) != position(guess) {
    edit behind = if position(known) < position(guess) { known } else { guess }
    if position(behind) >= limit or not @take_one(codes, input, edit behind) { return false }
  }

  true
}

// Takes a token of any length. Returns false at the block's end, or at what isn't a token.
fn Tokens.take_one(edit self, codes: Codes, input: [u8], edit cursor: Cursor) -> Bool {
  ahead = peek(input, position(cursor))
  first = codes.first(ahead)
  bits = code_length(first) + extra_bits(first)
  if (first & literal) != 0 {
    @literals[literal_place(cursor)] = u8(value(first))
    cursor += u64(bits) + one_literal
    return true
  }

  distance = codes.distance(ahead >> bits)
  if (first & distance & span) == 0 { return false }
  @matches[match_place(cursor)] = cursor
  cursor += u64(bits + code_length(distance) + extra_bits(distance)) + one_match
  true
}

// Moves the cursors until one of them has reached its limit, or can't go on.
fn Tokens.advance<n>(
  edit self,
  codes: Codes,
  input: [u8],
  edit cursors: [Cursor; n],
  limits: [Int; n],
) {
  loop {
    stuck = take_steps(codes, input, edit cursors, limits, edit @literals[..], edit @matches[..])
    if position(cursors[stuck]) >= limits[stuck]
        or not @take_one(codes, input, edit cursors[stuck]) {
      return
    }
  }
}

// Returns which cursor has reached its limit, or a token that's too long for a step. Each step
// stores literals and a match, whatever it holds, and only moves past those that are real.
fn take_steps<n>(
  codes: Codes,
  input: [u8],
  edit saved: [Cursor; n],
  limits: [Int; n],
  edit literals: [u8],
  edit matches: [Cursor],
) -> Int {
  var cursors = copy saved
  loop {
    for i in 0..n {
      var cursor = cursors[i], step: u64 = 0
      if position(cursor) < limits[i] {
        var ahead = peek(input, position(cursor))
        for _ in 0..2 {
          index = Int(ahead & ((1 << quick_bits) - 1))
          step = codes.steps[index]
          literals.store_le32(literal_place(cursor), codes.literals[index])
          matches[match_place(cursor)] = cursor
          ahead >>= Int(step & 63)
          cursor = cursor +% step
        }
      }

      cursors[i] = cursor
      if step == 0 {
        saved = cursors
        return i
      }
    }
  }
}
