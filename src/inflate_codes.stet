// A compressed block's Huffman codes, and tables that decode several of them at once.
import cpu/simd
import cpu/simd512
import ./picture { Unreadable }
import ./zlib { CodeLength, Span }

pub fn damaged() -> Unreadable { Unreadable { why: "its compressed data is damaged" } }

// What a code stands for. From the lowest bit, it has 8 bits for the code's length, 4 for how many
// extra bits follow it, 4 for its kind, and 16 for its value. It's 0 if there's no such code.
pub type Entry = u32

pub const literal: Entry = 0x1000
pub const span: Entry = 0x2000  // a match's length or its distance
pub const end_of_block: Entry = 0x4000

pub inline fn code_length(entry: Entry) -> u32 { entry & 15 }
pub inline fn extra_bits(entry: Entry) -> u32 { (entry >> 8) & 15 }
pub inline fn value(entry: Entry) -> u32 { entry >> 16 }

fn literal_entries(count: Size) -> List<Entry> {
  List.filled_by(count, i => literal | (u32(i) << 16))
}

// Each kind has two more symbols, which can be given codes but not used.
fn span_entries(spans: [Span]) -> List<Entry> {
  spans.map(each => span | (u32(each.extra_bits) << 8) | (u32(each.base) << 16)) + [0, 0]
}

const first_entries = literal_entries(256) + [end_of_block] + span_entries(zlib.length_spans)
const distance_entries = span_entries(zlib.distance_spans)

pub const quick_bits = 11
const quick_size = 1 << quick_bits

// `sorted` has the entries in the order of their codes. `ends` has the first code past each
// length's, and `offsets` takes a code to its place.
type Canonical {
  sorted: [Entry; 288] = [0; 288],
  ends: [Int; 16] = [0; 16],
  offsets: [Int; 16] = [0; 16],
}

// Also fills `quick` with an entry for each value of the next few bits, unless its code is longer.
fn Canonical.set(edit self, lengths: [CodeLength], entries: [Entry], edit quick: [Entry]) {
  var counts = [0; 16], next = [0; 16], code = 0, place = 0
  for length in lengths { counts[length] += 1 }
  for length in 1..16 {
    (next[length], @offsets[length]) = (place, place - 2 * code)
    (code, place) = (2 * code + counts[length], place + counts[length])
    if code > 1 << length { fail damaged() }
    @ends[length] = code
  }

  next[0] = place
  for symbol, length in lengths {
    @sorted[next[length]] = entries[symbol] | u32(length)
    next[length] += 1
  }

  quick[0] = 0
  for length in 1..quick.size.bit_width() {
    half = 1 << (length - 1)
    quick.copy_items(0, half, half)
    for at in next[length] - counts[length]..next[length] {
      quick[u16(at - @offsets[length]).reverse_bits() >> (16 - length)] = @sorted[at]
    }
  }
}

fn Canonical.long_entry(self, ahead: u64) -> Entry {
  bits = Int(u16.wrap(ahead).reverse_bits())
  var length = quick_bits + 1
  for shorter in quick_bits + 1..15 { length += Int((bits >> (16 - shorter)) >= @ends[shorter]) }
  code = bits >> (16 - length)
  if code < @ends[length] { @sorted[code + @offsets[length]] } else { 0 }
}

// The code that a block's code lengths are written in. Each entry's value is its symbol.
pub fn header_table(lengths: [CodeLength; 19]) -> [Entry; 128] {
  var quick: [Entry; 128] = [0; 128], canonical = Canonical {}
  canonical.set(lengths, first_entries, edit quick)
  quick
}

// A step adds its bits to the low half of a u64, and counts its tokens in the top half.
pub const one_literal: u64 = 1 << 32
pub const one_match: u64 = 1 << 48

// `quick` has the first codes' table, and then the distances'. For each value of the next few bits,
// `steps` passes one whole match or up to three `literals`, or is 0 if the bits hold neither.
pub type Codes {
  quick: [Entry; 2 * quick_size] = [0; 2 * quick_size],
  firsts: Canonical = Canonical {},
  distances: Canonical = Canonical {},
  pub readonly steps: [u64; quick_size] = [0; quick_size],
  pub readonly literals: [u32; quick_size] = [0; quick_size],
}

pub fn Codes.new() -> Codes { Codes {} }

pub fn Codes.set(edit self, first_lengths: [CodeLength], distance_lengths: [CodeLength]) {
  @firsts.set(first_lengths, first_entries, edit @quick[..quick_size])
  @distances.set(distance_lengths, distance_entries, edit @quick[quick_size..])
  find_steps(@quick, edit @steps, edit @literals)
}

simd fn find_steps(
  quick: [Entry; 2 * quick_size],
  edit steps: [u64; quick_size],
  edit literals: [u32; quick_size],
) {
  simd512.enable()
  simd.enable_gathers()
  for i in 0..quick_size {
    first = quick[i]
    is_match = (first & span) != 0
    one = code_length(first) + extra_bits(first)
    second = quick[Int((u32(i) >> Int(one)) | (if is_match { quick_size } else { 0 }))]
    two = one + code_length(second)
    third = quick[Int(u32(i) >> Int(two & 31))]
    three = two + code_length(third)

    has_match = is_match & (two <= quick_bits) & ((second & span) != 0)
    has_one = (first & literal) != 0
    has_two = has_one & (two <= quick_bits) & ((second & literal) != 0)
    has_three = has_two & (three <= quick_bits) & ((third & literal) != 0)
    var bits: u32 = 0, counts: u32 = 0
    if has_match { (bits, counts) = (two + extra_bits(second), 1 << 16) }
    if has_one { (bits, counts) = (one, 1) }
    if has_two { (bits, counts) = (two, 2) }
    if has_three { (bits, counts) = (three, 3) }
    steps[i] = u64(bits) | (u64(counts) << 32)
    literals[i] = value(first) | (value(second) <<% 8) | (value(third) <<% 16)
  }
}

// The entry of the literal, length or end that `ahead` starts with.
pub inline fn Codes.first(self, ahead: u64) -> Entry {
  entry = @quick[Int(ahead & (quick_size - 1))]
  if entry != 0 { entry } else { @firsts.long_entry(ahead) }
}

pub inline fn Codes.distance(self, ahead: u64) -> Entry {
  entry = @quick[quick_size + Int(ahead & (quick_size - 1))]
  if entry != 0 { entry } else { @distances.long_entry(ahead) }
}

pub const fixed_codes = make_fixed_codes() catch _ { panic("the fixed codes are valid") }

fn make_fixed_codes() -> Codes {
  var lengths: [CodeLength; 288] = [8; 288], codes = Codes {}
  lengths[144..256].fill(9)
  lengths[256..280].fill(7)
  distances: [CodeLength; 30] = [5; 30]
  codes.set(lengths, distances)
  codes
}
