// Compresses a zlib stream, a piece at a time. A filtered photograph has few repeats, so its bytes
// are just given Huffman codes. A piece of a flat picture also has runs of one byte.
import ./literal_codes { LiteralCodes, Output, max_code_length }
import ./zlib { CodeLength, end_of_block, first_length_symbol, length_spans, max_match }

const min_match = 3
const symbol_count = 286

// A smaller piece isn't worth sampling, so its bytes are counted.
const min_sampled_size = 4096

// How many pieces in a row may share their codes.
const pieces_per_block = 32

// A block of literals that later pieces may join. `cost` is what a probe of its first piece took.
type Block { codes: LiteralCodes, end: (u16, CodeLength), cost: Int, pieces: Int = 0 }

pub type Deflater { out: Output, open_block: Block? = none, checksum: u32 = 1 }

pub fn Deflater.new() -> Deflater {
  var out = Output.new()
  out.make_room(0)
  out.put(0x0178, 16)
  Deflater { out }
}

pub fn Deflater.add(edit self, piece: [u8]) {
  @checksum = zlib.adler32(piece, @checksum)
  @out.make_room(piece.size)
  if piece.size < min_sampled_size or is_mostly_runs(piece) {
    @end_block()
    return write_with_runs(edit @out, piece)
  }

  if not (@open_block is some(current) and current.suits(piece)) {
    @end_block()
    @open_block = start_block(edit @out, piece)
  }

  edit block = @open_block else panic("a block was just started")
  block.codes.write(piece, edit @out)
  block.pieces += 1
}

pub fn Deflater.finish(edit self) {
  @out.make_room(0)
  @end_block()
  @out.put(0b011, 10)  // The last block is an empty one, with the fixed codes.
  @out.align()
  @out.put(u64(@checksum.swap_bytes()), 32)
}

// What has been compressed since the last `clear`.
pub fn Deflater.bytes(self) -> [u8] { @out.whole_bytes() }
pub fn Deflater.clear(edit self) { @out.clear() }

fn Deflater.end_block(edit self) {
  if @open_block is some(block) { @out.put(u64(block.end.0), block.end.1) }
  @open_block = none
}

const probe_words = 32

// Visits eight bytes at each of `count` places. They step by the golden ratio, so that they don't
// line up with a picture's rows.
inline fn sample(piece: [u8], count: Int, visit: fn([u8; 8])) {
  for i in 1..=count {
    visit(piece.load_le64((((i * 40_503) & 0xffff) * (piece.size - 8)) >> 16).le_bytes())
  }
}

fn is_mostly_runs(piece: [u8]) -> Bool {
  var runs = 0
  sample(piece, probe_words, word => {
    runs += Int(word.load_le64(0) == 0x0101_0101_0101_0101 * u64(word[0]))
  })

  4 * runs > 3 * probe_words
}

fn probe_cost(codes: LiteralCodes, piece: [u8]) -> Int {
  var bits = 0
  sample(piece, probe_words, word => for byte in word { bits += codes.length(byte) })
  bits
}

fn Block.suits(self, piece: [u8]) -> Bool {
  cost = probe_cost(@codes, piece)
  @pieces < pieces_per_block and 2 * cost < 3 * @cost and 2 * @cost < 3 * cost
}

// Every byte gets a code, since the sample may have missed it.
fn start_block(edit out: Output, piece: [u8]) -> Block {
  var counts = [0; symbol_count]
  counts[..=end_of_block].fill(1)
  sample(piece, 512, word => for byte in word { counts[byte] += 3 })
  (lengths, codes) = write_header(edit out, counts)
  literals = LiteralCodes.of(codes[..256], lengths[..256])
  Block {
    codes: literals,
    end: (codes[end_of_block], lengths[end_of_block]),
    cost: probe_cost(literals, piece),
  }
}

// Which of `length_spans` each length of a match falls in.
const span_of_length =
  List.filled_by(max_match + 1, length => length_spans.count(span => span.base <= length) - 1)

// Calls `token` with each symbol, the number that follows its code, and how many bits that takes.
inline fn each_token(bytes: [u8], token: fn(Int, Int, Int)) {
  var at = 0
  while at < bytes.size {
    if not starts_run(bytes, at) {
      token(bytes[at], 0, 0)
      at += 1
    } else {
      var run = min_match
      longest = min(max_match, bytes.size - at)
      while run + 8 <= longest and bytes.load_le64(at + run) == bytes.load_le64(at + run - 1) {
        run += 8
      }

      while run < longest and bytes[at + run] == bytes[at] { run += 1 }
      span = length_spans[span_of_length[run]]

      // The only distance is 1, and its code is a single 0 after the length's extra bits.
      token(first_length_symbol + span_of_length[run], run - span.base, span.extra_bits + 1)
      at += run
    }
  }

  token(end_of_block, 0, 0)
}

// One comparison covers the byte before and the next three. In noise that's nearly always false,
// and so is easy to predict, which comparing them one by one isn't.
inline fn starts_run(bytes: [u8], at: Size) -> Bool {
  at > 0
    and at + min_match <= bytes.size
    and bytes.load_le32(at - 1) == u32(bytes[at]) * 0x0101_0101
}

fn write_with_runs(edit out: Output, bytes: [u8]) {
  if bytes.is_empty() { return }
  var counts = [0; symbol_count]
  each_token(bytes, (symbol, _, _) => { counts[symbol] += 1 })
  (lengths, codes) = write_header(edit out, counts)
  each_token(bytes, (symbol, extra, extra_bits) => {
    out.put(u64(codes[symbol]) | (u64(extra) << lengths[symbol]), lengths[symbol] + extra_bits)
  })
}

// Chooses a block's codes, and returns their lengths too. Each length is written in four bits, with
// no shorthand for repeats.
fn write_header(edit out: Output, counts: [Int]) -> (List<CodeLength>, List<u16>) {
  lengths = code_lengths(counts)
  out.put(0b100, 3)  // It isn't the last block, and it has its own codes.
  out.put(symbol_count - first_length_symbol, 5)
  out.put(0, 5)  // There's one distance.
  out.put(u64(zlib.header_order.size - 4), 4)
  for symbol in zlib.header_order {
    out.put(if symbol < 16 { 4 } else { 0 }, 3)
  }

  for length in lengths + [1] { out.put(u64(u8(length).reverse_bits() >> 4), 4) }
  codes = zlib.codes(lengths) else panic("a Huffman tree has room for its own codes")
  (lengths, codes)
}

// Huffman's code lengths. If one is too long, the counts are halved, which flattens the tree.
fn code_lengths(counts: [Int]) -> List<CodeLength> {
  var symbols = List<Int>()
  for symbol, count in counts {
    if count > 0 { symbols.push(symbol) }
  }

  symbols.sort_by_int(symbol => counts[symbol])
  var weights = symbols.map(symbol => counts[symbol])
  loop {
    depths = leaf_depths(weights)
    if depths.all(depth => depth <= max_code_length) {
      var lengths = List<CodeLength>.filled(counts.size, 0)
      for i, symbol in symbols { lengths[symbol] = u8(depths[i]) }
      return lengths
    }

    for edit weight in weights { weight = weight.ceil_div(2) }
  }
}

// The leaves are sorted, and the branches are made in sorted order, so the lightest tree is always
// the first that's left of one kind or the other.
fn leaf_depths(leaves: [Int]) -> List<Int> {
  var weights = copy leaves, parents = List.filled(2 * leaves.size - 1, 0)
  var leaf = 0, branch = leaves.size
  for parent in leaves.size..parents.size {
    var weight = 0
    for _ in 0..2 {
      is_leaf = leaf < leaves.size and (branch == parent or weights[leaf] <= weights[branch])
      child = if is_leaf { leaf } else { branch }
      if is_leaf { leaf += 1 } else { branch += 1 }
      parents[child] = parent
      weight += weights[child]
    }

    weights.push(weight)
  }

  var depths = List.filled(parents.size, 0)
  for node in reverse 0..parents.size - 1 { depths[node] = depths[parents[node]] + 1 }
  depths.truncate(leaves.size)
  depths
}
