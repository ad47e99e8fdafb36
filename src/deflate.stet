// Compresses a zlib stream. A filtered photograph has few repeats apart from runs of one byte, so
// those are the only matches that it looks for.
import parallel
import cursor/low_bits
import ./zlib { CodeLength, end_of_block, first_length_symbol, length_spans, max_match }

const min_match = 3
const symbol_count = 286

// Each block has its own codes, and is compressed on any core.
pub fn deflate(bytes: [u8], block_size: Size = 1 << 18) -> List<u8> {
  blocks = parallel.filled_by(
    bytes.size.ceil_div(block_size),
    i => compress_block(bytes[i * block_size..].first_items(block_size)),
  )
  var stream: List<u8> = [0x78, 0x01]
  for block in blocks { stream.extend(block) }
  stream.extend([1, 0, 0, 0xff, 0xff])  // The last block is an empty one.
  stream.put_be32(zlib.adler32(bytes))
  stream
}

// Which of `length_spans` each length of a match falls in.
const span_of_length =
  List.filled_by(max_match + 1, length => length_spans.count(span => span.base <= length) - 1)

// Calls `token` with each symbol, the number that follows its code, and how many bits that takes.
inline fn each_token(bytes: [u8], token: fn(Int, Int, Int)) {
  var at = 0
  while at < bytes.size {
    if not starts_run(bytes, at) {
      token(bytes[at], 0, 0)
      at += 1
    } else {
      var run = min_match
      while run < max_match and at + run < bytes.size and bytes[at + run] == bytes[at] { run += 1 }
      span = length_spans[span_of_length[run]]

      // The only distance is 1, and its code is a single 0 after the length's extra bits.
      token(first_length_symbol + span_of_length[run], run - span.base, span.extra_bits + 1)
      at += run
    }
  }

  token(end_of_block, 0, 0)
}

// One comparison covers the byte before and the next three. In noise that's nearly always false,
// and so is easy to predict, which comparing them one by one isn't.
inline fn starts_run(bytes: [u8], at: Size) -> Bool {
  at > 0
    and at + min_match <= bytes.size
    and bytes.load_le32(at - 1) == u32(bytes[at]) * 0x0101_0101
}

fn compress_block(bytes: [u8]) -> List<u8> {
  var counts = [0; symbol_count]
  each_token(bytes, (symbol, _, _) => { counts[symbol] += 1 })
  lengths = code_lengths(counts)
  codes = zlib.codes(lengths) else panic("a Huffman tree has room for its own codes")

  var out = low_bits.Writer.new()
  write_header(edit out, lengths)
  each_token(bytes, (symbol, extra, extra_bits) => {
    out.put(Int(codes[symbol]) | (extra << lengths[symbol]), lengths[symbol] + extra_bits)
  })

  // An empty stored block ends on a whole byte, so that blocks can be joined.
  out.put(0, 3)
  out.align()
  out.put(0xffff_0000, 32)
  out.finish()
}

// Each code length takes four bits, with no shorthand for repeats.
fn write_header(edit out: low_bits.Writer, lengths: [CodeLength]) {
  out.put(0b100, 3)  // It isn't the last block, and it has its own codes.
  out.put(symbol_count - first_length_symbol, 5)
  out.put(0, 5)  // There's one distance.
  out.put(zlib.header_order.size - 4, 4)
  for symbol in zlib.header_order {
    out.put(if symbol < 16 { 4 } else { 0 }, 3)
  }

  for length in lengths + [1] { out.put(u8(length).reverse_bits() >> 4, 4) }
}

// Huffman's code lengths. If one is too long, the counts are halved, which flattens the tree.
fn code_lengths(counts: [Int]) -> List<CodeLength> {
  var weights = copy counts
  loop {
    depths = leaf_depths(weights)
    if depths.all(depth => depth <= 15) { return depths.map(depth => CodeLength(u8(depth))) }
    for edit weight in weights { weight = weight.ceil_div(2) }
  }
}

fn leaf_depths(weights: [Int]) -> List<Int> {
  // Each tree is a weight and a node, and a parent always comes after its children.
  var trees = Heap<(Int, Int)>(), parents = List<Int?>()
  for symbol, weight in weights {
    if weight > 0 { trees.push((weight, symbol), (a, b) => a < b) }
    parents.push(none)
  }

  while trees.pop((a, b) => a < b) is some(first) and trees.pop((a, b) => a < b) is some(second) {
    (parents[first.1], parents[second.1]) = (parents.size, parents.size)
    trees.push((first.0 + second.0, parents.size), (a, b) => a < b)
    parents.push(none)
  }

  var depths = List.filled(parents.size, 0)
  for node, parent in reverse parents {
    if parent is some(above) { depths[node] = depths[above] + 1 }
  }

  depths.truncate(weights.size)
  depths
}
