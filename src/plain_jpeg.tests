// The plain version of the JPEG decoder. It reads each scan to its end, a symbol at a time, and
// holds the whole picture.
import cursor
import cursor/bits
import ./color { Rgba, rgba }
import ./exif
import ./picture { Picture, Side, Unreadable }
import ./profile

const signature: [u8; 2] = [0xff, 0xd8]

// A component has `wide` by `tall` blocks in each of the frame's units, and `across` in each row.
// Its quantizers are the ones that were defined at its first scan.
type Component {
  id: u8,
  wide: Int,
  tall: Int,
  table_id: u8,
  across: Size = 0,
  blocks: List<Block> = [],
  quantizers: [u16; 64]? = none,
  low_bits: [Size?; 64] = [none; 64],  // how far down the scans so far have given each coefficient
}

// The largest component has `wide` by `tall` blocks in a unit.
type Frame {
  width: Side,
  height: Side,
  wide: Int,
  tall: Int,
  is_progressive: Bool,
  components: List<Component>,
}

// What the segments so far have defined. A restart interval of 0 means that there are no restarts.
type Tables {
  quantizers: Map<u8, [u16; 64]> = Map(),
  dc: Map<u8, Huffman> = Map(),
  ac: Map<u8, Huffman> = Map(),
  restart_interval: Int = 0,
  is_jfif: Bool = false,
  adobe_transform: u8? = none,
  turn: exif.Turn? = none,
  profile: List<u8> = [],
}

fn unsupported(what: Str) -> Unreadable {
  Unreadable { why: "{what} JPEG can't be read, so save it as a PNG" }
}

pub fn decode(file: [u8]) -> Picture {
  if not file.starts_with(signature) { fail Unreadable { why: "it isn't a JPEG" } }
  var tables = Tables {}
  frame = read_segments(file, edit tables) catch cursor.Error(_) {
    fail damaged("a segment is too short")
  }

  if not tables.profile.is_empty() and not profile.is_srgb(tables.profile) {
    fail profile.not_srgb()
  }

  stored = to_picture(channels(frame, tables), frame.width, frame.height)
  (tables.turn else exif.no_turn).upright(stored)
}

fn read_segments(file: [u8], edit tables: Tables) -> Frame {
  var at: Size = signature.size, frame: Frame? = none, has_scan = false
  loop {
    marker = next_marker(file, edit at)
    if marker == 0xd9 { return frame else fail damaged("it has no picture") }
    if marker is 0xd0..=0xd7 { continue }  // Some writers end a scan with a restart marker.

    size = file.be16(at) else fail damaged("it ends too soon")
    body = file.slice(at + 2, at + size) else fail damaged("it ends too soon")
    at += size
    match marker {
      0xc0..=0xc2 => {
        if frame is not none { fail damaged("it has two frames") }
        frame = read_frame(body, marker == 0xc2, file.size)
      }
      0xc4 => tables.read_huffman(body)
      0xc3 | 0xc5..=0xcf => fail unsupported("a lossless or arithmetic-coded")
      0xda => {
        edit started = frame else fail damaged("a scan comes before its frame")
        started.read_scan(body, tables, file, edit at)
        has_scan = true
      }
      0xdb => tables.read_quantizers(body)
      0xdd => {
        tables.restart_interval = body.be16(0) else fail damaged("a segment is too short")
        if body.size > 2 { fail too_long() }
      }
      0xe0 | 0xe1 | 0xee if has_scan => {}
      0xe0 if body.starts_with("JFIF") => tables.is_jfif = true
      0xe1 if body.starts_with("Exif") and body.size > 6 and tables.turn is none =>
        tables.turn = exif.Turn.of(body[6..])
      0xe2 if body.starts_with("ICC_PROFILE") and body.size > 14 =>
        tables.profile.extend(body[14..])
      0xee if body.starts_with("Adobe") => tables.adobe_transform = body.get(11)
      0xe0..=0xef | 0xfe => {}  // Other programs' data, and comments
      else => fail damaged("it has an unknown marker")
    }
  }
}

// A marker is any number of 0xff bytes, and then its code.
fn next_marker(file: [u8], edit at: Size) -> u8 {
  padding = file[at..].find_where(byte => byte != 0xff) else fail damaged("it ends too soon")
  if padding == 0 { fail damaged("a marker is missing") }
  at += padding + 1
  file[at - 1]
}

fn too_long() -> Unreadable { damaged("a segment is too long") }
fn invalid_table() -> Unreadable { damaged("a table isn't valid") }

// A table has a class of 0 or 1, and a number up to 3.
fn table_kind(byte: u8) -> u8 {
  if byte is 0x00..=0x03 | 0x10..=0x13 { byte } else { fail invalid_table() }
}

fn Tables.read_quantizers(edit self, body: [u8]) {
  var input = cursor.new(body)
  while not input.is_at_end() {
    kind = table_kind(input.u8())
    var values = [u16(0); 64]
    for at in zigzag {
      values[at] = if kind < 16 { u16(input.u8()) } else { input.be16() }
    }

    @quantizers[kind & 15] = values
  }
}

fn Tables.read_huffman(edit self, body: [u8]) {
  var input = cursor.new(body)
  while not input.is_at_end() {
    kind = table_kind(input.u8())
    counts = input.bytes(16)
    symbols = input.bytes(counts.sum(count => Int(count)))
    if kind < 16 and symbols.any(size => size > 15) { fail invalid_table() }
    huffman = Huffman.of(counts, symbols)
    if kind < 16 { @dc[kind] = huffman } else { @ac[kind & 15] = huffman }
  }
}

fn read_frame(body: [u8], is_progressive: Bool, file_size: Size) -> Frame {
  var input = cursor.new(body)
  if input.u8() != 8 { fail unsupported("a 12-bit") }
  height = Side.of(input.be16()) else fail damaged("it has no height")
  width = Side.of(input.be16()) else fail damaged("it has no width")
  count = input.u8()
  if count is not 1 | 3 { fail unsupported("a CMYK") }

  var frame = Frame { width, height, wide: 1, tall: 1, is_progressive, components: [] }
  for _ in 0..count {
    (id, sampling, table_id) = (input.u8(), Int(input.u8()), input.u8())
    (wide, tall) = (sampling >> 4, sampling & 15)
    if wide is not 1..=4 or tall is not 1..=4 { fail damaged("its sampling isn't valid") }
    frame.components.push(Component { id, wide, tall, table_id })
    (frame.wide, frame.tall) = (max(frame.wide, wide), max(frame.tall, tall))
  }

  if not input.is_at_end() { fail too_long() }

  // Each block takes at least a bit, so a short file can't make this allocate a lot.
  if width.ceil_div(8) * height.ceil_div(8) > 8 * file_size * frame.wide * frame.tall {
    fail damaged("it's too short for its size")
  }

  (across, down) = frame.units()
  for edit component in frame.components {
    if frame.wide % component.wide != 0 or frame.tall % component.tall != 0 {
      fail unsupported("an unevenly sampled")
    }

    component.across = across * component.wide
    component.blocks = List.filled(component.across * down * component.tall, [0; 64])
  }

  frame
}

// How many units there are across and down.
fn Frame.units(self) -> (Int, Int) { (@width.ceil_div(8 * @wide), @height.ceil_div(8 * @tall)) }

// A component's part in a scan, which has `wide` by `tall` of its blocks in each unit.
type Member {
  index: Size,
  wide: Int,
  tall: Int,
  dc: read Huffman?,
  ac: read Huffman?,
  previous_dc: Int = 0,
}

fn Frame.read_scan(edit self, header: [u8], tables: Tables, file: [u8], edit at: Size) {
  band = @read_band(header)
  var members = @start_scan(header, band, tables)
  var (across, down) = @units()

  // A component that's alone is stored block by block, without the blocks that pad a unit.
  if edit members is [only] {
    across = (@width * only.wide).ceil_div(8 * @wide)
    down = (@height * only.tall).ceil_div(8 * @tall)
    (only.wide, only.tall) = (1, 1)
  }

  var input = Input.take_from(file, edit at)
  interval = tables.restart_interval
  for unit in 0..across * down {
    if interval > 0 and unit > 0 and unit % interval == 0 {
      input.check_used_up()
      if next_marker(file, edit at) != 0xd0 + (unit / interval - 1) % 8 {
        fail damaged("a restart is missing")
      }

      input = Input.take_from(file, edit at)
      for edit member in members { member.previous_dc = 0 }
    }

    (x, y) = (unit % across, unit / across)
    for edit member in members {
      edit component = @components[member.index]
      for row in y * member.tall..(y + 1) * member.tall {
        for column in x * member.wide..(x + 1) * member.wide {
          member.read_block(
            edit input,
            band,
            edit component.blocks[row * component.across + column],
          )
        }
      }
    }

    input.check_end()
  }

  input.check_used_up()
}

fn Frame.read_band(self, header: [u8]) -> Band {
  if not @is_progressive {
    return Band { first: 0, last: 63, low_bit: 0, is_refinement: false }
  }

  invalid = damaged("a scan's header isn't valid")
  [count, _, _, ..] = header else fail invalid
  some([first, last, bits]) = header.slice(1 + 2 * Int(count), header.size) else fail invalid
  (high_bit, low_bit) = (bits >> 4, bits & 15)
  is_valid_range = if first == 0 { last == 0 } else { first <= last <= 63 and count == 1 }
  if not is_valid_range or low_bit > 13 or (high_bit != 0 and high_bit != low_bit + 1) {
    fail invalid
  }

  Band { first, last, low_bit, is_refinement: high_bit != 0 }
}

fn Frame.start_scan(edit self, header: [u8], band: Band, tables: Tables) -> List<Member> {
  from tables

  var input = cursor.new(header), members = List<Member>()
  for _ in 0..input.u8() {
    (id, table_ids) = (input.u8(), input.u8())
    index = @components.find_where(each => each.id == id)
      else fail damaged("a scan has an unknown component")
    edit component = @components[index]
    component.record(band)
    if component.quantizers is none {
      component.quantizers = tables.quantizers.get(component.table_id) else fail missing_table()
    }

    members.push(Member {
      index,
      wide: component.wide,
      tall: component.tall,
      dc: tables.dc.get(table_ids >> 4),
      ac: tables.ac.get(table_ids & 15),
    })
  }

  if members.is_empty() { fail damaged("a scan is empty") }
  _ = input.bytes(3)  // The band
  if not input.is_at_end() { fail too_long() }
  if members.size > 1 and members.sum(member => member.wide * member.tall) > 10 {
    fail damaged("its sampling isn't valid")
  }

  members
}

fn missing_table() -> Unreadable { damaged("a table is missing") }

// No bit may be given twice, which also limits how many scans a file can have.
fn Component.record(edit self, band: Band) {
  expected: Size? = if band.is_refinement { band.low_bit + 1 } else { none }
  if band.first > 0 and @low_bits[0] is none { fail damaged("its scans are out of order") }
  for k in band.first..=band.last {
    if @low_bits[k] != expected { fail damaged("its scans are out of order") }
    @low_bits[k] = band.low_bit
  }
}

fn Member.read_block(edit self, edit input: Input, band: Band, edit block: Block) {
  if band.is_refinement {
    if band.first == 0 { return input.refine_dc(band, edit block) }
    return input.refine_ac(@ac else fail missing_table(), band, edit block)
  }

  if band.first == 0 {
    input.read_dc(@dc else fail missing_table(), band, edit @previous_dc, edit block)
  }

  if band.last > 0 {
    input.read_ac(@ac else fail missing_table(), band, edit block)
  }
}

fn channels(frame: Frame, tables: Tables) -> Channels {
  [first, second, third] = frame.components else return :gray(frame.plane(frame.components[0]))
  is_named_rgb = [first.id, second.id, third.id] == ['R', 'G', 'B']
  is_rgb = not tables.is_jfif
    and if tables.adobe_transform is some(transform) { transform == 0 } else { is_named_rgb }
  (a, b, c) = (frame.plane(first), frame.plane(second), frame.plane(third))
  if is_rgb { :rgb(a, b, c) } else { :ycbcr(a, b, c) }
}

fn Frame.plane(self, component: Component) -> Plane {
  quantizers = component.quantizers else fail damaged("a component has no scan")

  // Browsers smooth a picture that lacks some of its first coefficients, and this doesn't.
  if not component.low_bits[1..10].all(bit => bit == 0) {
    fail damaged("some of its scans are missing")
  }

  Plane {
    samples: to_samples(component.blocks, component.across, quantizers),
    stride: 8 * component.across,
    x_step: @wide / component.wide,
    y_step: @tall / component.tall,
  }
}

fn damaged(what: Str) -> Unreadable { Unreadable { why: "it's a damaged JPEG: {what}" } }
fn bad_data() -> Unreadable { damaged("its compressed data isn't valid") }

// Where each coefficient goes in a block, in the order that they're stored.
const zigzag = zigzag_order()

fn zigzag_order() -> [u8; 64] {
  var order = [u8(0); 64]
  for i in 0..64 { order[i] = u8(i) }
  order.sort_by(at => {
    (x, y) = (at % 8, at / 8)
    (x + y, if (x + y) % 2 == 0 { x } else { y })
  })

  order
}

const quick_bits = 10

// `quick` has a symbol times 32 plus its code's length, for each value of the next few bits, or 0
// if the code is longer than those. For longer ones, `ends` has the first code past each length's,
// and `offsets` takes a code to its place in `symbols`.
type Huffman {
  quick: [u16; 1 << quick_bits],
  ends: [Int; 17],
  offsets: [Int; 17],
  symbols: List<u8>,
}

// `counts` says how many codes have each length from 1 to 16.
fn Huffman.of(counts: [u8], symbols: [u8]) -> Huffman {
  require counts.size == 16, symbols.size == counts.sum(count => Int(count))

  var huffman = Huffman {
    quick: [0; 1 << quick_bits],
    ends: [0; 17],
    offsets: [0; 17],
    symbols: copy symbols,
  }

  var code = 0, index = 0
  for length in 1..=16 {
    code *= 2
    huffman.offsets[length] = index - code
    huffman.ends[length] = code + counts[length - 1]

    // No code may be all ones, since those pad the data.
    if huffman.ends[length] >= 1 << length or symbols.size > 256 {
      fail damaged("a Huffman table has too many codes")
    }

    while code < huffman.ends[length] {
      if length <= quick_bits {
        spare = quick_bits - length
        huffman.quick[code << spare..(code + 1) << spare].fill(
          u16(Int(symbols[index]) * 32 + length)
        )
      }

      (code, index) = (code + 1, index + 1)
    }
  }

  huffman
}

fn Huffman.long_entry(self, ahead: u64) -> u16 {
  for length in quick_bits + 1..=16 {
    code = Int(ahead >> (64 - length))
    if code < @ends[length] {
      return u16(Int(@symbols[code + @offsets[length]]) * 32 + length)
    }
  }

  fail bad_data()
}

// Reads the data between two markers. Past its end it reads zeros, so call `check_end` often.
// `empty_blocks` counts the blocks, from the next one, that have no new coefficients in this scan.
type Input { data: List<u8>, position: Size = 0, empty_blocks: Int = 0 }

// Takes the data from `at` up to the next marker, and leaves `at` there.
fn Input.take_from(file: [u8], edit at: Size) -> Input {
  var data = List<u8>()
  loop {
    end = at + file[at..].find_or_end(0xff)
    data.extend(file[at..end])
    at = end

    // A 0xff in the data is followed by 0, so that it doesn't look like a marker.
    if file.get(end + 1) != 0 { return Input { data } }
    data.push(0xff)
    at += 2
  }
}

fn Input.check_end(self) {
  if @position > 8 * @data.size { fail damaged("it ends too soon") }
}

fn Input.check_used_up(self) {
  if @position.ceil_div(8) < @data.size { fail damaged("it has leftover compressed data") }
}

fn Input.symbol(edit self, huffman: Huffman) -> Int {
  ahead = bits.peek_at(@data, @position)
  var entry = huffman.quick[Int(ahead >> (64 - quick_bits))]
  if entry == 0 { entry = huffman.long_entry(ahead) }
  @position += entry & 31
  entry >> 5
}

fn Input.unsigned(edit self, count: Int) -> Int {
  require 0 <= count <= 15

  value = Int(bits.peek_at(@data, @position) >> 1 >> (63 - count))
  @position += count
  value
}

// The lower half of the values stand for negative numbers.
fn Input.signed(edit self, count: Int) -> Int {
  require 0 <= count <= 15

  value = @unsigned(count)
  value - Int(2 * value < 1 << count) * ((1 << count) - 1)
}

fn coefficient(value: Int) -> i16 { i16.of(value) else fail bad_data() }

// What one scan holds of each block: the coefficients from `first` to `last` in zigzag order, down
// to the bit `low_bit`. A refinement has only that bit. A baseline scan has everything.
data Band { first: Size, last: Size, low_bit: Size, is_refinement: Bool }
  where first <= last <= 63, low_bit <= 13

// A block's first coefficient is stored as its difference from the previous block's.
fn Input.read_dc(edit self, huffman: Huffman, band: Band, edit previous: Int, edit block: Block) {
  size = @symbol(huffman)
  previous += @signed(size)
  block[0] = coefficient(previous * (1 << band.low_bit))
}

fn Input.refine_dc(edit self, band: Band, edit block: Block) {
  block[0] |= i16(@unsigned(1) << band.low_bit)
}

// Each symbol is a run of zeros and the size of the coefficient after them, or else ends the block.
fn Input.read_ac(edit self, huffman: Huffman, band: Band, edit block: Block) {
  var k = max(band.first, 1)
  while @empty_blocks == 0 and k <= band.last {
    symbol = @symbol(huffman)
    (zeros, size) = (symbol >> 4, symbol & 15)
    if size == 0 and zeros < 15 {
      if band.first == 0 and zeros > 0 { fail bad_data() }
      @empty_blocks = (1 << zeros) + @unsigned(zeros)
      break
    }

    k += zeros
    if k > band.last { fail bad_data() }
    block[zigzag[k]] = coefficient(@signed(size) * (1 << band.low_bit))
    k += 1
  }

  if @empty_blocks > 0 { @empty_blocks -= 1 }
}

// Here a run counts only the coefficients that are still zero, and a new one is 1 or -1.
fn Input.refine_ac(edit self, huffman: Huffman, band: Band, edit block: Block) {
  var k = band.first
  while @empty_blocks == 0 and k <= band.last {
    symbol = @symbol(huffman)
    (zeros, size) = (symbol >> 4, symbol & 15)
    if size == 0 and zeros < 15 {
      @empty_blocks = (1 << zeros) + @unsigned(zeros)
      break
    }

    if size > 1 { fail bad_data() }
    value = @signed(size)
    k = @refine_past(zeros, band, k, edit block)
    if k > band.last { fail bad_data() }
    block[zigzag[k]] = coefficient(value * (1 << band.low_bit))
    k += 1
  }

  if @empty_blocks > 0 {
    _ = @refine_past(64, band, k, edit block)
    @empty_blocks -= 1
  }
}

// Passes this many zeros, and returns where the next is. The others on the way each get one more
// bit.
fn Input.refine_past(edit self, zeros: Int, band: Band, start: Size, edit block: Block) -> Size {
  var left = zeros
  for k in start..=band.last {
    value = Int(block[zigzag[k]])
    if value != 0 {
      block[zigzag[k]] = coefficient(value + value.sign() * (@unsigned(1) << band.low_bit))
    } else if left == 0 {
      return k
    } else {
      left -= 1
    }
  }

  band.last + 1
}

// The coefficients of 8 by 8 samples, in rows.
type Block = [i16; 64]

// One channel of a picture, with a sample for every `x_step` by `y_step` pixels. Its rows are
// `stride` apart, and may be padded to the right and below.
data Plane { samples: List<u8>, stride: Size, x_step: Int, y_step: Int }

type Channels = gray(Plane) | rgb(Plane, Plane, Plane) | ycbcr(Plane, Plane, Plane)

// Returns the samples of rows of `across` blocks.
fn to_samples(blocks: [Block], across: Size, quantizers: [u16; 64]) -> List<u8> {
  var samples = List.filled(blocks.size * 64, u8(0))
  samples.parallel_chunks(across * 64, (start, edit band) => {
    transform_band(blocks[start / 64..start / 64 + across], quantizers, edit band)
  })

  samples
}

type Rows = [[i32; 8]; 8]

// The inverse cosine transform. Nothing here wraps for coefficients that came from a picture.
fn transform_band(blocks: [Block], quantizers: [u16; 64], edit band: [u8]) {
  require band.size == blocks.size * 64

  for i, block in blocks {
    var rows: Rows = [[0; 8]; 8]
    for y in 0..8 {
      for x in 0..8 {
        rows[y][x] = i32(block[8 * y + x]) *% i32(quantizers[8 * y + x])
      }
    }

    levels = transposed(transform_columns(transposed(transform_columns(rows, 11)), 18))
    for y in 0..8 {
      edit out = band[(y * blocks.size + i) * 8..][..8]
      for x in 0..8 { out[x] = clamped(levels[y][x] +% 128) }
    }
  }
}

fn transposed(rows: Rows) -> Rows {
  var out: Rows = [[0; 8]; 8]
  for y in 0..8 {
    for x in 0..8 { out[y][x] = rows[x][y] }
  }

  out
}

// Loeffler, Ligtenberg and Moschytz's transform, with its cosines in 13 bits and a column in each
// lane.
fn transform_columns(rows: Rows, shift: Int) -> Rows {
  var out: Rows = [[0; 8]; 8]
  for x in 0..8 {
    half = i32(1) << (shift - 1)
    sum = ((rows[0][x] +% rows[4][x]) <<% 13) +% half
    difference = ((rows[0][x] -% rows[4][x]) <<% 13) +% half
    turn = (rows[2][x] +% rows[6][x]) *% 4433
    (outer, inner) = (turn +% rows[2][x] *% 6270, turn -% rows[6][x] *% 15_137)
    (even0, even1, even2, even3) =
      (sum +% outer, difference +% inner, difference -% inner, sum -% outer)

    (c1, c3, c5, c7) = (rows[1][x], rows[3][x], rows[5][x], rows[7][x])
    common = (c1 +% c3 +% c5 +% c7) *% 9633
    (p17, p35) = ((c1 +% c7) *% 7373, (c3 +% c5) *% 20_995)
    (p37, p15) = (common -% (c3 +% c7) *% 16_069, common -% (c1 +% c5) *% 3196)
    (odd0, odd1) = (c1 *% 12_299 -% p17 +% p15, c3 *% 25_172 -% p35 +% p37)
    (odd2, odd3) = (c5 *% 16_819 -% p35 +% p15, c7 *% 2446 -% p17 +% p37)

    (out[0][x], out[7][x]) = ((even0 +% odd0) >> shift, (even0 -% odd0) >> shift)
    (out[1][x], out[6][x]) = ((even1 +% odd1) >> shift, (even1 -% odd1) >> shift)
    (out[2][x], out[5][x]) = ((even2 +% odd2) >> shift, (even2 -% odd2) >> shift)
    (out[3][x], out[4][x]) = ((even3 +% odd3) >> shift, (even3 -% odd3) >> shift)
  }

  out
}

fn clamped(level: i32) -> u8 { u8(level.clamp(0, 255)) }

fn to_picture(channels: Channels, width: Side, height: Side) -> Picture {
  var pixels = List.filled(width * height, color.clear)
  pixels.parallel_chunks(width, (start, edit out) => {
    y = start / width
    match channels {
      :gray(plane) => {
        row = plane.row(y, width, height)
        from_rgb(row, row, row, edit out)
      }
      :rgb(r, g, b) => from_rgb(
        r.row(y, width, height),
        g.row(y, width, height),
        b.row(y, width, height),
        edit out,
      )
      :ycbcr(luma, cb, cr) => from_ycbcr(
        luma.row(y, width, height),
        cb.row(y, width, height),
        cr.row(y, width, height),
        edit out,
      )
    }
  })

  Picture { width, height, pixels }
}

// Returns a sample for each pixel in a row of the picture. A plane of half the size is
// interpolated, and any other is repeated.
fn Plane.row(self, y: Int, width: Side, height: Side) -> List<u8> {
  columns = width.ceil_div(@x_step)
  near = @samples[y / @y_step * @stride..][..columns]
  if @x_step == 1 and @y_step == 1 { return copy near }
  if @x_step > 2 or @y_step > 2 or (@x_step == 2 and columns <= 2) {
    return List.filled_by(width, x => near[x / @x_step])
  }

  far_y = if @y_step == 1 { y } else { (y / 2 + y % 2 * 2 - 1).clamp(0, (height - 1) / 2) }
  far = @samples[far_y * @stride..][..columns]
  if @x_step == 1 {
    return List.filled_by(width, x => u8((3 * Int(near[x]) + far[x] + 1 + y % 2) >> 2))
  }

  var row = if @y_step == 1 { doubled(near, far, 4, 8) } else { doubled(near, far, 8, 7) }
  row.truncate(width)
  row
}

// Each new sample is three parts of its nearest and one of the next, both down and across.
fn doubled(near: [u8], far: [u8], even_rounding: u8, odd_rounding: u8) -> List<u8> {
  require near.size > 0, far.size == near.size, even_rounding <= 8, odd_rounding <= 8

  var sums = List.filled(near.size + 2, u16(0)), out = List.filled(2 * near.size, u8(0))
  for x in 0..near.size { sums[x + 1] = 3 * u16(near[x]) + u16(far[x]) }
  (sums[0], sums[near.size + 1]) = (sums[1], sums[near.size])
  for x in 0..near.size {
    out[2 * x] = u8.wrap((3 *% sums[x + 1] +% sums[x] +% u16(even_rounding)) >> 4)
    out[2 * x + 1] = u8.wrap((3 *% sums[x + 1] +% sums[x + 2] +% u16(odd_rounding)) >> 4)
  }

  out
}

fn from_rgb(r: [u8], g: [u8], b: [u8], edit out: [Rgba]) {
  require r.size == out.size, g.size == out.size, b.size == out.size

  for x in 0..out.size { out[x] = rgba(r[x], g[x], b[x], 255) }
}

// JFIF's factors, in 16 bits.
fn from_ycbcr(luma: [u8], cb: [u8], cr: [u8], edit out: [Rgba]) {
  require luma.size == out.size, cb.size == out.size, cr.size == out.size

  for x in 0..out.size {
    (base, blue, red) = ((i32(luma[x]) << 16) + 32_768, i32(cb[x]) - 128, i32(cr[x]) - 128)
    out[x] = rgba(
      clamped((base + 91_881 * red) >> 16),
      clamped((base - 22_554 * blue - 46_802 * red) >> 16),
      clamped((base + 116_130 * blue) >> 16),
      255,
    )
  }
}
