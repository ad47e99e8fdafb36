// Reads PNG files of every color type and depth. Of a 16-bit sample, it keeps the high byte.
import crc
import cursor
import ./color { Rgba, rgba }
import ./exif
import ./inflate { inflate, inflate_all }
import ./picture { Picture, Side, Unreadable }
import ./profile

pub const signature: [u8; 8] = [0x89, 'P', 'N', 'G', '\r', '\n', 0x1a, '\n']

table Kind   | code: u8 | channels: Int | least_depth: u8 | most_depth: u8 {
  gray       | 0        | 1             | 1               | 16
  rgb        | 2        | 3             | 8               | 16
  indexed    | 3        | 1             | 1               | 8
  gray_alpha | 4        | 2             | 8               | 16
  rgb_alpha  | 6        | 4             | 8               | 16
}

data Header { width: Side, height: Side, depth: u8, kind: Kind, is_interlaced: Bool }

// `transparency` is the tRNS chunk: an alpha for each palette entry, or else one color that's
// clear.
data Chunks {
  header: Header,
  palette: List<u8> = [],
  transparency: List<u8> = [],
  stream: List<u8> = [],
  exif: List<u8> = [],
  color_notes: Map<Text, List<u8>> = Map(),  // the chunks that name a color space
}

fn damaged(what: Str) -> Unreadable { Unreadable { why: "it's a damaged PNG: {what}" } }

pub fn decode(file: [u8], needs_srgb: Bool = true) -> Picture {
  chunks = read_chunks(file) catch cursor.Error(_) { fail damaged("it ends too soon") }
  if needs_srgb and not is_srgb(chunks.color_notes) { fail profile.not_srgb() }
  header = chunks.header
  passes = (if header.is_interlaced { adam7[..] } else { whole[..] }).filter(
    pass => pass.x < header.width and pass.y < header.height
  )
  var total: i128 = 0
  for pass in passes {
    total += i128(pass.rows(header)) * (1 + pass.row_bytes(header))
  }

  size = Size.of(total) else fail damaged("it's too short for its size")
  var filtered = inflate(chunks.stream, size)

  palette = read_palette(chunks)
  var pixels = List.filled(header.width * header.height, color.clear), at = 0
  for pass in passes {
    row_bytes = pass.row_bytes(header)
    var above = List.filled(row_bytes, u8(0)), line = List.filled(pass.columns(header), color.clear)
    for y in 0..pass.rows(header) {
      filter = filtered[at]
      edit row = filtered[at + 1..at + 1 + row_bytes]
      unfilter(filter, edit row, above, (header.kind.channels * header.depth).ceil_div(8))
      above.copy_from(row)
      start = (pass.y + y * pass.y_step) * header.width + pass.x
      if pass.x_step == 1 {
        to_pixels(chunks, palette, above, edit pixels[start..start + header.width])
      } else {
        to_pixels(chunks, palette, above, edit line)
        for x, pixel in line { pixels[start + x * pass.x_step] = pixel }
      }

      at += 1 + row_bytes
    }
  }

  exif.Turn.of(chunks.exif).upright(Picture { width: header.width, height: header.height, pixels })
}

fn read_chunks(file: [u8]) -> Chunks {
  var input = cursor.new(file)
  if input.bytes(8) != signature[..] { fail Unreadable { why: "it isn't a PNG" } }
  (first_name, first_body) = next_chunk(edit input)
  if first_name != "IHDR".bytes { fail damaged("it has no header") }

  var chunks = Chunks { header: read_header(first_body) }
  loop {
    (name, body) = next_chunk(edit input)
    match name {
      "IEND" => return chunks
      "IDAT" => chunks.stream.extend(body)
      "PLTE" => chunks.palette = copy body
      "tRNS" => chunks.transparency = copy body
      "eXIf" => chunks.exif = copy body
      "cICP" | "iCCP" | "sRGB" | "gAMA" => chunks.color_notes[name.utf8_lossy()] = copy body
      // A capital marks a chunk that can't be ignored.
      else => if name[0] is 'A'..='Z' { fail damaged("it has an unknown chunk") }
    }
  }
}

// The chunks are tried in the standard's order of precedence.
fn is_srgb(notes: Map<Text, List<u8>>) -> Bool {
  if notes.get("cICP") is some(codes) { return codes == [1, 13, 0, 1] }
  if notes.get("iCCP") is some(named) {
    // The profile follows its name, a zero and the method of compression.
    stream =
      named.slice(named.find_or_end(0) + 2, named.size) else fail damaged("its profile is missing")
    return profile.is_srgb(inflate_all(stream))
  }

  gamma = notes.get("gAMA") else return true
  notes.has("sRGB") or gamma.be32(0) is some(45_000..=46_000)
}

fn next_chunk(edit input: cursor.Cursor) -> ([u8], [u8]) {
  size = Int(input.be32())
  chunk = input.bytes(4 + size)
  if input.be32() != crc.crc32(0, chunk) { fail damaged("a checksum is wrong") }
  (chunk[..4], chunk[4..])
}

fn read_header(body: [u8]) -> Header {
  invalid = damaged("its header isn't valid")
  [_, _, _, _, _, _, _, _, depth, code, 0, 0, interlace] = body else fail invalid
  kind = Kind.all.first_where(each => each.code == code) else fail invalid
  width = Side.of(body.load_be32(0)) else fail invalid
  height = Side.of(body.load_be32(4)) else fail invalid
  if not kind.least_depth <= depth <= kind.most_depth
      or not depth.is_power_of_two()
      or interlace > 1 {
    fail invalid
  }

  Header { width, height, depth, kind, is_interlaced: interlace == 1 }
}

fn read_palette(chunks: Chunks) -> List<Rgba> {
  List.filled_by(chunks.palette.size / 3, i => {
    entry = chunks.palette[3 * i..3 * i + 3]
    rgba(entry[0], entry[1], entry[2], chunks.transparency.get(i) else 255)
  })
}

// A grid of pixels that's stored as a picture of its own.
data Pass { x: Int, y: Int, x_step: Int, y_step: Int }

const whole = [Pass { x: 0, y: 0, x_step: 1, y_step: 1 }]

const adam7 = [
  Pass { x: 0, y: 0, x_step: 8, y_step: 8 },
  Pass { x: 4, y: 0, x_step: 8, y_step: 8 },
  Pass { x: 0, y: 4, x_step: 4, y_step: 8 },
  Pass { x: 2, y: 0, x_step: 4, y_step: 4 },
  Pass { x: 0, y: 2, x_step: 2, y_step: 4 },
  Pass { x: 1, y: 0, x_step: 2, y_step: 2 },
  Pass { x: 0, y: 1, x_step: 1, y_step: 2 },
]

fn Pass.columns(self, header: Header) -> Int { (header.width - @x).ceil_div(@x_step) }
fn Pass.rows(self, header: Header) -> Int { (header.height - @y).ceil_div(@y_step) }

fn Pass.row_bytes(self, header: Header) -> Int {
  (@columns(header) * header.kind.channels * header.depth).ceil_div(8)
}

// `step` is the distance to the same byte of the pixel on the left.
simd fn unfilter(filter: u8, edit row: [u8], above: [u8], step: Size) {
  require above.size == row.size, 1 <= step <= row.size

  match filter {
    0 => {}
    1 => predict(edit row, above, step, (left, _, _) => left)
    2 => for i in 0..row.size { row[i] = row[i] +% above[i] }
    3 => predict(edit row, above, step, (left, up, _) => u8((Int(left) + up) >> 1))
    4 => predict(edit row, above, step, paeth)
    else => fail damaged("a row has an unknown filter")
  }
}

inline fn predict(edit row: [u8], above: [u8], step: Size, guess: fn(u8, u8, u8) -> u8) {
  require above.size == row.size, 1 <= step <= row.size

  for i in 0..step { row[i] = row[i] +% guess(0, above[i], 0) }
  for i in step..row.size {
    row[i] = row[i] +% guess(row[i - step], above[i], above[i - step])
  }
}

// Chooses the neighbor that's nearest to left + up - corner, with no number wider than a byte.
pub inline fn paeth(left: u8, up: u8, corner: u8) -> u8 {
  (low, high) = (min(left, up), max(left, up))
  (from_high, from_low) = (corner.saturating_sub(low), high.saturating_sub(corner))
  other = if from_low <= from_high.saturating_sub(from_low) { low } else { corner }
  if from_high <= from_low.saturating_sub(from_high) { high } else { other }
}

simd fn to_pixels(chunks: Chunks, palette: [Rgba], row: [u8], edit out: [Rgba]) {
  match (chunks.header.kind, chunks.header.depth, chunks.transparency.is_empty()) {
    (:rgb_alpha, 8, _) => for x in 0..out.size { out[x] = row.load_be32(4 * x) }
    (:rgb, 8, true) => for x in 0..out.size {
      out[x] = rgba(row[3 * x], row[3 * x + 1], row[3 * x + 2], 255)
    }
    (:gray, 8, true) => for x in 0..out.size { out[x] = rgba(row[x], row[x], row[x], 255) }
    else => for x in 0..out.size { out[x] = any_pixel(chunks, palette, row, x) }
  }
}

fn any_pixel(chunks: Chunks, palette: [Rgba], row: [u8], x: Int) -> Rgba {
  Header { kind, depth, .. } = chunks.header
  var levels = [u8(0); 4], is_keyed = true
  for channel in 0..kind.channels {
    value = sample(row, x * kind.channels + channel, depth)
    if kind is :indexed {
      return palette.get(value) else fail damaged("a color isn't in its palette")
    }

    is_keyed = is_keyed and chunks.transparency.be16(2 * channel) == u16(value)
    levels[channel] = u8(if depth == 16 { value >> 8 } else { value * 255 / ((1 << depth) - 1) })
  }

  keyed_alpha: u8 = if is_keyed { 0 } else { 255 }
  match kind {
    :gray | :indexed => rgba(levels[0], levels[0], levels[0], keyed_alpha)
    :gray_alpha => rgba(levels[0], levels[0], levels[0], levels[1])
    :rgb => rgba(levels[0], levels[1], levels[2], keyed_alpha)
    :rgb_alpha => rgba(levels[0], levels[1], levels[2], levels[3])
  }
}

fn sample(row: [u8], index: Int, depth: u8) -> Int {
  if depth == 16 { return row.load_be16(2 * index) }
  bit = index * depth
  (Int(row[bit / 8]) >> (8 - depth - bit % 8)) & ((1 << depth) - 1)
}
