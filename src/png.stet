// Reads PNG files of every color type and depth. Of a 16-bit sample, it keeps the high byte.
import crc
import cpu/simd512
import ./area { Area, Span }
import ./color { Rgba, rgba }
import ./exif
import ./inflate { inflate_all, inflate_with, max_growth }
import ./inflate_codes
import ./lanes { Group, group_size }
import ./paint
import ./picture { Picture, Side, Unreadable }
import ./png_filters { Unfilterer, UnknownFilter }
import ./profile

pub const signature: [u8; 8] = [0x89, 'P', 'N', 'G', '\r', '\n', 0x1a, '\n']

table Kind   | code: u8 | channels: Int | least_depth: u8 | most_depth: u8 {
  gray       | 0        | 1             | 1               | 16
  rgb        | 2        | 3             | 8               | 16
  indexed    | 3        | 1             | 1               | 8
  gray_alpha | 4        | 2             | 8               | 16
  rgb_alpha  | 6        | 4             | 8               | 16
}

data Header { width: Side, height: Side, depth: u8, kind: Kind, is_interlaced: Bool }

// `transparency` is the tRNS chunk: an alpha for each palette entry, or else one color that's
// clear. `stream` says where the compressed pixels are in the file.
data Chunks {
  header: Header,
  palette: List<u8> = [],
  transparency: List<u8> = [],
  stream: List<Span> = [],
  turn: exif.Turn = exif.no_turn,
  color_notes: Map<Text, List<u8>> = Map(),  // the chunks that name a color space
}

fn damaged(what: Str) -> Unreadable { Unreadable { why: "it's a damaged PNG: {what}" } }

// A PNG is several times a JPEG's size, so a large background or layer is read from the disk in
// pieces. Masks, small files and data URLs are held whole. Either way, each function here is given
// a `read`, which fills a slice from some place in the file, and returns how much there was.
const window_size = 1 << 16

// `bytes` has the part of the file from `start` that was last read.
type Window { bytes: List<u8> = [], start: Size = 0 }

// Returns `count` bytes, or at least the first eight of them.
fn Window.view(
  edit self,
  at: Size,
  count: Size,
  read: fn(Size, edit [u8]) -> Size fails Unreadable,
) -> edit [u8] fails Unreadable {
  size = min(count, 8)
  if at < @start or at + size > @start + @bytes.size {
    @bytes.grow_to(window_size, 0)
    @bytes.truncate(read(at, edit @bytes))
    @start = at
    if @bytes.size < size { fail damaged("it ends too soon") }
  }

  @bytes[at - @start..].first_items(count)
}

// Reads a file that's in memory.
pub fn read_from(file: [u8], at: Size, edit into: [u8]) -> Size {
  found = file[min(at, file.size)..].first_items(into.size)
  into[..found.size].copy_from(found)
  found.size
}

// A file whose chunks have been checked. Its pixels are only checked as they're decoded.
// `inflated_bytes` is how many bytes they have to decompress to.
pub type Png {
  chunks: Chunks,
  passes: List<Pass>,
  inflated_bytes: Size,
  is_mask: Bool,
  pub readonly turn: exif.Turn,
}

// Only a mask's shape matters. So it may be in any color space, and none of its pixels is cut to
// clear, black or white.
pub fn Png.open(read: fn(Size, edit [u8]) -> Size fails Unreadable, is_mask: Bool = false) -> Png {
  chunks = read_chunks(read)
  if not is_mask and not is_srgb(chunks.color_notes) { fail profile.not_srgb() }
  header = chunks.header
  passes = (if header.is_interlaced { adam7[..] } else { whole[..] }).filter(
    pass => pass.x < header.width and pass.y < header.height
  )
  var total: i128 = 0
  for pass in passes {
    total += i128(pass.rows(header)) * (1 + pass.row_bytes(header))
  }

  inflated_bytes = Size.of(total) else fail damaged("it's too short for its size")
  if inflated_bytes > chunks.stream.sum(span => span.end - span.start) * max_growth {
    fail inflate_codes.damaged()
  }

  turn = chunks.turn
  Png { chunks, passes, inflated_bytes, is_mask, turn }
}

// As it's stored, before any turn.
pub fn Png.size(self) -> (Side, Side) { (@chunks.header.width, @chunks.header.height) }

// Whether `each_row` can be used.
pub fn Png.is_in_rows(self) -> Bool { @turn.is_upright() and not @chunks.header.is_interlaced }

pub fn decode(file: [u8], is_mask: Bool = false) -> Picture {
  opened = Png.open((at, edit into) => read_from(file, at, edit into), is_mask)
  opened.picture((at, edit into) => read_from(file, at, edit into))
}

pub fn Png.picture(self, read: fn(Size, edit [u8]) -> Size fails Unreadable) -> Picture {
  (header, palette) = (@chunks.header, read_palette(@chunks))
  var grids = @passes.map(_ => List<Rgba>())
  @each_line(read, (pass, bytes) => {
    edit grid = grids[pass]
    start = grid.size
    grid.grow_by(@passes[pass].columns(header), color.clear)
    to_pixels(@chunks, palette, @is_mask, bytes, edit grid[start..])
  })

  pixels = if header.is_interlaced { @woven(grids) } else { grids.remove(0) }
  @turn.upright(Picture { width: header.width, height: header.height, pixels })
}

fn Png.woven(self, grids: [List<Rgba>]) -> List<Rgba> {
  header = @chunks.header
  var pixels = List.filled(header.width * header.height, color.clear)
  for i, pass in @passes {
    for y in 0..pass.rows(header) {
      start = (pass.y + y * pass.y_step) * header.width + pass.x
      for x, pixel in grids[i].chunk(y, pass.columns(header)) {
        pixels[start + x * pass.x_step] = pixel
      }
    }
  }

  pixels
}

// Passes `visit` each row that's in the area, from the top. Returns whether every pixel is opaque.
pub fn Png.each_row<E>(
  self,
  area: Area,
  read: fn(Size, edit [u8]) -> Size fails Unreadable,
  visit: fn(Int, edit [Group]) fails E,
) -> Bool {
  require @is_in_rows()

  (header, palette) = (@chunks.header, read_palette(@chunks))
  is_plain_rgb = header.kind == :rgb and header.depth == 8 and @chunks.transparency.is_empty()
  var row = List<Group>(), line = List<Rgba>(), y = 0, is_opaque = true
  @each_line(read, (_, bytes) => {
    if y == 0 { row = lanes.new_row(header.width) }
    spans = area.at(y).groups
    if is_plain_rgb {
      for span in spans { from_rgb(bytes, span, edit row) }
    } else {
      line.grow_to(row.size * group_size, color.clear)
      to_pixels(@chunks, palette, @is_mask, bytes, edit line[..header.width])
      is_opaque = is_opaque and picture.are_opaque(line[..header.width])
      for span in spans { paint.to_groups(line, span, edit row) }
    }

    if not spans.is_empty() { visit(y, edit row) }
    y += 1
  })

  is_opaque
}

// Passes `visit` the bytes of each row of each pass, with the pass's number.
fn Png.each_line<E>(
  self,
  read: fn(Size, edit [u8]) -> Size fails Unreadable,
  visit: fn(Size, [u8]) fails E | Unreadable,
) {
  var window = Window {}, unread = @chunks.stream.reversed()
  var pass = 0, rows = @unfilterer(0), bad_row: Unreadable? = none
  inflated = inflate_with(
    @inflated_bytes,
    (edit input) => {
      edit span = unread.last() else return false
      piece = window.view(span.start, span.end - span.start, read)
      input.extend(piece)
      span.start += piece.size
      if span.start == span.end { unread.pop() }
      true
    },
    bytes => {
      var used = 0

      // A bad row may only be a sign of damage to the stream, so that's reported first.
      while used < bytes.size and bad_row is none {
        if rows.is_done() { (pass, rows) = (pass + 1, @unfilterer(pass + 1)) }
        {
          used += rows.add(bytes[used..], row => visit(pass, row)) catch UnknownFilter(_) {
            fail damaged("a row has an unknown filter")
          }
        } catch Unreadable(problem) {
          bad_row = problem
        }
      }
    },
  )

  if inflated != @inflated_bytes { fail inflate_codes.damaged() }
  if bad_row is some(problem) { fail problem }
}

fn Png.unfilterer(self, pass: Size) -> Unfilterer {
  header = @chunks.header
  step = (header.kind.channels * header.depth).ceil_div(8)
  Unfilterer.new(@passes[pass].row_bytes(header), step, @passes[pass].rows(header))
}

fn read_chunks(read: fn(Size, edit [u8]) -> Size fails Unreadable) -> Chunks {
  var window = Window {}
  if window.view(0, 8, read) != signature[..] { fail Unreadable { why: "it isn't a PNG" } }
  first = next_chunk(edit window, 8, read)
  if first.name != "IHDR" { fail damaged("it has no header") }

  var chunks = Chunks { header: read_header(first.body) }, at = first.place.end + 4
  var seen = Set<Text>(), previous = "IHDR"
  loop {
    Chunk { name, place, body } = next_chunk(edit window, at, read)
    at = place.end + 4
    if is_misplaced(name, previous, seen) { fail out_of_order() }
    match name {
      "IEND" => break
      "IDAT" => chunks.stream.push(place)
      "PLTE" => chunks.palette = body
      "tRNS" => chunks.transparency = body
      "eXIf" if not seen.has("eXIf") and not seen.has("IDAT") => chunks.turn = exif.Turn.of(body)
      // Some programs write it after the pixels, where only some browsers look.
      "eXIf" => if exif.Turn.of(body) != chunks.turn { fail out_of_order() }
      "cICP" | "iCCP" | "sRGB" | "gAMA" | "cHRM" => chunks.color_notes[name] = body
      "fdAT" => fail Unreadable { why: "it's animated, so save each frame as a picture of its own" }
      // Only a small first letter marks a chunk that can be ignored.
      else => if name[0] is not 'a'..='z' or not name.bytes.all(c => c.is_letter()) {
        fail damaged("it has an unknown chunk")
      }
    }

    seen.add(name)
    previous = name
  }

  if not chunks.has_valid_sizes() {
    fail damaged("its palette or its transparency is the wrong size")
  }

  chunks
}

fn out_of_order() -> Unreadable { damaged("its chunks are out of order") }

// Browsers ignore such a chunk or give up, so nobody would see the picture that it describes.
fn is_misplaced(name: Str, previous: Str, seen: Set<Text>) -> Bool {
  is_late = seen.has(name) or seen.has("IDAT")
  match name {
    "IDAT" => is_late and previous != "IDAT"
    "PLTE" => is_late or seen.has("tRNS")
    "tRNS" => is_late
    "cICP" | "iCCP" | "sRGB" | "gAMA" | "cHRM" => is_late or seen.has("PLTE")
    else => false
  }
}

fn Chunks.has_valid_sizes(self) -> Bool {
  match @header.kind {
    :indexed => @palette.size % 3 == 0
      and @palette.size <= 3 * 256
      and @transparency.size <= min(@palette.size / 3, 1 << @header.depth)
    :gray | :rgb => @transparency.is_empty() or @transparency.size == 2 * @header.kind.channels
    :gray_alpha | :rgb_alpha => true  // These use neither.
  }
}

// The chunks are tried in the standard's order of precedence.
fn is_srgb(notes: Map<Text, List<u8>>) -> Bool {
  if notes.get("cICP") is some(codes) { return codes == profile.srgb_codes[..] }
  if notes.get("iCCP") is some(named) {
    // The profile follows its name, a zero and the method of compression.
    stream =
      named.slice(named.find_or_end(0) + 2, named.size) else fail damaged("its profile is missing")
    return profile.is_srgb(inflate_all(stream))
  }

  if notes.has("sRGB") { return true }
  if notes.get("gAMA") is some(gamma) and gamma.be32(0) is not some(45_000..=46_000) {
    return false
  }

  points = notes.get("cHRM") else return true
  for i, expected in srgb_chromaticities {
    if not (points.be32(4 * i) is some(found) and (Int(found) - expected).abs() <= 200) {
      return false
    }
  }

  true
}

// The x and y of white, red, green and blue, in hundred-thousandths.
const srgb_chromaticities = [31_270, 32_900, 64_000, 33_000, 30_000, 60_000, 15_000, 6000]

// `place` is where the body is in the file. A chunk of pixels is left there.
data Chunk { name: Text, place: Span, body: List<u8> }

fn next_chunk(
  edit window: Window,
  start: Size,
  read: fn(Size, edit [u8]) -> Size fails Unreadable,
) -> Chunk {
  head = window.view(start, 8, read).load_be64(0)
  (name, place) =
    (u32.wrap(head).be_bytes(), Span { start: start + 8, end: start + 8 + Int(head >> 32) })
  var sum = crc.crc32(0, name), body = List<u8>(), at = place.start
  while at < place.end {
    piece = window.view(at, place.end - at, read)
    sum = crc.crc32(sum, piece)
    if name[..] != "IDAT".bytes { body.extend(piece) }
    at += piece.size
  }

  if window.view(at, 4, read).load_be32(0) != sum { fail damaged("a checksum is wrong") }
  Chunk { name: name.utf8_lossy(), place, body }
}

fn read_header(body: [u8]) -> Header {
  invalid = damaged("its header isn't valid")
  [_, _, _, _, _, _, _, _, depth, code, 0, 0, interlace] = body else fail invalid
  kind = Kind.all.first_where(each => each.code == code) else fail invalid
  width = Side.of(body.load_be32(0)) else fail invalid
  height = Side.of(body.load_be32(4)) else fail invalid
  if not kind.least_depth <= depth <= kind.most_depth
      or not depth.is_power_of_two()
      or interlace > 1 {
    fail invalid
  }

  Header { width, height, depth, kind, is_interlaced: interlace == 1 }
}

fn read_palette(chunks: Chunks) -> List<Rgba> {
  List.filled_by(chunks.palette.size / 3, i => {
    entry = chunks.palette[3 * i..3 * i + 3]
    rgba(entry[0], entry[1], entry[2], chunks.transparency.get(i) else 255)
  })
}

// A grid of pixels that's stored as a picture of its own.
data Pass { x: Int, y: Int, x_step: Int, y_step: Int }

const whole = [Pass { x: 0, y: 0, x_step: 1, y_step: 1 }]

const adam7 = [
  Pass { x: 0, y: 0, x_step: 8, y_step: 8 },
  Pass { x: 4, y: 0, x_step: 8, y_step: 8 },
  Pass { x: 0, y: 4, x_step: 4, y_step: 8 },
  Pass { x: 2, y: 0, x_step: 4, y_step: 4 },
  Pass { x: 0, y: 2, x_step: 2, y_step: 4 },
  Pass { x: 1, y: 0, x_step: 2, y_step: 2 },
  Pass { x: 0, y: 1, x_step: 1, y_step: 2 },
]

fn Pass.columns(self, header: Header) -> Int { (header.width - @x).ceil_div(@x_step) }
fn Pass.rows(self, header: Header) -> Int { (header.height - @y).ceil_div(@y_step) }

fn Pass.row_bytes(self, header: Header) -> Int {
  (@columns(header) * header.kind.channels * header.depth).ceil_div(8)
}

// Reads whole groups, so it may go past the row's end.
simd fn from_rgb(bytes: [u8], groups: Span, edit row: [Group]) {
  simd512.enable()
  for i in groups.start..groups.end {
    part = bytes.chunk(i, 3 * group_size)
    var group = Group.filled(color.clear)
    for k in 0..64 {
      (group.red[k], group.green[k], group.blue[k]) =
        (part[3 * k], part[3 * k + 1], part[3 * k + 2])
    }

    row[i] = group
  }
}

simd fn to_pixels(chunks: Chunks, palette: [Rgba], is_mask: Bool, row: [u8], edit out: [Rgba]) {
  match (chunks.header.kind, chunks.header.depth, chunks.transparency.is_empty()) {
    (:rgb_alpha, 8, _) => for x in 0..out.size { out[x] = row.load_be32(4 * x) }
    (:rgb, 8, true) => for x in 0..out.size {
      out[x] = rgba(row[3 * x], row[3 * x + 1], row[3 * x + 2], 255)
    }
    (:gray, 8, true) => for x in 0..out.size { out[x] = rgba(row[x], row[x], row[x], 255) }
    (kind, 16, _) if is_mask => for x in 0..out.size {
      out[x] = kept_faint(any_pixel(chunks, palette, row, x), kind, row.chunk(x, 2 * kind.channels))
    }
    else => for x in 0..out.size { out[x] = any_pixel(chunks, palette, row, x) }
  }
}

// `cut` has the high bytes of these 16-bit samples. If that alone made it clear, black or white,
// it's moved one step away. Only blue moves, so a faint letter on either paper gets a coverage of
// 1, and a strong one on the other paper keeps its 255.
fn kept_faint(cut: Rgba, kind: Kind, samples: [u8]) -> Rgba {
  split = if kind is :gray | :gray_alpha { 2 } else { 6 }
  (shade, opacity) = (samples[..split], samples[split..])
  if color.alpha(cut) == 0 and opacity.any(byte => byte != 0) { return color.with_alpha(cut, 1) }
  if cut == color.black and shade.any(byte => byte != 0) { return rgba(0, 0, 1, 255) }
  if cut == color.white and shade.any(byte => byte != 255) { return rgba(255, 255, 254, 255) }
  cut
}

fn any_pixel(chunks: Chunks, palette: [Rgba], row: [u8], x: Int) -> Rgba {
  Header { kind, depth, .. } = chunks.header
  var levels = [u8(0); 4], is_keyed = true
  for channel in 0..kind.channels {
    value = sample(row, x * kind.channels + channel, depth)
    if kind is :indexed {
      return palette.get(value) else fail damaged("a color isn't in its palette")
    }

    key = chunks.transparency.be16(2 * channel).map(bits => Int(bits) % (1 << depth))
    is_keyed = is_keyed and key == value
    levels[channel] = u8(if depth == 16 { value >> 8 } else { value * 255 / ((1 << depth) - 1) })
  }

  keyed_alpha: u8 = if is_keyed { 0 } else { 255 }
  match kind {
    :gray | :indexed => rgba(levels[0], levels[0], levels[0], keyed_alpha)
    :gray_alpha => rgba(levels[0], levels[0], levels[0], levels[1])
    :rgb => rgba(levels[0], levels[1], levels[2], keyed_alpha)
    :rgb_alpha => rgba(levels[0], levels[1], levels[2], levels[3])
  }
}

fn sample(row: [u8], index: Int, depth: u8) -> Int {
  if depth == 16 { return row.load_be16(2 * index) }
  bit = index * depth
  (Int(row[bit / 8]) >> (8 - depth - bit % 8)) & ((1 << depth) - 1)
}
