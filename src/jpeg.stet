// Reads JPEG files: baseline or progressive, in gray or color.
import cursor
import ./area { Area, Span, merged, tile_size }
import ./exif
import ./jpeg_codes { Huffman, damaged }
import ./jpeg_pixels { Plane }
import ./jpeg_refine { Refiner }
import ./jpeg_scan { Band, Member, Reader, Rows, Scan, Strip, missing_table }
import ./jpeg_transform
import ./lanes { Group }
import ./picture { Picture, Side, Unreadable }
import ./profile
import ./color

pub const signature: [u8; 2] = [0xff, 0xd8]

// A component has `wide` by `tall` blocks in each of the frame's units. Its quantizers are the
// ones that were defined at its first scan.
type Component {
  id: u8,
  wide: Int,
  tall: Int,
  table_id: u8,
  quantizers: [u16; 64]? = none,
  low_bits: [Size?; 64] = [none; 64],  // how far down the scans so far have given each coefficient
}

// The largest component has `wide` by `tall` blocks in a unit.
type Frame {
  width: Side,
  height: Side,
  wide: Int,
  tall: Int,
  is_progressive: Bool,
  components: List<Component>,
  scans: List<Scan> = [],
}

// What the segments so far have defined. A restart interval of 0 means that there are no restarts.
type Tables {
  quantizers: Map<u8, [u16; 64]> = Map(),
  dc: Map<u8, Huffman> = Map(),
  ac: Map<u8, Huffman> = Map(),
  restart_interval: Int = 0,
  is_jfif: Bool = false,
  adobe_transform: u8? = none,
  turn: exif.Turn? = none,
  profile: List<u8> = [],
}

fn unsupported(what: Str) -> Unreadable {
  Unreadable { why: "{what} JPEG can't be read, so save it as a PNG" }
}

// A file whose segments have been read. Its scans are only decoded, and so checked, by `each_row`.
pub type Jpeg { file: List<u8>, frame: Frame, is_rgb: Bool, pub readonly turn: exif.Turn }

pub fn Jpeg.open(take bytes: List<u8>) -> Jpeg {
  if not bytes.starts_with(signature) { fail Unreadable { why: "it isn't a JPEG" } }
  var file = bytes, tables = Tables {}, found: Frame? = none
  read_file(edit file, edit tables, edit found) catch problem {
    // Damage in an earlier scan is reported first.
    if found is some(frame) {
      frame.each_strip(file, Area.nothing(), (_, _) => {})
    }

    fail problem
  }

  frame = found else fail damaged("it has no picture")
  is_rgb = frame.is_rgb(tables)
  Jpeg { file, frame, is_rgb, turn: tables.turn else exif.no_turn }
}

// As it's stored, before any turn.
pub fn Jpeg.size(self) -> (Side, Side) { (@frame.width, @frame.height) }

pub fn Jpeg.picture(self) -> Picture {
  (width, height) = @size()
  var pixels = List<color.Rgba>()
  @each_row(Area.everything(width), (_, edit row) => lanes.append_pixels(row, width, edit pixels))
  @turn.upright(Picture { width, height, pixels })
}

pub fn decode(file: [u8]) -> Picture { Jpeg.open(copy file).picture() }

fn read_file(edit file: [u8], edit tables: Tables, edit found: Frame?) {
  read_segments(edit file, edit tables, edit found) catch cursor.Error(_) {
    fail damaged("a segment is too short")
  }

  frame = found else return
  if not tables.profile.is_empty() and not profile.is_srgb(tables.profile) {
    fail profile.not_srgb()
  }

  for component in frame.components {
    if component.quantizers is none { fail damaged("a component has no scan") }

    // Browsers smooth a picture that lacks some of its first coefficients, and this doesn't.
    if not component.low_bits[1..10].all(bit => bit == 0) {
      fail damaged("some of its scans are missing")
    }
  }
}

fn read_segments(edit file: [u8], edit tables: Tables, edit frame: Frame?) {
  var at: Size = signature.size
  loop {
    marker = next_marker(file, edit at)
    if marker == 0xd9 { return }
    if marker is 0xd0..=0xd7 { continue }  // Some writers end a scan with a restart marker.

    size = file.be16(at) else fail damaged("it ends too soon")
    body = file.slice(at + 2, at + size) else fail damaged("it ends too soon")
    at += size
    match marker {
      0xc0..=0xc2 => {
        if frame is not none { fail damaged("it has two frames") }
        frame = read_frame(body, marker == 0xc2, file.size)
      }
      0xc4 => tables.read_huffman(body)
      0xc3 | 0xc5..=0xcf => fail unsupported("a lossless or arithmetic-coded")
      0xda => {
        edit started = frame else fail damaged("a scan comes before its frame")
        header: List<u8> = copy body
        started.read_scan(header, tables, edit file, edit at)
      }
      0xdb => tables.read_quantizers(body)
      0xdd => {
        tables.restart_interval = body.be16(0) else fail damaged("a segment is too short")
        if body.size > 2 { fail too_long() }
      }
      // A browser has decided how to show the picture by its first scan.
      0xe0 | 0xe1 | 0xee if frame is some(begun) and not begun.scans.is_empty() => {}
      0xe0 if body.starts_with("JFIF") => tables.is_jfif = true
      0xe1 if body.starts_with("Exif") and body.size > 6 and tables.turn is none =>
        tables.turn = exif.Turn.of(body[6..])
      0xe2 if body.starts_with("ICC_PROFILE") and body.size > 14 =>
        tables.profile.extend(body[14..])
      0xee if body.starts_with("Adobe") => tables.adobe_transform = body.get(11)
      0xe0..=0xef | 0xfe => {}  // Other programs' data, and comments
      else => fail damaged("it has an unknown marker")
    }
  }
}

// A marker is any number of 0xff bytes, and then its code.
fn next_marker(file: [u8], edit at: Size) -> u8 {
  padding = file[at..].find_where(byte => byte != 0xff) else fail damaged("it ends too soon")
  if padding == 0 { fail damaged("a marker is missing") }
  at += padding + 1
  file[at - 1]
}

fn too_long() -> Unreadable { damaged("a segment is too long") }
fn invalid_table() -> Unreadable { damaged("a table isn't valid") }

// A table has a class of 0 or 1, and a number up to 3.
fn table_kind(byte: u8) -> u8 {
  if byte is 0x00..=0x03 | 0x10..=0x13 { byte } else { fail invalid_table() }
}

fn Tables.read_quantizers(edit self, body: [u8]) {
  var input = cursor.new(body)
  while not input.is_at_end() {
    kind = table_kind(input.u8())
    var values = [u16(0); 64]
    for at in jpeg_transform.zigzag {
      values[at] = if kind < 16 { u16(input.u8()) } else { input.be16() }
    }

    @quantizers[kind & 15] = values
  }
}

fn Tables.read_huffman(edit self, body: [u8]) {
  var input = cursor.new(body)
  while not input.is_at_end() {
    kind = table_kind(input.u8())
    counts = input.bytes(16)
    symbols = input.bytes(counts.sum(count => Int(count)))
    if kind < 16 and symbols.any(size => size > 15) { fail invalid_table() }
    huffman = Huffman.of(counts, symbols)
    if kind < 16 { @dc[kind] = huffman } else { @ac[kind & 15] = huffman }
  }
}

fn read_frame(body: [u8], is_progressive: Bool, file_size: Size) -> Frame {
  var input = cursor.new(body)
  if input.u8() != 8 { fail unsupported("a 12-bit") }
  height = Side.of(input.be16()) else fail damaged("it has no height")
  width = Side.of(input.be16()) else fail damaged("it has no width")
  count = input.u8()
  if count is not 1 | 3 { fail unsupported("a CMYK") }

  var frame = Frame { width, height, wide: 1, tall: 1, is_progressive, components: [] }
  for _ in 0..count {
    (id, sampling, table_id) = (input.u8(), Int(input.u8()), input.u8())
    (wide, tall) = (sampling >> 4, sampling & 15)
    if wide is not 1..=4 or tall is not 1..=4 { fail damaged("its sampling isn't valid") }
    frame.components.push(Component { id, wide, tall, table_id })
    (frame.wide, frame.tall) = (max(frame.wide, wide), max(frame.tall, tall))
  }

  if not input.is_at_end() { fail too_long() }

  // Each block takes at least a bit, so a short file can't make this allocate a lot.
  if width.ceil_div(8) * height.ceil_div(8) > 8 * file_size * frame.wide * frame.tall {
    fail damaged("it's too short for its size")
  }

  if frame.components.any(each => frame.wide % each.wide != 0 or frame.tall % each.tall != 0) {
    fail unsupported("an unevenly sampled")
  }

  frame
}

// How many units there are across and down.
fn Frame.units(self) -> (Int, Int) { (@width.ceil_div(8 * @wide), @height.ceil_div(8 * @tall)) }

fn Frame.read_scan(edit self, header: [u8], tables: Tables, edit file: [u8], edit at: Size) {
  band = @read_band(header)
  var members = @start_scan(header, band, tables)
  var (across, down) = @units()
  var rows_in_strip = 1

  // A component that's alone is stored block by block, without the blocks that pad a unit.
  if edit members is [only] {
    across = (@width * only.wide).ceil_div(8 * @wide)
    down = (@height * only.tall).ceil_div(8 * @tall)
    (rows_in_strip, only.wide, only.tall) = (only.tall, 1, 1)
  }

  interval = if tables.restart_interval == 0 { across * down } else { tables.restart_interval }
  @scans.push(Scan { band, members, across, down, rows_in_strip, interval, start: at })
  edit scan = @scans[@scans.size - 1]
  for stretch in 0..(across * down).ceil_div(interval) {
    if stretch > 0 and next_marker(file, edit at) != 0xd0 + (stretch - 1) % 8 {
      fail damaged("a restart is missing")
    }

    scan.add_stretch(edit file, edit at)
  }
}

fn Frame.read_band(self, header: [u8]) -> Band {
  if not @is_progressive {
    return Band { first: 0, last: 63, low_bit: 0, is_refinement: false }
  }

  invalid = damaged("a scan's header isn't valid")
  [count, _, _, ..] = header else fail invalid
  some([first, last, bits]) = header.slice(1 + 2 * Int(count), header.size) else fail invalid
  (high_bit, low_bit) = (bits >> 4, bits & 15)
  is_valid_range = if first == 0 { last == 0 } else { first <= last <= 63 and count == 1 }
  if not is_valid_range or low_bit > 13 or (high_bit != 0 and high_bit != low_bit + 1) {
    fail invalid
  }

  Band { first, last, low_bit, is_refinement: high_bit != 0 }
}

fn Frame.start_scan(edit self, header: [u8], band: Band, tables: Tables) -> List<Member> {
  var input = cursor.new(header), members = List<Member>()
  for _ in 0..input.u8() {
    (id, table_ids) = (input.u8(), input.u8())
    index = @components.find_where(each => each.id == id)
      else fail damaged("a scan has an unknown component")
    edit component = @components[index]
    component.record(band)
    if component.quantizers is none {
      component.quantizers = tables.quantizers.get(component.table_id) else fail missing_table()
    }

    members.push(Member {
      component: index,
      wide: component.wide,
      tall: component.tall,
      dc: tables.dc.get(table_ids >> 4),
      ac: tables.ac.get(table_ids & 15),
    })
  }

  if members.is_empty() { fail damaged("a scan is empty") }
  _ = input.bytes(3)  // The band
  if not input.is_at_end() { fail too_long() }
  if members.size > 1 and members.sum(member => member.wide * member.tall) > 10 {
    fail damaged("its sampling isn't valid")
  }

  members
}

// No bit may be given twice, which also limits how many scans a file can have.
fn Component.record(edit self, band: Band) {
  expected: Size? = if band.is_refinement { band.low_bit + 1 } else { none }
  if band.first > 0 and @low_bits[0] is none { fail damaged("its scans are out of order") }
  for k in band.first..=band.last {
    if @low_bits[k] != expected { fail damaged("its scans are out of order") }
    @low_bits[k] = band.low_bit
  }
}

fn Frame.is_rgb(self, tables: Tables) -> Bool {
  is_named_rgb = @components.map(component => component.id) == ['R', 'G', 'B']
  not tables.is_jfif
    and if tables.adobe_transform is some(transform) { transform == 0 } else { is_named_rgb }
}

// Decodes all the scans side by side, and passes `visit` each row of units with its number.
fn Frame.each_strip<E>(self, file: [u8], area: Area, visit: fn(Size, Strip) fails E) {
  (across, down) = @units()
  var strip = Strip { blocks: [], components: [] }
  for component in @components {
    padded = (across * component.wide).round_up(2)
    strip.components.push(Rows { start: strip.blocks.size, across: padded, wanted: [] })
    strip.blocks.grow_by(padded * component.tall, [0; 64])
  }

  is_sparse =
    2 * area.tile_count(@height) < @width.ceil_div(tile_size) * @height.ceil_div(tile_size)
  var readers = @scans.map(scan => Reader.of(scan, file, strip, is_sparse)), refiner = Refiner.new()
  var damage: Unreadable? = none
  for number in 0..down {
    if @is_progressive { strip.clear() }
    for i, component in @components {
      strip.components[i].wanted = List.filled_by(
        component.tall,
        row => @wanted(area, component, number * component.tall + row),
      )
    }

    // Damage in one scan can derail later ones, so those before it carry on, in case they have any.
    for i in 0..readers.size {
      readers[i].read(number, edit strip, edit refiner) catch problem {
        damage = problem
        readers.truncate(i)
        break
      }
    }

    if damage is none { visit(number, strip) }
  }

  if damage is some(problem) { fail problem }
}

// The blocks in one of a component's rows that have samples in the area.
fn Frame.wanted(self, area: Area, component: Component, row: Size) -> List<Span> {
  (x_step, y_step) = (@wide / component.wide, @tall / component.tall)
  var spans = List<Span>()
  for band in row * y_step..(row + 1) * y_step {
    for tiles in area.at(band * tile_size).tiles {
      spans.push(Span { start: tiles.start / x_step, end: tiles.end.ceil_div(x_step) })
    }
  }

  merged(spans)
}

// Passes `visit` each row that's in the area, from the top. Only the area's pixels are right.
pub fn Jpeg.each_row<E>(self, area: Area, visit: fn(Int, edit [Group]) fails E) {
  frame = @frame
  var row = lanes.new_row(frame.width)
  var planes = frame.components.map(
    component => Plane.new(
      frame.width,
      frame.height,
      frame.wide / component.wide,
      frame.tall / component.tall,
      component.tall,
      component.quantizers else panic("each component has had a scan"),
    )
  )

  frame.each_strip(@file, area, (number, strip) => {
    for i, rows in strip.components {
      planes[i].advance(strip.blocks[rows.start..][..rows.across * rows.wanted.size], rows.wanted)
    }

    // A strip's last row of pixels waits for the next strip, which has its neighbors.
    (top, bottom) = (8 * frame.tall * number, 8 * frame.tall * (number + 1))
    for y in max(top - 1, 0)..(if bottom >= frame.height { frame.height } else { bottom - 1 }) {
      spans = area.at(y).groups
      for span in spans { @draw(edit planes, y, span, edit row) }
      if not spans.is_empty() { visit(y, edit row) }
    }
  })
}

fn Jpeg.draw(self, edit planes: [Plane], y: Int, groups: Span, edit row: [Group]) {
  for edit plane in planes { plane.stretch(y, groups) }
  first = planes[0].row(y)
  if planes.size == 1 {
    return jpeg_pixels.from_rgb(first, first, first, groups, edit row)
  }

  (second, third) = (planes[1].row(y), planes[2].row(y))
  if @is_rgb {
    jpeg_pixels.from_rgb(first, second, third, groups, edit row)
  } else {
    jpeg_pixels.from_ycbcr(first, second, third, groups, edit row)
  }
}
