// Reads JPEG files: baseline or progressive, in gray or color.
import cursor
import ./exif
import ./jpeg_pixels { Block, Channels, Plane }
import ./jpeg_scan { Band, Huffman, Input, damaged }
import ./picture { Picture, Side, Unreadable }
import ./profile

pub const signature: [u8; 2] = [0xff, 0xd8]

// A component has `wide` by `tall` blocks in each of the frame's units, and `across` in each row.
// Its quantizers are the ones that were defined at its first scan.
type Component {
  id: u8,
  wide: Int,
  tall: Int,
  table_id: u8,
  across: Size = 0,
  blocks: List<Block> = [],
  quantizers: [u16; 64]? = none,
  low_bits: [Size?; 64] = [none; 64],  // how far down the scans so far have given each coefficient
}

// The largest component has `wide` by `tall` blocks in a unit.
type Frame {
  width: Side,
  height: Side,
  wide: Int,
  tall: Int,
  is_progressive: Bool,
  components: List<Component>,
}

// What the segments so far have defined. A restart interval of 0 means that there are no restarts.
type Tables {
  quantizers: Map<u8, [u16; 64]> = Map(),
  dc: Map<u8, Huffman> = Map(),
  ac: Map<u8, Huffman> = Map(),
  restart_interval: Int = 0,
  is_jfif: Bool = false,
  adobe_transform: u8? = none,
  exif: List<u8> = [],
  profile: List<u8> = [],
}

fn unsupported(what: Str) -> Unreadable {
  Unreadable { why: "{what} JPEG can't be read, so save it as a PNG" }
}

pub fn decode(file: [u8]) -> Picture {
  if not file.starts_with(signature) { fail Unreadable { why: "it isn't a JPEG" } }
  var tables = Tables {}
  frame = read_segments(file, edit tables) catch cursor.Error(_) {
    fail damaged("a segment is too short")
  }

  if not tables.profile.is_empty() and not profile.is_srgb(tables.profile) {
    fail profile.not_srgb()
  }

  stored = jpeg_pixels.to_picture(channels(frame, tables), frame.width, frame.height)
  exif.upright(stored, tables.exif)
}

fn read_segments(file: [u8], edit tables: Tables) -> Frame {
  var at: Size = signature.size, frame: Frame? = none
  loop {
    marker = next_marker(file, edit at)
    if marker == 0xd9 { return frame else fail damaged("it has no picture") }
    if marker is 0xd0..=0xd7 { continue }  // Some writers end a scan with a restart marker.

    size = file.be16(at) else fail damaged("it ends too soon")
    body = file.slice(at + 2, at + size) else fail damaged("it ends too soon")
    at += size
    match marker {
      0xc0..=0xc2 => {
        if frame is not none { fail damaged("it has two frames") }
        frame = read_frame(body, marker == 0xc2, file.size)
      }
      0xc4 => tables.read_huffman(body)
      0xc3 | 0xc5..=0xcf => fail unsupported("a lossless or arithmetic-coded")
      0xda => {
        edit started = frame else fail damaged("a scan comes before its frame")
        started.read_scan(body, tables, file, edit at)
      }
      0xdb => tables.read_quantizers(body)
      0xdd => tables.restart_interval = body.be16(0) else fail damaged("a segment is too short")
      0xe0 if body.starts_with("JFIF") => tables.is_jfif = true
      0xe1 if body.starts_with("Exif") and body.size > 6 => tables.exif = copy body[6..]
      0xe2 if body.starts_with("ICC_PROFILE") and body.size > 14 =>
        tables.profile.extend(body[14..])
      0xee if body.starts_with("Adobe") => tables.adobe_transform = body.get(11)
      0xe0..=0xef | 0xfe => {}  // Other programs' data, and comments
      else => fail damaged("it has an unknown marker")
    }
  }
}

// A marker is any number of 0xff bytes, and then its code.
fn next_marker(file: [u8], edit at: Size) -> u8 {
  padding = file[at..].find_where(byte => byte != 0xff) else fail damaged("it ends too soon")
  if padding == 0 { fail damaged("a marker is missing") }
  at += padding + 1
  file[at - 1]
}

fn Tables.read_quantizers(edit self, body: [u8]) {
  var input = cursor.new(body)
  while not input.is_at_end() {
    kind = input.u8()
    var values = [u16(0); 64]
    for at in jpeg_scan.zigzag {
      values[at] = if kind < 16 { u16(input.u8()) } else { input.be16() }
    }

    @quantizers[kind & 15] = values
  }
}

fn Tables.read_huffman(edit self, body: [u8]) {
  var input = cursor.new(body)
  while not input.is_at_end() {
    kind = input.u8()
    counts = input.bytes(16)
    huffman = Huffman.of(counts, input.bytes(counts.sum(count => Int(count))))
    if kind < 16 { @dc[kind] = huffman } else { @ac[kind & 15] = huffman }
  }
}

fn read_frame(body: [u8], is_progressive: Bool, file_size: Size) -> Frame {
  var input = cursor.new(body)
  if input.u8() != 8 { fail unsupported("a 12-bit") }
  height = Side.of(input.be16()) else fail damaged("it has no height")
  width = Side.of(input.be16()) else fail damaged("it has no width")
  count = input.u8()
  if count is not 1 | 3 { fail unsupported("a CMYK") }

  var frame = Frame { width, height, wide: 1, tall: 1, is_progressive, components: [] }
  for _ in 0..count {
    (id, sampling, table_id) = (input.u8(), Int(input.u8()), input.u8())
    (wide, tall) = (sampling >> 4, sampling & 15)
    if wide is not 1..=4 or tall is not 1..=4 { fail damaged("its sampling isn't valid") }
    frame.components.push(Component { id, wide, tall, table_id })
    (frame.wide, frame.tall) = (max(frame.wide, wide), max(frame.tall, tall))
  }

  // Each block takes at least a bit, so a short file can't make this allocate a lot.
  if width.ceil_div(8) * height.ceil_div(8) > 8 * file_size * frame.wide * frame.tall {
    fail damaged("it's too short for its size")
  }

  (across, down) = frame.units()
  for edit component in frame.components {
    if frame.wide % component.wide != 0 or frame.tall % component.tall != 0 {
      fail unsupported("an unevenly sampled")
    }

    component.across = across * component.wide
    component.blocks = List.filled(component.across * down * component.tall, [0; 64])
  }

  frame
}

// How many units there are across and down.
fn Frame.units(self) -> (Int, Int) { (@width.ceil_div(8 * @wide), @height.ceil_div(8 * @tall)) }

// A component's part in a scan, which has `wide` by `tall` of its blocks in each unit.
type Member {
  index: Size,
  wide: Int,
  tall: Int,
  dc: read Huffman?,
  ac: read Huffman?,
  previous_dc: Int = 0,
}

fn Frame.read_scan(edit self, header: [u8], tables: Tables, file: [u8], edit at: Size) {
  band = @read_band(header)
  var members = @start_scan(header, band, tables)
  var (across, down) = @units()

  // A component that's alone is stored block by block, without the blocks that pad a unit.
  if edit members is [only] {
    across = (@width * only.wide).ceil_div(8 * @wide)
    down = (@height * only.tall).ceil_div(8 * @tall)
    (only.wide, only.tall) = (1, 1)
  }

  var input = Input.take_from(file, edit at)
  interval = tables.restart_interval
  for unit in 0..across * down {
    if interval > 0 and unit > 0 and unit % interval == 0 {
      if next_marker(file, edit at) != 0xd0 + (unit / interval - 1) % 8 {
        fail damaged("a restart is missing")
      }

      input = Input.take_from(file, edit at)
      for edit member in members { member.previous_dc = 0 }
    }

    (x, y) = (unit % across, unit / across)
    for edit member in members {
      edit component = @components[member.index]
      for row in y * member.tall..(y + 1) * member.tall {
        for column in x * member.wide..(x + 1) * member.wide {
          member.read_block(
            edit input,
            band,
            edit component.blocks[row * component.across + column],
          )
        }
      }
    }

    input.check_end()
  }
}

fn Frame.read_band(self, header: [u8]) -> Band {
  if not @is_progressive {
    return Band { first: 0, last: 63, low_bit: 0, is_refinement: false }
  }

  invalid = damaged("a scan's header isn't valid")
  [count, _, _, ..] = header else fail invalid
  some([first, last, bits]) = header.slice(1 + 2 * Int(count), header.size) else fail invalid
  (high_bit, low_bit) = (bits >> 4, bits & 15)
  is_valid_range = if first == 0 { last == 0 } else { first <= last <= 63 and count == 1 }
  if not is_valid_range or low_bit > 13 or (high_bit != 0 and high_bit != low_bit + 1) {
    fail invalid
  }

  Band { first, last, low_bit, is_refinement: high_bit != 0 }
}

fn Frame.start_scan(edit self, header: [u8], band: Band, tables: Tables) -> List<Member> {
  from tables

  var input = cursor.new(header), members = List<Member>()
  for _ in 0..input.u8() {
    (id, table_ids) = (input.u8(), input.u8())
    index = @components.find_where(each => each.id == id)
      else fail damaged("a scan has an unknown component")
    edit component = @components[index]
    component.record(band)
    if component.quantizers is none {
      component.quantizers = tables.quantizers.get(component.table_id) else fail missing_table()
    }

    members.push(Member {
      index,
      wide: component.wide,
      tall: component.tall,
      dc: tables.dc.get(table_ids >> 4),
      ac: tables.ac.get(table_ids & 15),
    })
  }

  if members.is_empty() { fail damaged("a scan is empty") }
  members
}

fn missing_table() -> Unreadable { damaged("a table is missing") }

// No bit may be given twice, which also limits how many scans a file can have.
fn Component.record(edit self, band: Band) {
  expected: Size? = if band.is_refinement { band.low_bit + 1 } else { none }
  if band.first > 0 and @low_bits[0] is none { fail damaged("its scans are out of order") }
  for k in band.first..=band.last {
    if @low_bits[k] != expected { fail damaged("its scans are out of order") }
    @low_bits[k] = band.low_bit
  }
}

fn Member.read_block(edit self, edit input: Input, band: Band, edit block: Block) {
  if band.is_refinement {
    if band.first == 0 { return input.refine_dc(band, edit block) }
    return input.refine_ac(@ac else fail missing_table(), band, edit block)
  }

  if band.first == 0 {
    input.read_dc(@dc else fail missing_table(), band, edit @previous_dc, edit block)
  }

  if band.last > 0 {
    input.read_ac(@ac else fail missing_table(), band, edit block)
  }
}

fn channels(frame: Frame, tables: Tables) -> Channels {
  [first, second, third] = frame.components else return :gray(frame.plane(frame.components[0]))
  is_named_rgb = [first.id, second.id, third.id] == ['R', 'G', 'B']
  is_rgb = not tables.is_jfif
    and if tables.adobe_transform is some(transform) { transform == 0 } else { is_named_rgb }
  (a, b, c) = (frame.plane(first), frame.plane(second), frame.plane(third))
  if is_rgb { :rgb(a, b, c) } else { :ycbcr(a, b, c) }
}

fn Frame.plane(self, component: Component) -> Plane {
  quantizers = component.quantizers else fail damaged("a component has no scan")

  // Browsers smooth a picture that lacks some of its first coefficients, and this doesn't.
  if not component.low_bits[1..10].all(bit => bit == 0) {
    fail damaged("some of its scans are missing")
  }

  Plane {
    samples: jpeg_pixels.to_samples(component.blocks, component.across, quantizers),
    stride: 8 * component.across,
    x_step: @wide / component.wide,
    y_step: @tall / component.tall,
  }
}
