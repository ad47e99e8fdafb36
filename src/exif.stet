// A camera stores a photograph as its sensor lay, with a note of which way is up. Browsers follow
// that note, so without it the words would be measured against the wrong pixels.
import cursor
import ./color
import ./picture { Picture, Side, Unreadable }

const orientation_tag = 0x0112

// Exif numbers the seven ways to flip or rotate a picture from 2 to 8.
pub type Turn { orientation: u32 }

pub const no_turn = Turn { orientation: 1 }

// Any other number leaves the picture as it's stored.
fn Turn.numbered(orientation: u32) -> Turn {
  if orientation is 2..=8 { Turn { orientation } } else { no_turn }
}

// Like a browser, this ignores data that it can't read. It fails if the data gives an orientation
// that browsers may not agree on.
pub fn Turn.of(exif: [u8]) -> Turn {
  read_turn(exif) catch cursor.Error(_) { no_turn }
}

pub fn Turn.is_upright(self) -> Bool { self == no_turn }

// The size of a picture once it's been turned.
pub fn Turn.size(self, stored: (Side, Side)) -> (Side, Side) {
  if @orientation is 5..=8 { (stored.1, stored.0) } else { stored }
}

pub fn Turn.upright(self, take stored: Picture) -> Picture {
  if @is_upright() { return stored }

  turn = @orientation
  is_sideways = turn >= 5
  (flips_x, flips_y) = (turn is 2 | 3 | 7 | 8, turn is 3 | 4 | 6 | 7)
  (width, height) = @size((stored.width, stored.height))
  var pixels = List.filled(width * height, color.clear)
  pixels.parallel_chunks(width, (start, edit row) => {
    y = start / width
    for x in 0..row.size {
      (across, down) = if is_sideways { (y, x) } else { (x, y) }
      stored_x = if flips_x { stored.width - 1 - across } else { across }
      stored_y = if flips_y { stored.height - 1 - down } else { down }
      row[x] = stored.pixels[stored_y * stored.width + stored_x]
    }
  })

  Picture { width, height, pixels }
}

fn read_turn(exif: [u8]) -> Turn {
  order: cursor.ByteOrder = if exif.starts_with("II") { :little } else { :big }
  var header = cursor.new(exif), entries = cursor.new(exif)
  _ = header.bytes(4)
  _ = entries.bytes(header.u32(order))
  for _ in 0..entries.u16(order) {
    (tag, code, count) = (entries.u16(order), entries.u16(order), entries.u32(order))
    if tag == orientation_tag { return turn_in(entries.rest, code, count, order) }
    _ = entries.bytes(4)
  }

  no_turn
}

// Exif's kinds of whole number.
table Kind    | code: u16 {
  unsigned_8  | 1
  unsigned_16 | 3
  unsigned_32 | 4
  signed_8    | 6
  signed_16   | 8
  signed_32   | 9
}

// An orientation should be one unsigned 16-bit number. Browsers may obey or ignore another kind, so
// that's only allowed if it comes to the same thing either way.
fn turn_in(value: [u8], code: u16, count: u32, order: cursor.ByteOrder) -> Turn {
  kind = Kind.all.first_where(each => each.code == code) else fail unclear()
  if count != 1 { fail unclear() }
  if kind is :unsigned_16 { return Turn.numbered(kind.read(value, order)) }

  turn = Turn.numbered(kind.read(value, order) catch cursor.Error(_) { fail unclear() })
  if not turn.is_upright() { fail unclear() }
  turn
}

fn unclear() -> Unreadable {
  Unreadable { why: "its Exif orientation isn't one unsigned 16-bit number, so save it again" }
}

// A negative number comes out as a large one.
fn Kind.read(self, value: [u8], order: cursor.ByteOrder) -> u32 {
  var input = cursor.new(value)
  match self {
    :unsigned_8 | :signed_8 => input.u8()
    :unsigned_16 | :signed_16 => input.u16(order)
    :unsigned_32 | :signed_32 => input.u32(order)
  }
}
