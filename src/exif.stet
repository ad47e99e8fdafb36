// A camera stores a photograph as its sensor lay, with a note of which way is up. Browsers follow
// that note, so without it the words would be measured against the wrong pixels.
import cursor
import ./color
import ./picture { Picture, Side, Unreadable }

const orientation_tag = 0x0112

pub type Turn { orientation: u16 }

pub const no_turn = Turn { orientation: 1 }

// Like a browser, this ignores data that it can't read. It fails if the data gives an orientation
// that browsers may not agree on.
pub fn Turn.of(exif: [u8]) -> Turn {
  found = orientation(exif) catch cursor.Error(_) { return no_turn }
  if found is 2..=8 { Turn { orientation: found } } else { no_turn }
}

pub fn Turn.is_upright(self) -> Bool { @orientation == 1 }

// The size of a picture once it's been turned.
pub fn Turn.size(self, stored: (Side, Side)) -> (Side, Side) {
  if @orientation is 5..=8 { (stored.1, stored.0) } else { stored }
}

pub fn Turn.upright(self, take stored: Picture) -> Picture {
  if @is_upright() { return stored }

  turn = @orientation
  is_sideways = turn >= 5
  (flips_x, flips_y) = (turn is 2 | 3 | 7 | 8, turn is 3 | 4 | 6 | 7)
  (width, height) = @size((stored.width, stored.height))
  var pixels = List.filled(width * height, color.clear)
  pixels.parallel_chunks(width, (start, edit row) => {
    y = start / width
    for x in 0..row.size {
      (across, down) = if is_sideways { (y, x) } else { (x, y) }
      stored_x = if flips_x { stored.width - 1 - across } else { across }
      stored_y = if flips_y { stored.height - 1 - down } else { down }
      row[x] = stored.pixels[stored_y * stored.width + stored_x]
    }
  })

  Picture { width, height, pixels }
}

fn orientation(exif: [u8]) -> u16 {
  order: cursor.ByteOrder = if exif.starts_with("II") { :little } else { :big }
  var header = cursor.new(exif), entries = cursor.new(exif)
  _ = header.bytes(4)
  _ = entries.bytes(header.u32(order))
  for _ in 0..entries.u16(order) {
    (tag, kind, count) = (entries.u16(order), entries.u16(order), entries.u32(order))
    if tag != orientation_tag {
      _ = entries.bytes(4)
      continue
    }

    if count == 1 and kind == unsigned_16 { return entries.u16(order) }
    if count == 1 and whole_number(entries.rest, kind, order) is some(n) and n is not 2..=8 {
      return 1
    }

    fail Unreadable {
      why: "its Exif orientation isn't one unsigned 16-bit number, so save it again",
    }
  }

  1
}

const unsigned_16 = 3

// Reads one of Exif's other kinds of whole number. A negative one comes out as a large one.
fn whole_number(value: [u8], kind: u16, order: cursor.ByteOrder) -> u32? {
  var input = cursor.new(value)
  {
    match kind {
      1 | 6 => some(u32(input.u8()))
      8 => some(u32(input.u16(order)))
      4 | 9 => some(input.u32(order))
      else => none
    }
  } catch cursor.Error(_) {
    none
  }
}
