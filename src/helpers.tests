import crc
import ./picture { Picture }

// The CRC-32 of a picture's RGBA bytes, as it's written in the names of the files in samples/.
pub fn checksum(picture: Picture) -> Text {
  var sum: u32 = 0
  for pixel in picture.pixels { sum = crc.crc32(sum, pixel.be_bytes()) }
  Int(sum).hex(8)
}

// Draws a picture from rows of characters: `#` is white, `+` is gray, `.` is black, `o` is
// half-clear black, and a space is clear.
pub fn sketch(rows: [Str]) -> Picture {
  pixels = rows.flat_map(row => row.bytes.map(c => match c {
    '#' => u32(0xffffffff)
    '+' => 0x808080ff
    '.' => 0x000000ff
    'o' => 0x00000080
    else => 0
  }))

  Picture { width: rows[0].size, height: rows.size, pixels }
}
