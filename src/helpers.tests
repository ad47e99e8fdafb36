import crc
import ./background { Background }
import ./color { Rgba }
import ./deflate { Deflater }
import ./inflate { inflate_up_to }
import ./inflate_codes
import ./letters { Letters }
import ./mask { Mask }
import ./paint { Paint }
import ./picture { Picture, Side }
import ./png
import ./zlib

// The CRC-32 of a picture's RGBA bytes, as it's written in the names of the files in samples/.
pub fn checksum(picture: Picture) -> Text {
  var sum: u32 = 0
  for pixel in picture.pixels { sum = crc.crc32(sum, pixel.be_bytes()) }
  Int(sum).hex(8)
}

// Draws a picture from rows of characters: `#` is white, `+` is gray, `.` is black, `o` is
// half-clear black, and a space is clear.
pub fn sketch(rows: [Str]) -> Picture {
  pixels = rows.flat_map(row => row.bytes.map(c => match c {
    '#' => u32(0xffffffff)
    '+' => 0x808080ff
    '.' => 0x000000ff
    'o' => 0x00000080
    else => 0
  }))

  Picture { width: rows[0].size, height: rows.size, pixels }
}

// Writes a picture as a PNG in the simplest way, with no filters and no compression.
pub fn plain_png(picture: Picture, has_alpha: Bool = true) -> List<u8> {
  var rows = List<u8>()
  for y in 0..picture.height {
    rows.push(0)
    for pixel in picture.row(y) { rows.extend(pixel.be_bytes()[..3 + Int(has_alpha)]) }
  }

  var stream: List<u8> = [0x78, 1], left = rows.size
  for block in rows.chunks(65_535) {
    left -= block.size
    size = u16(block.size)
    stream.append(concat([[u8(left == 0)], size.le_bytes(), (~size).le_bytes(), block]))
  }

  stream.put_be32(zlib.adler32(rows))
  kind: u8 = if has_alpha { 6 } else { 2 }
  header =
    concat([u32(picture.width).be_bytes(), u32(picture.height).be_bytes(), [8, kind, 0, 0, 0]])
  concat([png.signature, chunk("IHDR", header), chunk("IDAT", stream), chunk("IEND", [])])
}

// Writes 16-bit samples, in reading order, as a PNG of this kind.
pub fn deep_png(kind: u8, width: u8, height: u8, samples: [u16]) -> List<u8> {
  var rows = List<u8>()
  for row in samples.chunks(samples.size / height) {
    rows.push(0)
    for sample in row { rows.put_be16(sample) }
  }

  concat([
    png.signature,
    chunk("IHDR", [0, 0, 0, width, 0, 0, 0, height, 16, kind, 0, 0, 0]),
    chunk("IDAT", deflate(rows)),
    chunk("IEND", []),
  ])
}

pub fn chunk(name: Str, body: [u8]) -> List<u8> {
  named = concat([name, body])
  concat([u32(body.size).be_bytes(), named, crc.crc32(0, named).be_bytes()])
}

// A PNG's signature and its header chunk, which holds 13 bytes, come before any other chunk.
const header_end = png.signature.size + chunk("IHDR", [u8(0); 13]).size

// Adds a chunk to a PNG, just after its header.
pub fn with_chunk(file: [u8], name: Str, body: [u8]) -> List<u8> {
  concat([file[..header_end], chunk(name, body), file[header_end..]])
}

// Marks a PNG as having linear light, and so as not sRGB.
pub fn with_linear_gamma(file: [u8]) -> List<u8> {
  with_chunk(file, "gAMA", u32(100_000).be_bytes())
}

// Changes the compressed pixels of a file from `plain_png`. The chunk's own checksum is made right
// again, so that only decoding can find the damage.
pub fn with_changed_stream(file: [u8], change: fn(edit [u8])) -> List<u8> {
  var stream = copy file[header_end + 8..][..Int(file.load_be32(header_end))]
  change(edit stream)
  concat([file[..header_end], chunk("IDAT", stream), chunk("IEND", [])])
}

// Exif data that holds only an orientation, in either byte order, with any kind of value and any
// count of them. `value` has the bytes of the first, from the highest.
pub fn exif_with(is_little: Bool, kind: u16, count: u32, value: [u8]) -> List<u8> {
  numbers: List<List<u8>> = [
    [0, 42],
    [0, 0, 0, 8],
    [0, 1],
    [1, 0x12],
    copy kind.be_bytes()[..],
    copy count.be_bytes()[..],
    copy value,
  ]
  stored = numbers.flat_map(number => if is_little { number.reversed() } else { number })
  concat([if is_little { "II" } else { "MM" }, stored, List.filled(8 - value.size, u8(0))])
}

// The usual way to write it, as one unsigned 16-bit number.
pub fn exif_turn(turn: u8) -> List<u8> { exif_with(is_little: false, 3, 1, [0, turn]) }

// Draws a background with its layers as an audit does, and returns the pixels under each word.
pub fn pixels_under(
  words: [Mask],
  background: Background,
  layers: [Paint] = [],
  size: (Side, Side)? = none,
) -> List<List<Rgba>> {
  (width, height) = background.size(layers, size)
  var masks = List<read Mask>()
  for word in words { masks.push(word) }
  Letters.of(masks, layers, width, height).on(background)
}

// The same, when the background is a PNG or a JPEG.
pub fn pixels_in_file(words: [Mask], file: [u8], layers: [Paint] = []) -> List<List<Rgba>> {
  pixels_under(words, Background.open(:bytes(copy file)), layers)
}

// Compresses bytes that arrive in pieces.
pub fn deflate(bytes: [u8], piece_size: Size = 1 << 18) -> List<u8> {
  var deflater = Deflater.new()
  for piece in bytes.chunks(piece_size) { deflater.add(piece) }
  deflater.finish()
  copy deflater.bytes()
}

// Fails unless the stream holds exactly `size` bytes.
pub fn inflate(stream: [u8], size: Size) -> List<u8> {
  out = inflate_up_to(stream, size)
  if out.size != size { fail inflate_codes.damaged() }
  out
}
