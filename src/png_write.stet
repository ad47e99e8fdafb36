// Writes opaque pictures as PNG files, a row at a time.
import crc
import cpu/simd512
import ./color { blue, green, red }
import ./deflate { Deflater }
import ./picture { Picture, Side }
import ./png

const paeth_filter = 4

// Rows are compressed once there are this many bytes of them, and written once those make a chunk.
const piece_size = 60_000
const chunk_size = 200_000

// A row's bytes come after a vector of zeros, which has the black pixel that a filter imagines on
// their left. They're padded to whole vectors.
const margin = 64

pub type Writer {
  row_bytes: Size,
  rows_left: Size,
  row: List<u8>,
  above: List<u8>,
  filtered: List<u8>,
  filtered_size: Size = 0,
  deflater: Deflater,
  unwritten: List<u8>,
}

pub fn Writer.new(width: Side, height: Side) -> Writer {
  padded = margin + 3 * width.round_up(64)
  var start = copy png.signature[..]
  size = concat([u32(width).be_bytes(), u32(height).be_bytes()])
  add_chunk(edit start, "IHDR", concat([size, [8, 2, 0, 0, 0]]))  // It's 8-bit RGB, not interlaced.
  Writer {
    row_bytes: 3 * width,
    rows_left: height,
    row: List.filled(padded, 0),
    above: List.filled(padded, 0),
    filtered: List.filled(padded * min(height, piece_size.ceil_div(padded) + 1), 0),
    deflater: Deflater.new(),
    unwritten: start,
  }
}

// Where to draw the next row, in RGB. It has room for a multiple of 64 pixels.
pub fn Writer.next_row(self) -> edit [u8] { @row[margin..] }

// Adds the row that was drawn, and passes `write` the file's next bytes, if any are ready.
pub fn Writer.add_row<E>(edit self, write: fn([u8]) fails E) {
  @filtered[@filtered_size] = paeth_filter
  filter(@row, @above, edit @filtered[@filtered_size + 1..][..@row.size - margin])
  swap(edit @row, edit @above)
  @filtered_size += 1 + @row_bytes
  @rows_left -= 1
  if @rows_left > 0 and @filtered_size + @row.size <= @filtered.size { return }

  @deflater.add(@filtered[..@filtered_size])
  @filtered_size = 0
  if @rows_left == 0 { @deflater.finish() } else if @deflater.bytes().size < chunk_size { return }

  for body in @deflater.bytes().chunks(1 << 30) {
    @unwritten.put_be32(u32(body.size))
    @unwritten.extend("IDAT")
    write(@unwritten)
    write(body)
    @unwritten.clear()
    @unwritten.put_be32(checksum("IDAT", body))
  }

  @deflater.clear()
  if @rows_left == 0 {
    add_chunk(edit @unwritten, "IEND", [])
    write(@unwritten)
  }
}

pub fn encode(picture: Picture) -> List<u8> {
  var writer = Writer.new(picture.width, picture.height), file = List<u8>()
  for y in 0..picture.height {
    edit row = writer.next_row()
    for x, pixel in picture.row(y) {
      (row[3 * x], row[3 * x + 1], row[3 * x + 2]) = (red(pixel), green(pixel), blue(pixel))
    }

    writer.add_row(bytes => file.extend(bytes))
  }

  file
}

simd fn filter(row: [u8], above: [u8], edit out: [u8]) {
  require row.size == margin + out.size, above.size == row.size

  simd512.enable()
  for i in 0..out.size {
    at = margin + i
    out[i] = row[at] -% png.paeth(row[at - 3], above[at], above[at - 3])
  }
}

fn add_chunk(edit file: List<u8>, name: Str, body: [u8]) {
  file.put_be32(u32(body.size))
  file.extend(name)
  file.extend(body)
  file.put_be32(checksum(name, body))
}

fn checksum(name: Str, body: [u8]) -> u32 { crc.crc32(crc.crc32(0, name), body) }
