// Writes opaque pictures as PNG files, a row at a time.
import crc
import cpu/simd512
import ./color
import ./deflate { Deflater }
import ./lanes { Group, Lanes, group_size }
import ./picture { Side }
import ./png
import ./png_filters { paeth }

const paeth_filter = 4

// Rows are compressed once there are this many bytes of them, and written once those make a chunk.
const piece_size = 60_000
const chunk_size = 30_000

pub type Writer {
  row_bytes: Size,
  rows_left: Size,
  row: List<Group>,
  above: List<Group>,
  filtered: List<u8>,
  filtered_size: Size = 0,
  deflater: Deflater,
  unwritten: List<u8>,
}

pub fn Writer.new(width: Side, height: Side) -> Writer {
  padded = 1 + 3 * width.round_up(group_size)
  var start = copy png.signature[..]
  size = concat([u32(width).be_bytes(), u32(height).be_bytes()])
  add_chunk(edit start, "IHDR", concat([size, [8, 2, 0, 0, 0]]))  // It's 8-bit RGB, not interlaced.
  Writer {
    row_bytes: 3 * width,
    rows_left: height,
    row: lanes.new_row(width),
    above: lanes.new_row(width),
    filtered: List.filled(padded * min(height, piece_size.ceil_div(padded)), 0),
    deflater: Deflater.new(),
    unwritten: start,
  }
}

// Where to draw the next row.
pub fn Writer.next_row(self) -> edit [Group] { @row[..] }

// Adds the row that was drawn, and passes `write` the file's next bytes, if any are ready.
pub fn Writer.add_row<E>(edit self, write: fn([u8]) fails E) {
  @filtered[@filtered_size] = paeth_filter
  filter(@row, @above, edit @filtered[@filtered_size + 1..])
  swap(edit @row, edit @above)
  @filtered_size += 1 + @row_bytes
  @rows_left -= 1
  if @rows_left > 0 and @filtered_size + 3 * group_size * @row.size < @filtered.size { return }

  @deflater.add(@filtered[..@filtered_size])
  @filtered_size = 0
  if @rows_left == 0 { @deflater.finish() } else if @deflater.bytes().size < chunk_size { return }

  for body in @deflater.bytes().chunks(1 << 30) {
    @unwritten.put_be32(u32(body.size))
    @unwritten.extend("IDAT")
    write(@unwritten)
    write(body)
    @unwritten.clear()
    @unwritten.put_be32(checksum("IDAT", body))
  }

  @deflater.clear()
  if @rows_left == 0 {
    add_chunk(edit @unwritten, "IEND", [])
    write(@unwritten)
  }
}

// Writes whole groups, so it may go past the row's end.
simd fn filter(row: [Group], above: [Group], edit out: [u8]) {
  require above.size == row.size, out.size >= 192 * row.size

  simd512.enable()
  var left = Group.filled(color.black), corner = Group.filled(color.black)
  for i in 0..row.size {
    (here, up) = (row[i], above[i])
    red = residuals(here.red, left.red, up.red, corner.red)
    green = residuals(here.green, left.green, up.green, corner.green)
    blue = residuals(here.blue, left.blue, up.blue, corner.blue)
    edit bytes = out.chunk(i, 192)
    for k in 0..64 {
      (bytes[3 * k], bytes[3 * k + 1], bytes[3 * k + 2]) = (red[k], green[k], blue[k])
    }

    (left, corner) = (here, up)
  }
}

// The arguments are one channel of a group, and of three of its neighbors.
inline fn residuals(here: Lanes, left: Lanes, up: Lanes, corner: Lanes) -> Lanes {
  var lefts = [u8(0); 64], corners = [u8(0); 64], out = [u8(0); 64]
  for k in 0..64 {
    lefts[k] = if k == 0 { left[63] } else { here[k - 1] }
  }

  for k in 0..64 {
    corners[k] = if k == 0 { corner[63] } else { up[k - 1] }
  }

  for k in 0..64 { out[k] = here[k] -% paeth(lefts[k], up[k], corners[k]) }
  out
}

fn add_chunk(edit file: List<u8>, name: Str, body: [u8]) {
  file.put_be32(u32(body.size))
  file.extend(name)
  file.extend(body)
  file.put_be32(checksum(name, body))
}

fn checksum(name: Str, body: [u8]) -> u32 { crc.crc32(crc.crc32(0, name), body) }
