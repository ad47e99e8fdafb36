// Writes opaque pictures as PNG files.
import crc
import ./color { Rgba, blue, green, red }
import ./deflate { deflate }
import ./picture { Picture }
import ./png

const paeth_filter = 4

pub fn encode(picture: Picture) -> List<u8> {
  stride = 1 + 3 * picture.width
  var filtered = List.filled(stride * picture.height, u8(0))
  filtered.parallel_chunks(stride, (start, edit line) => {
    y = start / stride
    above = if y == 0 { List.filled(stride + 2, u8(0)) } else { padded_rgb(picture.row(y - 1)) }
    line[0] = paeth_filter
    filter(padded_rgb(picture.row(y)), above, edit line[1..])
  })

  var file = copy png.signature[..]
  size = concat([u32(picture.width).be_bytes(), u32(picture.height).be_bytes()])
  add_chunk(edit file, "IHDR", concat([size, [8, 2, 0, 0, 0]]))  // It's 8-bit RGB, not interlaced.
  for piece in deflate(filtered).chunks(1 << 20) { add_chunk(edit file, "IDAT", piece) }
  add_chunk(edit file, "IEND", [])
  file
}

// A row's bytes, after the black pixel that a filter imagines on its left.
simd fn padded_rgb(row: [Rgba]) -> List<u8> {
  var bytes = List.filled(3 + 3 * row.size, u8(0))
  for x, pixel in row {
    bytes[3 * x + 3] = red(pixel)
    bytes[3 * x + 4] = green(pixel)
    bytes[3 * x + 5] = blue(pixel)
  }

  bytes
}

simd fn filter(row: [u8], above: [u8], edit out: [u8]) {
  require row.size == out.size + 3, above.size == row.size

  for i in 0..out.size {
    out[i] = row[i + 3] -% png.paeth(row[i], above[i + 3], above[i])
  }
}

fn add_chunk(edit file: List<u8>, name: Str, body: [u8]) {
  file.put_be32(u32(body.size))
  file.extend(name)
  file.extend(body)
  file.put_be32(crc.crc32(crc.crc32(0, name), body))
}
