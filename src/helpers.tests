import crc
import ./picture { Picture }

// The CRC-32 of a picture's RGBA bytes, as it's written in the names of the files in samples/.
pub fn checksum(picture: Picture) -> Text {
  var sum: u32 = 0
  for pixel in picture.pixels { sum = crc.crc32(sum, pixel.be_bytes()) }
  Int(sum).hex(8)
}
