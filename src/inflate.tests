// These streams were made by zlib.
import codec
import ./helpers { inflate }
import ./picture { Unreadable }
import ./plain_inflate

fn hex(text: Str) -> List<u8> { codec.from_hex(text) else panic("that's hex") }

const stored = hex("7801010500faff706c61696e06480215")
const fixed = hex("78da4b4c24122425e3420060fe197f")

const dynamic = hex(
  "78daed90c98d05210c0513aa43db0603f927360509fc04464288e5adfe080687687252cd38f46007450ec662"
    + "2549059d1c11c5fa88641647b45c053c0fe6c7a627b9d89b39c864aba6d42482ddb48c4d25219253ecc93a2c"
    + "f77aeb5d7df4ab2f48a8046992e30929a7a8d21a68a39996fb9a1be1068917aa6f40631ad6c806ef57226f1d"
    + "4b59ad6e49ab5ab85e7947709c45f0fdcfe4c74cfe0090136dad"
)

test "a stored block" { expect inflate(stored, 5) == "plain".bytes }

test "fixed codes, with matches that overlap what they write" {
  expect inflate(fixed, 67) == concat(["a".repeat(40), "abc".repeat(9)])
}

test "a block's own codes" {
  text = List.filled_by(200, i => "{i * i % 97},").join("")
  expect inflate(dynamic, text.size) == text.bytes
}

test "a stream of any other size is refused" {
  expect inflate(stored, each(0, 4, 6)) fails Unreadable { .. }
  expect inflate(fixed, each(0, 66, 68, 1 << 50)) fails Unreadable { .. }
}

test "a stream that's cut short anywhere is refused" {
  for end in 0..dynamic.size { expect inflate(dynamic[..end], 566) fails Unreadable { .. } }
}

test "a flipped bit is refused, or changes nothing" {
  whole = inflate(dynamic, 566)
  for bit in 0..dynamic.size * 8 {
    var stream = copy dynamic
    stream[bit / 8] ^= 1 << (bit % 8)
    expect (inflate(stream, 566) catch _ { continue }) == whole
  }
}

// Each of these has several blocks, which are long enough for all the cursors.
const samples = embed "../samples/zlib/"

fn outcome(decompress: fn() -> List<u8> fails Unreadable) -> List<u8>? {
  decompress() catch _ { return none }
}

test "long streams are read as in the plain version" {
  (_, stream) = samples[each(0..samples.size)]
  expect inflate_all(stream) == plain_inflate.inflate_all(stream)
}

test "a damaged stream is refused just when the plain version refuses it" (
  which: u8,
  at: u32,
  byte: u8,
) {
  var stream = copy samples[Int(which) % samples.size].1
  stream[Int(at) % stream.size] = byte
  expect outcome(() => inflate_all(stream)) == outcome(() => plain_inflate.inflate_all(stream))
}
