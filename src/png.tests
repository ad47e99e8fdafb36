import random
import ./helpers { checksum, with_chunk, with_linear_gamma }

const samples = embed "../samples/png/"

test "every kind of PNG is decoded as libpng decodes it" {
  (name, file) = samples[each(0..samples.size)]
  expect name.split('.').get(1) == checksum(decode(file))[..]
}

test "a file that's cut short anywhere is refused" {
  (_, file) = samples[0]
  for end in 0..file.size { expect decode(file[..end]) fails Unreadable { .. } }
}

test "a changed byte is refused" (at: u16, change: u8) {
  var file = copy samples[0].1
  file[Int(at) % file.size] ^= max(change, 1)
  expect decode(file) fails Unreadable { .. }
}

// Gives a sample another header, with the right checksum.
fn with_header(sample: [u8], change: fn(edit [u8])) -> List<u8> {
  var file = copy sample
  change(edit file[16..29])
  sum = crc.crc32(0, file[12..29])
  file.store_be32(29, sum)
  file
}

test "a header that promises more than the file holds is refused" {
  file = with_header(samples[each(0..samples.size)].1, (edit header) => {
    header.store_be32(0, 0x7fff_ffff)
    header.store_be32(4, each(1, 0x7fff_ffff))
  })

  expect decode(file) fails Unreadable { .. }
}

test "no header makes the decoder panic" (sample: u8, at: u8, byte: u8) {
  file =
    with_header(samples[Int(sample) % samples.size].1, (edit header) => { header[at % 13] = byte })
  _ = decode(file) catch _ { return }
}

const two_pixels = helpers.plain_png(helpers.sketch(["#."]))

expect decode(with_chunk(two_pixels, "eXIf", helpers.exif_turn(6))) == helpers.sketch(["#", "."])

const srgb: [u8] = embed "../samples/profiles/srgb.icc"
const display_p3: [u8] = embed "../samples/profiles/display-p3.icc"

fn with_profile(icc: [u8]) -> List<u8> {
  with_chunk(two_pixels, "iCCP", concat(["name", [0, 0], helpers.deflate(icc)]))
}

test "sRGB is accepted, however it's declared" {
  file = each(
    with_profile(srgb),
    with_chunk(two_pixels, "gAMA", u32(45_455).be_bytes()),
    with_chunk(two_pixels, "cICP", [1, 13, 0, 1]),
  )
  expect decode(file).width == 2
}

test "other color spaces are refused, unless only the shape matters" {
  file = each(
    with_profile(display_p3),
    with_linear_gamma(two_pixels),
    with_chunk(two_pixels, "cICP", [9, 16, 0, 1]),
  )
  expect decode(file) fails profile.not_srgb()
  expect decode(file, is_mask: true).width == 2
}

// The white point and the primaries, as x and y in hundred-thousandths.
const srgb_points: [u32; 8] = [31_270, 32_900, 64_000, 33_000, 30_000, 60_000, 15_000, 6000]
const p3_points: [u32; 8] = [31_270, 32_900, 68_000, 32_000, 26_500, 69_000, 15_000, 6000]

fn chromaticities(points: [u32]) -> List<u8> { points.flat_map(point => copy point.be_bytes()[..]) }

expect decode(with_chunk(two_pixels, "cHRM", chromaticities(p3_points))) fails profile.not_srgb()

test "a PNG is refused if any one of its chromaticities isn't sRGB's" {
  var points = copy srgb_points
  expect decode(with_chunk(two_pixels, "cHRM", chromaticities(points))).width == 2
  edit point = points[each(0..8)]
  point = each(point - 1000, point + 1000)
  expect decode(with_chunk(two_pixels, "cHRM", chromaticities(points))) fails profile.not_srgb()
}

// Each chunk is left out, or says that the picture is sRGB, or says that it isn't.
test "of all the chunks that name a color space, the standard's first choice decides" {
  (codes, icc, is_marked, gamma, points) = (
    each(none, some(true), some(false)),
    each(none, some(true), some(false)),
    each(false, true),
    each(none, some(true), some(false)),
    each(none, some(true), some(false)),
  )

  // Each goes in before the last, so the file has the standard's first choice at its end.
  var file = copy two_pixels
  if codes is some(says) {
    file = with_chunk(file, "cICP", [if says { 1 } else { 12 }, 13, 0, 1])
  }

  if icc is some(says) {
    stream = helpers.deflate(if says { srgb } else { display_p3 })
    file = with_chunk(file, "iCCP", concat(["name", [0, 0], stream]))
  }

  if is_marked { file = with_chunk(file, "sRGB", [0]) }
  if gamma is some(says) {
    file = with_chunk(file, "gAMA", u32(if says { 45_455 } else { 100_000 }).be_bytes())
  }

  if points is some(says) {
    file = with_chunk(file, "cHRM", chromaticities(if says { srgb_points } else { p3_points }))
  }

  if codes else icc else (is_marked or (gamma != false and points != false)) {
    expect decode(file).width == 2
  } else {
    expect decode(file) fails profile.not_srgb()
  }
}

fn chunks_of(file: [u8]) -> List<List<u8>> {
  var found = List<List<u8>>(), at = signature.size
  while at < file.size {
    size = 12 + Int(file.load_be32(at))
    found.push(copy file[at..at + size])
    at += size
  }

  found
}

fn joined(chunks: [List<u8>]) -> List<u8> { concat([signature, chunks.flatten()]) }

// Two pixels, white and black, in a palette.
fn indexed_with(before: [List<u8>], after: [List<u8>]) -> List<u8> {
  header = helpers.chunk("IHDR", [0, 0, 0, 2, 0, 0, 0, 1, 8, 3, 0, 0, 0])
  pixels = helpers.chunk("IDAT", helpers.deflate([0, 0, 1]))
  concat([signature, header, before.flatten(), pixels, after.flatten(), helpers.chunk("IEND", [])])
}

test "chunks that are repeated or out of place are refused" {
  (palette, dark) =
    (helpers.chunk("PLTE", [255, 255, 255, 0, 0, 0]), helpers.chunk("PLTE", [u8(0); 6]))
  linear = helpers.chunk("gAMA", u32(100_000).be_bytes())
  expect decode(indexed_with([palette], [])) == helpers.sketch(["#."])
  file = each(
    indexed_with([palette, dark], []),
    indexed_with([], [palette]),
    indexed_with([palette], [helpers.chunk("tRNS", [0])]),
    indexed_with([linear, palette], [helpers.chunk("sRGB", [0])]),
    indexed_with([linear, palette, helpers.chunk("sRGB", [0])], []),
    indexed_with([palette], [helpers.chunk("eXIf", helpers.exif_turn(2))]),
    indexed_with([palette], [helpers.chunk("tEXt", "a"), helpers.chunk("IDAT", [])]),
  )
  expect decode(file) fails damaged("its chunks are out of order")
}

// Some programs write it there, or in both places.
test "Exif data may follow the pixels if it doesn't change their turn" {
  palette = helpers.chunk("PLTE", [255, 255, 255, 0, 0, 0])
  (upright, flipped) =
    (helpers.chunk("eXIf", helpers.exif_turn(1)), helpers.chunk("eXIf", helpers.exif_turn(2)))
  expect decode(indexed_with([palette], [upright])) == helpers.sketch(["#."])
  expect decode(indexed_with([palette, flipped], [flipped])) == helpers.sketch([".#"])
}

test "a palette or a transparency of the wrong size is refused" {
  palette = helpers.chunk("PLTE", [255, 255, 255, 0, 0, 0])
  rgb = chunks_of(helpers.plain_png(helpers.sketch(["#."]), has_alpha: false))
  file = each(
    indexed_with([helpers.chunk("PLTE", List.filled(each(7, 771), u8(0)))], []),
    indexed_with([palette, helpers.chunk("tRNS", [0, 0, 0])], []),
    joined([rgb[0], helpers.chunk("tRNS", List.filled(each(2, 8), u8(0))), rgb[1], rgb[2]]),
  )
  expect decode(file) fails damaged("its palette or its transparency is the wrong size")
}

test "only a picture's own bits count in its clear color" {
  rgb = chunks_of(helpers.plain_png(helpers.sketch(["#."]), has_alpha: false))
  file = joined([rgb[0], helpers.chunk("tRNS", [u8(255); 6]), rgb[1], rgb[2]])
  expect decode(file).pixels == [0xffffff00, color.black]
}

expect decode(with_chunk(two_pixels, "1abc", [])) fails damaged("it has an unknown chunk")

// A browser draws the pixels as they arrive, by the first chunk of each name.
test "a chunk that's late or repeated never changes a picture" (seed: u32) {
  var rng = random.new(seed)
  var chunks = chunks_of(samples[rng.below(samples.size)].1)
  chunks.insert(1, helpers.chunk("eXIf", helpers.exif_turn(u8(rng.below(8) + 1))))
  if rng.below(2) == 0 { chunks.remove(1) }
  plain = decode(joined(chunks))

  name = ["PLTE", "tRNS", "eXIf"][rng.below(3)]
  size = match name {
    "PLTE" => 768
    else => [1, 2, 6][rng.below(3)]
  }

  body = if name == "eXIf" {
    helpers.exif_turn(u8(rng.below(8) + 1))
  } else {
    List.filled_by(size, _ => u8(rng.below(2)))
  }

  first = chunks.find_where(each => each[4..8] == name.bytes or each[4..8] == "IDAT".bytes)
    else panic("it has pixels")
  chunks.insert(first + 1 + rng.below(chunks.size - first - 1), helpers.chunk(name, body))
  expect (decode(joined(chunks)) catch Unreadable(_) { return }) == plain
}

test "a chunk that's late or repeated never makes a picture sRGB" {
  declarations = [
    helpers.chunk("cICP", [1, 13, 0, 1]),
    helpers.chunk("iCCP", concat(["name", [0, 0], helpers.deflate(srgb)])),
    helpers.chunk("sRGB", [0]),
    helpers.chunk("gAMA", u32(45_455).be_bytes()),
  ]
  var chunks = chunks_of(samples[each(0..samples.size)].1)
  chunks.insert(1, helpers.chunk("gAMA", u32(100_000).be_bytes()))
  last_chance = chunks.find_where(each => each[4..8] == "PLTE".bytes or each[4..8] == "IDAT".bytes)
    else panic("it has pixels")
  chunks.insert(each(last_chance + 1..chunks.size), declarations[each(0..declarations.size)])
  expect decode(joined(chunks)) fails Unreadable { .. }
}
