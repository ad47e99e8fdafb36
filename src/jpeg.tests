import random
import ./helpers { checksum, pixels_in_file }
import ./jpeg_index
import ./mask { Mask }
import ./plain_drawing { any_mask, plain_under }
import ./plain_jpeg

const samples = embed "../samples/jpeg/"

fn sample(prefix: Str) -> List<u8> {
  copy (samples.first_where(((name, _)) => name.starts_with(prefix)) else panic("it's there")).1
}

test "every kind of JPEG is decoded exactly as libjpeg decodes it" {
  (name, file) = samples[each(0..samples.size)]
  expect name.split('.').get(1) == checksum(decode(file))[..]
}

test "a file that's cut short anywhere is refused, even if it's given an end marker" {
  file = sample(each("420-separate", "420-restarts"))
  for end in 0..file.size - 2 {
    expect decode(file[..end]) fails Unreadable { .. }
    expect decode(concat([file[..end], [0xff, 0xd9]])) fails Unreadable { .. }
  }
}

test "a progressive file that lacks its last scan is refused" {
  file = sample("progressive-420.")
  last_scan = file.find_last_bytes([0xff, 0xda]) else panic("it has scans")
  expect decode(concat([file[..last_scan], [0xff, 0xd9]])) fails damaged(
    "some of its scans are missing"
  )
}

test "a scan that's repeated is refused" {
  file = sample(each("progressive-420.", "420."))
  last_scan = file.find_last_bytes([0xff, 0xda]) else panic("it has scans")
  expect decode(concat([file[..file.size - 2], file[last_scan..]])) fails damaged(
    "its scans are out of order"
  )
}

test "a frame that promises more than the file holds is refused" {
  var file = sample("420.")
  frame = file.find_bytes([0xff, 0xc0]) else panic("it has a frame")
  file[frame + 5..frame + 9].fill(0xff)
  expect decode(file) fails damaged("it's too short for its size")
}

// The picture's checksum, or why it was refused.
fn outcome(decoder: fn() -> Picture fails Unreadable) -> Text {
  checksum(decoder() catch e { return e.why })
}

test "a damaged file gets the plain version's picture or message" (
  which: u8,
  changes: [(u16, u8); 3],
  count: u8,
) {
  var file = copy samples[Int(which) % samples.size].1
  for (at, byte) in changes[..=count % 3] { file[Int(at) % file.size] = byte }
  expect outcome(() => decode(file)) == outcome(() => plain_jpeg.decode(file))
}

fn segment(marker: u8, body: [u8]) -> List<u8> {
  concat([[0xff, marker], u16(body.size + 2).be_bytes(), body])
}

// Adds a segment to a sample, just after its signature.
fn with_segment(marker: u8, body: [u8]) -> List<u8> {
  concat([signature, segment(marker, body), sample("420.")[2..]])
}

test "a photograph is turned upright" {
  turned = decode(with_segment(0xe1, concat(["Exif", [0, 0], helpers.exif_turn(6)])))
  expect (turned.width, turned.height) == (21, 34)
}

const srgb: [u8] = embed "../samples/profiles/srgb.icc"
const display_p3: [u8] = embed "../samples/profiles/display-p3.icc"

test "only sRGB is accepted" {
  expect decode(with_segment(0xe2, concat(["ICC_PROFILE", [0, 1, 1], srgb]))).width == 34
  expect decode(with_segment(0xe2, concat([
    "ICC_PROFILE",
    [0, 1, 1],
    display_p3,
  ]))) fails profile.not_srgb()
}

test "the pixels under a word are the plain version's, and damage anywhere is found" (
  which: u8,
  seed: u32,
  damage: (u16, u8)?,
) {
  var rng = random.new(seed), file = copy samples[Int(which) % samples.size].1
  (width, height) = Jpeg.open(copy file).size()
  words = [any_mask(edit rng, width, height)]
  if damage is some((at, byte)) {
    first_scan = file.find_bytes([0xff, 0xda]) else panic("it has a scan")
    file[first_scan + Int(at) % (file.size - first_scan)] = byte
  }

  whole = plain_jpeg.decode(file) catch problem {
    expect pixels_in_file(words, file) fails Unreadable { why: problem.why }
    return
  }

  expect pixels_in_file(words, file) == plain_under(words, whole)
}

test "ordinary baseline files are indexed, and not read in full" {
  photo = Jpeg.open(sample(each("420.", "gray.", "large-420.", "large-noisy")))
  scan = photo.frame.scans[0]
  expect jpeg_index.index(scan, scan.data(photo.file))?.size == scan.across * scan.down
}

fn exif_segment(turn: u8) -> List<u8> {
  segment(0xe1, concat(["Exif", [0, 0], helpers.exif_turn(turn)]))
}

// Exif data that's too long for one segment goes on in another, which has no header of its own.
test "a second Exif segment doesn't undo the first one's turn" {
  more = segment(0xe1, concat(["Exif", [u8(0); 20]]))
  expect decode(concat([signature, exif_segment(6), more, sample("420.")[2..]])).width == 21
}

test "a note after the scans doesn't change what the channels mean" {
  file = sample("rgb.")
  jfif = segment(0xe0, concat(["JFIF", [0, 1, 1, 0, 0, 1, 0, 1, 0, 0]]))
  expect checksum(decode(concat([file[..file.size - 2], jfif, [0xff, 0xd9]])))
    == checksum(decode(file))
}

// A browser has chosen how to show a picture by the time that its first scan begins.
test "a note that's late or repeated never changes a picture" {
  plain = sample(each("420-separate", "progressive-420.", "rgb.", "gray."))
  first_turn = each(none, some(u8(1)), some(u8(6)))
  file = concat([signature, first_turn.map(turn => exif_segment(turn)) else [], plain[2..]])
  first_scan = file.find_bytes([0xff, 0xda]) else panic("it has a scan")
  var places: List<Int> = [file.size - 2]
  for at in first_scan + 2..file.size {
    if file[at..].starts_with([0xff, 0xda]) { places.push(at) }
  }

  var notes = [exif_segment(1), exif_segment(3)].list()
  if first_turn is not none and each(false, true) {
    places = [first_scan]
  } else {
    notes.push(segment(0xe0, concat(["JFIF", [0, 1, 1, 0, 0, 1, 0, 1, 0, 0]])))
    for transform in 0..2 {
      notes.push(segment(0xee, concat(["Adobe", [0, 100, 0, 0, 0, 0, u8(transform)]])))
    }
  }

  for at in places {
    for note in notes {
      noted = concat([file[..at], note, file[at..]])
      expect checksum(decode(noted)) == checksum(decode(file))
      expect checksum(plain_jpeg.decode(noted)) == checksum(decode(file))
    }
  }
}

// Two gray blocks, each of which has a first coefficient of 0, and then this symbol.
fn blocks_ending_with(symbol: u8) -> List<u8> {
  one_code = concat([[1], [u8(0); 15]])
  concat([
    signature,
    segment(0xdb, concat([[0], [u8(1); 64]])),
    segment(0xc0, [8, 0, 8, 0, 16, 1, 1, 0x11, 0]),
    segment(0xc4, concat([[0x00], one_code, [0], [0x10], one_code, [symbol]])),
    segment(0xda, [1, 1, 0, 0, 63, 0]),
    [0, 0xff, 0xd9],
  ])
}

expect decode(blocks_ending_with(0x00)).pixels == List.filled(128, u32(0x808080ff))
expect decode(blocks_ending_with(0x10)) fails jpeg_codes.bad_data()

// Changes the body of a file's first segment that has this marker.
fn with_changed(file: [u8], marker: u8, change: fn(edit List<u8>)) -> List<u8> {
  at = file.find_bytes([0xff, marker]) else panic("it has that segment")
  end = at + 2 + file.load_be16(at + 2)
  var body = copy file[at + 4..end]
  change(edit body)
  concat([file[..at], segment(marker, body), file[end..]])
}

test "headers that libjpeg refuses are refused" {
  file = blocks_ending_with(0x00)
  changed = each(
    with_changed(file, 0xc4, (edit body) => { body[18] = 0x30 }),  // a third class of table
    with_changed(file, 0xc4, (edit body) => {
      body[19] = 2  // a code that's all ones
      body.push(1)
    }),
    with_changed(file, 0xc0, (edit body) => body.push(0)),
  )
  expect decode(changed) fails Unreadable { .. }
}

// Checks that both decoders, and the path that only draws a part, read a file or all refuse it.
fn check_is_read(file: [u8], is_valid: Bool) {
  dot = Mask.of(helpers.sketch(["#"]), 0, 0, :light) catch _ { panic("it has a letter pixel") }
  expect ((decode(file).width > 0) catch _ { false }) == is_valid
  expect ((plain_jpeg.decode(file).width > 0) catch _ { false }) == is_valid
  expect ((pixels_in_file([dot], file)[0].size > 0) catch Unreadable(_) { false }) == is_valid
}

// The limits in these tests are ITU T.81's, from annex B and sections F.1.2 and C.2.
test "only a progressive scan can end a run of blocks" {
  run = u8(each(0..15))
  file = blocks_ending_with(run << 4)
  check_is_read(file, run == 0)
  if run > 0 { expect decode(file) fails jpeg_codes.bad_data() }
}

test "a table is read just if the standard has its class, its number and its symbols" {
  (byte, file) = (u8(each(0..256)), blocks_ending_with(0x00))
  one_code = concat([[1], [u8(0); 15]])
  (added, is_valid) = each(
    (segment(0xc4, concat([[byte], one_code, [0]])), byte is 0..=3 | 16..=19),
    (segment(0xc4, concat([[0x01], one_code, [byte]])), byte <= 15),
    (
      segment(0xc4, concat([[0x11], [u8(0); 6], [byte], [u8(0); 9], List.filled(byte, u8(0))])),
      byte < 128,
    ),
    (
      segment(0xc4, concat([[0x11], [u8(0); 14], [byte, 9], List.filled(Int(byte) + 9, u8(0))])),
      byte <= 247,
    ),
    (
      segment(0xdb, concat([[byte], List.filled(if byte < 16 { 64 } else { 128 }, u8(1))])),
      byte is 0..=3 | 16..=19,
    ),
  )
  check_is_read(concat([signature, added, file[2..]]), is_valid)
}

test "a header is read just if it's the right length" {
  file = concat([signature, segment(0xdd, [0, 0]), blocks_ending_with(0x00)[2..]])
  extra = each(-3..4)
  changed = with_changed(file, each(0xc0, 0xda, 0xdd), (edit body) => {
    body.grow_by(max(extra, 0), 0)
    body.truncate(max(body.size + min(extra, 0), 0))
  })

  check_is_read(changed, extra == 0)
}

test "a scan is read just if its units have at most ten blocks" {
  (wide, tall) = (u8(each(1..5)), u8(each(1..5)))
  colored = with_changed(blocks_ending_with(0x00), 0xc0, (edit body) => {
    body = [8, 0, 8, 0, 8, 3, 1, 16 * wide + tall, 0, 2, 0x11, 0, 3, 0x11, 0]
  })

  file = with_changed(colored, 0xda, (edit body) => { body = [3, 1, 0, 2, 0, 3, 0, 0, 63, 0] })
  blocks = Int(wide * tall + 2)
  data = List.filled((2 * blocks).ceil_div(8), u8(0))
  check_is_read(concat([file[..file.size - 3], data, [0xff, 0xd9]]), blocks <= 10)
}

// Each of eight blocks gets the lowest coefficient that there can be, and then a bit to correct it.
test "a refinement that goes out of range is refused, even far from the words" {
  (one_code, correction) = (concat([[1], [u8(0); 15]]), u8(each(0, 1)))
  file = concat([
    signature,
    segment(0xdb, concat([[0], [u8(1); 64]])),
    segment(0xc2, [8, 0, 8, 0, 64, 1, 1, 0x11, 0]),
    segment(0xc4, concat([[0x00], one_code, [0], [0x10], one_code, [0], [0x11], one_code, [3]])),
    concat([segment(0xda, [1, 1, 0, 0, 0, 0]), [0]]),
    concat([segment(0xda, [1, 1, 0, 1, 9, 0]), [0]]),
    concat([segment(0xda, [1, 1, 1, 10, 10, 0x0d]), [u8(0x33); 4]]),
    concat([segment(0xda, [1, 1, 0, 10, 10, 0xdc]), [0, correction]]),
    [0xff, 0xd9],
  ])
  check_is_read(file, correction == 0)
}

// Where the marker is that ends each of a file's scans and restart intervals.
fn data_ends(file: [u8]) -> List<Int> {
  var ends = List<Int>(), at = signature.size
  while file[at + 1] != 0xd9 {
    marker = file[at + 1]
    at += if marker is 0xd0..=0xd7 { 2 } else { 2 + Int(file.load_be16(at + 2)) }
    if marker is 0xd0..=0xd7 | 0xda {
      while file[at] != 0xff or file[at + 1] == 0 { at += 1 }
      ends.push(at)
    }
  }

  ends
}

test "a byte more after any scan or restart interval is damage, unless it's a fill byte" {
  file = samples[each(0..samples.size)].1
  for at in data_ends(file) {
    check_is_read(concat([file[..at], [0], file[at..]]), false)
    check_is_read(concat([file[..at], [0xff], file[at..]]), true)
  }
}

test "any data is damage after the last block, and none is after the end marker" (
  seed: u32,
  first: u8,
  others: List<u8>,
) {
  var rng = random.new(seed)
  file = samples[rng.below(samples.size)].1
  at = rng.choice(data_ends(file)) else panic("it has a scan")
  extra = concat([[first], others])
  fill = List.filled(rng.below(3), u8(0xff))
  check_is_read(concat([file[..at], extra.replace([0xff], [0xff, 0]), fill, file[at..]]), false)

  padded = concat([file[..at], fill, file[at..], extra])
  check_is_read(padded, true)
  expect decode(padded) == decode(file)
}

// Each block takes two bits, so some of these end just at the end of a byte.
test "a scan is read just if its last block ends in its last byte" {
  (blocks, size) = (each(1..14), each(0..6))
  file = with_changed(blocks_ending_with(0x00), 0xc0, (edit body) => { body[4] = u8(8 * blocks) })
  check_is_read(
    concat([file[..file.size - 3], List.filled(size, u8(0)), [0xff, 0xd9]]),
    size == (2 * blocks).ceil_div(8),
  )
}
