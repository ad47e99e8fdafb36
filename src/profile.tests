import colors

const samples = embed "../samples/profiles/"

test "sRGB is told from other color spaces" {
  (name, profile) = samples[each(0..samples.size)]
  expect is_srgb(profile) == name.starts_with("srgb")
}

test "a profile that's cut short isn't taken for sRGB" {
  (_, profile) = samples[each(0..samples.size)]
  for end in 0..300 { expect not is_srgb(profile[..end]) }
}

const srgb: [u8] = embed "../samples/profiles/srgb.icc"
const display_p3: [u8] = embed "../samples/profiles/display-p3.icc"

// Gives a profile a tag, in place of any that has this name.
fn with_tag(sample: [u8], name: Str, body: [u8]) -> List<u8> {
  entries = sample[132..][..12 * Int(sample.load_be32(128))].chunks(12).list()
  place = entries.find_where(entry => entry.starts_with(name))
    else entries.find_where(entry => entry.starts_with("desc"))
    else panic("it has a description")
  var profile = concat([sample, body])
  profile[132 + 12 * place..][..12].copy_from(concat([
    name,
    u32(sample.size).be_bytes(),
    u32(body.size).be_bytes(),
  ]))
  profile
}

// A curve that's given by five or seven numbers.
fn formula(numbers: [F64]) -> List<u8> {
  var curve = concat(["para", [0, 0, 0, 0, 0, if numbers.size == 5 { 3 } else { 4 }, 0, 0]])
  for number in numbers {
    curve.put_be32(u32.wrap((number * 65_536.0).round().to_int() else panic("it's small")))
  }

  curve
}

fn tabulated(lights: [F64]) -> List<u8> {
  var curve = concat(["curv", [0, 0, 0, 0], u32(lights.size).be_bytes()])
  for light in lights {
    curve.put_be16(u16((light * 65_535.0).round().to_int_clamped(0, 65_535)))
  }

  curve
}

// Video's plain gamma of 2.4, and a curve that only meets sRGB's in the middle.
expect not is_srgb(with_tag(srgb, "gTRC", formula([2.4, 1.0, 0.0, 0.0, 0.0])))
expect not is_srgb(with_tag(srgb, "gTRC", tabulated([0.0, 0.214, 1.0])))

// A gray curve means nothing in a color profile.
expect not is_srgb(with_tag(display_p3, "kTRC", find_tag(srgb, "gTRC") else []))

// A browser follows a lookup table, or these codes for HDR, and not the primaries and curves.
expect not is_srgb(with_tag(srgb, each("A2B0", "A2B1"), "mAB "))
expect not is_srgb(with_tag(srgb, "cicp", concat(["cicp", [0, 0, 0, 0, 9, 16, 0, 1]])))

const srgb_gray: [u8] = embed "../samples/profiles/srgb-gray.icc"

// Whether a profile is taken for sRGB when one of its curves is this one.
fn accepts(curve: [u8], channel: u8) -> Bool {
  name = ["rTRC", "gTRC", "bTRC", "kTRC"][channel % 4]
  is_srgb(with_tag(if name == "kTRC" { srgb_gray } else { srgb }, name, curve))
}

test "a table is accepted if it's sRGB's, and not if it shows any level as another" (
  channel: u8,
  level: u8,
  shown: u8,
) {
  var lights = List.filled_by(256, i => colors.srgb_to_linear(F64(i) / 255.0))
  expect accepts(tabulated(lights), channel)
  if (Int(shown) - level).abs() < 2 { return }
  lights[level] = colors.srgb_to_linear(F64(shown) / 255.0)
  expect not accepts(tabulated(lights), channel)
}

test "a formula is accepted if it's sRGB's, and not if any of its numbers is far off" {
  (count, channel) = (each(5, 7), u8(each(0..4)))
  var numbers = copy [2.4, 1.0 / 1.055, 0.055 / 1.055, 1.0 / 12.92, 0.04045, 0.0, 0.0][..count]
  expect accepts(formula(numbers), channel)
  numbers[each(0..count)] += 0.1
  expect not accepts(formula(numbers), channel)
}
