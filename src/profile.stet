// Tells whether a picture's ICC color profile is sRGB's. A browser converts any other picture, so
// measuring its stored numbers could pass a word that fails on the screen.
import colors
import ./picture { Unreadable }

pub fn not_srgb() -> Unreadable {
  Unreadable { why: "its colors aren't sRGB, so convert it to sRGB first" }
}

// sRGB's primaries, curve, matrix and range, as ITU H.273 numbers them.
pub const srgb_codes: [u8; 4] = [1, 13, 0, 1]

// sRGB's primaries as a profile gives them, in XYZ under a D50 white.
table Primary | tag: Str | curve_tag: Str | xyz: [F64; 3] {
  red         | "rXYZ"   | "rTRC"         | [0.4361, 0.2225, 0.0139]
  green       | "gXYZ"   | "gTRC"         | [0.3851, 0.7169, 0.0971]
  blue        | "bXYZ"   | "bTRC"         | [0.1431, 0.0606, 0.7141]
}

// The primaries of the many profiles for sRGB differ by less than this.
const tolerance = 0.002

pub fn is_srgb(profile: [u8]) -> Bool {
  // A browser prefers lookup tables, or the codes of a video standard, to the tags below.
  if find_tag(profile, "A2B0") is not none or find_tag(profile, "A2B1") is not none { return false }
  if find_tag(profile, "cicp") is some(tag) and tag.slice(8, 12) != srgb_codes[..] { return false }

  if profile.slice(16, 20) == "GRAY".bytes {
    return is_srgb_curve(find_tag(profile, "kTRC") else return false) else false
  }

  Primary.all.all(primary => has_primary(profile, primary) else false)
}

// These return none if the profile is cut short, or lacks a tag.
fn has_primary(profile: [u8], primary: Primary) -> Bool? {
  xyz = try find_tag(profile, primary.tag)
  for i, expected in primary.xyz {
    if not is_near(try fixed_point(xyz, 8 + 4 * i), expected) { return false }
  }

  is_srgb_curve(try find_tag(profile, primary.curve_tag))
}

// Whether each level is shown as it is in sRGB. A short table is off by up to half a level.
fn is_srgb_curve(curve: [u8]) -> Bool? {
  for level in 0..256 {
    shown = 255.0 * colors.linear_to_srgb(try light_at(curve, F64(level) / 255.0))
    if not (shown - F64(level)).abs() < 1.0 { return false }
  }

  true
}

// Returns none for a curve that's only an exponent, which can't be sRGB's.
fn light_at(curve: [u8], x: F64) -> F64? {
  if curve.starts_with("para") { return formula_at(curve, x) }
  count = Int(try curve.be32(8))
  if not curve.starts_with("curv") or count < 2 { return none }
  place = x * F64(count - 1)
  i = place.floor().to_int_clamped(0, count - 2)
  (below, above) = (F64(try curve.be16(12 + 2 * i)), F64(try curve.be16(14 + 2 * i)))
  (below + (above - below) * (place - F64(i))) / 65_535.0
}

// The letters are the ICC standard's. Its third kind of formula lacks the last two.
fn formula_at(curve: [u8], x: F64) -> F64? {
  kind = try curve.be16(8)
  if kind is not 3 | 4 { return none }
  var numbers = [0.0; 7]
  for i in 0..(if kind == 3 { 5 } else { 7 }) { numbers[i] = try fixed_point(curve, 12 + 4 * i) }
  [g, a, b, c, d, e, f] = numbers
  if x < d { c * x + f } else { (a * x + b).pow(g) + e }
}

fn find_tag(profile: [u8], name: Str) -> [u8]? {
  from profile

  entries = try profile.slice(132, 132 + 12 * Int(try profile.be32(128)))
  entry = try entries.chunks(12).first_where(each => each.starts_with(name))
  start = Int(try entry.be32(4))
  profile.slice(start, start + try entry.be32(8))
}

fn fixed_point(bytes: [u8], at: Int) -> F64? { F64(i32.wrap(try bytes.be32(at))) / 65_536.0 }
fn is_near(a: F64, b: F64) -> Bool { (a - b).abs() < tolerance }
