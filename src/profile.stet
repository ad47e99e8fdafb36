// Tells whether a picture's ICC color profile is sRGB's. A browser converts any other picture, so
// measuring its stored numbers could pass a word that fails on the screen.
import ./picture { Unreadable }

pub fn not_srgb() -> Unreadable {
  Unreadable { why: "its colors aren't sRGB, so convert it to sRGB first" }
}

// sRGB's primaries as a profile gives them, in XYZ under a D50 white.
table Primary | tag: Str | curve_tag: Str | xyz: [F64; 3] {
  red         | "rXYZ"   | "rTRC"         | [0.4361, 0.2225, 0.0139]
  green       | "gXYZ"   | "gTRC"         | [0.3851, 0.7169, 0.0971]
  blue        | "bXYZ"   | "bTRC"         | [0.1431, 0.0606, 0.7141]
}

// The many profiles for sRGB differ by less than this.
const tolerance = 0.002

pub fn is_srgb(profile: [u8]) -> Bool {
  if find_tag(profile, "kTRC") is some(gray_curve) { return is_srgb_curve(gray_curve) else false }
  Primary.all.all(primary => has_primary(profile, primary) else false)
}

// These return none if the profile is cut short, or lacks a tag.
fn has_primary(profile: [u8], primary: Primary) -> Bool? {
  xyz = try find_tag(profile, primary.tag)
  for i, expected in primary.xyz {
    if not is_near(try fixed_point(xyz, 8 + 4 * i), expected) { return false }
  }

  is_srgb_curve(try find_tag(profile, primary.curve_tag))
}

fn is_srgb_curve(curve: [u8]) -> Bool? {
  if curve.starts_with("para") {
    return (try curve.be16(8)) >= 3 and is_near(try fixed_point(curve, 12), 2.4)
  }

  // A table is judged by its middle, which is 0.214 for sRGB and 0.218 for a plain gamma of 2.2.
  count = Int(try curve.be32(8))
  if not curve.starts_with("curv") or count < 2 { return false }
  (below, above) = (try curve.be16(12 + (count - 1) / 2 * 2), try curve.be16(12 + count / 2 * 2))
  is_near((F64(below) + F64(above)) / 2.0 / 65_535.0, 0.214)
}

fn find_tag(profile: [u8], name: Str) -> [u8]? {
  from profile

  entries = try profile.slice(132, 132 + 12 * Int(try profile.be32(128)))
  entry = try entries.chunks(12).first_where(each => each.starts_with(name))
  start = Int(try entry.be32(4))
  profile.slice(start, start + try entry.be32(8))
}

fn fixed_point(bytes: [u8], at: Int) -> F64? { F64(i32.wrap(try bytes.be32(at))) / 65_536.0 }
fn is_near(a: F64, b: F64) -> Bool { (a - b).abs() < tolerance }
