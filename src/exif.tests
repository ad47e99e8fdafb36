import ./helpers { exif_turn, exif_with, sketch }
import ./png

test "each of the eight orientations" {
  (turn, expected) = each(
    (u8(1), "#+./o  "),
    (u8(2), ".+#/  o"),
    (u8(3), "  o/.+#"),
    (u8(4), "o  /#+."),
    (u8(5), "#o/+ /. "),
    (u8(6), "o#/ +/ ."),
    (u8(7), " ./ +/o#"),
    (u8(8), ". /+ /#o"),
  )
  expect Turn.of(exif_turn(turn)).upright(sketch(["#+.", "o  "]))
    == sketch(expected.split('/').list())
}

test "little-endian data, with another entry first" {
  exif =
    concat(["II*", [0, 8, 0, 0, 0, 2, 0], [u8(1); 12], [0x12, 1, 3, 0, 1, 0, 0, 0, 6, 0, 0, 0]])
  expect Turn.of(exif).orientation == 6
}

test "data that's cut short is ignored" {
  expect Turn.of(exif_turn(6)[..each(0..19)]).upright(sketch(["#."])) == sketch(["#."])
}

// A small picture as it's shown with this Exif data, or none if that gets it refused.
fn shown(exif: [u8]) -> Picture? {
  plain = helpers.plain_png(sketch(["#+.", "o  "]))
  png.decode(helpers.with_chunk(plain, "eXIf", exif)) catch problem {
    expect problem.why.contains("Exif")
    return none
  }
}

// The bytes in each of Exif's kinds of whole number, by its code. Only 3 is unsigned in 16 bits.
const whole_sizes = Map.of_pairs([(1, 1), (3, 2), (4, 4), (6, 1), (8, 2), (9, 4)])

test "an orientation is obeyed, no turn or refused by what it says, in either byte order" {
  (is_little, kind) = (each(true, false), each(each(0..19), 0x0300, 0xffff))
  size = whole_sizes.get(kind) else 4
  for count in [u32(0), 1, 2, 3, 0x1_0001, 0x100_0000] {
    for number in [0, 1, 2, 3, 6, 8, 9, 0x300, 0x303, 0x3_0000, 0x1_0003, 0x300_0000, -1, -3] {
      value = u32.wrap(number).be_bytes()
      held = number.floor_mod(1 << (8 * size))
      expected = if count != 1 or not whole_sizes.has(kind) {
        none
      } else if held is not 2..=8 {
        shown([])
      } else if kind == 3 {
        shown(exif_turn(u8(held)))
      } else {
        none
      }

      expect shown(exif_with(is_little, u16(kind), count, value[4 - size..])) == expected
    }
  }
}

test "an orientation of another kind is refused if its value is cut short" {
  expect shown(exif_with(each(true, false), 4, 1, [0, 0, 0, 3])[..each(18..22)]) is none
}
