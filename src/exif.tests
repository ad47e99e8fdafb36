import ./helpers { exif_turn, sketch }

test "each of the eight orientations" {
  (turn, expected) = each(
    (u8(1), "#+./o  "),
    (u8(2), ".+#/  o"),
    (u8(3), "  o/.+#"),
    (u8(4), "o  /#+."),
    (u8(5), "#o/+ /. "),
    (u8(6), "o#/ +/ ."),
    (u8(7), " ./ +/o#"),
    (u8(8), ". /+ /#o"),
  )
  expect Turn.of(exif_turn(turn)).upright(sketch(["#+.", "o  "]))
    == sketch(expected.split('/').list())
}

test "little-endian data, with another entry first" {
  exif =
    concat(["II*", [0, 8, 0, 0, 0, 2, 0], [u8(1); 12], [0x12, 1, 3, 0, 1, 0, 0, 0, 6, 0, 0, 0]])
  expect orientation(exif) == 6
}

test "data that's cut short is ignored" {
  expect Turn.of(exif_turn(6)[..each(0..19)]).upright(sketch(["#."])) == sketch(["#."])
}
