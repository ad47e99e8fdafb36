test "a half-size plane is interpolated, without its padding" {
  var plane = Plane.new(6, 2, 2, 2, 1, [1; 64])
  plane.top = -1
  plane.samples.fill(255)
  plane.samples[plane.stride..][..3].copy_from([0, 40, 80])
  plane.stretch(1, Span { start: 0, end: 1 })
  expect plane.row(1)[..6] == [0, 10, 30, 50, 70, 80]
}

fn converted(luma: [u8], cb: [u8], cr: [u8]) -> Group {
  var out = lanes.new_row(64)
  from_ycbcr(luma, cb, cr, Span { start: 0, end: 1 }, edit out)
  out[0]
}

test "JFIF's red" {
  expect converted([76; 64], [85; 64], [255; 64]).pixel(0) == 0xfe0000ff
}

test "every pair of color samples is converted as by libjpeg's factors" {
  luma = each(u8(0), u8(128), u8(255))
  for cb in 0..256 {
    for quarter in 0..4 {
      group = converted([luma; 64], [u8(cb); 64], List.filled_by(64, k => u8(64 * quarter + k)))
      for k in 0..64 {
        (base, blue, red) = ((Int(luma) << 16) + 32_768, cb - 128, 64 * quarter + k - 128)
        expect group.red[k] == ((base + 91_881 * red) >> 16).clamp(0, 255)
        expect group.green[k] == ((base - 22_554 * blue - 46_802 * red) >> 16).clamp(0, 255)
        expect group.blue[k] == ((base + 116_130 * blue) >> 16).clamp(0, 255)
      }
    }
  }
}
