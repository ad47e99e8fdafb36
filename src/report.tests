import colors

test "an opacity's percentage reads back as that opacity" {
  for opacity in 0..=255 {
    expect colors.parse("rgb(0 0 0 / {percent(u8(opacity))})")?.alpha() == u8(opacity)
    exact =
      (percent(u8(opacity)).trim_suffix("%").to_float() else panic("it's a number")) * 255.0 / 100.0
    expect exact.floor() == F64(opacity)
  }
}
