expect blend(0x102030ff, clear) == 0x102030ff
expect blend(0x102030ff, 0x405060ff) == 0x405060ff
expect blend(white, 0x00000080) == 0x7f7f7fff
expect blend(0xff0000ff, 0x0000ff40) == 0xbf0040ff

test "a mix is the nearest whole number" (under: u8, over: u8) {
  for opacity in 0..=255 {
    exact = (F64(under) * F64(255 - opacity) + F64(over) * F64(opacity)) / 255.0
    expect F64(mix(under, over, u8(opacity))) == exact.round()
  }
}
