import colors

test "a percentage has the opacity that it has in a layer" {
  for percent in 0..=100 {
    expect colors.parse("rgb(0 0 0 / {percent}%)")?.alpha() == opacity_of(percent)
    expect percent_of(opacity_of(percent)) == percent
  }
}
