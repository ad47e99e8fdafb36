import colors

test "a percentage has the opacity that it has in a layer" {
  for percent in 0..=100 {
    expect colors.parse("rgb(0 0 0 / {percent}%)")?.alpha() == opacity_of(percent)
    expect percent_of(opacity_of(percent)) == percent
  }
}

fn allowed(step: Step?) -> List<Int> {
  List.filled_by(256, i => i).filter(opacity => allows(step, u8(opacity)))
}

expect allowed(10) == [0, 26, 51, 77, 102, 128, 153, 179, 204, 230, 255]
expect allowed(100) == [0, 255]
expect allowed(1).size == 101
expect allowed(none).size == 256
