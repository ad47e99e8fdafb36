fn allowed(step: StepSize?) -> List<Int> {
  List.filled_by(256, i => i).filter(opacity => allows(step, u8(opacity)))
}

expect allowed(10) == [0, 26, 51, 77, 102, 128, 153, 179, 204, 230, 255]
expect allowed(100) == [0, 255]
expect allowed(1).size == 101
expect allowed(none).size == 256
