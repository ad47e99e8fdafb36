// Whole percentages, and the opacities that they stand for.

pub type Percent = Int where 0 <= it <= 100

// The nearest opacity, with halves up, as in a layer.
pub fn opacity_of(percent: Percent) -> u8 {
  claim -50 < 100 * Int(result) - 255 * percent <= 50

  u8((percent * 255 + 50) / 100)
}

// The nearest whole percentage.
pub fn percent_of(opacity: u8) -> Percent {
  claim every percent: Percent {
    if opacity_of(percent) == opacity { result == percent }
  }

  (Int(opacity) * 100 + 127) / 255
}
