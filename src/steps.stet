// A design system's overlays, which only come in whole steps of a percentage.
import ./crop { Percent }

pub type Step = Int
  where 1 <= it <= 100 and 100 % it == 0, "must be a whole percentage that divides 100"

// The nearest opacity, with halves up, as in a layer.
pub fn opacity_of(percent: Percent) -> u8 {
  claim -50 < 100 * Int(result) - 255 * percent <= 50

  u8((percent * 255 + 50) / 100)
}

// The nearest whole percentage.
pub fn percent_of(opacity: u8) -> Percent {
  claim every percent: Percent {
    if opacity_of(percent) == opacity { result == percent }
  }

  (Int(opacity) * 100 + 127) / 255
}

// Whether some whole number of steps has this opacity. With no step, every opacity is allowed.
pub fn allows(step: Step?, opacity: u8) -> Bool {
  claim if step is some(size) {
    result == any percent in 0..=100 { percent % size == 0 and opacity_of(percent) == opacity }
  } else {
    result
  }

  size = step else return true
  percent = percent_of(opacity)
  percent % size == 0 and opacity_of(percent) == opacity
}
