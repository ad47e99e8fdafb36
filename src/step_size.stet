// The size of a design system's steps, and which opacities are a whole number of them.
import ./percent { opacity_of, percent_of }

pub type StepSize = Int
  where 1 <= it <= 100 and 100 % it == 0, "must be a whole percentage that divides 100"

// Whether some whole number of steps has this opacity. With no step, every opacity is allowed.
pub fn allows(step: StepSize?, opacity: u8) -> Bool {
  claim if step is some(size) {
    result == any percent in 0..=100 { percent % size == 0 and opacity_of(percent) == opacity }
  } else {
    result
  }

  size = step else return true
  percent = percent_of(opacity)
  percent % size == 0 and opacity_of(percent) == opacity
}
