// Says which overlay one screen would need by itself, and what sets it.
import ./color { clear, with_alpha }
import ./findings { Findings, Survey }
import ./overlay { Fix, Shade, all_pass }
import ./step_choice { StepChoice }
import ./step_size { StepSize }
import ./trail { Trail, WordOn }

// `set_by` is the first word in the report that fails when the overlay is 1/255 fainter.
pub type Need = nothing | overlay(fix: Fix, set_by: WordOn, in_steps: StepChoice?) | impossible

pub fn Need.of(survey: Survey, trail: Trail, step: StepSize?) -> Need {
  claim (result is :nothing) == all_pass(survey.backgrounds, clear)

  // The overlay makes every word pass, and no fainter one of either color does.
  claim if result is :overlay(fix, _, _) { all_pass(survey.backgrounds, fix.color()) }
  claim every shade: Shade {
    every opacity: u8 {
      if all_pass(survey.backgrounds, with_alpha(shade.tint, opacity)) {
        result is :nothing or (result is :overlay(fix, _, _) and fix.opacity <= opacity)
      }
    }
  }

  claim if result is :overlay(fix, set_by, _) {
    fix.opacity > 0 and trail.fails_first(set_by, with_alpha(fix.shade.tint, fix.opacity - 1))
  }

  claim if result is :overlay(fix, _, in_steps) {
    in_steps?.step == step
      and if in_steps is some(given) {
        given.is_faintest(survey.backgrounds) and given.follows(fix, survey.backgrounds)
      }
  }

  alone = Findings.of(survey, step)
  if alone.is_readable { return :nothing }
  fix = alone.proposal() else return :impossible
  set_by = trail.first_failing(with_alpha(fix.shade.tint, fix.opacity - 1))
    else panic("every fainter overlay fails")
  :overlay(fix, set_by, alone.in_steps)
}
