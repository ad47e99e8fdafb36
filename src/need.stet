// Says which overlay one screen would need by itself, and what sets it.
import ./color { clear, with_alpha }
import ./findings { Findings, Survey }
import ./overlay { Fix, all_pass }
import ./trail { Trail }

// `set_by` is the first word that fails when the overlay is one step fainter. It counts each word
// on each background, in the report's order.
pub type Need = nothing | overlay(fix: Fix, set_by: Size) | impossible

pub fn Need.of(survey: Survey, trail: Trail) -> Need {
  alone = Findings.of(survey)
  if alone.is_readable { return :nothing }
  fix = alone.proposal() else return :impossible
  set_by = trail.first_failing(with_alpha(fix.shade.tint, fix.opacity - 1))
    else panic("every fainter overlay fails")
  :overlay(fix, set_by)
}
