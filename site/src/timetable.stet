// The timetable for printing a cloth, from the moment that its loop closes.
import ./easing { eased }

const flooded_at = 1.0
const lifted_at = 1.6
pub const laid_at = 2.2
pub const printed_at = 3.6

// Each share runs from 0 to 1.
pub type Phase =
  // Dye runs from her track out to his.
  | flooding(share: F64)
  // The motif moves to its place in the repeat.
  | settling(share: F64)
  // The repeat spreads across the ground.
  | repeating(share: F64)

pub fn phase_at(seconds: F64) -> Phase {
  if seconds < lifted_at { return :flooding(eased(seconds / flooded_at)) }
  if seconds < laid_at {
    return :settling(eased((seconds - lifted_at) / (laid_at - lifted_at)))
  }

  :repeating(min(1.0, (seconds - laid_at) / (printed_at - laid_at)))
}

expect phase_at(0.5) == :flooding(0.5)
expect phase_at(1.5) == :flooding(1.0)
expect phase_at(1.6) == :settling(0.0)
expect phase_at(60.0) == :repeating(1.0)
