// Two ways of moving gently.

// Starts and stops gently, as a share runs from 0 to 1.
pub fn eased(share: F64) -> F64 {
  along = share.clamp(0.0, 1.0)
  along * along * (3.0 - 2.0 * along)
}

// Closes on a goal ever more slowly. In each unit of time it goes about two thirds of the way.
pub fn drifted(value: F64, goal: F64, time: F64) -> F64 { goal + (value - goal) * (-time).exp() }
