// The two rings that show on the ground while a line is open.

// Coming this near to the start closes the loop, once the pointer has been twice as far away.
pub const home_radius = 24.0

// A press this near to the waiting tandem carries on with the same loop.
pub const pickup_radius = 50.0
