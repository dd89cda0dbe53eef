// The three dyes.
pub const indigo = "#1f2a70"
pub const marigold = "#f6ae1b"
pub const red = "#cf3420"

// Cloth that the wax kept white, and the darkest indigo, which outlines everything.
pub const wax = "#fbf1d9"
pub const ink = "#12143a"

pub const green = "#0b8472"
pub const skin = "#8d5636"
pub const silver = "#e4e2e6"
