// The measures of time that shifts and watches share.

pub const ticks_per_second = 20

// The time between the end of the traffic and the closing bell.
pub const grace_seconds = 45
