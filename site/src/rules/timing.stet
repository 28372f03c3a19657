// The yard moves on in steps, which are all the same length.
pub const steps_per_second = 60

// The page adds up time over a whole autumn, so it needs more digits than the rules do.
pub const precise_step_seconds = 1.0 / F64(steps_per_second)
pub const step_seconds = F32(precise_step_seconds)
