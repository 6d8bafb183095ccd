// A helper that says which numbers a processor is slow with, so that a test needn't time anything.

// Says whether a sample or its square is subnormal. Anything that's left to ring on into silence
// gets there, and some processors then take many times as long over each step.
pub fn is_slow(sample: F64) -> Bool { sample != 0.0 and sample * sample < F64.smallest_normal() }

expect is_slow(-1e-310) and is_slow(1e-160) and not is_slow(1e-150) and not is_slow(0.0)
