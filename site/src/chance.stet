import random { Rng }

// A number from `low` to `high`, each as likely as any other.
pub fn within(edit rng: Rng, low: F64, high: F64) -> F64 { low + (high - low) * rng.float() }

// A number that's at most `most` to either side of zero.
pub fn wobble(edit rng: Rng, most: F64) -> F64 { within(edit rng, -most, most) }
