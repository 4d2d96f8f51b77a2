// The game that's being played.
import ./rules/founding

// This is Much Dwindling, where it's possible to keep everyone.
const first_seed: u32 = 11

pub live town = founding.found(first_seed)
