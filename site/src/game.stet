// The game that's being played.
import ./rules/opening

// Everyone starts on the same hillside, and later games are drawn by chance.
pub const first_seed = 2

pub var garden = opening.open(first_seed)
