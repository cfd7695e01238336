// A block keeps only the low four bits of each bout's code, which are called its nibble.

pub const nibble_bits = 4

// How many different nibbles there are.
pub const nibble_count = 1 << nibble_bits

// Picks out a code's nibble.
pub const nibble_mask = nibble_count - 1

pub type Nibble = Int where 0 <= it < nibble_count

// The last nibble also fills the empty slots at the end of the last block.
pub const no_bout = nibble_count - 1
