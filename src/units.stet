// The whole units that the program works in (R1), with the ranges that the spec's Limits give them.

pub type Level = Int where -1_000_000_000 <= it <= 10_000_000_000  // micrometres
pub type Volume = Int where 0 <= it <= 100_000_000_000_000         // mL
pub type Area = Int where 1 <= it <= 100_000_000                   // mm²
pub type Length = Int where 1 <= it <= 1_000_000                   // mm
pub type Coefficient = Int where 1 <= it <= 5000                   // thousandths
pub type Flow = Int where 0 <= it <= 1_000_000_000                 // mL/s
pub type Depth = Int where 0 <= it <= 1_000_000_000                // micrometres

pub const max_seconds = 604_800
pub const max_percent = 200

pub type Seconds = Int where 0 <= it <= max_seconds
pub type Percent = Int where 0 <= it <= max_percent
