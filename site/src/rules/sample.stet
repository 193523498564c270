// A made-up day shift on the example line. The stoppage at 07:36 is there to be joined to the one
// before it, and the one at 09:47 to be split.
pub const log: Str = embed "sample.log"
