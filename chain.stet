// The calls that were running at some moment, in a form that every origin can carry.
//
// A chain is a plain value, and not an entry in a table. So it costs nothing once no unset bit has
// it, however many different chains a program goes through.

pub const max_calls = 8

// `returns` has the instruction after each call, innermost first. That's never instruction 0, so
// zeros fill the rest.
pub data Chain { returns: [u32; max_calls] = [0; max_calls], has_more: Bool = false }
