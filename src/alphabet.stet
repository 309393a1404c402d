// The letters from a to z, which made-up names and evenly spaced boundaries are spelled with.

pub const size = 26

pub fn letter(index: Int) -> Char { Char(u8(Int('a') + index)) }
