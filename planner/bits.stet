// Sets of up to 64 registers or bytes, with a bit for each.

pub type Bits = u64

pub fn only(member: Int) -> Bits { u64(1) << member }

pub fn has(bits: Bits, member: Int) -> Bool { (bits >> member) & 1 == 1 }
