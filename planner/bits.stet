// Sets of up to 64 registers or bytes, with a bit for each.

import ../machine { Register }

pub type Bits = u64

pub fn only(member: Int) -> Bits { u64(1) << member }

pub fn has(bits: Bits, member: Int) -> Bool { (bits >> member) & 1 == 1 }

pub spec fn is_with(bits: Bits, earlier: Bits, added: Int) -> Bool {
  every member in 0..64 {
    has_bit(bits, member) == (member == added or has_bit(earlier, member))
  }
}

pub spec fn are_rising(numbers: [Register]) -> Bool {
  every at in 1..numbers.size { numbers[at - 1] < numbers[at] }
}

pub fn members(bits: Bits) -> List<Register> {
  claim every member in 0..64 { result.has(member) == has_bit(bits, member) }
  claim are_rising(result)

  var found = List<Register>(), rest = bits
  while rest != 0 {
    invariant every member in 0..64 {
      has_bit(bits, member) == (found.has(member) or has_bit(rest, member))
    }

    invariant are_rising(found) and if found.last() is some(last) { last < rest.trailing_zeros() }

    found.push(rest.trailing_zeros())
    rest &= rest - 1
  }

  found
}

// Up to `limit` subsets of a set, starting with those that have the fewest members.
pub fn smallest_subsets(bits: Bits, limit: Size) -> List<Bits> {
  var subsets: List<Bits> = [0], done = 0
  while done < subsets.size < limit {
    smaller = subsets[done]
    for member in members(bits & ~span(0, smaller.bit_width())) {
      subsets.push(smaller | only(member))
    }

    done += 1
  }

  subsets.truncate(limit)
  subsets
}

// The `count` members from `start` on.
pub fn span(start: Int, count: Int) -> Bits {
  require 0 <= start, 0 <= count, start + count <= 64
  claim every member in 0..64 { has(result, member) == (start <= member < start + count) }

  if count == 0 { 0 } else { (u64.max_value() >> (64 - count)) <<% start }
}

// The largest power of two that's no more than `limit`.
pub fn widest_within(limit: Int) -> Int {
  require limit >= 1
  claim result.is_power_of_two() and result <= limit < 2 * result

  1 << (u64(limit).bit_width() - 1)
}

// The smallest power of two that's at least `count`.
pub fn narrowest_holding(count: Int) -> Int {
  require 1 <= count <= 64
  claim result.is_power_of_two() and count <= result < 2 * count

  widest_within(2 * count - 1)
}

// Adds `distance` to each member, and drops those that leave the range.
pub fn shifted(bits: Bits, distance: Int) -> Bits {
  require -64 < distance < 64
  claim every member in 0..64 {
    has(result, member) == (0 <= member - distance < 64 and has(bits, member - distance))
  }

  if distance >= 0 { bits <<% distance } else { bits >> -distance }
}

// The start and the size of the lowest range of consecutive members.
pub fn first_range(bits: Bits) -> (Int, Int) {
  require bits != 0
  spec end = result.0 + result.1
  claim 0 <= result.0 < end <= 64 and result.0 == bits.trailing_zeros()
  claim every member in 0..64 {
    if member < end { has_bit(bits, member) == (member >= result.0) }
  }

  start = bits.trailing_zeros()
  (start, (~(bits >> start)).trailing_zeros())
}

pub fn last_range(bits: Bits) -> (Int, Int) {
  require bits != 0
  spec end = result.0 + result.1
  claim 0 <= result.0 < end <= 64
  claim every member in 0..64 {
    if member >= result.0 { has_bit(bits, member) == (member < end) }
  }

  gap = bits.leading_zeros()
  count = (~(bits <<% gap)).leading_zeros()
  (64 - gap - count, count)
}
