// Copies bytes from anywhere to anywhere, and finds the scratch space that it takes.

import ../machine { Width, max_width }
import ../request { Refusal }
import ./address { Address, is_register, register_at }
import ./bits { widest_within }
import ./code { Code }
import ./pool { Pool, Slot }

pub type Mover {
  pub code: Code,
  pub pool: Pool,

  // When the only free register holds a value in its upper half, relays use this lower one.
  half: Slot? = none,
}

pub fn Mover.new(take code: Code, pool: Pool) -> Mover { Mover { code, pool } }

// Copies up to a register's width of bytes. The two ranges may overlap.
pub fn Mover.copy_bytes(edit self, from: Address, to: Address, count: Int) fails Refusal {
  var left = count
  while left > 0 {
    var width = widest_within(left)
    relay = if is_register(from) or is_register(to) { none } else { some(@relay_slot(width)) }
    if relay is some(slot) { width = slot.width }

    // As in memmove, bytes that move up onto their own source have to go last first.
    offset = if from < to < from + count { left - width } else { count - left }
    if relay is some(slot) {
      @code.transfer(from + offset, slot.at, width)
      @code.transfer(slot.at, to + offset, width)
    } else {
      @code.transfer(from + offset, to + offset, width)
    }

    left -= width
  }
}

pub fn Mover.can_relay(self) -> Bool { @pool.free() != 0 or @half is not none }

// Finds a register to carry up to `width` bytes from one stack slot to another.
fn Mover.relay_slot(edit self, width: Width) -> Slot {
  if @pool.choose(@pool.free(), width) is some(slot) {
    @pool.mark_used(slot)
    return slot
  }

  half = @half else fail Refusal.not_enough_scratch
  Slot { at: half.at, width: min(half.width, width) }
}

pub fn Mover.held_count(self) -> Int { @pool.holding.count_ones() }

// Finds room for up to `width` bytes, when nothing is held and no register can be spared for them.
pub fn Mover.squeeze_in(edit self, width: Width) -> Slot fails Refusal {
  require @held_count() == 0

  whole = @pool.choose(@pool.free(), max_width) else fail Refusal.not_enough_scratch
  if whole.width == 1 { fail Refusal.not_enough_scratch }
  @pool.hold(whole)
  half = whole.width / 2
  @half = Slot { at: whole.at, width: half }
  Slot { at: whole.at + half, width: min(half, width) }
}

// Frees the scratch space that includes this address.
pub fn Mover.release(edit self, at: Address) {
  @pool.release(at)
  if @half is some(half) and register_at(half.at) == register_at(at) { @half = none }
}
