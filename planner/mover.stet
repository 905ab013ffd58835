// Copies bytes from anywhere to anywhere, and finds the scratch space that it takes.

import ../machine { Width }
import ../request { Refusal }
import ./address { Address, is_register }
import ./bits { widest_within }
import ./code { Code }
import ./pool { Pool, Slot }

pub data Mover { code: Code, pool: Pool }

// Copies up to a register's width of bytes. The two ranges may overlap.
pub fn Mover.copy_bytes(edit self, from: Address, to: Address, count: Int) fails Refusal {
  var left = count
  while left > 0 {
    var width = widest_within(left)
    relay = if is_register(from) or is_register(to) { none } else { some(@relay_slot(width)) }
    if relay is some(slot) { width = slot.width }

    // As in memmove, bytes that move up onto their own source have to go last first.
    offset = if from < to < from + count { left - width } else { count - left }
    if relay is some(slot) {
      @code.transfer(from + offset, slot.at, width)
      @code.transfer(slot.at, to + offset, width)
    } else {
      @code.transfer(from + offset, to + offset, width)
    }

    left -= width
  }
}

pub fn Mover.can_relay(self) -> Bool { @pool.free() != 0 }

// Finds a register to carry up to `width` bytes from one stack slot to another.
fn Mover.relay_slot(edit self, width: Width) -> Slot {
  slot = @pool.choose(@pool.free(), width) else fail Refusal.not_enough_scratch
  @pool.mark_used(slot)
  slot
}
