// Tracks which registers hold nothing that's needed, and chooses among them.

import ../machine { Machine, Register, Width, max_registers }
import ./address { Address, is_register, register_at, start_of }
import ./bits { Bits, only }
import ./runs { Job }

// Scratch bytes at an address.
pub data Slot { at: Address, width: Width }

pub type Pool {
  at_least: [Bits; 7],

  // The registers that may be overwritten at some point.
  pub readonly usable: Bits,

  // Those that the plan overwrites anyway. Choosing one of them adds nothing to its scratch space.
  overwritten: Bits,
  destinations: Bits,

  // Those that can carry the widest relay. One of these can do every job, so fewer are taken.
  wide: Bits = u64.max_value(),

  // Those that have yet to be read, and how many pieces will read each.
  sources: Bits = 0,
  readers: [Size; max_registers] = [0; max_registers],

  // Those that have been given some of their final bytes.
  filled: Bits = 0,

  // Those that hold a value that was taken out of a cycle.
  pub readonly holding: Bits = 0,
}

pub fn Pool.new(machine: Machine, job: Job) -> Pool {
  var destinations: Bits = 0
  for run in job.runs {
    if not is_register(run.to) { break }
    destinations |= only(register_at(run.to))
  }

  usable = job.writable & ~job.in_place
  Pool { at_least: machine.at_least, usable, overwritten: destinations, destinations }
}

pub fn Pool.expect_relay(edit self, width: Width) { @wide &= @at_least[width.trailing_zeros()] }

pub fn Pool.add_reader(edit self, from: Address) {
  if not is_register(from) { return }
  @readers[register_at(from)] += 1
  @sources |= only(register_at(from))
}

pub fn Pool.remove_reader(edit self, from: Address) {
  if not is_register(from) { return }
  @readers[register_at(from)] -= 1
  if @readers[register_at(from)] == 0 { @sources &= ~only(register_at(from)) }
}

pub fn Pool.mark_filled(edit self, to: Address) {
  if is_register(to) { @filled |= only(register_at(to)) }
}

pub fn Pool.free(self) -> Bits { @usable & ~(@sources | @filled | @holding) }

// Finds room for `width` bytes in one of the candidates, or else for as many as any of them holds.
pub fn Pool.choose(self, candidates: Bits, width: Width) -> Slot? {
  for n in reverse 0..width.trailing_zeros() + 1 {
    fitting = candidates & @at_least[n]
    if fitting == 0 { continue }
    var best = fitting & @overwritten
    if best == 0 { best = fitting & @wide }
    if best == 0 { best = fitting }
    return Slot { at: start_of(best.trailing_zeros()), width: 1 << n }
  }

  none
}

pub fn Pool.mark_used(edit self, slot: Slot) { @overwritten |= only(register_at(slot.at)) }

pub fn Pool.hold(edit self, slot: Slot) {
  @mark_used(slot)
  @holding |= only(register_at(slot.at))
}

pub fn Pool.release(edit self, at: Address) { @holding &= ~only(register_at(at)) }

// The registers that have been used, and aren't destinations.
pub fn Pool.scratch(self) -> Bits { @overwritten & ~@destinations }
