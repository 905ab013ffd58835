// Tracks which registers hold nothing that's needed, and chooses among them.

import ../machine { Machine, Width, is_at_least, max_registers, register }
import ./address { Address, in_register, is_register, location, number_at, register_at, start_of }
import ./bits { Bits, has, is_with, only }
import ./runs { Job }

// Scratch bytes at an address.
pub data Slot { at: Address, width: Width }

pub type Pool {
  pub readonly machine: ProofOnly<Machine>,
  at_least: [Bits; 7],

  // The registers that may be overwritten at some point.
  pub readonly usable: Bits,

  // Those that the plan overwrites anyway. Choosing one of them adds nothing to its scratch space.
  pub readonly overwritten: Bits,
  pub readonly destinations: Bits,

  // Those that can carry the widest relay. One of these can do every job, so fewer are taken.
  wide: Bits = u64.max_value(),

  // Those that have yet to be read, and how many pieces will read each.
  pub readonly sources: Bits = 0,
  readers: [Size; max_registers] = [0; max_registers],

  // Those that get an argument while relays may still be waiting, so they won't stay free.
  pub readonly awaiting: Bits = 0,

  // Those that have been given some of their final bytes.
  pub readonly filled: Bits = 0,

  // Those that hold a value that was taken out of a cycle.
  pub readonly holding: Bits = 0,
}
  claim every n in 0..7 { is_at_least(@at_least[n], @machine.widths, 1 << n) }
  claim every number in @machine.widths.size..64 { not has_bit(@usable, number) }

// Whether a slot is the low bytes of one of a machine's registers.
pub spec fn Slot.starts_a_register(self, machine: Machine) -> Bool {
  number = number_at(@at)
  0 <= number < machine.widths.size
    and @at == location(register(number), 0)
    and @width <= machine.widths[number]
}

pub spec fn Slot.covers(self, at: Int) -> Bool { @at <= at < @at + @width }

// Whether it knows which registers a job may use, and which the job writes.
pub spec fn Pool.is_for(self, machine: Machine, job: Job) -> Bool {
  identical(@machine, machine) and every number in 0..64 {
    has_bit(@usable, number) == job.may_use(number)
      and has_bit(@destinations, number) == any run in job.runs { number_at(run.to) == number }
  }
}

pub spec fn Pool.is_unused(self) -> Bool {
  @holding == 0 and @sources == 0 and @filled == 0 and @awaiting == 0
}

pub fn Pool.new(machine: Machine, job: Job) -> Pool {
  proved require job.is_proper(machine)
  claim result.is_for(machine, job) and result.is_unused()

  var destinations: Bits = 0
  for index, run in job.runs {
    invariant every number in 0..64 {
      has_bit(destinations, number)
        == any done in job.runs[..index] { number_at(done.to) == number }
    }

    if not is_register(run.to) { break }
    destinations |= only(register_at(run.to))
  }

  usable = job.writable & ~job.in_place
  Pool {
    machine: proof_only(machine),
    at_least: machine.at_least,
    usable,
    overwritten: destinations,
    destinations,
  }
}

pub fn Pool.expect_relay(edit self, width: Width) { @wide &= @at_least[width.trailing_zeros()] }

pub fn Pool.expect_fill(edit self, to: Address) {
  proved require to >= 0
  claim identical(self, Pool { ..old self, awaiting: @awaiting })
  claim is_with(@awaiting, old @awaiting, number_at(to))

  if is_register(to) { @awaiting |= only(register_at(to)) }
}

pub fn Pool.add_reader(edit self, from: Address) {
  claim identical(self, Pool { ..old self, readers: @readers, sources: @sources })
  claim if from >= 0 { is_with(@sources, old @sources, number_at(from)) }

  if not is_register(from) { return }
  @readers[register_at(from)] += 1
  @sources |= only(register_at(from))
}

pub fn Pool.remove_reader(edit self, from: Address) {
  claim identical(self, Pool { ..old self, readers: @readers, sources: @sources })
  claim every number in 0..64 {
    if has_bit(@sources, number) { has_bit(old @sources, number) }
  }

  if not is_register(from) { return }
  @readers[register_at(from)] -= 1
  if @readers[register_at(from)] == 0 { @sources &= ~only(register_at(from)) }
}

// A register that has no readers left may have been given out as scratch space.
pub fn Pool.check_source(self, from: Address) {
  claim if in_register(from) { has_bit(@sources, number_at(from)) }

  if is_register(from) and not has(@sources, register_at(from)) {
    panic("a register was freed before it was read")
  }
}

pub fn Pool.mark_filled(edit self, to: Address) {
  proved require to >= 0
  claim identical(self, Pool { ..old self, filled: @filled })
  claim is_with(@filled, old @filled, number_at(to))
  claim not has_bit(@holding, number_at(to))

  if not is_register(to) { return }
  if has(@holding, register_at(to)) { panic("a register was filled while it held a value") }
  @filled |= only(register_at(to))
}

pub fn Pool.free(self) -> Bits {
  claim every number in 0..64 {
    has_bit(result, number)
      == (has_bit(@usable, number) and not @is_busy(number) and not has_bit(@holding, number))
  }

  @usable & ~(@sources | @filled | @holding)
}

pub spec fn Pool.is_busy(self, number: Int) -> Bool {
  has_bit(@sources, number) or has_bit(@filled, number)
}

// Whether some register besides this slot's is free, and will be until it's given a value to hold.
pub fn Pool.can_spare(self, slot: Slot) -> Bool {
  proved require slot.starts_a_register(@machine)
  claim if result {
    any number in 0..64 { number != number_at(slot.at) and @stays_free(number) }
  }

  @free() & ~@awaiting & ~only(register_at(slot.at)) != 0
}

pub spec fn Pool.stays_free(self, number: Int) -> Bool {
  @is_idle(number) and not has_bit(@holding, number)
}

// Whether a register has nothing to do but be scratch space, until the relays are done.
pub spec fn Pool.is_idle(self, number: Int) -> Bool {
  has_bit(@usable, number) and not @is_busy(number) and not has_bit(@awaiting, number)
}

// Finds room for `width` bytes in one of the candidates, or else for as many as any of them holds.
pub fn Pool.choose(self, candidates: Bits, width: Width) -> Slot? {
  claim if result is some(slot) {
    slot.starts_a_register(@machine)
      and has_bit(candidates, number_at(slot.at))
      and slot.width <= width
  }

  claim if result is some(slot) and slot.width == 1 and width > 1 {
    every number, size in @machine.widths { size == 1 or not has_bit(candidates, number) }
  }

  claim if result is none {
    every number in 0..@machine.widths.size { not has_bit(candidates, number) }
  }

  for n in reverse 0..width.trailing_zeros() + 1 {
    invariant n > 0 or candidates & @at_least[0] == 0

    fitting = candidates & @at_least[n]
    if fitting == 0 { continue }
    var best = fitting & @overwritten
    if best == 0 { best = fitting & @wide }
    if best == 0 { best = fitting }
    return Slot { at: start_of(best.trailing_zeros()), width: 1 << n }
  }

  none
}

pub fn Pool.mark_used(edit self, slot: Slot) {
  proved require slot.at >= 0
  claim identical(self, Pool { ..old self, overwritten: @overwritten })
  claim is_with(@overwritten, old @overwritten, number_at(slot.at))

  @overwritten |= only(register_at(slot.at))
}

pub fn Pool.mark_all_used(edit self, registers: Bits) { @overwritten |= registers }

pub fn Pool.hold(edit self, slot: Slot) {
  proved require slot.at >= 0
  claim identical(self, Pool { ..old self, overwritten: @overwritten, holding: @holding })
  claim is_with(@overwritten, old @overwritten, number_at(slot.at))
  claim is_with(@holding, old @holding, number_at(slot.at))

  @mark_used(slot)
  @holding |= only(register_at(slot.at))
}

pub fn Pool.release(edit self, at: Address) { @holding &= ~only(register_at(at)) }
