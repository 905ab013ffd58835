// Which bytes a Mover has to keep, and what they hold.

part of mover

pub spec fn Mover.has_loan(self) -> Bool { @loan is not none }

pub spec fn Mover.takes_no_loan(self, earlier: Mover) -> Bool {
  earlier.has_loan() or not @has_loan()
}

spec fn Mover.is_on_loan(self, at: Int) -> Bool { @loan is some(loan) and loan.slot.covers(at) }

// What a byte will hold once any loan has ended.
pub spec fn Mover.content(self, at: Int) -> Content {
  @code.content(
    if @loan is some(loan) and loan.slot.covers(at) {
      loan.saved_at + (at - loan.slot.at)
    } else {
      at
    }
  )
}

// Whether a byte is in scratch space that has been taken for a value from a cycle.
pub spec fn Mover.holds(self, at: Int) -> Bool {
  if in_register(at) {
    has_bit(@pool.holding, number_at(at)) and not (@half is some(half) and half.covers(at))
  } else {
    floor - @held_on_stack <= at < floor
  }
}

// Whether a byte only changes when something is copied to it.
pub spec fn Mover.keeps(self, at: Int) -> Bool {
  @holds(at) or if in_register(at) { @pool.is_busy(number_at(at)) } else { at >= floor }
}

// Whether a byte is in a run's destination, or may be used as scratch space.
pub spec fn Mover.may_write(self, at: Int) -> Bool {
  goal(@job.runs, at) != :unmoved
    or if in_register(at) { @may_use(number_at(at)) } else { at < floor }
}

pub spec fn Mover.may_use(self, register: Int) -> Bool { has_bit(@pool.usable, register) }

pub spec fn Mover.can_read(self, at: Int) -> Bool { is_real(@pool.machine, at) and @keeps(at) }

pub spec fn Mover.can_write(self, at: Int) -> Bool { @can_read(at) and @may_write(at) }

// It has only written where it may, a register that holds a value has no other use, and a loan's
// bytes are saved below anything that's held on the stack.
pub spec fn Mover.is_sound(self) -> Bool {
  @code.is_for(@job)
    and @code.kind == :byte_addressed
    and @stack_limit == @job.budget.for_draft
    and @held_on_stack <= min(max_width, @stack_limit)
    and @code.stays_on(@pool.machine)
    and (every at: Int {
      if @code.has_written(at) { @may_write(at) }
    })
    and (every number in 0..64 {
      not (has_bit(@pool.holding, number) and @pool.is_busy(number))
    })
    and (if @half is some(half) {
      half.starts_a_register(@pool.machine)
        and has_bit(@pool.holding, number_at(half.at))
        and @may_use(number_at(half.at))
    })
    and if @loan is some(loan) {
      loan.slot.starts_a_register(@pool.machine)
        and @may_use(number_at(loan.slot.at))
        and floor - 2 * max_width <= loan.saved_at <= floor - @held_on_stack - loan.slot.width
    }
}

pub spec fn Mover.can_copy(self, from: Int, to: Int, count: Int) -> Bool {
  @is_sound()
    and 0 < count <= max_width
    and (every at in from..from + count { @can_read(at) })
    and every at in to..to + count { @can_write(at) }
}

spec fn Mover.lends_neither(self, from: Int, to: Int) -> Bool {
  if @loan is some(loan) {
    area(loan.slot.at) != area(from) and area(loan.slot.at) != area(to)
  }
}

// What every change leaves alone.
pub spec fn Mover.follows(self, earlier: Mover) -> Bool {
  identical(@job, earlier.job)
    and identical(@pool.machine, earlier.pool.machine)
    and @pool.usable == earlier.pool.usable
    and @pool.destinations == earlier.pool.destinations
    and @pool.awaiting == earlier.pool.awaiting
}

pub spec fn Mover.keeps_the_same_as(self, earlier: Mover) -> Bool {
  @follows(earlier)
    and @pool.sources == earlier.pool.sources
    and @pool.filled == earlier.pool.filled
    and @pool.holding == earlier.pool.holding
    and @half == earlier.half
    and @held_on_stack == earlier.held_on_stack
}

// Whether the bytes from `start` to `end` have been copied from `distance` away, and nothing else
// that's kept has changed.
pub spec fn Mover.has_copied(self, earlier: Mover, start: Int, end: Int, distance: Int) -> Bool {
  @is_sound() and @keeps_the_same_as(earlier) and every at: Int {
    if earlier.keeps(at) {
      @content(at) == earlier.content(if start <= at < end { at + distance } else { at })
    }
  }
}

// The same, for a set of bytes.
pub spec fn Mover.has_copied_set(self, earlier: Mover, from: Int, to: Int, bytes: Bits) -> Bool {
  @is_sound() and @keeps_the_same_as(earlier) and every at: Int {
    if earlier.keeps(at) {
      @content(at) == earlier.content(if has_bit(bytes, at - to) { from + (at - to) } else { at })
    }
  }
}

// The same, for a step that widens.
pub spec fn Mover.has_widened(self, earlier: Mover, step: Step) -> Bool {
  :widened(from, narrow, signedness) = step.from else return false
  @is_sound() and @keeps_the_same_as(earlier) and every at: Int {
    if earlier.keeps(at) {
      @content(at)
        == if not step.writes(at) {
          earlier.content(at)
        } else if at < step.to + narrow {
          earlier.content(from + (at - step.to))
        } else {
          content_above(earlier.content(from + narrow - 1), signedness)
        }
    }
  }
}

pub spec fn Mover.has_changed_nothing(self, earlier: Mover) -> Bool {
  @is_sound() and @keeps_the_same_as(earlier) and every at: Int {
    if earlier.keeps(at) { @content(at) == earlier.content(at) }
  }
}

// Whether a slot is in a register, and writing it loses nothing.
spec fn Mover.can_carry(self, slot: Slot) -> Bool {
  slot.starts_a_register(@pool.machine)
    and @may_use(number_at(slot.at))
    and every at in slot.at..slot.at + slot.width { not @keeps(at) or @is_on_loan(at) }
}

// Scratch space is taken and released by the area, which is a register or else the spare stack.
pub spec fn area(at: Int) -> Int {
  if in_register(at) { number_at(at) } else { max_registers }
}

// Whether a slot has been taken to hold a value, in an area that had nothing to keep.
pub spec fn Mover.has_made_room(self, earlier: Mover, slot: Slot) -> Bool {
  @is_sound()
    and slot.at >= 0
    and @follows(earlier)
    and @pool.sources == earlier.pool.sources
    and @pool.filled == earlier.pool.filled
    and (every at in slot.at..slot.at + slot.width {
      @holds(at) and @can_write(at) and area(at) == area(slot.at)
    })
    and (every at: Int {
      if earlier.holds(at) { @holds(at) and area(at) != area(slot.at) }
    })
    and every at: Int {
      if earlier.keeps(at) { @content(at) == earlier.content(at) }
    }
}

// Whether the area of scratch space that includes an address has been given up, and that's all.
pub spec fn Mover.has_released(self, earlier: Mover, address: Int) -> Bool {
  @is_sound()
    and @follows(earlier)
    and @takes_no_loan(earlier)
    and @pool.sources == earlier.pool.sources
    and @pool.filled == earlier.pool.filled
    and (every at: Int { @content(at) == earlier.content(at) })
    and every at: Int {
      @holds(at) == (earlier.holds(at) and (area(at) != area(address) or address >= floor))
    }
}

pub spec fn Mover.has_usable_register(self) -> Bool {
  any number in 0..@pool.machine.widths.size { has_bit(@pool.usable, number) }
}

pub spec fn Mover.can_borrow(self) -> Bool {
  @held_on_stack < @stack_limit and @has_usable_register()
}

pub spec fn Mover.has_free_register(self, width: Int) -> Bool {
  any number, size in @pool.machine.widths { size >= width and @pool.stays_free(number) }
}

// Whether a relay will find a register, however many fills and stores come first.
pub spec fn Mover.will_relay(self) -> Bool {
  @can_borrow() or @has_free_register(1) or (@half is some(half) and @pool.is_idle(area(half.at)))
}

// These are the two amounts of scratch space that are enough for any job. With a spare register,
// nothing is ever held on the stack.
pub spec fn Mover.has_spare_stack(self) -> Bool { @stack_limit >= 2 and @has_usable_register() }

pub spec fn Mover.has_spare_register(self) -> Bool {
  @held_on_stack == 0
    and any number, size in @pool.machine.widths { size >= 2 and @pool.is_idle(number) }
}

// Whether there's enough scratch space, given whether any relay is still to come.
pub spec fn Mover.has_enough(self, may_relay: Bool) -> Bool {
  (@has_spare_stack() and (@can_borrow() or not may_relay))
    or (@has_spare_register() and (@will_relay() or not may_relay))
}

// Whether no step since has made it any shorter of scratch space.
pub spec fn Mover.has_as_much_as(self, earlier: Mover) -> Bool {
  (if earlier.has_enough(true) { @has_enough(true) })
    and if earlier.has_enough(false) { @has_enough(false) }
}
