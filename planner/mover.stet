// Copies bytes from anywhere to anywhere, and finds the scratch space that it takes.

part proofs/mover

import ../machine { Width, max_registers, max_width }
import ./address {
  Address, Content, bytes_are_together, content_above, floor, in_register, is_real, is_register,
  number_at, same_register,
}
import ./bits { Bits, first_range, last_range, span, widest_within }
import ./code { Code, Step }
import ./pool { Pool, Slot }
import ./runs { Job, goal }

// There was no scratch space for a copy.
pub data NoRoom {}

// The low bytes of a register that's in use, and where they're saved while it carries relays.
data Loan { slot: Slot, saved_at: Address }

// Its scratch space on the stack has at most one held value, and a loan's bytes below that.
pub type Mover {
  pub readonly job: ProofOnly<Job>,
  pub code: Code,
  pub pool: Pool,

  // When the only free register holds a value in its upper half, relays use this lower one.
  half: Slot? = none,

  // How many bytes of scratch stack it may use, and how many of those hold a value.
  stack_limit: Size,
  pub readonly held_on_stack: Size = 0,
  loan: Loan? = none,
}

// The least spare stack with which a Mover makes the same choices as with `offer`. It only asks
// whether there's room for one value or for two, and each one's width is a power of two.
pub fn least_equivalent_offer(offer: Size) -> Size {
  require offer > 0
  claim 0 < result <= offer

  first = widest_within(min(offer, max_width))
  if offer == first { first } else { first + widest_within(min(offer - first, max_width)) }
}

pub fn Mover.new(job: Job, pool: Pool) -> Mover {
  claim identical(result.job, job) and identical(result.pool, pool)
  claim if pool.holding == 0 { result.is_sound() }
  claim every at: Int { result.content(at) == :original(at) }
  claim result.held_on_stack == 0

  Mover { job: proof_only(job), code: Code.new(job), pool, stack_limit: job.budget.for_draft }
}

// Copies a set of bytes, which are counted from `from` and from `to`.
pub fn Mover.copy_ranges(edit self, from: Address, to: Address, bytes: Bits) fails NoRoom {
  proved require @is_sound()
  proved require every byte in 0..64 {
    if has_bit(bytes, byte) { @can_read(from + byte) and @can_write(to + byte) }
  }

  claim if succeeds { @has_copied_set(old self, from, to, bytes) }
  claim if fails {
    not (old self).will_relay() and any byte in 0..64 {
      has_bit(bytes, byte) and not in_register(from + byte) and not in_register(to + byte)
    }
  }

  claim if succeeds and in_register(to + max_width) { @takes_no_loan(old self) }

  var left = bytes
  while left != 0 {
    invariant left & ~bytes == 0 and @has_copied_set(old self, from, to, bytes & ~left)
    invariant every waiting in 0..64 {
      every done in 0..64 {
        if has_bit(left, waiting) and has_bit(bytes & ~left, done) {
          (waiting < done) == (from < to)
        }
      }
    }

    // Bytes that move up go last first, in case they land on their own source.
    (start, count) = if from < to { last_range(left) } else { first_range(left) }
    @copy_bytes(from + start, to + start, count)
    left &= ~span(start, count)
  }
}

// Copies up to a register's width of bytes. The two ranges may overlap.
pub fn Mover.copy_bytes(edit self, from: Address, to: Address, count: Int) fails NoRoom {
  proved require @can_copy(from, to, count)
  claim if succeeds { @has_copied(old self, to, to + count, from - to) }
  claim if succeeds and in_register(to) { @takes_no_loan(old self) }
  claim if fails {
    not (old self).will_relay() and not in_register(from) and not in_register(to)
  }

  @end_loan_of(from, to)
  var left = count
  while left > 0 {
    spec start = if from < to < from + count { to + left } else { to }

    invariant 0 <= left <= count and @has_copied(old self, start, start + count - left, from - to)
    invariant @lends_neither(from, to)

    var width = widest_within(left)
    relay = if is_register(from) or is_register(to) { none } else { some(@relay_slot(width)) }
    if relay is some(slot) { width = slot.width }

    // As in memmove, bytes that move up onto their own source have to go last first.
    offset = if from < to < from + count { left - width } else { count - left }
    if relay is some(slot) {
      @relay(from + offset, to + offset, slot)
    } else {
      @transfer(from + offset, to + offset, width)
    }

    left -= width
  }
}

fn Mover.transfer(edit self, from: Address, to: Address, width: Width) {
  proved require @can_copy(from, to, width) and @lends_neither(from, to)
  claim @has_copied(old self, to, to + width, from - to)

  @code.transfer(from, to, width)
}

fn Mover.relay(edit self, from: Address, to: Address, slot: Slot) {
  proved require @can_copy(from, to, slot.width) and @can_carry(slot)
  proved require not in_register(from) and not in_register(to)
  claim @has_copied(old self, to, to + slot.width, from - to)

  @code.transfer(from, slot.at, slot.width)
  @code.transfer(slot.at, to, slot.width)
}

// Makes a step that widens. Returns false if that takes a free register, and none is wide enough.
pub fn Mover.widen(edit self, step: Step) -> Bool {
  proved require @is_sound() and step.has_valid_input()
  proved require step.from is :widened(start, narrow, _)
    and (every at in start..start + narrow { @can_read(at) })
    and every at in step.to..step.to + step.width { @can_write(at) }

  claim if result { @has_widened(old self, step) } else { @has_changed_nothing(old self) }
  claim @takes_no_loan(old self)

  if step.source() is some(from) { @end_loan_of(from, step.to) }
  spec source = step.source() else 0
  proof bytes_are_together(@pool.machine, source, source + step.source_width())
  proof bytes_are_together(@pool.machine, step.to, step.to + step.width)
  prove every at in source..source + step.source_width() {
    @code.content(at) == (old self).content(at)
  }

  prove @code.content(source + step.source_width() - 1)
    == (old self).content(source + step.source_width() - 1)
  if is_register(step.to) {
    @code.add(step)
    return true
  }

  slot = @pool.choose(@pool.free(), step.width) else return false
  if slot.width < step.width { return false }
  @pool.mark_used(slot)
  @code.add(Step { ..step, to: slot.at })
  @code.transfer(slot.at, step.to, step.width)
  true
}

pub fn Mover.can_relay(self) -> Bool { @pool.free() != 0 or @half is not none }

// Finds a register to carry up to `width` bytes from one stack slot to another.
fn Mover.relay_slot(edit self, width: Width) -> Slot {
  proved require @is_sound()
  claim if succeeds {
    @has_changed_nothing(old self) and @can_carry(result) and result.width <= width
  }

  claim if fails { not (old self).will_relay() }

  if @pool.choose(@pool.free(), width) is some(slot) {
    @pool.mark_used(slot)
    return slot
  }

  if @half is some(half) {
    Slot { at: half.at, width: min(half.width, width) }
  } else {
    @borrow(width)
  }
}

// Saves a register that's in use. It stays on loan until it's next read or written.
fn Mover.borrow(edit self, width: Width) -> Slot {
  proved require @is_sound()
  claim if succeeds {
    @has_changed_nothing(old self) and @can_carry(result) and result.width <= width
  }

  claim if fails { not (old self).can_borrow() }

  room = @stack_limit - @held_on_stack
  if room == 0 { fail NoRoom {} }
  slot = @pool.choose(@pool.usable, min(width, widest_within(room))) else fail NoRoom {}
  if @loan is some(loan) and loan.slot.width >= slot.width {
    return Slot { at: loan.slot.at, width: slot.width }
  }

  @end_loan()
  saved_at = floor - @held_on_stack - slot.width
  @code.extend_stack(saved_at)
  @code.transfer(slot.at, saved_at, slot.width)
  @pool.mark_used(slot)
  @loan = Loan { slot, saved_at }
  slot
}

pub fn Mover.end_loan(edit self) {
  proved require @is_sound()
  claim @has_changed_nothing(old self) and not @has_loan() and identical(@pool, old @pool)

  if @loan.take() is some(loan) { @code.transfer(loan.saved_at, loan.slot.at, loan.slot.width) }
}

// Ends a loan of the register that either address is in.
inline fn Mover.end_loan_of(edit self, from: Address, to: Address) {
  proved require @is_sound() and from >= 0 and to >= 0
  claim @has_changed_nothing(old self) and @takes_no_loan(old self) and @lends_neither(from, to)

  if @loan is some(loan)
      and (same_register(loan.slot.at, from) or same_register(loan.slot.at, to)) {
    @end_loan()
  }
}

pub fn Mover.held_count(self) -> Int { @pool.holding.count_ones() + Int(@held_on_stack > 0) }

// Takes a slot in a free register to hold a value.
pub fn Mover.hold(edit self, slot: Slot) {
  proved require @is_sound()
    and slot.starts_a_register(@pool.machine)
    and has_bit(@pool.free(), number_at(slot.at))
  claim @has_made_room(old self, slot)
  claim if (old self).has_enough(false) { @has_enough(false) }
  claim if (old self).has_enough(true) and (old self).pool.can_spare(slot) { @has_enough(true) }

  @pool.hold(slot)
}

// Finds room for up to `width` bytes, when nothing is held and no register can be spared for them.
// `may_relay` says whether bytes may have to go from stack to stack if these are held there.
pub fn Mover.squeeze_in(edit self, width: Width, may_relay: Bool) -> Slot fails NoRoom {
  require @held_count() == 0
  proved require @is_sound()
  claim if succeeds { @has_made_room(old self, result) and result.width <= width }
  claim if (old self).has_enough(false) { succeeds and @has_enough(may_relay) }

  prove @pool.holding == 0 and @half is none
  slot = @pool.choose(@pool.free(), max_width) else return @hold_on_stack(width, may_relay)
  @pool.hold(slot)

  // If the bytes need more than half of the register, a loan is shorter than going round twice.
  if slot.width == 1 or slot.width <= min(width, @stack_limit) { return slot }
  half = slot.width / 2
  @half = Slot { at: slot.at, width: half }
  Slot { at: slot.at + half, width: min(half, width) }
}

fn Mover.hold_on_stack(edit self, width: Width, may_relay: Bool) -> Slot {
  proved require @is_sound() and @held_on_stack == 0
  claim if succeeds { @has_made_room(old self, result) and result.width <= width }
  claim if (old self).has_spare_stack() { succeeds and @has_enough(may_relay) }

  // A relay would need a loan, so half of the room is left for that.
  room = if may_relay { @stack_limit / 2 } else { @stack_limit }
  if room == 0 { fail NoRoom {} }
  @end_loan()
  @held_on_stack = min(width, widest_within(room))
  @code.extend_stack(floor - @held_on_stack)
  Slot { at: floor - @held_on_stack, width: @held_on_stack }
}

// Frees the scratch space that includes this address, if it's in any.
pub fn Mover.release(edit self, at: Address) {
  proved require @is_sound()
  claim @has_released(old self, at) and @has_as_much_as(old self)

  if is_register(at) { @pool.release(at) } else if at < floor { @held_on_stack = 0 }
  if @half is some(half) and same_register(half.at, at) { @half = none }
}
