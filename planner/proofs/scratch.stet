// A job that starts with enough scratch space never runs out. Only a relay can fail for want of it,
// so the scheduler never takes the last of it while one is still to come.

part of schedule

spec fn needs_relay(piece: Piece) -> Bool {
  (piece.route == :relay and piece.unread != 0)
    or (piece.route != :fill and any byte in 0..64 {
      has_bit(piece.held, byte) and not in_register(piece.held_at + byte)
    })
}

// Whether the pool knows that a piece's destination won't stay free.
spec fn Scheduler.expects(self, piece: Piece) -> Bool {
  not in_register(piece.to) or has_bit(@mover.pool.awaiting, number_at(piece.to))
}

// Whether the pool has been told of these pieces' registers, and of no others.
spec fn Scheduler.has_noted(self, pieces: [Piece]) -> Bool {
  (every piece in pieces {
    if piece.route != :fill or piece.is_in_the_way { @expects(piece) }
  })
    and every number in 0..max_registers {
      if has_bit(@mover.pool.sources, number) or has_bit(@mover.pool.awaiting, number) {
        any piece in pieces {
          number_at(piece.from) == number or number_at(piece.to) == number
        }
      }
    }
}

// A store is never held in a finished destination on the stack, which would make it a relay.
spec fn Scheduler.is_foreseen(self, piece: Piece) -> Bool {
  (if piece.route != :fill or piece.is_in_the_way { @expects(piece) }) and every byte in 0..64 {
    if piece.route == :store and has_bit(piece.held, byte) { piece.held_at + byte < floor }
  }
}

spec fn Scheduler.is_supplied(self) -> Bool {
  (every piece in @graph.progress() { @is_foreseen(piece) })
    and (@mover.has_enough(true)
      or (@mover.has_enough(false) and every piece in @graph.progress() { not needs_relay(piece) }))
}

// Whether it will be, once a piece has been parked in a slot.
spec fn Scheduler.will_be_supplied(self, index: Int, slot: Slot) -> Bool {
  (every piece in @graph.progress() { @is_foreseen(piece) })
    and (@mover.has_enough(true) or (@mover.has_enough(false) and @ends_the_relays(index, slot)))
}

spec fn Scheduler.ends_the_relays(self, index: Int, slot: Slot) -> Bool {
  @graph.progress().get(index) is some(piece)
    and (every other, each in @graph.progress() { other == index or not needs_relay(each) })
    and if in_register(slot.at) {
      piece.route != :relay or every byte in 0..64 {
        if has_bit(piece.unread, byte) { byte < piece.unread.trailing_zeros() + slot.width }
      }
    } else {
      piece.route == :fill and in_register(piece.from)
    }
}

proof fn starts_supplied(machine: Machine, job: Job, scheduler: Scheduler) {
  spec pool = scheduler.mover.pool

  require scheduler.is_sound(),
    identical(scheduler.mover.job, job),
    identical(pool.machine, machine)
  require scheduler.graph.has_not_started(), scheduler.has_noted(scheduler.graph.progress())
  require pool.filled == 0, pool.holding == 0, scheduler.mover.held_on_stack == 0
  require every number in 0..max_registers { has_bit(pool.usable, number) == job.may_use(number) }

  claim if job.has_room_for_copies(machine) { scheduler.is_supplied() }

  prove every index, piece in scheduler.graph.progress() {
    0 <= piece.to < address_limit and goal(job.runs, piece.to) == :original(piece.from)
  } by {
    facts_of_piece(scheduler.graph, index)
  }

  prove every number in 0..machine.widths.size {
    if job.may_use(number) and job.leaves_alone(number) { pool.stays_free(number) }
  }
}

proof fn others_need_no_relay(scheduler: Scheduler, index: Int) {
  spec pieces = scheduler.graph.progress()

  require scheduler.is_sound(),
    scheduler.counts_every_piece(),
    scheduler.is_supplied(),
    0 <= index < pieces.size
  require scheduler.pending_relays <= Int(is_pending_relay(pieces[index])),
    scheduler.mover.held_on_stack == 0

  claim every other, piece in pieces { other == index or not needs_relay(piece) }

  done = Piece { ..pieces[index], unread: 0, held: 0 }
  counts_change(pieces, index, done)

  prove every other, piece in pieces { other == index or not needs_relay(piece) } by {
    prove not is_pending_relay(pieces.with_item_at(index, done)[other])
    prove scheduler.has_held_bytes_of(other) and scheduler.is_foreseen(piece)
  }
}

proof fn writing_keeps_supplied(before: Scheduler, after: Scheduler, index: Int, bytes: Bits) {
  spec was = before.graph.progress()[index]

  require 0 <= index < before.graph.pieces.size,
    before.is_supplied(),
    after.mover.has_as_much_as(before.mover)
  require after.mover.pool.awaiting == before.mover.pool.awaiting,
    index < after.graph.progress().size
  require after.graph.progress() == before.graph.progress().with_item_at(index, Piece {
    ..was,
    unread: was.unread & ~bytes,
    held: was.held & ~bytes,
    is_widened: after.graph.progress()[index].is_widened,
  })

  claim after.is_supplied()

  prove if needs_relay(after.graph.progress()[index]) { needs_relay(was) }
}

proof fn parking_keeps_supplied(
  before: Scheduler,
  after: Scheduler,
  index: Int,
  slot: Slot,
  bytes: Bits,
) {
  spec was = before.graph.progress()[index]
  spec start = was.unread.trailing_zeros()

  require 0 <= index < before.graph.pieces.size,
    before.will_be_supplied(index, slot),
    before.is_vacant(slot),
    after.mover.has_as_much_as(before.mover)
  require after.mover.pool.awaiting == before.mover.pool.awaiting
  require every byte in 0..64 { has_bit(bytes, byte) == (start <= byte < start + slot.width) }
  require after.graph.progress() == before.graph.progress().with_item_at(index, Piece {
    ..was,
    unread: was.unread & ~bytes,
    held: bytes,
    held_at: slot.at - start,
  })

  claim after.is_supplied()

  now = after.graph.progress()[index]
  prove every byte in start..start + slot.width {
    before.mover.holds(slot.at - start + byte) and area(slot.at - start + byte) == area(slot.at)
  }

  prove if now.unread != 0 { has_bit(now.unread, now.unread.trailing_zeros()) }
  prove if before.ends_the_relays(index, slot) { not needs_relay(now) }
}
