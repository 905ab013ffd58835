// What's true between one step of the schedule and the next.

part of schedule

pub spec fn can_start(machine: Machine, job: Job, pool: Pool) -> Bool {
  job.is_proper(machine) and pool.is_for(machine, job) and pool.is_unused()
}

// Whether the code has made a job's copies, and whatever else the graph says is written.
spec fn has_copies(code: Code, machine: Machine, job: Job, graph: Graph) -> Bool {
  code.kind == :byte_addressed and code.keeps_to(machine, job) and every at: Int {
    if is_copied_to(job.runs, at) or graph.has_written(at) {
      code.content(at) == goal(job.runs, at)
    }
  }
}

proof fn copies_are_made(machine: Machine, job: Job, scheduler: Scheduler) {
  spec mover = scheduler.mover

  require scheduler.is_sound(), not mover.has_loan(), job.is_proper(machine)
  require identical(mover.job, job), mover.pool.is_for(machine, job)
  require every piece in scheduler.graph.progress() { is_finished(piece) }

  claim has_copies(mover.code, machine, job, scheduler.graph)

  only_copies_are_written(scheduler.graph)
}

proof fn rest_is_left(machine: Machine, job: Job, graph: Graph, code: Code, rest: [Run]) {
  require job.is_proper(machine), has_copies(code, machine, job, graph), are_among(rest, job)
  require every run in job.runs { rest.has(run) or graph.has_written_all_of(run) }
  claim has_signs_below(code, machine, job, rest, 0)

  goal_of_each_run(job.runs)
  goal_of_each_run(rest)
}

proof fn constants_finish(machine: Machine, job: Job, rest: [Run], before: Code, after: Code) {
  require job.is_proper(machine), are_among(rest, job)
  require has_signs_below(before, machine, job, rest, address_limit)
  require after.has_limits_of(before), after.has_constants(before, rest, address_limit)
  claim after.does(machine, job)

  goal_of_each_run(job.runs)
  goal_of_each_run(rest)
  prove every at: Int {
    goal(rest, at) == :unmoved or goal(rest, at) == goal(job.runs, at)
  }
}

// Each byte of a piece is in one of three states: written, with its final value; held, in a copy
// that nothing else may overwrite; or unread, which is only tested when it's read.
spec fn Scheduler.is_sound(self) -> Bool {
  @mover.is_sound()
    and @graph.runs == @mover.job.runs
    and @mover.job.is_in_bounds()
    and @mover.job.is_on(@mover.pool.machine)
    and @holders.size == max_registers + 1
    and @written_bytes_are_final()
    and @other_sources_are_intact()
    and every index in 0..@graph.pieces.size { @has_held_bytes_of(index) }
}

spec fn Scheduler.has_held_bytes_of(self, index: Int) -> Bool {
  @graph.progress().get(index) is some(piece) and every byte in 0..64 {
    if has_bit(piece.held, byte) { @is_held(index, piece.from + byte, piece.held_at + byte) }
  }
}

spec fn Scheduler.written_bytes_are_final(self) -> Bool {
  every at: Int {
    if @graph.has_written(at) {
      @mover.content(at) == goal(@graph.runs, at)
        and if in_register(at) { has_bit(@mover.pool.filled, number_at(at)) } else { at >= floor }
    }
  }
}

spec fn Scheduler.is_source(self, at: Int) -> Bool {
  if in_register(at) { has_bit(@mover.pool.sources, number_at(at)) } else { at >= floor }
}

spec fn Scheduler.other_sources_are_intact(self) -> Bool {
  every at: Int {
    if @is_source(at) and not @graph.has_written(at) { @mover.content(at) == :original(at) }
  }
}

// Whether a piece has a copy of one byte, in its own scratch space or in a finished destination.
spec fn Scheduler.is_held(self, index: Int, from: Int, at: Int) -> Bool {
  0 <= at < address_limit
    and is_real(@mover.pool.machine, at)
    and @mover.content(at) == :original(from)
    and (@graph.has_written(at) or (@mover.holds(at) and @holders.get(area(at)) == index))
}

spec fn is_finished(piece: Piece) -> Bool { piece.unread == 0 and piece.held == 0 }

spec fn is_pending(piece: Piece) -> Bool {
  not is_finished(piece) and (piece.route != :fill or piece.is_in_the_way)
}

spec fn is_pending_relay(piece: Piece) -> Bool { not is_finished(piece) and piece.route == :relay }

spec fn Scheduler.counts(self, pieces: [Piece]) -> Bool {
  @pending >= pieces.count(piece => is_pending(piece))
    and @pending_relays >= pieces.count(piece => is_pending_relay(piece))
}

spec fn Scheduler.counts_every_piece(self) -> Bool { @counts(@graph.progress()) }

// Whether a step has kept all of that true.
spec fn Scheduler.follows(self, earlier: Scheduler) -> Bool {
  @has_moved_on(earlier) and @counts_every_piece()
}

spec fn Scheduler.has_moved_on(self, earlier: Scheduler) -> Bool {
  @is_sound() and @mover.follows(earlier.mover)
}

// Whether some of a piece's bytes have been written, leaving these to do.
spec fn Scheduler.has_delivered(
  self,
  earlier: Scheduler,
  index: Int,
  unread: Bits,
  held: Bits,
) -> Bool {
  earlier.graph.progress().get(index) is some(piece)
    and @has_moved_on(earlier)
    and @graph.progress().get(index) is some(now)
    and @graph.progress() == earlier.graph.progress()
      .with_item_at(index, Piece { ..piece, unread, held, is_widened: now.is_widened })
    and (if piece.route == :fill { @mover.takes_no_loan(earlier.mover) })
    and if earlier.expects(piece) { @mover.has_as_much_as(earlier.mover) }
}

// Whether a slot has been taken for a piece, and all that's left is to park it there.
spec fn Scheduler.has_found_room(self, earlier: Scheduler, index: Int, slot: Slot) -> Bool {
  @is_sound()
    and @counts_every_piece()
    and @is_vacant(slot)
    and @can_fill(index, slot)
    and @mover.follows(earlier.mover)
    and if earlier.is_supplied() { @will_be_supplied(index, slot) }
}

// Whether these bytes of a piece's source still have their original values.
spec fn Scheduler.can_read(self, index: Int, bytes: Bits) -> Bool {
  @graph.is_intact(index, bytes)
    and @graph.pieces.get(index) is some(piece)
    and every at in piece.from..piece.from + piece.width { @is_source(at) }
}

// Whether a slot is scratch space in which no piece has anything.
spec fn Scheduler.is_vacant(self, slot: Slot) -> Bool {
  slot.at >= 0
    and (every at in slot.at..slot.at + slot.width {
      @mover.holds(at) and @mover.can_write(at) and area(at) == area(slot.at)
    })
    and every piece in @graph.progress() {
      every byte in 0..64 {
        if has_bit(piece.held, byte) and @mover.holds(piece.held_at + byte) {
          area(piece.held_at + byte) != area(slot.at)
        }
      }
    }
}

// Whether a piece's destination can't be given out as scratch space.
spec fn Scheduler.has_room_for(self, index: Int) -> Bool {
  @graph.pieces.get(index) is some(piece) and every at in piece.to..piece.to + piece.full_width {
    is_real(@mover.pool.machine, at)
      and if in_register(at) { has_bit(@mover.pool.filled, number_at(at)) } else { at >= floor }
  }
}

// Whether a set's lowest `count` members are consecutive.
spec fn starts_with_range(bits: Bits, count: Int) -> Bool {
  start = bits.trailing_zeros()
  every member in start..start + count { has_bit(bits, member) }
}

spec fn Scheduler.can_fill(self, index: Int, slot: Slot) -> Bool {
  @graph.pieces.get(index) is some(piece) and starts_with_range(piece.unread, slot.width)
}

proof fn room_is_vacant(before: Scheduler, after: Scheduler, slot: Slot) {
  require before.is_sound(), after.mover.has_made_room(before.mover, slot)
  require identical(after, Scheduler { ..before, mover: after.mover })
  claim after.is_sound() and after.is_vacant(slot)
}

proof fn piece_is_real(scheduler: Scheduler, index: Int) {
  spec machine = scheduler.mover.pool.machine

  require scheduler.is_sound()

  claim if scheduler.graph.pieces.get(index) is some(piece) {
    (every at in piece.to..piece.to + piece.full_width {
      is_real(machine, at) and is_in_bounds(at) and area(at) == area(piece.to)
    })
      and every at in piece.from..piece.from + piece.width {
        is_real(machine, at) and is_in_bounds(at) and area(at) == area(piece.from)
      }
  }

  facts_of_piece(scheduler.graph, index)
  if scheduler.graph.pieces.get(index) is some(piece) {
    prove every at in piece.to..piece.to + piece.full_width {
      goal(scheduler.graph.runs, at) != :unmoved and is_real(machine, at) and is_in_bounds(at)
    }

    prove every at in piece.from..piece.from + piece.width {
      goal(scheduler.graph.runs, piece.to + (at - piece.from)) == :original(at)
        and is_real(machine, at)
        and is_in_bounds(at)
    }
  }
}

// Whether some bytes of a piece have been copied to its destination, or all of them widened there.
spec fn has_put(
  mover: Mover,
  earlier: Mover,
  piece: Piece,
  from: Address,
  bytes: Bits,
  is_widened: Bool,
) -> Bool {
  if is_widened {
    mover.has_widened(earlier, piece.widening(from))
      and every byte in 0..64 { has_bit(bytes, byte) == (byte < piece.width) }
  } else {
    mover.has_copied_set(earlier, from, piece.to, bytes)
  }
}

// Whether that writes an address.
spec fn is_put(piece: Piece, bytes: Bits, is_widened: Bool, at: Int) -> Bool {
  has_bit(bytes, at - piece.to) or (is_widened and piece.covers(at))
}

// Copying a piece's bytes to its destination disturbs nothing that has been written or is held.
proof fn writing_is_sound(
  before: Scheduler,
  after: Scheduler,
  index: Int,
  from: Address,
  bytes: Bits,
  is_widened: Bool,
) {
  spec piece = before.graph.progress()[index]

  require before.is_sound(), before.has_room_for(index), after.holders == before.holders
  require every byte in 0..64 {
    if has_bit(bytes, byte) {
      (has_bit(piece.unread, byte) or has_bit(piece.held, byte))
        and before.mover.content(from + byte) == :original(piece.from + byte)
    }
  }

  require has_put(after.mover, before.mover, piece, from, bytes, is_widened)
  require after.graph.has_become(before.graph, index, Piece {
    ..piece,
    unread: piece.unread & ~bytes,
    held: piece.held & ~bytes,
    is_widened: piece.is_widened or is_widened,
  })

  claim after.is_sound()

  facts_of_piece(before.graph, index)
  prove after.mover.is_sound() and after.mover.keeps_the_same_as(before.mover)
  prove every at: Int {
    if is_put(piece, bytes, is_widened, at) {
      piece.covers(at) and not before.mover.holds(at) and before.mover.keeps(at)
    }
  }

  prove every at: Int {
    after.graph.has_written(at)
      == (before.graph.has_written(at) or is_put(piece, bytes, is_widened, at))
  }

  prove if is_widened {
    before.mover.content(from + piece.width - 1) == :original(piece.from + piece.width - 1)
  }

  prove every at: Int {
    if is_put(piece, bytes, is_widened, at) {
      after.mover.content(at) == goal(before.graph.runs, at)
    } else if before.mover.keeps(at) {
      after.mover.content(at) == before.mover.content(at)
    }
  }

  prove after.written_bytes_are_final()
  prove every other in 0..before.graph.pieces.size { after.has_held_bytes_of(other) } by {
    held_bytes_stay(before, after, other)
  }
}

// A piece's held bytes are safe if nothing changes in them, or in whose they are.
proof fn held_bytes_stay(before: Scheduler, after: Scheduler, index: Int) {
  spec was = before.graph.progress()[index]
  spec now = after.graph.progress()[index]

  require before.has_held_bytes_of(index), after.graph.pieces.size == before.graph.pieces.size
  require identical(after.mover.pool.machine, before.mover.pool.machine)
  require now.from == was.from, now.held_at == was.held_at
  require every byte in 0..64 {
    at = was.held_at + byte
    if has_bit(now.held, byte) {
      has_bit(was.held, byte)
        and if before.is_held(index, was.from + byte, at) {
          after.is_held(index, was.from + byte, at)
        }
    }
  }

  claim after.has_held_bytes_of(index)
}

// A piece that holds nothing more can give up its scratch space, since no other has bytes there.
proof fn releasing_is_sound(before: Scheduler, after: Scheduler, index: Int, at: Int) {
  require before.is_sound(), identical(after, Scheduler { ..before, mover: after.mover })
  require before.graph.pieces.get(index) is some(piece) and piece.held == 0
  require 0 <= at < address_limit,
    before.graph.has_written(at) or before.holders.get(area(at)) == index
  require after.mover.has_released(before.mover, at)
  claim after.is_sound()

  prove every other in 0..before.graph.pieces.size { after.has_held_bytes_of(other) }
}

// Copying a piece's first unread bytes to a vacant slot disturbs nothing else.
proof fn parking_is_sound(
  before: Scheduler,
  after: Scheduler,
  index: Int,
  slot: Slot,
  start: Int,
  bytes: Bits,
) {
  spec piece = before.graph.pieces[index]

  require before.is_sound(), before.is_vacant(slot), before.can_read(index, bytes)
  require 0 <= start, start + slot.width <= piece.width, piece.held == 0
  require every byte in 0..64 {
    has_bit(bytes, byte) == (start <= byte < start + slot.width)
      and if has_bit(bytes, byte) { has_bit(piece.unread, byte) }
  }

  require after.mover.has_copied(
    before.mover,
    slot.at,
    slot.at + slot.width,
    piece.from + start - slot.at,
  )
  require after.graph.has_changed(
    before.graph,
    index,
    piece.unread & ~bytes,
    bytes,
    slot.at - start,
  )
  require 0 <= area(slot.at) <= max_registers,
    after.holders == before.holders.with_item_at(area(slot.at), index)

  claim after.is_sound()

  facts_of_piece(before.graph, index)
  prove every at: Int { after.graph.has_written(at) == before.graph.has_written(at) }
  prove every at in slot.at..slot.at + slot.width {
    not before.graph.has_written(at) and not before.is_source(at)
  }

  prove after.written_bytes_are_final()
  prove after.other_sources_are_intact()
  prove every byte in start..start + slot.width {
    has_bit(bytes, byte)
      and before.mover.content(piece.from + byte) == :original(piece.from + byte)
      and after.is_held(index, piece.from + byte, slot.at - start + byte)
  }

  prove every other in 0..before.graph.pieces.size {
    if other != index { after.has_held_bytes_of(other) }
  } by {
    held_bytes_stay(before, after, other)
  }
}

proof fn when_a_piece_finishes(piece: Piece, bytes: Bits) {
  claim if is_finished(piece) or bytes == piece.unread | piece.held {
    piece.unread & ~bytes == 0 and piece.held & ~bytes == 0
  }

  claim is_finished(piece) == (piece.unread | piece.held == 0)
}

proof fn counts_change(pieces: [Piece], index: Int, now: Piece) {
  require 0 <= index < pieces.size
  claim pieces.with_item_at(index, now).count(piece => is_pending(piece))
    == pieces.count(piece => is_pending(piece))
      + Int(is_pending(now))
      - Int(is_pending(pieces[index]))
  claim pieces.with_item_at(index, now).count(piece => is_pending_relay(piece))
    == pieces.count(piece => is_pending_relay(piece))
      + Int(is_pending_relay(now))
      - Int(is_pending_relay(pieces[index]))
}
