// Puts a job's pieces in an order that overwrites nothing that's still needed.
//
// When no piece is ready, the rest are in cycles or waiting on them. One is then parked: its source
// is copied to scratch space, where it's held until its destination is free.
//
// Pieces that don't line up can form a tangle, which would take any number of registers to move
// whole. There, the bytes of a piece that are free are written ahead of the rest. That always gets
// on while anything is held: each byte has one source, so if every unwritten byte were needed, all
// of their sources would be unwritten bytes, and none could be in scratch space. So one held byte
// is enough for any request.
//
// That argument isn't proved, and nor is the order. The proofs say that a plan is right if it gets
// past a few tests, such as the one in Graph.mark_read, so the order can change without them.

part proofs/schedule, proofs/scratch

import ../machine { Machine, Width, max_registers }
import ./address { Address, address_limit, floor, in_register, is_real, is_register, number_at }
import ./bits { Bits, first_range, widest_within }
import ./code { Code }
import ./graph {
  Graph, Piece, facts_of_piece, fills_come_first, is_copied_to, only_copies_are_written,
}
import ./mover { Mover, NoRoom, area }
import ./pool { Pool, Slot }
import ./runs { Job, Run, goal, goal_of_each_run, is_in_bounds }
import ./signs { are_among, has_signs_below, write_signs }

// Holding more values at once splits fewer pieces, but takes more registers.
const max_held = 3

type Scheduler {
  graph: Graph,
  mover: Mover,

  // How many pieces have yet to be finished, apart from the late ones, and how many are relays.
  pending: Size = 0,
  pending_relays: Size = 0,

  // For each area of scratch space, the piece that was last parked there.
  holders: ProofOnly<List<Int>> = proof_only(range_list(0, max_registers + 1)),
}

// Writes code for a byte-addressed machine. Relays are cut into pieces of `relay_width` at most.
pub fn draft(machine: Machine, job: Job, pool: Pool, relay_width: Width) -> Code fails NoRoom {
  proved require can_start(machine, job, pool)
  claim if succeeds { result.kind == :byte_addressed and result.does(machine, job) }
  claim if job.has_enough_scratch(machine) { succeeds }

  var scheduler = Scheduler { graph: Graph.new(job, relay_width), mover: Mover.new(job, pool) }
  scheduler.count_pieces()
  proof only_copies_are_written(scheduler.graph)
  proof starts_supplied(machine, job, scheduler)
  scheduler.move_pieces()
  proof copies_are_made(machine, job, scheduler)
  spec graph = scheduler.graph

  // Signs and constants need no source, so they're in nobody's way if they go last.
  var code = take scheduler.mover.code
  if job.widens {
    rest = scheduler.graph.without_widened(job.runs)
    proof rest_is_left(machine, job, graph, code, rest)
    write_signs(edit code, proof_only(job), rest, scheduler.mover.pool)
    spec signed = code
    code.set_constants(rest)
    proof constants_finish(machine, job, rest, signed, code)
  } else {
    code.set_constants(job.runs)
  }

  code
}

fn Scheduler.count_pieces(edit self) {
  proved require @mover.pool.sources == 0 and @mover.pool.awaiting == 0
  claim @counts_every_piece() and @has_noted(@graph.progress())

  for index, piece in @graph.pieces {
    invariant @counts(@graph.progress()[..index]) and @has_noted(@graph.progress()[..index])

    proof facts_of_piece(@graph, index)
    @mover.pool.add_reader(piece.from)
    if not piece.is_late() {
      @pending += 1
      @mover.pool.expect_fill(piece.to)
    }

    if piece.route == :relay {
      @pending_relays += 1
      @mover.pool.expect_relay(piece.width)
    }
  }
}

fn Scheduler.move_pieces(edit self) {
  proved require @is_sound() and @counts_every_piece()
  claim if succeeds { @has_moved_on(old self) and not @mover.has_loan() }
  claim if (old self).is_supplied() { succeeds }
  claim if succeeds {
    every piece in @graph.progress() { is_finished(piece) }
  }

  while @pending > 0 {
    invariant @follows(old self) and if (old self).is_supplied() { @is_supplied() }

    if @next_ready() is some(index) {
      @write(index, @graph.pieces[index].unwritten())
    } else {
      @unblock()
    }
  }

  @mover.end_loan()
  for index in 0..@graph.pieces.size {
    invariant every at, piece in @graph.progress() {
      is_finished(piece) or (at >= index and piece.route == :fill and not piece.is_in_the_way)
    }

    proof fills_come_first(@graph)
    if @graph.pieces[index].route != :fill { break }
    proof when_a_piece_finishes(@graph.progress()[index], @graph.pieces[index].unwritten())
    if @graph.pieces[index].is_late() { @deliver(index, @graph.pieces[index].unwritten()) }
  }
}

// A store may free a register and a fill takes one up, so relays, which need one, go between them.
fn Scheduler.next_ready(edit self) -> Int? {
  claim @graph.is_as_far_as(old @graph) and identical(self, Scheduler { ..old self, graph: @graph })

  if @graph.pop_ready(:store) is some(index) { return index }
  if @mover.can_relay() and @graph.pop_ready(:relay) is some(index) { return index }
  @graph.pop_ready(:fill) else @graph.pop_ready(:relay)
}

// Writes some bytes of a piece that isn't late.
fn Scheduler.write(edit self, index: Int, bytes: Bits) {
  spec was = (old @graph).progress()[index]
  proved require @is_sound() and @counts_every_piece()
  claim if succeeds { @follows(old self) }
  claim if (old self).is_supplied() { succeeds and @is_supplied() }

  route = @graph.pieces[index].route
  unwritten = @graph.pieces[index].unwritten()
  if bytes == 0 or @graph.pieces[index].is_late() { panic("a piece was written out of turn") }
  @deliver(index, bytes)
  proof when_a_piece_finishes(was, bytes)
  proof counts_change((old @graph).progress(), index, @graph.progress()[index])
  if bytes == unwritten {
    @graph.mark_finished(index)
    @pending -= 1
    if route == :relay { @pending_relays -= 1 }
  }

  proof if (old self).is_supplied() { writing_keeps_supplied(old self, self, index, bytes) }
}

// Copies some bytes of a piece to its destination, from wherever they are.
fn Scheduler.deliver(edit self, index: Int, bytes: Bits) {
  spec was = (old @graph).progress()[index]
  proved require @is_sound()
  claim if succeeds {
    @has_delivered(old self, index, was.unread & ~bytes, was.held & ~bytes)
  }

  claim if fails { needs_relay(was) and not (old @mover).has_enough(true) }

  proof facts_of_piece(@graph, index)
  proof piece_is_real(self, index)
  piece = @graph.pieces[index]
  @mover.pool.mark_filled(piece.to)

  // The unread bytes go first, since the held ones may overwrite their source.
  if bytes & piece.unread != 0 { @write_unread(index, bytes & piece.unread) }
  prove @has_delivered(old self, index, was.unread & ~bytes, was.held) by {
    prove was.unread & ~(bytes & was.unread) == was.unread & ~bytes
    prove if bytes & was.unread == 0 { was.unread & ~bytes == was.unread }
  }

  if bytes & piece.held != 0 { @write_held(index, bytes & piece.held) }
  prove was.held & ~(bytes & was.held) == was.held & ~bytes
  prove if bytes & was.held == 0 { was.held & ~bytes == was.held }
}

fn Scheduler.write_unread(edit self, index: Int, bytes: Bits) {
  spec was = (old @graph).progress()[index]
  proved require @is_sound() and @has_room_for(index) and bytes & ~@graph.pieces[index].unread == 0
  claim if succeeds {
    @has_delivered(old self, index, was.unread & ~bytes, was.held) and @has_room_for(index)
  }

  claim if fails { needs_relay(was) and not (old @mover).has_enough(true) }

  proof facts_of_piece(@graph, index)
  proof piece_is_real(self, index)
  from = @graph.pieces[index].from
  @mover.pool.check_source(from)
  is_widened = @copy_to_destination(index, from, bytes)
  @graph.mark_read(index, bytes)
  if is_widened { @graph.mark_widened(index) }
  prove was.held & ~bytes == was.held
  proof writing_is_sound(old self, self, index, from, bytes, is_widened)
  if @graph.pieces[index].unread == 0 { @mover.pool.remove_reader(from) }
}

fn Scheduler.write_held(edit self, index: Int, bytes: Bits) {
  spec was = (old @graph).progress()[index]
  proved require @is_sound()
    and @has_room_for(index)
    and bytes != 0
    and bytes & ~@graph.pieces[index].held == 0
  claim if succeeds {
    @has_delivered(old self, index, was.unread, was.held & ~bytes)
  }

  claim if fails { needs_relay(was) and not (old @mover).has_enough(true) }

  proof facts_of_piece(@graph, index)
  held_at = @graph.pieces[index].held_at
  is_widened = @copy_to_destination(index, held_at, bytes)
  @graph.mark_delivered(index, bytes)
  if is_widened { @graph.mark_widened(index) }
  prove was.unread & ~bytes == was.unread
  proof writing_is_sound(old self, self, index, held_at, bytes, is_widened)
  if @graph.pieces[index].held != 0 { return }
  spec before = self
  at = held_at + bytes.trailing_zeros()
  @mover.release(at)
  proof releasing_is_sound(before, self, index, at)
}

// Copies some bytes of a piece, which are counted from `from`. Returns whether it widened them too.
inline fn Scheduler.copy_to_destination(edit self, index: Int, from: Address, bytes: Bits) -> Bool {
  spec piece = (old @graph).progress()[index]
  proved require @is_sound() and @has_room_for(index)
  proved require every byte in 0..64 {
    if has_bit(bytes, byte) { byte < piece.width and @mover.can_read(from + byte) }
  }

  claim identical(self, Scheduler { ..old self, mover: @mover })
  claim if succeeds {
    has_put(@mover, old @mover, piece, from, bytes, result)
      and if piece.route == :fill { @mover.takes_no_loan(old @mover) }
  }

  claim if fails {
    not (old @mover).will_relay()
      and piece.route != :fill
      and any byte in 0..64 { has_bit(bytes, byte) and not in_register(from + byte) }
  }

  proof facts_of_piece(@graph, index)
  if @graph.pieces[index].can_widen(bytes) and @mover.widen(@graph.pieces[index].widening(from)) {
    return true
  }

  @mover.copy_ranges(from, @graph.pieces[index].to, bytes)
  false
}

// Makes some progress when no piece is ready, in the cheapest way that there's room for.
fn Scheduler.unblock(edit self) {
  proved require @is_sound() and @counts_every_piece()
  claim if succeeds { @follows(old self) }
  claim if (old self).is_supplied() { succeeds and @is_supplied() }

  if @graph.pop_copied() is some((index, copy_at)) { return @use_copy(index, copy_at) }

  if @next_to_park() is some(index) and @take_register(index) is some(slot) {
    return @park(index, slot)
  }

  if @graph.pop_partly_ready() is some((index, bytes)) { return @write(index, bytes) }

  index = @graph.first_in_the_way() else panic("no byte is free, so they're all in cycles")
  @park(index, @squeeze_in(index))
}

// Finds room for some of a piece's bytes, when no register can be spared for them.
fn Scheduler.squeeze_in(edit self, index: Int) -> Slot {
  proved require @is_sound() and @counts_every_piece()
  claim if succeeds { @has_found_room(old self, index, result) }
  claim if (old self).is_supplied() { succeeds }

  piece = @graph.pieces[index]
  may_relay = @pending_relays > 0 or not (is_register(piece.from) and is_register(piece.to))
  slot = @mover.squeeze_in(@parkable_width(index), may_relay)
  proof room_is_vacant(old self, self, slot)
  proof if (old self).is_supplied() and not may_relay { others_need_no_relay(old self, index) }
  proof facts_of_piece(@graph, index)
  slot
}

// Has a piece read its bytes from a finished piece's destination, so that its source is free.
fn Scheduler.use_copy(edit self, index: Int, copy_at: Address) {
  proved require @is_sound() and @counts_every_piece()
  proved require 0 <= index < @graph.pieces.size
  proved require any done in 0..@graph.pieces.size {
    @graph.pieces[done].leaves_copy_for(@graph.pieces[index], copy_at)
  }

  claim @follows(old self) and if (old self).is_supplied() { @is_supplied() }

  spec reader = @graph.pieces[index]
  proof facts_of_piece(@graph, index)
  prove every done in 0..@graph.pieces.size {
    if @graph.pieces[done].leaves_copy_for(reader, copy_at) {
      every byte in 0..reader.width {
        @graph.has_written(copy_at + byte)
          and @is_held(index, reader.from + byte, copy_at + byte)
          and (reader.route != :store or in_register(copy_at + byte))
      }
    }
  } by {
    facts_of_piece(@graph, done)
    piece_is_real(self, done)
  }

  @graph.mark_held(index, @graph.pieces[index].unread, copy_at)
  prove @is_sound()
  proof counts_change((old @graph).progress(), index, @graph.progress()[index])
  prove if needs_relay(@graph.progress()[index]) { needs_relay((old @graph).progress()[index]) }
  @mover.pool.remove_reader(@graph.pieces[index].from)
  prove @mover.has_as_much_as(old @mover)
}

fn Scheduler.next_to_park(edit self) -> Int? {
  claim @graph.is_as_far_as(old @graph) and identical(self, Scheduler { ..old self, graph: @graph })

  held = @mover.held_count()
  if held == 0 { return @graph.first_in_the_way() }
  if held < max_held { @graph.last_in_the_way() } else { none }
}

// Takes all of a free register for a piece, unless the relays would be left without one.
fn Scheduler.take_register(edit self, index: Int) -> Slot? {
  proved require @is_sound() and @counts_every_piece()
  claim if result is some(slot) {
    @has_found_room(old self, index, slot)
  } else {
    identical(self, old self)
  }

  slot = try @mover.pool.choose(@mover.pool.free(), @parkable_width(index))
  piece = @graph.pieces[index]
  ends_a_relay = piece.route == :relay and piece.unread == piece.first_unread(slot.width)
  if not @mover.pool.can_spare(slot) and @pending_relays > Int(ends_a_relay) { return none }
  @mover.hold(slot)
  proof facts_of_piece(@graph, index)
  proof if (old self).is_supplied()
      and @pending_relays <= Int(ends_a_relay)
      and (old self).mover.held_on_stack == 0 {
    others_need_no_relay(old self, index)
  }

  proof room_is_vacant(old self, self, slot)
  slot
}

fn Scheduler.parkable_width(self, index: Int) -> Width {
  claim @graph.pieces.get(index) is some(piece) and starts_with_range(piece.unread, result)

  widest_within(first_range(@graph.pieces[index].unread).1)
}

// Copies as many of a piece's first unread bytes as the slot holds.
fn Scheduler.park(edit self, index: Int, slot: Slot) {
  proved require @is_sound() and @counts_every_piece()
  proved require @is_vacant(slot) and @can_fill(index, slot)
  claim if succeeds { @follows(old self) }
  claim if (old self).will_be_supplied(index, slot) { succeeds and @is_supplied() }

  proof facts_of_piece(@graph, index)
  piece = @graph.pieces[index]
  start = piece.unread.trailing_zeros()
  bytes = piece.first_unread(slot.width)
  @mover.pool.check_source(piece.from)
  proof piece_is_real(self, index)
  prove has_bit(piece.unread, start + slot.width - 1) and start + slot.width <= piece.width

  @mover.copy_bytes(piece.from + start, slot.at, slot.width)
  @graph.mark_held(index, bytes, slot.at - start)
  @holders = proof_only(@holders.with_item_at(area(slot.at), index))
  proof parking_is_sound(old self, self, index, slot, start, bytes)
  prove is_pending(@graph.progress()[index]) == is_pending((old @graph).progress()[index])
  proof counts_change((old @graph).progress(), index, @graph.progress()[index])
  if bytes == piece.unread { @mover.pool.remove_reader(piece.from) }
  proof if (old self).will_be_supplied(index, slot) {
    parking_keeps_supplied(old self, self, index, slot, bytes)
  }
}
