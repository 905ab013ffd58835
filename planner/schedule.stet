// Puts a job's pieces in an order that overwrites nothing that's still needed.
//
// When no piece is ready, the rest are in cycles or waiting on them. One is then parked: its source
// is copied to scratch space, where it's held until its destination is free.
//
// Pieces that don't line up can form a tangle, which would take any number of registers to move
// whole. There, the bytes of a piece that are free are written ahead of the rest. That always gets
// on while anything is held: each byte has one source, so if every unwritten byte were needed, all
// of their sources would be unwritten bytes, and none could be in scratch space. So one held byte
// is enough for any request.

import ../machine { Machine, Width, max_width }
import ../request { Refusal }
import ../shuffle { Plan, Scratch }
import ./address { is_register }
import ./bits { Bits, first_range, members, span, widest_within }
import ./graph { Graph }
import ./mover { Mover }
import ./pool { Pool, Slot }
import ./runs { Job, are_apart }

// Holding more values at once splits fewer pieces, but takes more registers.
const max_held = 3

type Scheduler {
  graph: Graph,
  mover: Mover,

  // How many pieces have yet to be finished, apart from the late ones, and how many are relays.
  pending: Size = 0,
  pending_relays: Size = 0,
}

pub fn plan(machine: Machine, job: Job) -> Plan fails Refusal {
  proved require are_apart(job.runs)
  claim if fails refusal { refusal == :not_enough_scratch }

  pool = Pool.new(machine, job)
  relay_width = pool.choose(pool.usable, max_width)?.width else max_width
  var scheduler = Scheduler { graph: Graph.new(job, relay_width), mover: Mover.new(job, pool) }

  scheduler.move_pieces()

  // Constants read nothing, so they're in nobody's way if they go last.
  scheduler.mover.code.set_constants(job)
  scratch = Scratch {
    registers: members(scheduler.mover.pool.scratch()),
    stack_bytes: scheduler.mover.code.scratch_bytes(),
  }

  Plan { instructions: (take scheduler.mover.code).finish(job), scratch }
}

fn Scheduler.move_pieces(edit self) {
  for piece in @graph.pieces {
    @mover.pool.add_reader(piece.from)
    if not piece.is_late() { @pending += 1 }
    if piece.kind == :relay {
      @pending_relays += 1
      @mover.pool.expect_relay(piece.width)
    }
  }

  while @pending > 0 {
    if @next_ready() is some(index) {
      @write(index, @graph.pieces[index].unwritten())
    } else {
      @unblock()
    }
  }

  @mover.end_loan()
  for piece in @graph.pieces {
    if piece.kind != :fill { break }
    if piece.is_late() { @mover.copy_bytes(piece.from, piece.to, piece.width) }
  }
}

// A store may free a register and a fill takes one up, so relays, which need one, go between them.
fn Scheduler.next_ready(edit self) -> Int? {
  if @graph.pop_ready(:store) is some(index) { return index }
  if @mover.can_relay() and @graph.pop_ready(:relay) is some(index) { return index }
  @graph.pop_ready(:fill) else @graph.pop_ready(:relay)
}

fn Scheduler.write(edit self, index: Int, bytes: Bits) {
  piece = @graph.pieces[index]

  // The unread bytes go first, since the held ones may overwrite their source.
  if bytes & piece.unread != 0 {
    @mover.copy_ranges(piece.from, piece.to, bytes & piece.unread)
    @graph.mark_read(index, bytes & piece.unread)
    if piece.unread & ~bytes == 0 { @mover.pool.remove_reader(piece.from) }
  }

  if bytes & piece.held != 0 {
    @mover.copy_ranges(piece.held_at, piece.to, bytes & piece.held)
    @graph.mark_delivered(index, bytes)
    if piece.held & ~bytes == 0 { @mover.release(piece.held_at + piece.held.trailing_zeros()) }
  }

  @mover.pool.mark_filled(piece.to)
  if bytes == piece.unwritten() {
    @graph.mark_finished(index)
    @pending -= 1
    if piece.kind == :relay { @pending_relays -= 1 }
  }
}

// Makes some progress when no piece is ready, in the cheapest way that there's room for.
fn Scheduler.unblock(edit self) {
  if @graph.pop_copied() is some((index, copy_at)) {
    @graph.mark_held(index, @graph.pieces[index].unread, copy_at)
    return @mover.pool.remove_reader(@graph.pieces[index].from)
  }

  if @next_to_park() is some(index) and @take_register(index) is some(slot) {
    return @park(index, slot)
  }

  if @graph.pop_partly_ready() is some((index, bytes)) { return @write(index, bytes) }

  index = @graph.first_in_the_way() else panic("no byte is free, so they're all in cycles")
  piece = @graph.pieces[index]
  may_relay = @pending_relays > 0 or not (is_register(piece.from) and is_register(piece.to))
  @park(index, @mover.squeeze_in(@parkable_width(index), may_relay))
}

fn Scheduler.next_to_park(edit self) -> Int? {
  held = @mover.held_count()
  if held == 0 { return @graph.first_in_the_way() }
  if held < max_held { @graph.last_in_the_way() } else { none }
}

// Takes a whole free register for a piece, unless the relays would be left without one.
fn Scheduler.take_register(edit self, index: Int) -> Slot? {
  free = @mover.pool.free()
  slot = try @mover.pool.choose(free, @parkable_width(index))
  piece = @graph.pieces[index]
  ends_a_relay = piece.kind == :relay and piece.unread.count_ones() == slot.width
  if free.count_ones() == 1 and @pending_relays > Int(ends_a_relay) { return none }
  @mover.pool.hold(slot)
  slot
}

fn Scheduler.parkable_width(self, index: Int) -> Width {
  widest_within(first_range(@graph.pieces[index].unread).1)
}

// Copies as many of a piece's first unread bytes as the slot holds.
fn Scheduler.park(edit self, index: Int, slot: Slot) {
  piece = @graph.pieces[index]
  start = piece.unread.trailing_zeros()
  bytes = span(start, slot.width)
  @mover.copy_bytes(piece.from + start, slot.at, slot.width)
  @graph.mark_held(index, bytes, slot.at - start)
  if bytes == piece.unread { @mover.pool.remove_reader(piece.from) }
}
