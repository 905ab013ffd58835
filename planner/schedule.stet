// Puts a job's pieces in an order that overwrites nothing that's still needed.
//
// When no piece is ready, the rest are in cycles or waiting on them. One is then parked: its source
// is copied to scratch space, where it's held until its destination is free.

import ../machine { Machine, max_width }
import ../request { Refusal }
import ../shuffle { Plan, Scratch }
import ./bits { Bits, members, span }
import ./code { Code }
import ./graph { Graph }
import ./mover { Mover }
import ./pool { Pool, Slot }
import ./runs { Job }

type Scheduler {
  graph: Graph,
  mover: Mover,

  // How many pieces have yet to be finished, apart from the late ones, and how many are relays.
  pending: Size = 0,
  pending_relays: Size = 0,
}

pub fn plan(machine: Machine, job: Job) -> Plan fails Refusal {
  pool = Pool.new(machine, job)
  relay_width = pool.choose(pool.usable, max_width)?.width else max_width
  var scheduler = Scheduler {
    graph: Graph.new(job, relay_width),
    mover: Mover { code: Code.new(job), pool },
  }

  scheduler.move_pieces()

  // Constants read nothing, so they're in nobody's way if they go last.
  scheduler.mover.code.set_constants(job)
  scratch = Scratch { registers: members(scheduler.mover.pool.scratch()), stack_bytes: 0 }
  Plan { instructions: (take scheduler.mover.code).finish(job), scratch }
}

fn Scheduler.move_pieces(edit self) {
  for piece in @graph.pieces {
    @mover.pool.add_reader(piece.from)
    if not piece.is_late() { @pending += 1 }
    if piece.kind == :relay { @pending_relays += 1 }
  }

  while @pending > 0 {
    if @next_ready() is some(index) { @write(index) } else { @break_cycle() }
  }

  for piece in @graph.pieces {
    if piece.kind != :fill { break }
    if piece.is_late() { @mover.copy_bytes(piece.from, piece.to, piece.width) }
  }
}

// A store may free a register and a fill takes one up, so relays, which need one, go between them.
fn Scheduler.next_ready(edit self) -> Int? {
  if @graph.pop_ready(:store) is some(index) { return index }
  if @mover.can_relay() and @graph.pop_ready(:relay) is some(index) { return index }
  @graph.pop_ready(:fill) else @graph.pop_ready(:relay)
}

fn Scheduler.write(edit self, index: Int) {
  piece = @graph.pieces[index]
  if piece.held == 0 {
    @mover.copy_bytes(piece.from, piece.to, piece.width)
    @graph.mark_read(index, piece.unread)
    @mover.pool.remove_reader(piece.from)
  } else {
    @mover.copy_bytes(piece.held_at, piece.to, piece.width)
    @graph.mark_delivered(index, piece.held)
    @mover.pool.release(piece.held_at)
  }

  @mover.pool.mark_filled(piece.to)
  @pending -= 1
  if piece.kind == :relay { @pending_relays -= 1 }
}

fn Scheduler.break_cycle(edit self) {
  index = @graph.first_in_the_way() else panic("no piece is ready, so one is in the way")
  piece = @graph.pieces[index]
  other_relays = @pending_relays - Int(piece.kind == :relay)
  slot = @mover.take_register(piece.width, other_relays > 0) else fail Refusal.not_enough_scratch
  if slot.width < piece.width { fail Refusal.not_enough_scratch }
  @mover.copy_bytes(piece.from, slot.at, slot.width)
  @graph.mark_held(index, span(0, slot.width), slot.at)
  @mover.pool.remove_reader(piece.from)
}
