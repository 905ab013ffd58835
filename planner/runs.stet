// Checks a request, and reduces its moves to runs of bytes whose destinations don't overlap.

import ../machine { Machine, Place, max_immediate }
import ../request { Move, Refusal, Request, is_permitted }
import ./address { Address, address_of, floor, is_register, register_at }
import ./bits { Bits, has, only, span }

pub type Origin = address(Address) | constant(u64)

// `move` is the position of the move that the run starts with.
pub data Run { from: Origin, to: Address, width: Size, move: Size }

pub data Job {
  // In order of destination. Adjacent copies are joined, and those that are in place are left out.
  runs: List<Run>,

  // The registers that aren't protected, and those that hold an argument that's in place.
  writable: Bits,
  in_place: Bits,

  old_stack_pointer: Address,
  new_stack_pointer: Address,
  callers_stack: Address,
  spare_stack: Size,
}

pub fn prepare(machine: Machine, request: Request) -> Job fails Refusal {
  claim if succeeds {
    every move in request.moves { is_permitted(request, move) }
  }

  callers_stack = floor + max(request.old_stack, request.new_stack)
  var job = Job {
    runs: [],
    writable: writable_registers(machine, request),
    in_place: 0,
    old_stack_pointer: callers_stack - request.old_stack,
    new_stack_pointer: callers_stack - request.new_stack,
    callers_stack,
    spare_stack: request.spare_stack,
  }

  job.runs.reserve(request.moves.size)
  for index, move in request.moves {
    invariant every done in request.moves[..index] { is_permitted(request, done) }

    run = job.checked_run(machine, move, index)
    if run.width > 0 { job.runs.push(run) }
  }

  job.runs.sort_by_int(run => run.to)
  job.join_runs()
  job
}

fn writable_registers(machine: Machine, request: Request) -> Bits {
  claim if succeeds {
    every register in request.protected { not has(result, register) }
  }

  var writable = span(0, machine.widths.size)
  for register in request.protected {
    if register >= machine.widths.size { fail Refusal.unknown_protected(register) }
    writable &= ~only(register)
  }

  writable
}

fn Job.checked_run(self, machine: Machine, move: Move, index: Size) -> Run {
  claim if succeeds
      and move.width > 0
      and move.to is :register(lane)
      and @old_stack_pointer >= floor {
    has(@writable, lane.register) or move.from == :place(move.to)
  }

  if not exists(machine, move.to, move.width) { fail Refusal.outside_register(index) }
  from: Origin = match move.from {
    :place(place) => {
      if not exists(machine, place, move.width) { fail Refusal.outside_register(index) }
      :address(address_of(place, @old_stack_pointer))
    }
    :constant(value) => {
      if value.bit_width() > 8 * move.width { fail Refusal.constant_too_wide(index) }
      :constant(value)
    }
  }

  run = Run { from, to: address_of(move.to, @new_stack_pointer), width: move.width, move: index }
  if run.width == 0 or run.is_in_place() { return run }
  if is_register(run.to) {
    if not has(@writable, register_at(run.to)) { fail Refusal.writes_protected(index) }
  } else if run.end() > @callers_stack {
    fail Refusal.writes_callers_stack(index)
  }

  run
}

fn exists(machine: Machine, place: Place, width: Size) -> Bool {
  match place {
    :register(lane) => machine.has(lane, width)
    :stack(_) => true
  }
}

// Compacts the sorted runs in place. Destinations may overlap where they ask for the same bytes.
fn Job.join_runs(edit self) {
  var kept = 0

  // Of the runs so far, the one that ends last. If the next overlaps any of them, it overlaps this.
  var furthest = Run { from: :constant(0), to: 0, width: 0, move: 0 }
  for index in 0..@runs.size {
    whole = @runs[index]
    if whole.to < furthest.end() and not agree(furthest, whole) {
      fail Refusal.conflict(min(furthest.move, whole.move), max(furthest.move, whole.move))
    }

    if whole.end() <= furthest.end() { continue }
    run = whole.starting_at(max(whole.to, furthest.end()))
    furthest = whole
    if run.is_in_place() {
      if is_register(run.to) { @in_place |= only(register_at(run.to)) }
    } else if kept > 0 and @runs[kept - 1].is_continued_by(run) {
      @runs[kept - 1].width += run.width
    } else {
      @runs[kept] = run
      kept += 1
    }
  }

  @runs.truncate(kept)
}

// Whether two runs ask for the same bytes where they overlap. `later` starts inside `earlier`.
fn agree(earlier: Run, later: Run) -> Bool {
  rest = earlier.starting_at(later.to)
  if rest.from is :constant(a) and later.from is :constant(b) {
    (a ^ b).trailing_zeros() >= 8 * min(min(rest.width, later.width), max_immediate)
  } else {
    rest.from == later.from
  }
}

pub fn Run.end(self) -> Address { @to + @width }

fn Run.is_in_place(self) -> Bool { @from == :address(@to) }

fn Run.is_continued_by(self, next: Run) -> Bool {
  next.to == @end() and @from is :address(from) and next.from == :address(from + @width)
}

// Leaves off the bytes whose destination is before `to`.
fn Run.starting_at(self, to: Address) -> Run {
  skipped = to - @to
  from: Origin = match @from {
    :address(address) => :address(address + skipped)
    :constant(value) => :constant(without_low_bytes(value, skipped))
  }

  Run { from, to, width: @width - skipped, move: @move }
}

pub fn without_low_bytes(value: u64, count: Size) -> u64 {
  if count >= max_immediate { 0 } else { value >> (8 * count) }
}
