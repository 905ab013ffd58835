// Checks a request, and reduces its moves to runs of bytes whose destinations don't overlap.

part proofs/runs

import ../effect {
  byte_of, conflicts, destination, destroys_argument, fits, has_fault, holds_argument_in_place,
  is_aligned, is_on_machine, is_bad_widening, is_in_place, is_too_far, is_too_wide, source_width,
  widens, moved_bytes, wish,
}
import ../machine { Kind, Machine, Place, Signedness, can_widen, max_immediate, max_width }
import ../request { Move, Refusal, Request, is_permitted }
import ./address {
  Address, Content, address_limit, address_of, address_of_cell, content_above, floor, in_register,
  is_real, is_register, location, number_at, register_at,
}
import ./bits { Bits, has, only, span }
import ./budget { Budget }

// A widening is two runs: a copy, and then either the constant 0 or the sign of the copy's top
// byte. The copy isn't in place, even if it's from its own address.
pub type Origin = address(Address) | constant(u64) | sign(Address) | in_place

// `move` is the position of the move that the run starts with.
pub data Run { from: Origin, to: Address, width: Size, move: Size }

pub data Job {
  // In order of destination. Adjacent copies are joined, and those that are in place are left out.
  runs: List<Run>,

  // The registers that aren't protected, and those that hold an argument that's in place.
  writable: Bits,
  in_place: Bits,

  widens: Bool = false,

  old_stack_pointer: Address,
  new_stack_pointer: Address,
  callers_stack: Address,

  // The scratch stack that it may use.
  budget: Budget = Budget {},
}

pub fn prepare(machine: Machine, request: Request) -> Job fails Refusal {
  claim if succeeds { result.stands_for(machine, request) }
  claim if succeeds {
    every refusal: Refusal { not has_fault(machine, request, refusal) }
  }

  claim if fails refusal { has_fault(machine, request, refusal) }

  if (request.old_stack - request.new_stack) % machine.stack_alignment != 0 {
    fail :misaligned_areas
  }

  callers_stack = floor + max(request.old_stack, request.new_stack)
  var job = Job {
    runs: [],
    writable: writable_registers(machine, request),
    in_place: 0,
    old_stack_pointer: callers_stack - request.old_stack,
    new_stack_pointer: callers_stack - request.new_stack,
    callers_stack,
  }

  job.runs.reserve(request.moves.size)
  var moved = 0
  for index in 0..request.moves.size {
    invariant moved == request.moves[..index].sum(move => moved_bytes(request, move))
    invariant every done in request.moves[..index] { is_acceptable(machine, request, done) }

    invariant job.widens == any done in request.moves[..index] { done.from is :widened(_) }
    invariant cover_moves(job.runs, request, index)
    invariant every run in job.runs {
      run.is_from(machine, request)
        and run.is_noted_in(job.in_place)
        and (run.from != :in_place or is_in_place(request, request.moves[run.move]))
        and (job.widens or run.from != :address(run.to))
    }

    run = job.checked_run(machine, request, index)
    move = request.moves[index]
    if not run.is_in_place() { moved += move.width }
    if moved > request.max_moved_bytes { fail :too_large }
    if run.width == 0 { continue }
    job.runs.push(run)
    if run.is_in_place() and is_register(run.to) { job.in_place |= only(register_at(run.to)) }
    if move.from is :widened(narrow) {
      job.runs.push(run.added_bytes(move.width, narrow.signedness))
      job.widens = true
    }
  }

  if machine.kind == :whole_register { job.check_whole_writes() }
  proof no_argument_is_destroyed(machine, request, job)

  spec unsorted = job.runs
  job.sort_runs()
  spec given = job.runs
  proof sorting_keeps_moves(machine, request, unsorted, given, job.in_place)
  proof conflicts_are_real(machine, request, given)
  job.join_runs()
  proof joined_runs_match(machine, request, given, job)
  proof no_conflicts(machine, request, job)

  job.budget = Budget.new(machine, request.spare_stack, job.widens)
  job
}

fn writable_registers(machine: Machine, request: Request) -> Bits {
  claim if succeeds {
    every register in 0..64 {
      has(result, register)
        == (register < machine.widths.size and not request.protected.has(register))
    }
  }

  claim if succeeds {
    every register in request.protected { register < machine.widths.size }
  }

  claim if fails refusal { has_fault(machine, request, refusal) }

  var writable = span(0, machine.widths.size)
  for index, register in request.protected {
    invariant every other in 0..64 {
      has(writable, other)
        == (other < machine.widths.size and not request.protected[..index].has(other))
    }

    if register >= machine.widths.size { fail Refusal.unknown_protected(register) }
    writable &= ~only(register)
  }

  writable
}

// Returns the run for a move, leaving out any bytes that a widening adds.
fn Job.checked_run(self, machine: Machine, request: Request, index: Size) -> Run fails Refusal {
  proved require index < request.moves.size and @has_limits_of(machine, request)
  spec asked = request.moves[index]
  claim if succeeds { is_acceptable(machine, request, asked) }

  claim if succeeds {
    result.move == index
      and result.starts(request, asked)
      and (result.from != :in_place or is_in_place(request, asked))
      and (result.width == 0 or result.is_proper())
  }

  claim if fails refusal { has_fault(machine, request, refusal) }

  move = request.moves[index]
  check_place(machine, move.to, move.width, index)
  to = address_of(move.to, @new_stack_pointer)
  var width = move.width
  from: Origin = match move.from {
    :place(place) => {
      check_place(machine, place, width, index)
      address = address_of(place, @old_stack_pointer)
      if address == to { :in_place } else { :address(address) }
    }
    :constant(value) => {
      if value.bit_width() > 8 * width { fail Refusal.constant_too_wide(index) }
      :constant(value)
    }
    :widened(narrow) => {
      if not can_widen(narrow.width, move.width) { fail Refusal.bad_widening(index) }
      width = narrow.width
      check_place(machine, narrow.place, width, index)
      :address(address_of(narrow.place, @old_stack_pointer))
    }
  }

  run = Run { from, to, width, move: index }
  if run.width == 0 or run.is_in_place() { return run }
  if is_register(to) {
    if not has(@writable, register_at(to)) { fail Refusal.writes_protected(index) }
  } else if to + move.width > @callers_stack {
    fail Refusal.writes_callers_stack(index)
  }

  run
}

// The bytes that widen this copy to `width`.
fn Run.added_bytes(self, width: Size, signedness: Signedness) -> Run {
  :address(from) = @from else panic("only a copy can be widened")
  origin: Origin = if signedness == :signed { :sign(from + @width - 1) } else { :constant(0) }
  Run { from: origin, to: @end(), width: width - @width, move: @move }
}

fn check_place(machine: Machine, place: Place, width: Size, index: Size) fails Refusal {
  match place {
    :register(lane) => if not machine.has(lane, width) { fail :outside_register(index) }
    :stack(offset) => if offset > Size.largest() { fail :outside_stack(index) }
  }
}

// A write destroys the rest of its register, so one that holds an argument in place can't have any.
fn Job.check_whole_writes(self) fails Refusal {
  claim if succeeds {
    every run in @runs { not run.disturbs(@in_place) }
  }

  claim if fails refusal {
    any run in @runs {
      run.disturbs(@in_place) and refusal == :destroys_argument(run.move)
    }
  }

  for run in @runs {
    if is_register(run.to) and has(@in_place, register_at(run.to)) and not run.is_in_place() {
      fail :destroys_argument(run.move)
    }
  }
}

// Sorts the runs by destination, ready to be joined.
fn Job.sort_runs(edit self) {
  spec given = old @runs
  proved require every run in given {
    run.is_proper()
      and run.stays_in_its_register()
      and run.is_noted_in(@in_place)
      and (@widens or run.from != :address(run.to))
  }

  claim identical(self, Job { ..old self, runs: @runs })
  claim are_sorted(@runs) and rewrite_nothing_in_place(@runs) and match_up(@runs, given, @in_place)

  // Added bytes aren't joined, so of those that start together, the widest has to come first.
  // Otherwise the order of the moves would decide how they're cut.
  if @widens { @runs.sort_by_int(run => -run.width) }
  @runs.sort_by_int(run => run.to)
  if @widens { @spare_arguments_in_place() }
}

// A widening that starts at its own source writes those bytes again, unless they may belong to an
// argument in place. Then they're left as they are, and it only writes the bytes that it adds.
fn Job.spare_arguments_in_place(edit self) {
  spec given = old @runs
  proved require are_sorted(given)
  proved require every run in given {
    run.is_proper() and run.stays_in_its_register() and run.is_noted_in(@in_place)
  }

  claim identical(self, Job { ..old self, runs: @runs }) and @runs.size == given.size
  claim every at in 0..given.size { @runs[at].is_or_spares(given[at], @in_place) }
  claim rewrite_nothing_in_place(@runs)

  // Where the runs so far end.
  var end = 0
  for index in 0..@runs.size {
    invariant every at in 0..index {
      @runs[at].is_or_spares(given[at], @in_place)
        and given[at].to + given[at].width <= end
        and (@runs[at].from != :address(given[at].to)
          or is_apart_from_arguments(given, at, @in_place))
    }

    run = @runs[index]
    may_be_shared = if is_register(run.to) {
      has(@in_place, register_at(run.to))
    } else {
      run.to < end or (@runs.get(index + 1) is some(next) and next.to < run.end())
    }

    if run.from == :address(run.to) and may_be_shared { @runs[index].from = :in_place }
    end = max(end, run.end())
  }
}

// Compacts the sorted runs in place. Destinations may overlap where they ask for the same bytes.
fn Job.join_runs(edit self) {
  spec given = old @runs
  proved require every run in given { run.is_proper() }
  proved require are_sorted(given)
  claim identical(self, Job { ..old self, runs: @runs })
  claim if succeeds { are_apart(@runs) }
  claim if succeeds {
    every run in given {
      every at in run.to..run.to + run.width { goal(@runs, at) == run.content_at(at) }
    }
  }

  claim if succeeds {
    every at: Int {
      goal(@runs, at) == :unmoved or any run in given { run.covers(at) }
    }
  }

  claim if fails refusal {
    any a in given {
      any b in given {
        disagree(a, b) and refusal == Refusal.conflict(min(a.move, b.move), max(a.move, b.move))
      }
    }
  }

  var kept = 0

  // Of the runs so far, the one that ends last. If the next overlaps any of them, it overlaps this.
  var furthest = Run { from: :constant(0), to: 0, width: 0, move: 0 }
  for index in 0..@runs.size {
    invariant every later in index..given.size { @runs[later] == given[later] }
    invariant if index == 0 {
      furthest.to == 0 and furthest.width == 0
    } else {
      given[..index].has(furthest)
    }

    invariant every run in given[..index] { run.to + run.width <= furthest.to + furthest.width }
    invariant every run in @runs[..kept] { run.to + run.width <= furthest.to + furthest.width }

    // The runs that are kept do what those so far ask for, and nothing else.
    invariant (every run in given[..index] {
      every at in run.to..run.to + run.width { goal(@runs[..kept], at) == run.content_at(at) }
    })
      and every at: Int {
        goal(@runs[..kept], at) == :unmoved or any run in given[..index] { run.covers(at) }
      }

    next = @runs[index]
    if next.to < furthest.end() and not agree(furthest, next) {
      fail Refusal.conflict(min(furthest.move, next.move), max(furthest.move, next.move))
    }

    if next.end() <= furthest.end() { continue }
    run = next.starting_at(max(next.to, furthest.end()))
    furthest = next
    if not run.is_in_place() { kept = append(edit @runs, kept, run) }
  }

  @runs.truncate(kept)
}

// Adds a run to the first `kept`, or joins it to the last of them. Returns how many there are now.
fn append(edit runs: [Run], kept: Int, run: Run) -> Int {
  proved require 0 <= kept < runs.size and are_apart(runs[..kept])
  proved require run.is_proper() and run.from != :in_place
  proved require every earlier in runs[..kept] { earlier.to + earlier.width <= run.to }
  claim kept <= result <= kept + 1 and are_apart(runs[..result])
  claim every later in kept + 1..runs.size { runs[later] == (old runs)[later] }
  claim every earlier in runs[..result] { earlier.to + earlier.width <= run.to + run.width }
  claim every at: Int {
    goal(runs[..result], at)
      == if run.covers(at) { run.content_at(at) } else { goal((old runs)[..kept], at) }
  }

  if kept > 0 and runs[kept - 1].is_continued_by(run) {
    runs[kept - 1].width += run.width
    return kept
  }

  runs[kept] = run
  kept + 1
}

// Whether two runs ask for the same bytes where they overlap. `later` starts inside `earlier`.
fn agree(earlier: Run, later: Run) -> Bool {
  proved require earlier.is_proper() and later.is_proper() and earlier.covers(later.to)
  claim result == not disagree(earlier, later)

  rest = earlier.starting_at(later.to)
  if rest.from is :constant(a) and later.from is :constant(b) {
    proof first_difference(a, b)

    (a ^ b).trailing_zeros() >= 8 * min(min(rest.width, later.width), max_immediate)
  } else {
    rest.from == later.from
  }
}

pub fn Run.end(self) -> Address { @to + @width }

// Whether it copies from stack to stack.
pub fn Run.is_relay(self) -> Bool {
  @from is :address(from) and not is_register(from) and not is_register(@to)
}

fn Run.is_in_place(self) -> Bool { @from is :in_place }

fn Run.is_continued_by(self, next: Run) -> Bool {
  next.to == @end() and @from is :address(from) and next.from == :address(from + @width)
}

// Leaves off the bytes whose destination is before `to`.
fn Run.starting_at(self, to: Address) -> Run {
  proved require @is_proper() and @covers(to)
  claim result.to == to and result.to + result.width == @to + @width and result.is_proper()
  claim every at in to..@to + @width { result.content_at(at) == @content_at(at) }

  skipped = to - @to
  from: Origin = match @from {
    :address(address) => :address(address + skipped)
    :constant(value) => :constant(without_low_bytes(value, skipped))
    :sign(_) | :in_place => @from
  }

  Run { from, to, width: @width - skipped, move: @move }
}

pub fn without_low_bytes(value: u64, count: Size) -> u64 {
  claim every byte in 0..8 { byte_of(result, byte) == byte_of(value, count + byte) }
  claim every width in count..count + 8 {
    if fits(value, width) { fits(result, width - count) }
  }

  if count >= max_immediate { 0 } else { value >> (8 * count) }
}
