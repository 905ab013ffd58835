// Adapts the planner to a whole-register machine. It drafts byte-addressed code as usual, and
// that's rewritten here a step at a time.
//
// A step stays as it is if it names only first bytes, and nothing else in the register that it
// writes is still needed. Any other step goes by way of the stack, where every byte has an address.
// That takes room for two registers at most, below whatever the draft uses.

part proofs/whole

import ../machine { Machine, Register, Width, max_immediate, max_registers, max_width }
import ./address {
  Address, floor, in_register, is_inside_register, is_real, is_register, lane_at, number_at,
  offset_at, register_at, same_register, start_of,
}
import ./bits { Bits, has, narrowest_holding, only, span }
import ./code { Code, Step, content_after, content_is_after_every_step, facts_of_step }
import ./mover { NoRoom }
import ./pool { Pool, Slot }
import ./runs { Job, Run, are_apart, goal, goal_of_each_run }

// Stretches each register's value to a width that one instruction can write, if it's all that goes
// there. The rest of the register is destroyed anyway.
pub fn stretched(machine: Machine, take job: Job) -> Job {
  proved require job.is_proper(machine) and machine.kind == :whole_register
  claim stretches(result, old job, machine)

  // Where the value starts. Adjacent constants are written as one.
  var start = 0
  for index in 0..job.runs.size {
    invariant stretches(job, old job, machine)
    invariant 0 <= start and (index == 0 or start <= job.runs[index - 1].to)

    run = job.runs[index]
    if not is_register(run.to) { break }
    if index == 0 or not share_constant(job.runs[index - 1], run) { start = run.to }
    if is_inside_register(start) { continue }
    if job.runs.get(index + 1) is some(next) and same_register(next.to, run.to) { continue }
    width = start + narrowest_holding(run.end() - start) - run.to
    if not can_stretch(machine, job, run, width) { continue }
    spec before = job
    proof stretch_fits(machine, job, index, start, width)
    job.runs[index].width = width
    proof stretch_is_sound(machine, before, job, index, width)
  }

  job
}

fn share_constant(run: Run, next: Run) -> Bool {
  run.from is :constant(_) and next.from is :constant(_) and next.to == run.end()
}

// The caller's own bytes may not even exist, so no value is stretched over them.
fn can_stretch(machine: Machine, job: Job, run: Run, width: Size) -> Bool {
  match run.from {
    :address(from) if is_register(from) => machine.has(lane_at(from), width)
    :address(from) => from + width <= job.callers_stack
    :constant(_) => lane_at(run.to).offset + width <= max_immediate
    :sign(_) | :in_place => false
  }
}

// What's still needed once a step has been made: the other bytes of the register that it writes,
// and the registers that have any such bytes.
data Needs { kept: Bits = 0, busy: Bits = 0 }

type Rewriter { machine: read Machine, job: ProofOnly<Job>, code: Code, pool: Pool }

pub fn rewrite(machine: Machine, job: Job, pool: Pool, draft: Code) -> Code fails NoRoom {
  proved require job.is_proper(machine)
    and machine.kind == :whole_register
    and pool.is_for(machine, job)
  proved require draft.kind == :byte_addressed and draft.does(machine, job)
  claim if succeeds { result.kind == :whole_register and result.does(machine, job) }
  claim if job.has_enough_scratch(machine) { succeeds }

  var rewriter = Rewriter {
    machine,
    job: proof_only(job),
    code: Code.new(job, :whole_register),
    pool,
  }

  rewriter.pool.mark_all_used(draft.registers_written)
  rewriter.code.extend_stack(draft.stack_pointer)
  prove if job.has_enough_scratch(machine) { rewriter.has_room(draft.stack_pointer, 2) }
  for index, needs in needs_after_each_step(job, draft) {
    invariant rewriter.is_sound() and rewriter.has_caught_up(draft, index)

    spec before = rewriter
    step = draft.step(index)
    proof step_can_be_made(rewriter, draft, index)
    rewriter.add(step, needs, draft.stack_pointer)
    proof one_more_step(before, rewriter, draft, index, needs)
  }

  proof all_steps_are_made(rewriter, draft)
  take rewriter.code
}

// The bytes of each register that will be read before they're next written, or that are final.
type Live { bytes: [Bits; max_registers] = [0; max_registers], registers: Bits = 0 }

fn Live.add(edit self, at: Address, count: Size) {
  proved require at >= 0
  claim every other: Int {
    if (old self).has(other) or (in_register(at) and at <= other < at + count) { @has(other) }
  }

  if not is_register(at) { return }
  lane = lane_at(at)
  @bytes[lane.register] |= span(lane.offset, count)
  @registers |= only(lane.register)
}

fn Live.remove(edit self, at: Address, count: Size) {
  proved require at >= 0
  claim every other: Int {
    if (old self).has(other) and not (at <= other < at + count) { @has(other) }
  }

  if not is_register(at) { return }
  lane = lane_at(at)
  @bytes[lane.register] &= ~span(lane.offset, count)
  if @bytes[lane.register] == 0 { @registers &= ~only(lane.register) }
}

fn needs_after_each_step(job: Job, draft: Code) -> List<Needs> {
  spec steps = draft.steps()
  proved require are_apart(job.runs)
  claim result.size == steps.size
    and every index, needs in result { needs.are_enough(job, steps, index) }

  proof goal_of_each_run(job.runs)
  proof content_is_after_every_step(draft)
  var live = Live {}
  for index, run in job.runs {
    invariant every done in job.runs[..index] {
      every at in done.to..done.to + done.width { live.has(at) or not in_register(at) }
    }

    live.add(run.to, run.width)
  }

  var needs = List.filled(draft.size(), Needs {})
  for index in reverse 0..draft.size() {
    invariant needs.size == steps.size
      and every later in index..steps.size { needs[later].are_enough(job, steps, later) }
    invariant every at: Int {
      if 0 <= at and in_register(at) and is_live(job, steps, index, at) { live.has(at) }
    }

    step = draft.step(index)
    live.remove(step.to, step.width)
    kept = if is_register(step.to) { live.bytes[register_at(step.to)] } else { 0 }
    needs[index] = Needs { kept, busy: live.registers }
    if step.source() is some(from) { live.add(from, step.source_width()) }
  }

  needs
}

// Here and below, the stack under `top` is free.
fn Rewriter.add(edit self, step: Step, needs: Needs, top: Address) {
  proved require @can_make(step, top)
    and step.is_one_instruction(top)
    and top >= floor - 4 * max_width
  claim if succeeds { @has_made(old self, step, needs, top) }
  claim if (old self).has_room(top, 2) { succeeds }

  if step.source() is some(from) and is_inside_register(from) {
    lane = lane_at(from)
    width = @low_part(lane.register, lane.offset + step.source_width())
    saved_at = @save(lane.register, width, width, top)
    @deliver(step.reading(saved_at + lane.offset), needs, saved_at)
  } else {
    @deliver(step, needs, top)
  }
}

// Makes a step whose source the machine can name.
fn Rewriter.deliver(edit self, step: Step, needs: Needs, top: Address) {
  proved require @can_make(step, top) and has_named_source(step)
  proved require step.is_one_instruction(top)
    or (step.from is :address(from) and from + step.width <= step.to)
  claim if succeeds { @has_made(old self, step, needs, top) }
  claim if (old self).has_room(top, 1) { succeeds }

  if is_register(step.to) and (is_inside_register(step.to) or needs.kept != 0) {
    @patch(step, needs.kept, top)
  } else if not is_register(step.to) and step.source() is some(from) and not is_register(from) {
    @relay(from, step.to, step.width, needs.busy, top)
  } else {
    @code.add(step)
  }
}

// Writes a part of a register, by putting its new contents together on the stack.
fn Rewriter.patch(edit self, step: Step, kept: Bits, top: Address) {
  proved require @can_make(step, top) and has_named_source(step) and in_register(step.to)
  claim if succeeds {
    @has_made(old self, step, Needs { kept, busy: u64.max_value() }, top)
  }

  claim if (old self).has_room(top, 1) { succeeds }

  lane = lane_at(step.to)
  width = @low_part(lane.register, max(kept.bit_width(), lane.offset + step.width))
  image = @save(lane.register, kept.bit_width(), width, top)
  spec saved = @code
  @store_result(step, image + lane.offset)
  spec patched = @code
  @restore(lane.register, image, width)
  proof patch_makes_step(@machine, old @code, saved, patched, @code, step, kept, image, top)
}

// Puts what a step would write to its register on the stack instead. It may overwrite the register.
fn Rewriter.store_result(edit self, step: Step, to: Address) {
  proved require @can_make(step, to + step.width)
    and has_named_source(step)
    and in_register(step.to)
  proved require to >= @code.lowest_allowed
  claim @follows(old self) and has_stored(@code, old @code, step, to)

  if step.can_store() { return @code.add(Step { ..step, to }) }
  start = start_of(register_at(step.to))
  @code.add(Step { ..step, to: start })
  @code.transfer(start, to, step.width)
}

// Copies from stack to stack, through a register that's saved and restored if none is free.
fn Rewriter.relay(edit self, from: Address, to: Address, width: Width, busy: Bits, top: Address) {
  spec step = Step { from: :address(from), to, width }
  proved require @can_make(step, top) and not in_register(from) and from + width <= to
  claim if succeeds { @has_made(old self, step, Needs { busy }, top) }
  claim if (old self).has_room(top, 1) { succeeds }

  carrier = @pool.choose(@pool.usable & ~busy, width)
    else @pool.choose(@pool.usable, width)
    else fail NoRoom {}
  @pool.mark_used(carrier)
  register = register_at(carrier.at)
  size = @machine.widths[register]
  saved_at = if has(busy, register) { some(@save(register, size, size, top)) } else { none }

  @carry(from, to, width, carrier)
  if saved_at is some(at) { @restore(register, at, size) }
}

fn Rewriter.carry(edit self, from: Address, to: Address, width: Width, carrier: Slot) {
  proved require @is_sound() and not in_register(from) and from + width <= to
  proved require every at in to..to + width { @may_write(at) }
  proved require carrier.starts_a_register(@machine)
    and @job.may_use(number_at(carrier.at))
    and carrier.width <= width
  claim @has_carried(old self, from, to, width, carrier)

  var done = 0
  while done < width {
    invariant 0 <= done <= width
      and done % carrier.width == 0
      and @has_carried(old self, from, to, done, carrier)

    proof parts_fit(width, carrier.width, done)
    @code.transfer(from + done, carrier.at, carrier.width)
    prove @has_carried(old self, from, to, done, carrier)
    prove every at in carrier.at..carrier.at + carrier.width {
      @code.content(at) == (old self).code.content(from + done + (at - carrier.at))
    }

    @code.transfer(carrier.at, to + done, carrier.width)
    prove @follows(old self)
    done += carrier.width
  }
}

// Takes `room` bytes of stack, stores at least the low `count` bytes of a register there, and
// returns their address.
fn Rewriter.save(edit self, register: Register, count: Int, room: Width, top: Address) -> Address {
  proved require @is_sound() and top <= floor and 0 <= count <= room
  proved require register < @machine.widths.size and room <= @machine.widths[register]
  claim if succeeds {
    result == top - room
      and result >= @code.lowest_allowed
      and @follows(old self)
      and has_saved(@code, old @code, start_of(register), result, count, top)
  }

  claim if (old self).has_room(top, 1) { succeeds }

  at = top - room
  if at < @code.lowest_allowed { fail NoRoom {} }
  @code.extend_stack(at)
  if count > 0 {
    @code.transfer(start_of(register), at, narrowest_holding(count))
  }

  at
}

fn Rewriter.restore(edit self, register: Register, from: Address, width: Width) {
  proved require @is_sound() and @job.may_use(register) and not in_register(from)
  proved require register < @machine.widths.size and width <= @machine.widths[register]
  claim @follows(old self) and has_restored(@code, old @code, from, start_of(register), width)

  @code.transfer(from, start_of(register), width)
}

// The narrowest width that takes in the low `count` bytes of a register.
fn Rewriter.low_part(self, register: Register, count: Int) -> Width {
  require count <= @machine.widths[register]
  claim register < @machine.widths.size and count <= result <= @machine.widths[register]

  narrowest_holding(count)
}
