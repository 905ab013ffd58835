// Adapts the planner to a whole-register machine. It drafts byte-addressed code as usual, and
// that's rewritten here a step at a time.
//
// A step stays as it is if it names only first bytes, and nothing else in the register that it
// writes is still needed. Any other step goes by way of the stack, where every byte has an address.
// That takes room for two registers at most, below whatever the draft uses.

import ../machine { Machine, Register, Width, max_immediate, max_registers }
import ./address {
  Address, is_inside_register, is_register, lane_at, register_at, same_register, start_of,
}
import ./bits { Bits, has, narrowest_holding, only, span }
import ./code { Code, Step }
import ./mover { NoRoom }
import ./pool { Pool }
import ./runs { Job, Run }

// Pads each register's value to a width that one instruction can write, if it's all that goes
// there. The rest of the register is destroyed anyway.
pub fn padded(machine: Machine, take job: Job) -> Job {
  // Where the value starts. Adjacent constants are written as one.
  var start = 0
  for index in 0..job.runs.size {
    run = job.runs[index]
    if not is_register(run.to) { break }
    if index == 0 or not share_constant(job.runs[index - 1], run) { start = run.to }
    if is_inside_register(start) { continue }
    if job.runs.get(index + 1) is some(next) and same_register(next.to, run.to) { continue }
    width = start + narrowest_holding(run.end() - start) - run.to
    if can_pad(machine, job, run, width) { job.runs[index].width = width }
  }

  job
}

fn share_constant(run: Run, next: Run) -> Bool {
  run.from is :constant(_) and next.from is :constant(_) and next.to == run.end()
}

// The caller's own bytes may not even exist, so none of them is read as padding.
fn can_pad(machine: Machine, job: Job, run: Run, width: Size) -> Bool {
  match run.from {
    :address(from) if is_register(from) => machine.has(lane_at(from), width)
    :address(from) => from + width <= job.callers_stack
    :constant(_) => lane_at(run.to).offset + width <= max_immediate
    :sign(_) | :in_place => false
  }
}

// What's still needed once a step has been made: the other bytes of the register that it writes,
// and the registers that have any such bytes.
data Needs { kept: Bits = 0, busy: Bits = 0 }

type Rewriter { machine: read Machine, code: Code, pool: Pool }

pub fn rewrite(machine: Machine, job: Job, pool: Pool, draft: Code) -> Code fails NoRoom {
  var rewriter = Rewriter { machine, code: Code.new(job, :whole_register), pool }
  rewriter.pool.mark_all_used(draft.registers_written)
  rewriter.code.extend_stack(draft.stack_pointer)
  for index, needs in needs_after_each_step(job, draft) {
    rewriter.add(draft.step(index), needs, draft.stack_pointer)
  }

  take rewriter.code
}

// The bytes of each register that will be read before they're next written, or that are final.
type Live { bytes: [Bits; max_registers] = [0; max_registers], registers: Bits = 0 }

fn Live.add(edit self, at: Address, count: Size) {
  if not is_register(at) { return }
  lane = lane_at(at)
  @bytes[lane.register] |= span(lane.offset, count)
  @registers |= only(lane.register)
}

fn Live.remove(edit self, at: Address, count: Size) {
  if not is_register(at) { return }
  lane = lane_at(at)
  @bytes[lane.register] &= ~span(lane.offset, count)
  if @bytes[lane.register] == 0 { @registers &= ~only(lane.register) }
}

fn needs_after_each_step(job: Job, draft: Code) -> List<Needs> {
  var live = Live {}
  for run in job.runs { live.add(run.to, run.width) }

  var needs = List.filled(draft.size(), Needs {})
  for index in reverse 0..draft.size() {
    step = draft.step(index)
    live.remove(step.to, step.width)
    kept = if is_register(step.to) { live.bytes[register_at(step.to)] } else { 0 }
    needs[index] = Needs { kept, busy: live.registers }
    if step.source() is some(from) { live.add(from, step.source_width()) }
  }

  needs
}

// Here and below, the stack under `top` is free.
fn Rewriter.add(edit self, step: Step, needs: Needs, top: Address) {
  if step.source() is some(from) and is_inside_register(from) {
    lane = lane_at(from)
    saved_at = @save(lane.register, lane.offset + step.source_width(), top)
    @deliver(step.reading(saved_at + lane.offset), needs, saved_at)
  } else {
    @deliver(step, needs, top)
  }
}

// Makes a step whose source the machine can name.
fn Rewriter.deliver(edit self, step: Step, needs: Needs, top: Address) {
  if is_register(step.to) and (is_inside_register(step.to) or needs.kept != 0) {
    @patch(step, needs.kept, top)
  } else if not is_register(step.to) and step.source() is some(from) and not is_register(from) {
    @relay(from, step.to, step.width, needs.busy, top)
  } else {
    @code.add(step)
  }
}

// Writes a part of a register, by putting its new contents together on the stack.
fn Rewriter.patch(edit self, step: Step, kept: Bits, top: Address) {
  lane = lane_at(step.to)
  start = start_of(lane.register)
  width = @low_part(lane.register, max(kept.bit_width(), lane.offset + step.width))
  image = @reserve(width, top)
  if kept != 0 {
    @code.transfer(start, image, @low_part(lane.register, kept.bit_width()))
  }

  if step.can_store() {
    @code.add(Step { ..step, to: image + lane.offset })
  } else {
    @code.add(Step { ..step, to: start })
    @code.transfer(start, image + lane.offset, step.width)
  }

  @code.transfer(image, start, width)
}

// Copies from stack to stack, through a register that's saved and restored if none is free.
fn Rewriter.relay(edit self, from: Address, to: Address, width: Width, busy: Bits, top: Address) {
  carrier = @pool.choose(@pool.usable & ~busy, width)
    else @pool.choose(@pool.usable, width)
    else fail NoRoom {}
  @pool.mark_used(carrier)
  register = register_at(carrier.at)
  size = @machine.widths[register]
  saved_at = if has(busy, register) { some(@save(register, size, top)) } else { none }

  for done in 0..width by carrier.width {
    @code.transfer(from + done, carrier.at, carrier.width)
    @code.transfer(carrier.at, to + done, carrier.width)
  }

  if saved_at is some(at) { @code.transfer(at, carrier.at, size) }
}

// Stores at least the low `count` bytes of a register, and returns their address.
fn Rewriter.save(edit self, register: Register, count: Int, top: Address) -> Address {
  width = @low_part(register, count)
  at = @reserve(width, top)
  @code.transfer(start_of(register), at, width)
  at
}

// The narrowest width that takes in the low `count` bytes of a register.
fn Rewriter.low_part(self, register: Register, count: Int) -> Width {
  require count <= @machine.widths[register]

  narrowest_holding(count)
}

fn Rewriter.reserve(edit self, width: Width, top: Address) -> Address {
  if top - width < @code.lowest_allowed { fail NoRoom {} }
  @code.extend_stack(top - width)
  top - width
}
