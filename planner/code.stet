// Writes a plan's instructions. Nothing else makes one, so the checks here cover every write.

part proofs/code, proofs/finish

import ../effect {
  Cell, as_move, byte_of, can_run, destroys, fits, is_aligned, is_bad_widening, is_written,
  moves_stack_pointer, names_inside_register, position_in, source_of, source_width,
  stack_pointer_after, value_after,
}
import ../machine {
  Alignment, Instruction, Kind, Machine, Place, Signedness, Width, can_widen, max_immediate,
}
import ./address {
  Address, Content, address_limit, address_of, address_of_cell, cell_at, content_above, floor,
  in_register, is_named_once, is_inside_register, is_real, is_register, lane_at, location,
  number_at, register_at, value_of,
}
import ./bits { Bits, has, only, widest_within }
import ./runs { Job, Run, are_apart, goal, goal_of_each_run, without_low_bytes }

// An instruction in terms of addresses, which stay the same when the stack is extended.
pub type Input = address(Address) | constant(u64) | widened(Address, Size, Signedness)
pub data Step { from: Input, to: Address, width: Width }

pub fn Step.source(self) -> Address? {
  match @from {
    :address(from) | :widened(from, _, _) => from
    :constant(_) => none
  }
}

pub fn Step.source_width(self) -> Size {
  if @from is :widened(_, narrow, _) { narrow } else { @width }
}

// The same step, with its source somewhere else.
pub fn Step.reading(self, from: Address) -> Step {
  input: Input = match @from {
    :address(_) => :address(from)
    :widened(_, narrow, signedness) => :widened(from, narrow, signedness)
    :constant(_) => @from
  }

  Step { ..self, from: input }
}

// Whether one instruction could make this step if its destination were on the stack.
pub fn Step.can_store(self) -> Bool {
  match @from {
    :address(from) => is_register(from)
    :constant(_) => true
    :widened(_, _, _) => false
  }
}

type StackPointer = Address where floor - 2 * Size.largest() <= it <= floor

pub type Code {
  pub readonly kind: Kind,
  instructions: List<Instruction>,
  pub readonly registers_written: Bits = 0,
  writable: Bits,
  callers_stack: Address,

  // The stack pointer is lowered to here once, before the first move, and raised after the last.
  pub readonly stack_pointer: StackPointer = floor,
  pub readonly lowest_allowed: StackPointer,
}
  // These two rest on the `require` lines below.
  claim @lowest_allowed <= @stack_pointer
  claim every instruction in @instructions { @could_write(instruction) }
  claim @registers_written == registers_of(@steps())

pub fn Code.new(job: Job, kind: Kind = :byte_addressed) -> Code {
  claim result.is_for(job) and result.kind == kind and result.stack_pointer == floor
  claim every at: Int {
    result.content(at) == :original(at) and not result.has_written(at) and not result.has_read(at)
  }

  var instructions = List<Instruction>()
  instructions.reserve(2 * job.runs.size + 2)
  Code {
    kind,
    instructions,
    writable: job.writable,
    callers_stack: job.callers_stack,
    lowest_allowed: floor - job.budget.limit_for(kind),
  }
}

pub fn Code.size(self) -> Size { @instructions.size }

pub fn Code.step(self, index: Int) -> Step {
  claim @steps().get(index) == result and result.is_one_instruction(@stack_pointer)

  (from, to, width): (Input, Place, Width) = match @instructions[index] {
    :move(from, to, width) => (@input_at(:register(from)), :register(to), width)
    :load(from, to, width) => (@input_at(:stack(from)), :register(to), width)
    :store(from, to, width) => (@input_at(:register(from)), :stack(to), width)
    :set(value, to, width) => (:constant(value), to, width)
    :widen(from, to, narrow, width, signedness) =>
      (:widened(address_of(from, @stack_pointer), narrow, signedness), :register(to), width)
    :adjust_stack(_) => panic("the stack pointer is only adjusted when the code is finished")
  }

  Step { from, to: address_of(to, @stack_pointer), width }
}

fn Code.input_at(self, place: Place) -> Input { :address(address_of(place, @stack_pointer)) }

// Adds one instruction, so at least one end of a copy has to be in a register, as does the
// destination of a widening.
pub inline fn Code.add(edit self, step: Step) {
  require @may_write(step.to, step.width)
  proved require step.has_valid_input() and @can_name(step)
  claim @has_added(old self, step)

  Step { from: input, to, width } = step
  @instructions.push(match input {
    :constant(value) => :set(value, @place_at(to), width)
    :widened(from, narrow, signedness) =>
      :widen(@place_at(from), lane_at(to), u8(narrow), u8(width), signedness)
    :address(from) if not is_register(from) => :load(from - @stack_pointer, lane_at(to), width)
    :address(from) if is_register(to) => :move(lane_at(from), lane_at(to), width)
    :address(from) => :store(lane_at(from), to - @stack_pointer, width)
  })

  if is_register(to) { @registers_written |= only(register_at(to)) }
  prove @steps() == (old self).steps() + [step]
  proof one_more_step(old self, self, step)
}

pub fn Code.transfer(edit self, from: Address, to: Address, width: Width) {
  spec step = Step { from: :address(from), to, width }
  proved require @can_name(step)
  claim @has_added(old self, step)

  @add(Step { from: :address(from), to, width })
}

// Writes the constants among the runs. Those that are adjacent share instructions.
pub fn Code.set_constants(edit self, runs: [Run]) {
  proved require are_apart(runs) and @kind == :byte_addressed
  claim @has_limits_of(old self) and @stack_pointer == old @stack_pointer
  claim @has_constants(old self, runs, address_limit)

  proof goal_of_each_run(runs)

  // These bytes have been gathered and not yet written. They end at `end`.
  var gathered: u64 = 0, count = 0, end = 0
  for index, run in runs {
    invariant 0 <= count < max_immediate and count <= end < address_limit and fits(gathered, count)
    invariant every later in runs[index..] { end <= later.to }
    invariant every done in runs[..index] {
      done.from is not :constant(_) or done.to + done.width <= end
    }

    invariant every at in end - count..end {
      goal(runs, at) == :constant(byte_of(gathered, at - (end - count)))
    }

    invariant @has_constants(old self, runs, end - count)

    :constant(value) = run.from else continue
    if run.to != end {
      @set(gathered, end - count, count)
      (gathered, count, end) = (0, 0, run.to)
    }

    while end < run.end() {
      invariant @has_constants(old self, runs, end - count)

      added = min(max_immediate - count, run.end() - end)
      gathered = joined(gathered, count, without_low_bytes(value, end - run.to))
      count += added
      end += added
      if count == max_immediate {
        @set(gathered, end - count, count)
        (gathered, count) = (0, 0)
      }
    }
  }

  @set(gathered, end - count, count)
}

// The `count` bytes of `low`, followed by as many of `high`'s as there's room for.
fn joined(low: u64, count: Int, high: u64) -> u64 {
  proved require 0 <= count < max_immediate and fits(low, count)
  claim every byte in 0..8 {
    byte_of(result, byte)
      == if byte < count { byte_of(low, byte) } else { byte_of(high, byte - count) }
  }

  claim every width in 0..8 {
    if fits(high, width) { fits(result, count + width) }
  }

  low | (high <<% (8 * count))
}

fn low_bytes(value: u64, count: Int) -> u64 {
  proved require 1 <= count <= max_immediate
  claim fits(result, count) and every byte in 0..8 {
    if byte < count { byte_of(result, byte) == byte_of(value, byte) }
  }

  value & (u64.max_value() >> (64 - 8 * count))
}

fn Code.set(edit self, value: u64, to: Address, count: Int) {
  proved require 0 <= count <= max_immediate and @kind == :byte_addressed
  claim @has_limits_of(old self) and @stack_pointer == old @stack_pointer
  claim @has_set(old self, value, to, count)

  var done = 0
  while done < count {
    width = widest_within(count - done)
    @set_at_once(low_bytes(without_low_bytes(value, done), width), to + done, width)
    done += width
  }
}

fn Code.set_at_once(edit self, value: u64, to: Address, width: Width) {
  proved require width <= max_immediate and fits(value, width) and @kind == :byte_addressed
  claim @has_limits_of(old self) and @stack_pointer == old @stack_pointer
  claim @has_set(old self, value, to, width)

  @add(Step { from: :constant(value), to, width })
}

fn Code.place_at(self, address: Address) -> Place {
  if is_register(address) { :register(lane_at(address)) } else { :stack(address - @stack_pointer) }
}

fn Code.may_write(self, to: Address, count: Int) -> Bool {
  if is_register(to) {
    has(@writable, register_at(to))
  } else {
    @stack_pointer <= to and to + count <= @callers_stack
  }
}

// Makes sure that the stack reaches down to `address`. If the stack pointer has to be lower for
// that, the offsets that have been written so far grow to match.
pub fn Code.extend_stack(edit self, address: Address) {
  require address >= @lowest_allowed
  claim @has_limits_of(old self) and @stack_pointer == min(address, old @stack_pointer)
  claim every at: Int {
    @content(at) == (old self).content(at)
      and @has_written(at) == (old self).has_written(at)
      and @has_read(at) == (old self).has_read(at)
  }

  growth = @stack_pointer - address
  if growth <= 0 { return }
  @stack_pointer = address
  for index, edit instruction in @instructions {
    invariant every done in 0..index {
      @could_write(@instructions[done])
        and step_of(@instructions[done], address)
          == step_of((old @instructions)[done], old @stack_pointer)
    }

    invariant every later in index..@instructions.size {
      @instructions[later] == (old @instructions)[later]
    }

    instruction = match instruction {
      :load(from, to, width) => :load(from + growth, to, width)
      :store(from, to, width) => :store(from, to + growth, width)
      :set(value, to, width) => :set(value, raised(to, growth), width)
      :widen(from, to, narrow, width, signedness) =>
        :widen(raised(from, growth), to, narrow, width, signedness)
      :move(_, _, _) | :adjust_stack(_) => instruction
    }
  }

  prove @steps() == (old self).steps()
}

fn raised(place: Place, bytes: Int) -> Place {
  if place is :stack(offset) { :stack(offset + bytes) } else { place }
}

pub fn Code.scratch_bytes(self) -> Size { floor - @stack_pointer }

// Rounds the scratch stack up, once all of the steps have been added. That may pass the job's
// budget, but not the request's offer, since the budget leaves room for it.
pub fn Code.pad_stack(edit self, alignment: Alignment) {
  claim @pads(old self, alignment)

  @lowest_allowed = floor - @scratch_bytes().round_up(alignment)
  @extend_stack(@lowest_allowed)
}

// Adds the changes to the stack pointer.
pub fn Code.finish(take self, job: Job) -> List<Instruction> {
  claim (old self).is_finished_as(job, result)

  var instructions = take @instructions
  if @stack_pointer < job.old_stack_pointer {
    instructions.insert(0, :adjust_stack(@stack_pointer - job.old_stack_pointer))
  }

  if @stack_pointer < job.new_stack_pointer {
    instructions.push(:adjust_stack(job.new_stack_pointer - @stack_pointer))
  }

  instructions
}
