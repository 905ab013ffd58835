// Writes a plan's instructions. Nothing else makes one, so the checks here cover every write.

import ../machine { Instruction, Place, Width, max_immediate }
import ./address { Address, floor, is_register, lane_at, register_at }
import ./bits { Bits, has, widest_within }
import ./runs { Job, without_low_bytes }

pub type Code {
  instructions: List<Instruction>,
  writable: Bits,
  callers_stack: Address,

  // The stack pointer is lowered to here once, before the first move, and raised after the last.
  stack_pointer: Address = floor,
  lowest_allowed: Address,
}

pub fn Code.new(job: Job) -> Code {
  var instructions = List<Instruction>()
  instructions.reserve(2 * job.runs.size + 2)
  Code {
    instructions,
    writable: job.writable,
    callers_stack: job.callers_stack,
    lowest_allowed: floor - job.spare_stack,
  }
}

// Copies bytes in one instruction, so at least one end has to be in a register.
pub fn Code.transfer(edit self, from: Address, to: Address, width: Width) {
  require @may_write(to, width)

  @instructions.push(
    if not is_register(from) {
      :load(from - @stack_pointer, lane_at(to), width)
    } else if is_register(to) {
      :move(lane_at(from), lane_at(to), width)
    } else {
      :store(lane_at(from), to - @stack_pointer, width)
    }
  )
}

// Writes all of the job's constants. Those that are adjacent share instructions.
pub fn Code.set_constants(edit self, job: Job) {
  // These bytes have been gathered and not yet written. They end at `end`.
  var gathered: u64 = 0, count = 0, end = 0
  for run in job.runs {
    :constant(value) = run.from else continue
    if run.to != end {
      @set(gathered, end - count, count)
      (gathered, count, end) = (0, 0, run.to)
    }

    while end < run.end() {
      added = min(max_immediate - count, run.end() - end)
      gathered |= without_low_bytes(value, end - run.to) <<% (8 * count)
      count += added
      end += added
      if count == max_immediate {
        @set(gathered, end - count, count)
        (gathered, count) = (0, 0)
      }
    }
  }

  @set(gathered, end - count, count)
}

fn Code.set(edit self, value: u64, to: Address, count: Int) {
  require count == 0 or @may_write(to, count)

  var done = 0
  while done < count {
    width = widest_within(count - done)
    part = without_low_bytes(value, done) & (u64.max_value() >> (64 - 8 * width))
    @instructions.push(:set(part, @place_at(to + done), width))
    done += width
  }
}

fn Code.place_at(self, address: Address) -> Place {
  if is_register(address) { :register(lane_at(address)) } else { :stack(address - @stack_pointer) }
}

fn Code.may_write(self, to: Address, count: Int) -> Bool {
  if is_register(to) {
    has(@writable, register_at(to))
  } else {
    @stack_pointer <= to and to + count <= @callers_stack
  }
}

// Makes sure that the stack reaches down to `address`. If the stack pointer has to be lower for
// that, the offsets that have been written so far grow to match.
pub fn Code.extend_stack(edit self, address: Address) {
  require address >= @lowest_allowed

  growth = @stack_pointer - address
  if growth <= 0 { return }
  @stack_pointer = address
  for edit instruction in @instructions {
    instruction = match instruction {
      :load(from, to, width) => :load(from + growth, to, width)
      :store(from, to, width) => :store(from, to + growth, width)
      :set(value, :stack(to), width) => :set(value, :stack(to + growth), width)
      :set(_, :register(_), _) | :move(_, _, _) | :adjust_stack(_) => instruction
    }
  }
}

pub fn Code.scratch_bytes(self) -> Size { floor - @stack_pointer }

// Adds the changes to the stack pointer.
pub fn Code.finish(take self, job: Job) -> List<Instruction> {
  var instructions = take @instructions
  if @stack_pointer < job.old_stack_pointer {
    instructions.insert(0, :adjust_stack(@stack_pointer - job.old_stack_pointer))
  }

  if @stack_pointer < job.new_stack_pointer {
    instructions.push(:adjust_stack(job.new_stack_pointer - @stack_pointer))
  }

  instructions
}
