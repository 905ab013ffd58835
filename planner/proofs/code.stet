// What the instructions that have been written so far do to each address.

part of code

// A Code has no instruction that adjusts the stack pointer or is a bad widening, so any step will
// do for those.
spec fn step_of(instruction: Instruction, stack_pointer: StackPointer) -> Step {
  any_step = Step { from: :constant(0), to: 0, width: 1 }
  move = as_move(instruction) else return any_step
  if is_bad_widening(move) { return any_step }
  from: Input = match move.from {
    :place(place) => :address(location(place, stack_pointer))
    :constant(value) => :constant(value)
    :widened(from) => :widened(location(from.place, stack_pointer), from.width, from.signedness)
  }

  Step { from, to: location(move.to, stack_pointer), width: move.width }
}

pub spec fn Code.steps(self) -> [Step] {
  @instructions.map(instruction => step_of(instruction, @stack_pointer))
}

pub spec fn Step.writes(self, at: Int) -> Bool { @to <= at < @to + @width }

pub spec fn Step.reads(self, at: Int) -> Bool {
  @source() is some(from) and from <= at < from + @source_width()
}

// Whether it destroys an address, if that isn't one that it writes.
pub spec fn Step.destroys(self, kind: Kind, at: Int) -> Bool {
  kind == :whole_register and in_register(at) and number_at(at) == number_at(@to)
}

pub spec fn Step.has_valid_input(self) -> Bool {
  match @from {
    :address(_) => true
    :constant(value) => @width <= max_immediate and fits(value, @width)
    :widened(_, narrow, _) => can_widen(narrow, @width)
  }
}

pub spec fn Code.can_name(self, step: Step) -> Bool {
  @kind == :byte_addressed
    or not (is_inside_register(step.to)
      or (step.source() is some(from) and is_inside_register(from)))
}

// Whether a step is one that an instruction makes, and touches no stack below `stack_pointer`.
pub spec fn Step.is_one_instruction(self, stack_pointer: Int) -> Bool {
  @has_valid_input() and @stays_above(stack_pointer) and (in_register(@to) or @can_store())
}

pub spec fn Step.stays_above(self, top: Int) -> Bool {
  (0 <= @to and (in_register(@to) or @to >= top))
    and if @source() is some(from) {
      0 <= from < address_limit and (in_register(from) or from >= top)
    }
}

spec fn registers_of(steps: [Step]) -> Bits {
  last = steps.last() else return 0
  earlier = registers_of(steps[..steps.size - 1])
  if 0 <= last.to and in_register(last.to) {
    earlier | (u64(1) << number_at(last.to))
  } else {
    earlier
  }
}

proof fn registers_are_written(steps: [Step]) {
  claim every number in 0..64 {
    has_bit(registers_of(steps), number)
      == any step in steps { 0 <= step.to and number_at(step.to) == number }
  }

  if steps.size > 0 { registers_are_written(steps[..steps.size - 1]) }
}

pub spec fn content_after(kind: Kind, steps: [Step], at: Int) -> Content {
  last = steps.last() else return :original(at)
  earlier = steps[..steps.size - 1]
  if not last.writes(at) {
    return if last.destroys(kind, at) { :lost } else { content_after(kind, earlier, at) }
  }

  match last.from {
    :address(from) => content_after(kind, earlier, from + (at - last.to))
    :constant(value) => :constant(byte_of(value, at - last.to))
    :widened(from, narrow, signedness) => {
      content = content_after(kind, earlier, from + min(at - last.to, narrow - 1))
      if at - last.to < narrow { content } else { content_above(content, signedness) }
    }
  }
}

// What an address holds after the instructions so far.
pub spec fn Code.content(self, at: Int) -> Content {
  opaque
  content_after(@kind, @steps(), at)
}

pub spec fn Code.has_written(self, at: Int) -> Bool {
  opaque
  any step in @steps() { step.writes(at) }
}

pub spec fn Code.has_read(self, at: Int) -> Bool {
  opaque
  any step in @steps() { step.reads(at) }
}

// Whether an instruction is one that `add` could have written.
spec fn Code.could_write(self, instruction: Instruction) -> Bool {
  move = as_move(instruction) else return false
  is_named_once(move.to, @stack_pointer)
    and not (@kind == :whole_register and names_inside_register(move))
    and match move.from {
      :place(from) => is_named_once(from, @stack_pointer)
      :widened(from) => is_named_once(from.place, @stack_pointer) and not is_bad_widening(move)
      :constant(value) => move.width <= max_immediate and fits(value, move.width)
    }
    and match move.to {
      :register(lane) => has_bit(@writable, lane.register)
      :stack(to) => @stack_pointer + to + move.width <= @callers_stack
    }
}

pub spec fn Code.is_for(self, job: Job) -> Bool {
  @writable == job.writable
    and @callers_stack == job.callers_stack
    and @lowest_allowed
      == floor
        - job.budget.for_draft
        - if @kind == :whole_register { job.budget.for_staging } else { 0 }
}

pub spec fn Code.has_limits_of(self, other: Code) -> Bool {
  @kind == other.kind
    and @writable == other.writable
    and @callers_stack == other.callers_stack
    and @lowest_allowed == other.lowest_allowed
}

// Whether this code is the earlier code, with its scratch stack rounded up.
pub spec fn Code.pads(self, earlier: Code, alignment: Alignment) -> Bool {
  @kind == earlier.kind
    and @callers_stack == earlier.callers_stack
    and (floor - @stack_pointer) % alignment == 0
    and 0 <= earlier.stack_pointer - @stack_pointer < alignment
    and every at: Int {
      @content(at) == earlier.content(at)
        and @has_written(at) == earlier.has_written(at)
        and @has_read(at) == earlier.has_read(at)
    }
}

// What a step would put at one of the addresses that it writes, if it came next.
pub spec fn Code.result_of(self, step: Step, at: Int) -> Content {
  match step.from {
    :address(from) => @content(from + (at - step.to))
    :constant(value) => :constant(byte_of(value, at - step.to))
    :widened(from, narrow, _) if at - step.to < narrow => @content(from + (at - step.to))
    :widened(from, narrow, signedness) => content_above(@content(from + narrow - 1), signedness)
  }
}

// Whether this code is the earlier code, followed by one step.
pub spec fn Code.has_added(self, earlier: Code, step: Step) -> Bool {
  @has_limits_of(earlier)
    and @stack_pointer == earlier.stack_pointer
    and (every at: Int {
      @content(at)
        == if step.writes(at) {
          earlier.result_of(step, at)
        } else if step.destroys(@kind, at) {
          :lost
        } else {
          earlier.content(at)
        }
    })
    and (every at: Int {
      @has_written(at) == (step.writes(at) or earlier.has_written(at))
    })
    and every at: Int { @has_read(at) == (step.reads(at) or earlier.has_read(at)) }
}

// Whether this code is the earlier code, followed by something that sets some bytes to a constant.
spec fn Code.has_set(self, earlier: Code, value: u64, to: Int, count: Int) -> Bool {
  every at: Int {
    is_set = to <= at < to + count
    @content(at) == (if is_set { :constant(byte_of(value, at - to)) } else { earlier.content(at) })
      and @has_written(at) == (is_set or earlier.has_written(at))
      and @has_read(at) == earlier.has_read(at)
  }
}

// The same, for the constants among the runs that are below `end`.
pub spec fn Code.has_constants(self, earlier: Code, runs: [Run], end: Int) -> Bool {
  every at: Int {
    is_set = at < end and goal(runs, at) is :constant(_)
    @content(at) == (if is_set { goal(runs, at) } else { earlier.content(at) })
      and @has_written(at) == (is_set or earlier.has_written(at))
      and @has_read(at) == earlier.has_read(at)
  }
}

proof fn one_more_step(before: Code, after: Code, step: Step) {
  require after.steps() == before.steps() + [step]
  require after.has_limits_of(before), after.stack_pointer == before.stack_pointer
  claim after.has_added(before, step)
}

// What a step reads and writes has been read and written.
pub proof fn facts_of_step(code: Code, index: Int) {
  require 0 <= index < code.steps().size

  spec step = code.steps()[index]
  claim every at: Int {
    (if step.writes(at) { code.has_written(at) }) and if step.reads(at) { code.has_read(at) }
  }
}

pub proof fn content_is_after_every_step(code: Code) {
  claim code.steps().size == code.size()
  claim every at: Int {
    code.content(at) == content_after(code.kind, code.steps(), at)
  }
}
