// What's known of a Code's addresses is true of the finished instructions, in effect.stet's terms.

part of code

// Whether `all` is the code's instructions, between its changes to the stack pointer.
pub spec fn Code.is_finished_as(self, job: Job, all: [Instruction]) -> Bool {
  first = Int(@stack_pointer < job.old_stack_pointer)
  end = first + @instructions.size
  all.size == end + Int(@stack_pointer < job.new_stack_pointer)
    and (every at in first..end { all[at] == @instructions[at - first] })
    and (first == 0
      or (all[0] is :adjust_stack(fall) and fall == @stack_pointer - job.old_stack_pointer))
    and (end == all.size
      or (all[end] is :adjust_stack(rise) and rise == job.new_stack_pointer - @stack_pointer))
}

pub spec fn Code.stays_on(self, machine: Machine) -> Bool {
  every at: Int {
    if @has_written(at) or (@has_read(at) and in_register(at)) { is_real(machine, at) }
  }
}

// Whether it writes only a job's destinations and the space that the job may use as scratch.
pub spec fn Code.keeps_to(self, machine: Machine, job: Job) -> Bool {
  @is_for(job) and @stays_on(machine) and every at: Int {
    if @has_written(at) { job.may_write(at) }
  }
}

// Whether it does that, and leaves each destination with its value.
pub spec fn Code.does(self, machine: Machine, job: Job) -> Bool {
  @keeps_to(machine, job) and every at: Int {
    goal(job.runs, at) == :unmoved or @content(at) == goal(job.runs, at)
  }
}

pub spec fn keeps_aligned(machine: Machine, instructions: [Instruction]) -> Bool {
  every count in 0..=instructions.size {
    is_aligned(machine, stack_pointer_after(instructions[..count]))
  }
}

pub proof fn finished_code_matches(machine: Machine, job: Job, code: Code, all: [Instruction]) {
  spec base = job.old_stack_pointer

  require code.is_finished_as(job, all), code.stays_on(machine), code.kind == machine.kind
  require floor <= base, floor <= job.new_stack_pointer, code.callers_stack < address_limit
  require job.is_aligned_for(machine), is_aligned(machine, floor - code.stack_pointer)

  claim every instruction in all { can_run(machine, instruction) }
  claim moves_stack_pointer(all, code.stack_pointer - base, job.new_stack_pointer - base)
  claim keeps_aligned(machine, all)
  claim every at: Int {
    if 0 <= at and (in_register(at) or at >= job.new_stack_pointer) {
      value_after(machine.kind, all, cell_at(at, base)) == value_of(code.content(at), base)
    }
  }

  claim every cell: Cell {
    at = address_of_cell(cell, base)
    is_written(all, cell)
      == (0 <= at < address_limit and cell == cell_at(at, base) and code.has_written(at))
  }

  distances_are_aligned(machine, job, code.stack_pointer)
  first = Int(code.stack_pointer < base)
  end = first + code.instructions.size
  prove every index in 0..code.instructions.size { can_run(machine, code.instructions[index]) } by {
    instruction_can_run(machine, code, index)
  }

  prove every count in first..=end {
    stack_pointer_after(all[..count]) == code.stack_pointer - base
  } by {
    stack_pointer_stays(job, code, all, count)
  }

  prove stack_pointer_after(all[..first]) == code.stack_pointer - base
  prove stack_pointer_after(all[..end]) == code.stack_pointer - base
  prove every at: Int {
    if 0 <= at and (in_register(at) or at >= job.new_stack_pointer) {
      value_after(machine.kind, all, cell_at(at, base)) == value_of(code.content(at), base)
    }
  } by {
    values_match(machine, job, code, all, code.instructions.size, at)
  }

  prove every cell: Cell {
    at = address_of_cell(cell, base)
    is_written(all, cell)
      == (0 <= at < address_limit and cell == cell_at(at, base) and code.has_written(at))
  } by {
    writes_match(machine, job, code, all, code.instructions.size, cell)
  }
}

// The stack pointer is only ever in three places, and each is aligned with the floor.
proof fn distances_are_aligned(machine: Machine, job: Job, lowest: Int) {
  require job.is_aligned_for(machine), is_aligned(machine, floor - lowest)
  claim is_aligned(machine, lowest - job.old_stack_pointer)
    and is_aligned(machine, job.new_stack_pointer - lowest)
    and is_aligned(machine, job.new_stack_pointer - job.old_stack_pointer)
}

// An instruction's first and last bytes are real, so it's inside its registers.
proof fn instruction_can_run(machine: Machine, code: Code, index: Int) {
  require code.stays_on(machine), code.kind == machine.kind, 0 <= index < code.instructions.size
  claim can_run(machine, code.instructions[index])

  step = code.steps()[index]
  prove code.could_write(code.instructions[index])
  prove code.has_written(step.to) and code.has_written(step.to + step.width - 1)
  if step.source() is some(from) {
    prove code.has_read(from) and code.has_read(from + step.source_width() - 1)
  }
}

proof fn stack_pointer_stays(job: Job, code: Code, all: [Instruction], count: Int) {
  spec first = Int(code.stack_pointer < job.old_stack_pointer)

  require code.is_finished_as(job, all), floor <= job.old_stack_pointer
  require first <= count <= first + code.instructions.size
  decreases count

  claim stack_pointer_after(all[..count]) == code.stack_pointer - job.old_stack_pointer

  if count > first { stack_pointer_stays(job, code, all, count - 1) }
}

// A step writes the addresses of just the cells that its instruction writes.
proof fn step_matches(machine: Machine, code: Code, base: Int, instruction: Instruction, at: Int) {
  spec step = step_of(instruction, code.stack_pointer)
  spec stack_pointer = code.stack_pointer - base

  require code.could_write(instruction), can_run(machine, instruction), 0 <= at

  claim as_move(instruction) is some(move)
    and position_in(move, stack_pointer, cell_at(at, base))
      == if step.writes(at) { some(at - step.to) } else { none }
  claim as_move(instruction) is some(move)
    and destroys(code.kind, move.to, cell_at(at, base)) == step.destroys(code.kind, at)
  claim if step.writes(at)
      and as_move(instruction) is some(move)
      and source_of(move) is some(place) {
    byte = min(at - step.to, source_width(move) - 1)
    from = location(place, code.stack_pointer) + byte
    0 <= from
      and (in_register(from) or from >= code.stack_pointer)
      and effect.cell(place, stack_pointer, byte) == cell_at(from, base)
  }
}

proof fn values_match(
  machine: Machine,
  job: Job,
  code: Code,
  all: [Instruction],
  count: Int,
  at: Int,
) {
  spec base = job.old_stack_pointer
  spec first = Int(code.stack_pointer < base)

  require code.is_finished_as(job, all), floor <= base, 0 <= count <= code.instructions.size
  require every instruction in code.instructions { can_run(machine, instruction) }
  require code.kind == machine.kind
  decreases count

  claim if 0 <= at and (in_register(at) or at >= code.stack_pointer) {
    value_after(machine.kind, all[..first + count], cell_at(at, base))
      == value_of(content_after(code.kind, code.steps()[..count], at), base)
  }

  stack_pointer_stays(job, code, all, first + count)
  if count > 0 and at >= 0 {
    step = code.steps()[count - 1]
    step_matches(machine, code, base, code.instructions[count - 1], at)
    values_match(machine, job, code, all, count - 1, at)
    if step.source() is some(from) {
      values_match(
        machine,
        job,
        code,
        all,
        count - 1,
        from + min(at - step.to, step.source_width() - 1),
      )
    }
  }
}

proof fn writes_match(
  machine: Machine,
  job: Job,
  code: Code,
  all: [Instruction],
  count: Int,
  cell: Cell,
) {
  spec base = job.old_stack_pointer
  spec first = Int(code.stack_pointer < base)
  spec at = address_of_cell(cell, base)

  require code.is_finished_as(job, all), floor <= base, 0 <= count <= code.instructions.size
  require every instruction in code.instructions { can_run(machine, instruction) }
  require code.callers_stack < address_limit
  decreases count

  claim is_written(all[..first + count], cell)
    == (0 <= at < address_limit
      and cell == cell_at(at, base)
      and any step in code.steps()[..count] { step.writes(at) })

  if count > 0 {
    stack_pointer_stays(job, code, all, first + count - 1)
    writes_match(machine, job, code, all, count - 1, cell)
    one_write_matches(machine, code, base, code.instructions[count - 1], cell)
  }
}

proof fn one_write_matches(
  machine: Machine,
  code: Code,
  base: Int,
  instruction: Instruction,
  cell: Cell,
) {
  spec at = address_of_cell(cell, base)

  require code.could_write(instruction),
    can_run(machine, instruction),
    code.callers_stack < address_limit

  claim as_move(instruction) is some(move)
    and (position_in(move, code.stack_pointer - base, cell) is not none)
      == (0 <= at < address_limit
        and cell == cell_at(at, base)
        and step_of(instruction, code.stack_pointer).writes(at))
}

pub proof fn only_writes_change_bytes(code: Code) {
  claim every at: Int {
    code.has_written(at)
      or (code.kind == :whole_register
        and in_register(at)
        and has_bit(code.registers_written, number_at(at)))
      or at < 0
      or code.content(at) == :original(at)
  } by {
    unwritten_is_original(code.kind, code.steps(), at)
    registers_are_written(code.steps())
  }
}

proof fn unwritten_is_original(kind: Kind, steps: [Step], at: Int) {
  claim (any step in steps { step.writes(at) or step.destroys(kind, at) })
    or content_after(kind, steps, at) == :original(at)

  if steps.size > 0 { unwritten_is_original(kind, steps[..steps.size - 1], at) }
}

// Each write is inside one register, or else in the stack that the code has taken.
pub proof fn where_it_writes(machine: Machine, code: Code) {
  require code.stays_on(machine), code.kind == machine.kind
  claim every at: Int {
    if code.has_written(at) {
      if in_register(at) {
        has_bit(code.registers_written, number_at(at))
      } else {
        at >= code.stack_pointer
      }
    }
  }

  claim every number in 0..64 {
    if has_bit(code.registers_written, number) {
      any at in 0..address_limit { number_at(at) == number and code.has_written(at) }
    }
  }

  registers_are_written(code.steps())
  prove every index in 0..code.instructions.size {
    step = code.steps()[index]
    code.has_written(step.to)
      and 0 <= step.to < address_limit
      and if in_register(step.to) {
        number_at(step.to + step.width - 1) == number_at(step.to)
      } else {
        step.to >= code.stack_pointer
      }
  }
}
