// The simulator agrees with effect.stet.

part of simulator

// The byte in a cell. Here a cell on the stack is counted from the start of memory.
pub spec fn Simulator.byte_at(self, at: Cell) -> u8? {
  match at {
    :register(number, offset) => if 0 <= number < @registers.size
        and 0 <= offset < @registers[number].size {
      @registers[number][offset]
    } else {
      none
    }
    :stack(position) => if 0 <= position < @memory.size { @memory[position] } else { none }
  }
}

// Makes a cell that's counted from this stack pointer into one for `byte_at`.
pub spec fn Simulator.locate(self, at: Cell) -> Cell {
  if at is :stack(offset) { :stack(@stack_pointer + offset) } else { at }
}

pub spec fn Simulator.has_run(self, start: Simulator, instructions: [Instruction]) -> Bool {
  @kind == start.kind
    and @stack_pointer == start.stack_pointer + stack_pointer_after(instructions)
    and every at: Cell { @has_value(start, at, value_after(@kind, instructions, at)) }
}

pub spec fn Simulator.has_value(self, start: Simulator, at: Cell, value: Value) -> Bool {
  match value {
    :original(source) => @byte_at(start.locate(at)) == start.byte_at(start.locate(source))
    :sign(source) => @byte_at(start.locate(at)) is some(byte)
      and start.byte_at(start.locate(source)) is some(top)
      and byte == sign_byte(top)
    :constant(number) => @byte_at(start.locate(at)) is some(byte) and byte == number
    :lost => true
  }
}

pub spec fn Simulator.has_stepped(self, before: Simulator, instruction: Instruction) -> Bool {
  rise = if instruction is :adjust_stack(bytes) { bytes } else { 0 }
  @kind == before.kind and @stack_pointer == before.stack_pointer + rise and every at: Cell {
    if as_move(instruction) is some(move) and position_in(move, @stack_pointer, at) is some(byte) {
      match move.from {
        :place(from) => @byte_at(at) == before.byte_at(cell(from, @stack_pointer, byte))
        :widened(from) if byte < from.width =>
          @byte_at(at) == before.byte_at(cell(from.place, @stack_pointer, byte))
        :widened(from) => @byte_at(at) is some(found)
          and before.byte_at(cell(from.place, @stack_pointer, from.width - 1)) is some(top)
          and found == if from.signedness == :signed { sign_byte(top) } else { 0 }
        :constant(number) => @byte_at(at) is some(found) and found == byte_of(number, byte)
      }
    } else {
      (at is :stack(position) and position < @stack_pointer)
        or (as_move(instruction) is some(move) and destroys(@kind, move.to, at))
        or @byte_at(at) == before.byte_at(at)
    }
  }
}

proof fn one_more_instruction(
  start: Simulator,
  before: Simulator,
  after: Simulator,
  instructions: [Instruction],
) {
  require instructions.size > 0, before.has_run(start, instructions[..instructions.size - 1])
  require after.has_stepped(before, instructions[instructions.size - 1])
  claim after.has_run(start, instructions)
}
