// The simulator agrees with effect.stet.

part of simulator

// The byte in a cell. Here a cell on the stack is counted from the start of memory.
pub spec fn Simulator.byte_at(self, at: Cell) -> u8? {
  match at {
    :register(number, offset) => if 0 <= number < @registers.size
        and 0 <= offset < @registers[number].size {
      @registers[number][offset]
    } else {
      none
    }
    :stack(position) => if 0 <= position < @memory.size { @memory[position] } else { none }
  }
}

// Makes a cell that's counted from this stack pointer into one for `byte_at`.
pub spec fn Simulator.locate(self, at: Cell) -> Cell {
  if at is :stack(offset) { :stack(@stack_pointer + offset) } else { at }
}

pub spec fn Simulator.has_run(self, start: Simulator, instructions: [Instruction]) -> Bool {
  @kind == start.kind
    and @stack_pointer == start.stack_pointer + stack_pointer_after(instructions)
    and every at: Cell { @has_value(start, at, value_after(@kind, instructions, at)) }
}

pub spec fn Simulator.has_value(self, start: Simulator, at: Cell, value: Value) -> Bool {
  match value {
    :original(source) => @byte_at(start.locate(at)) == start.byte_at(start.locate(source))
    :sign(source) => @byte_at(start.locate(at)) is some(byte)
      and start.byte_at(start.locate(source)) is some(top)
      and byte == sign_byte(top)
    :constant(number) => @byte_at(start.locate(at)) is some(byte) and byte == number
    :lost => true
  }
}

pub spec fn Simulator.has_stepped(self, before: Simulator, instruction: Instruction) -> Bool {
  rise = if instruction is :adjust_stack(bytes) { bytes } else { 0 }
  @kind == before.kind and @stack_pointer == before.stack_pointer + rise and every at: Cell {
    if as_move(instruction) is some(move) and position_in(move, @stack_pointer, at) is some(byte) {
      match move.from {
        :place(from) => @byte_at(at) == before.byte_at(cell(from, @stack_pointer, byte))
        :widened(from) if byte < from.width =>
          @byte_at(at) == before.byte_at(cell(from.place, @stack_pointer, byte))
        :widened(from) => @byte_at(at) is some(found)
          and before.byte_at(cell(from.place, @stack_pointer, from.width - 1)) is some(top)
          and found == if from.signedness == :signed { sign_byte(top) } else { 0 }
        :constant(number) => @byte_at(at) is some(found) and found == byte_of(number, byte)
      }
    } else {
      (at is :stack(position) and position < @stack_pointer)
        or (as_move(instruction) is some(move) and destroys(@kind, move.to, at))
        or @byte_at(at) == before.byte_at(at)
    }
  }
}

proof fn one_more_instruction(
  start: Simulator,
  before: Simulator,
  after: Simulator,
  instructions: [Instruction],
) {
  require instructions.size > 0, before.has_run(start, instructions[..instructions.size - 1])
  require after.has_stepped(before, instructions[instructions.size - 1])
  claim after.has_run(start, instructions)
}

pub spec fn above(at: Cell, bytes: Int) -> Cell {
  match at {
    :register(number, offset) => :register(number, offset + bytes)
    :stack(position) => :stack(position + bytes)
  }
}

// One byte of a number that has `count` of them, or 0 if it's beyond those.
pub spec fn Simulator.digit(self, at: Cell, count: Int, byte: Int) -> Int {
  if byte < count and @byte_at(above(at, byte)) is some(digit) { digit } else { 0 }
}

// The little-endian number in the `count` bytes from a cell on, which are eight at most.
pub spec fn Simulator.unsigned_at(self, at: Cell, count: Int) -> Int {
  @digit(at, count, 0)
    + @digit(at, count, 1) * (1 << 8)
    + @digit(at, count, 2) * (1 << 16)
    + @digit(at, count, 3) * (1 << 24)
    + @digit(at, count, 4) * (1 << 32)
    + @digit(at, count, 5) * (1 << 40)
    + @digit(at, count, 6) * (1 << 48)
    + @digit(at, count, 7) * (1 << 56)
}

// The same, in two's complement if it's signed.
pub spec fn Simulator.number_at(self, at: Cell, count: Int, signedness: Signedness) -> Int {
  range = match count {
    1 => 1 << 8
    2 => 1 << 16
    4 => 1 << 32
    else => (1 << 32) * (1 << 32)
  }

  number = @unsigned_at(at, count)
  if signedness == :signed and 2 * number >= range { number - range } else { number }
}

// A widened argument whose bytes are as its move wishes, which is what `plan` claims, is the same
// number as its source was.
pub proof fn widening_keeps_the_number(
  start: Simulator,
  end: Simulator,
  request: Request,
  move: Move,
) {
  require not is_bad_widening(move)
  require every byte in 0..move.width {
    end.has_value(start, destination(request, move, byte), wish(move, byte))
  }

  claim if move.from is :widened(from) {
    end.number_at(start.locate(destination(request, move, 0)), move.width, from.signedness)
      == start.number_at(start.locate(cell(from.place, 0, 0)), from.width, from.signedness)
  }

  if move.from is :widened(from) {
    to = start.locate(destination(request, move, 0))
    source = start.locate(cell(from.place, 0, 0))
    top = start.byte_at(start.locate(cell(from.place, 0, from.width - 1))) else 0
    added = if from.signedness == :signed { sign_byte(top) } else { 0 }
    prove every byte in 0..move.width {
      end.digit(to, move.width, byte)
        == if byte < from.width { start.digit(source, from.width, byte) } else { added }
    }
  }
}
