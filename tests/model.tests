// Says what a right plan is, one byte at a time. It calls nothing of the planner's. It follows
// where each byte came from, so one run of a plan covers every value that the machine could hold.

import ../machine { Instruction, Machine, Place }
import ../request { Move, Narrow, Request }
import ../shuffle { Plan }

// A byte of the machine. One on the stack is counted from the old stack pointer.
pub type Cell = register(Int, Int) | stack(Int)
pub type Value = original(Cell) | sign(Cell) | constant(u8) | lost

pub fn cell(place: Place, stack_pointer: Int, byte: Int) -> Cell {
  match place {
    :register(lane) => :register(lane.register, lane.offset + byte)
    :stack(offset) => :stack(stack_pointer + offset + byte)
  }
}

fn byte_of(value: u64, byte: Int) -> Value { :constant(value.le_bytes().get(byte) else 0) }

// One byte of the wide value, given the bytes of the narrow one.
fn widened_byte(from: Narrow, bytes: [Value], byte: Int) -> Value {
  if byte < from.width { return bytes[byte] }
  match (from.signedness, bytes.last()) {
    (:unsigned, _) => :constant(0)
    (:signed, some(:original(at) | :sign(at))) => :sign(at)
    (:signed, some(:constant(top))) => :constant(if top & 0x80 == 0 { 0 } else { 0xff })
    (:signed, some(:lost) | none) => :lost
  }
}

pub fn is_widening(narrow: Size, wide: Size) -> Bool {
  [(1, 2), (1, 4), (1, 8), (2, 4), (2, 8), (4, 8)].has((narrow, wide))
}

// Each byte of a move's destination, and what it should end up with.
pub fn wishes(request: Request, move: Move) -> List<(Cell, Value)> {
  List.filled_by(move.width, byte => {
    value: Value = match move.from {
      :place(place) => :original(cell(place, 0, byte))
      :constant(number) => byte_of(number, byte)
      :widened(from) => widened_byte(
        from,
        List.filled_by(from.width, low => Value.original(cell(from.place, 0, low))),
        byte,
      )
    }

    (cell(move.to, request.old_stack - request.new_stack, byte), value)
  })
}

type Trace {
  values: Map<Cell, Value> = Map(),
  values_read: Set<Value> = Set(),
  cells_read: Set<Cell> = Set(),
  stack_pointer: Int = 0,
  lowest_stack_pointer: Int = 0,
}

fn Trace.value(self, at: Cell) -> Value {
  @values.get(at) else if at is :stack(offset) and offset < 0 { :lost } else { :original(at) }
}

fn Trace.step(edit self, machine: Machine, instruction: Instruction) {
  match instruction {
    :move(from, to, width) => @move(machine, :register(from), :register(to), width)
    :load(from, to, width) => @move(machine, :stack(from), :register(to), width)
    :store(from, to, width) => @move(machine, :register(from), :stack(to), width)
    :set(value, to, width) => {
      expect width <= 8 and (width == 8 or value >> (8 * width) == 0)
      @write(machine, to, List.filled_by(width, byte => byte_of(value, byte)))
    }
    :widen(place, to, from_width, width, signedness) => {
      from = Narrow { place, width: from_width, signedness }
      expect is_widening(from.width, width)
      bytes = @read(machine, from.place, from.width)
      @write(machine, :register(to), List.filled_by(width, byte => widened_byte(from, bytes, byte)))
    }
    :adjust_stack(bytes) => {
      expect bytes != 0
      @stack_pointer += bytes
      @lowest_stack_pointer = min(@lowest_stack_pointer, @stack_pointer)
    }
  }
}

fn Trace.move(edit self, machine: Machine, from: Place, to: Place, width: Size) {
  @write(machine, to, @read(machine, from, width))
}

fn Trace.read(edit self, machine: Machine, from: Place, width: Size) -> List<Value> {
  expect can_name(machine, from, width)
  cells = List.filled_by(width, byte => cell(from, @stack_pointer, byte))
  values = cells.map(at => @value(at))
  @cells_read.extend(cells)
  @values_read.extend(values)
  values
}

fn Trace.write(edit self, machine: Machine, to: Place, values: [Value]) {
  expect can_name(machine, to, values.size)
  if machine.kind == :whole_register and to is :register(lane) {
    for byte in 0..machine.widths[lane.register] { @values[:register(lane.register, byte)] = :lost }
  }

  for byte, value in values { @values[cell(to, @stack_pointer, byte)] = value }
}

pub fn exists(machine: Machine, place: Place, width: Size) -> Bool {
  :register(lane) = place else return true
  machine.widths.get(lane.register) is some(size) and lane.offset + width <= size
}

fn can_name(machine: Machine, place: Place, width: Size) -> Bool {
  is_inside = place is :register(lane) and lane.offset > 0
  exists(machine, place, width) and not (is_inside and machine.kind == :whole_register)
}

pub fn expect_right(machine: Machine, request: Request, plan: Plan) {
  var trace = Trace {}
  for index, instruction in plan.instructions {
    // The stack pointer only falls at the start and rises at the end, so it never exposes a value.
    if instruction is :adjust_stack(bytes) {
      expect index == if bytes < 0 { 0 } else { plan.instructions.size - 1 }
    }

    trace.step(machine, instruction)
    expect trace.stack_pointer % machine.stack_alignment == 0
  }

  new_stack_pointer = request.old_stack - request.new_stack
  floor = min(0, new_stack_pointer)
  expect trace.stack_pointer == new_stack_pointer
  expect trace.lowest_stack_pointer == floor - plan.scratch.stack_bytes
  expect plan.scratch.stack_bytes <= request.spare_stack

  // A whole register may be loaded from stack that's only partly written.
  is_whole = machine.kind == :whole_register
  var padding = 0
  for offset in trace.lowest_stack_pointer..floor {
    if trace.values.has(:stack(offset)) or (is_whole and trace.cells_read.has(:stack(offset))) {
      continue
    }

    // The only unused bytes are at the bottom, and are too few to give back.
    expect offset == trace.lowest_stack_pointer + padding
    padding += 1
    expect padding < machine.stack_alignment
  }

  if is_whole or request.moves.any(move => move.from is :widened(_)) {
    expect plan.scratch.stack_bytes - padding <= 4 * (machine.widths.max() else 0)
  }

  var moved = Set<Cell>(), destination_registers = Set<Int>(), settled_registers = Set<Int>()
  var wanted = Set<Value>()
  for move in request.moves {
    for wish in wishes(request, move) {
      (to, value) = wish
      expect trace.value(to) == value
      wanted.add(value)
      is_in_place = move.from is :place(_) and value == :original(to)
      if is_in_place { expect not trace.values.has(to) } else { moved.add(to) }
      if to is :register(number, _) {
        destination_registers.add(number)
        if is_in_place { settled_registers.add(number) }
      }
    }
  }

  // A register may be saved whatever it holds, but stack that no move names may not even exist.
  // For a whole register, a load may also take in any bytes below the caller's.
  for value in trace.values_read {
    is_ours = value is :lost or (value is :original(:stack(offset)) and offset < request.old_stack)
    expect wanted.has(value) or value is :original(:register(_, _)) or (is_whole and is_ours)
  }

  // So `max_moved_bytes` limits a plan's size. At worst, each byte goes to scratch space and on
  // from there, each time by way of a register that's saved and restored. Each of those steps
  // may take five to get at a part of a whole register.
  expect plan.instructions.size <= (if is_whole { 40 } else { 8 }) * moved.size + 2

  var scratch_registers = Set<Int>()
  for written, _ in trace.values {
    match written {
      :register(number, _) => {
        expect not request.protected.any(protected => protected == number)
        expect moved.has(written) or not settled_registers.has(number)
        if not destination_registers.has(number) { scratch_registers.add(number) }
      }
      :stack(offset) => expect offset < request.old_stack and (moved.has(written) or offset < floor)
    }
  }

  expect plan.scratch.registers.map(number => Int(number)) == scratch_registers.keys().sorted()
}
