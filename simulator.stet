// Runs instructions on a simulated machine.

pub module

part proofs/simulator

import ./effect {
  Cell, Value, as_move, byte_of, cell, destination, destroys, is_bad_widening, wish, position_in,
  sign_byte, stack_pointer_after, value_after,
}
import ./machine {
  Alignment, Instruction, Kind, Machine, Place, Signedness, can_widen, max_immediate,
}
import ./request { Move, Request }

// Why an instruction couldn't run. It has changed nothing.
pub type Fault =
  | no_such_place(Place)
  | inside_register(Place)
  | bad_constant
  | bad_widening
  | stack_exhausted
  | misaligned_stack

Fault is Shown {
  fn text(self) -> Text {
    match self {
      :no_such_place(place) => "the value at {place} isn't inside a register or the stack"
      :inside_register(place) => "this machine can't name {place}, which is inside a register"
      :bad_constant => "the constant doesn't fit its instruction"
      :bad_widening => "the instruction doesn't widen 1, 2 or 4 bytes to a larger 2, 4 or 8"
      :stack_exhausted => "the stack pointer would leave the stack"
      :misaligned_stack => "the adjustment isn't a multiple of the machine's stack alignment"
    }
  }
}

// What the stack holds where it has been given up. On a real machine, an interrupt or a signal
// handler may write anything below the stack pointer. On a whole-register machine, it's also what a
// write leaves in the rest of its register.
pub const junk: u8 = 0xdd

pub type Simulator {
  pub readonly kind: Kind,
  pub readonly stack_alignment: Alignment,
  pub readonly registers: List<List<u8>>,
  pub readonly memory: List<u8>,
  pub readonly stack_pointer: Size,  // A position in memory.
} where stack_pointer <= memory.size

// Starts with zeros in the registers and in the `used` bytes from the stack pointer up. The stack
// can grow by `room` bytes. The stack pointer is taken to be aligned, whatever those sizes are.
pub fn Simulator.new(machine: Machine, used: Size, room: Size) -> Simulator {
  var memory = List.filled(room, junk)
  memory.grow_by(used, 0)
  registers = machine.widths.map(width => List.filled(width, u8(0)))
  Simulator {
    kind: machine.kind,
    stack_alignment: machine.stack_alignment,
    registers,
    memory,
    stack_pointer: room,
  }
}

// `read` and `write` aren't instructions, so they reach any bytes on either kind of machine.
pub fn Simulator.read(self, place: Place, width: Size) -> List<u8> fails Fault {
  claim if succeeds {
    result.size == width
      and every byte in 0..width { @byte_at(cell(place, @stack_pointer, byte)) == result[byte] }
  }

  bytes = match place {
    :register(lane) => @registers.get(lane.register)?.slice(lane.offset, lane.offset + width)
    :stack(offset) => @memory[@stack_pointer..].slice(offset, offset + width)
  }

  copy (bytes else fail :no_such_place(place))
}

pub fn Simulator.write(edit self, place: Place, bytes: [u8]) fails Fault {
  spec move = Move { from: :constant(0), to: place, width: bytes.size }
  claim if succeeds { @kind == old @kind and @stack_pointer == old @stack_pointer }
  claim if succeeds {
    every at: Cell {
      @byte_at(at)
        == if position_in(move, @stack_pointer, at) is some(byte) {
          bytes[byte]
        } else {
          (old self).byte_at(at)
        }
    }
  }

  match place {
    :register(lane) => {
      edit register = @registers.get(lane.register) else fail :no_such_place(place)
      if lane.offset + bytes.size > register.size { fail :no_such_place(place) }
      register[lane.offset..lane.offset + bytes.size].copy_from(bytes)
    }
    :stack(offset) => {
      start = @stack_pointer + offset
      if start + bytes.size > @memory.size { fail :no_such_place(place) }
      @memory[start..start + bytes.size].copy_from(bytes)
    }
  }
}

// Runs the instructions in order, and stops at the first fault.
pub fn Simulator.run(edit self, instructions: [Instruction]) fails Fault {
  // It does what effect.stet says, so what's proved of a plan is true of a run that has no fault.
  claim if succeeds { @has_run(old self, instructions) }

  for index, instruction in instructions {
    // So far the simulator agrees with effect.stet.
    invariant @has_run(old self, instructions[..index])

    spec before = self
    @step(instruction)
    proof one_more_instruction(old self, before, self, instructions[..index + 1])
  }
}

pub fn Simulator.step(edit self, instruction: Instruction) fails Fault {
  claim if succeeds { @has_stepped(old self, instruction) }
  claim @stack_alignment == old @stack_alignment
  claim if instruction is :adjust_stack(bytes) and bytes % @stack_alignment != 0 {
    fails :misaligned_stack and identical(self, old self)
  } else {
    never fails :misaligned_stack
  }

  match instruction {
    :move(from, to, width) => @put(:register(to), @fetch(:register(from), width))
    :load(from, to, width) => @put(:register(to), @fetch(:stack(from), width))
    :store(from, to, width) => @put(:stack(to), @fetch(:register(from), width))
    :set(value, to, width) => {
      if width > max_immediate or value.bit_width() > 8 * width { fail :bad_constant }
      @put(to, value.le_bytes()[..width])
    }
    :widen(from, to, from_width, width, signedness) => {
      if not can_widen(from_width, width) { fail :bad_widening }
      var bytes = @fetch(from, from_width)
      is_negative = signedness == :signed and bytes[from_width - 1] >= 0x80
      bytes.grow_to(width, if is_negative { 0xff } else { 0 })
      @put(:register(to), bytes)
    }
    :adjust_stack(bytes) => {
      if bytes % @stack_alignment != 0 { fail :misaligned_stack }
      if not (-@stack_pointer <= bytes <= @memory.size - @stack_pointer) { fail :stack_exhausted }
      if bytes > 0 { @memory[@stack_pointer..@stack_pointer + bytes].fill(junk) }
      @stack_pointer += bytes
    }
  }
}

// Reads as an instruction does.
fn Simulator.fetch(self, place: Place, width: Size) -> List<u8> fails Fault {
  if not @kind.can_name(place) { fail :inside_register(place) }
  @read(place, width)
}

// Writes as an instruction does.
fn Simulator.put(edit self, place: Place, bytes: [u8]) fails Fault {
  if not @kind.can_name(place) { fail :inside_register(place) }
  @write(place, bytes)
  if @kind == :whole_register and place is :register(lane) {
    @registers[lane.register][bytes.size..].fill(junk)
  }
}
