// What a request asks for and what instructions do, a byte at a time, in the words that the claims
// on `plan` use. None of this runs, and it calls nothing of the planner's.
//
// A value is named by where it came from, so a claim holds whatever the machine has in it.

pub module

import ./machine { Instruction, Kind, Machine, Place, Signedness, max_immediate, max_width }
import ./request { Move, Narrow, Refusal, Request, is_permitted }

// A byte of the machine. One on the stack is counted from the old stack pointer.
pub spec type Cell = register(number: Int, offset: Int) | stack(offset: Int)

// A sign is 0xff if the top bit of what was first in that cell is set, and otherwise 0.
pub spec type Value = original(Cell) | sign(Cell) | constant(Int) | lost

pub spec fn sign_byte(byte: Int) -> Int {
  if byte >= 0x80 { 0xff } else { 0 }
}

// What a widening adds above a value's top byte.
pub spec fn added_above(top: Value, signedness: Signedness) -> Value {
  if signedness == :unsigned { return :constant(0) }
  match top {
    :original(at) | :sign(at) => :sign(at)
    :constant(byte) => :constant(sign_byte(byte))
    :lost => :lost
  }
}

// One byte of the value that starts at a place.
pub spec fn cell(place: Place, stack_pointer: Int, byte: Int) -> Cell {
  match place {
    :register(lane) => :register(lane.register, lane.offset + byte)
    :stack(offset) => :stack(stack_pointer + offset + byte)
  }
}

// A constant is stored with its least significant byte first, and followed by zeros.
pub spec fn byte_of(number: u64, byte: Int) -> Int {
  if 0 <= byte < 8 { (number >> (8 * byte)) & 0xff } else { 0 }
}

pub spec fn fits(number: u64, width: Int) -> Bool {
  width >= 8 or (width >= 0 and number >> (8 * width) == 0)
}

pub spec fn exists(machine: Machine, place: Place, width: Int) -> Bool {
  :register(lane) = place else return true
  lane.register < machine.widths.size and lane.offset + width <= machine.widths[lane.register]
}

// Where a move reads, and how many bytes.
pub spec fn source_of(move: Move) -> Place? {
  match move.from {
    :place(place) => place
    :widened(narrow) => narrow.place
    :constant(_) => none
  }
}

pub spec fn source_width(move: Move) -> Int {
  if move.from is :widened(narrow) { narrow.width } else { move.width }
}

pub spec fn is_on_machine(machine: Machine, move: Move) -> Bool {
  exists(machine, move.to, move.width)
    and if source_of(move) is some(from) { exists(machine, from, source_width(move)) }
}

pub spec fn is_too_far(move: Move) -> Bool {
  (move.to is :stack(to) and to > Size.largest())
    or (source_of(move) is some(:stack(from)) and from > Size.largest())
}

pub spec fn is_too_wide(move: Move) -> Bool {
  move.from is :constant(number) and not fits(number, move.width)
}

pub spec fn is_bad_widening(move: Move) -> Bool {
  move.from is :widened(narrow)
    and not (narrow.width is 1 | 2 | 4 and move.width is 2 | 4 | 8 and narrow.width < move.width)
}

// What instructions do.

// What an instruction copies, and where to. One that adjusts the stack pointer copies nothing.
pub spec fn as_move(instruction: Instruction) -> Move? {
  match instruction {
    :move(from, to, width) => Move { from: :place(:register(from)), to: :register(to), width }
    :load(from, to, width) => Move { from: :place(:stack(from)), to: :register(to), width }
    :store(from, to, width) => Move { from: :place(:register(from)), to: :stack(to), width }
    :set(value, to, width) => Move { from: :constant(value), to, width }
    :widen(place, to, from_width, width, signedness) => Move {
      from: :widened(Narrow { place, width: from_width, signedness }),
      to: :register(to),
      width,
    }
    :adjust_stack(_) => none
  }
}

pub spec fn is_inside_register(place: Place) -> Bool {
  place is :register(lane) and lane.offset > 0
}

pub spec fn names_inside_register(move: Move) -> Bool {
  is_inside_register(move.to) or (source_of(move) is some(from) and is_inside_register(from))
}

pub spec fn is_aligned(machine: Machine, bytes: Int) -> Bool {
  bytes % machine.stack_alignment == 0
}

// Whether an instruction names only register bytes that exist and that this kind of machine can
// name, any constant fits it, any widening has widths that it can have, and any adjustment keeps
// the stack pointer aligned.
pub spec fn can_run(machine: Machine, instruction: Instruction) -> Bool {
  if instruction is :adjust_stack(bytes) { return is_aligned(machine, bytes) }
  move = as_move(instruction) else return true
  is_on_machine(machine, move)
    and not (machine.kind == :whole_register and names_inside_register(move))
    and not is_too_wide(move)
    and not is_bad_widening(move)
    and (move.from is :place(_) or move.width <= max_immediate)
}

pub spec fn stack_pointer_after(instructions: [Instruction]) -> Int {
  last = instructions.last() else return 0
  stack_pointer_after(instructions[..instructions.size - 1])
    + if last is :adjust_stack(bytes) { bytes } else { 0 }
}

// Whether the stack pointer goes down to `lowest` and no further, and ends at `last`. It may only
// fall in the first instruction, and rise in the last.
pub spec fn moves_stack_pointer(instructions: [Instruction], lowest: Int, last: Int) -> Bool {
  stack_pointer_after(instructions) == last
    and (every count in 0..=instructions.size {
      stack_pointer_after(instructions[..count]) >= lowest
    })
    and (any count in 0..=instructions.size {
      stack_pointer_after(instructions[..count]) == lowest
    })
    and every index, instruction in instructions {
      if instruction is :adjust_stack(bytes) {
        index == if bytes < 0 { 0 } else { instructions.size - 1 }
      }
    }
}

// Which byte of a move's destination a cell is, if it's any.
pub spec fn position_in(move: Move, stack_pointer: Int, at: Cell) -> Int? {
  byte = match at {
    :register(_, offset) => offset - if move.to is :register(lane) { lane.offset } else { 0 }
    :stack(offset) => offset - stack_pointer - if move.to is :stack(start) { start } else { 0 }
  }

  if 0 <= byte < move.width and cell(move.to, stack_pointer, byte) == at { byte } else { none }
}

// Whether any of the instructions writes a cell, even with the value that it had.
pub spec fn is_written(instructions: [Instruction], at: Cell) -> Bool {
  last = instructions.last() else return false
  earlier = instructions[..instructions.size - 1]
  is_written(earlier, at)
    or (as_move(last) is some(move)
      and position_in(move, stack_pointer_after(earlier), at) is not none)
}

pub spec fn writes_register(instructions: [Instruction], register: Int) -> Bool {
  any offset in 0..max_width { is_written(instructions, :register(register, offset)) }
}

// Whether a write to a place destroys a cell, if that isn't one of the bytes that it writes.
pub spec fn destroys(kind: Kind, to: Place, at: Cell) -> Bool {
  kind == :whole_register
    and to is :register(lane)
    and at is :register(number, _)
    and number == lane.register
}

// What a cell holds once the instructions have run. Whatever falls below the stack pointer is lost,
// and so is whatever a write destroys.
pub spec fn value_after(kind: Kind, instructions: [Instruction], at: Cell) -> Value {
  stack_pointer = stack_pointer_after(instructions)
  if at is :stack(offset) and offset < stack_pointer { return :lost }
  last = instructions.last() else return :original(at)
  earlier = instructions[..instructions.size - 1]
  move = as_move(last) else return value_after(kind, earlier, at)
  byte = position_in(move, stack_pointer, at) else {
    return if destroys(kind, move.to, at) { :lost } else { value_after(kind, earlier, at) }
  }

  match move.from {
    :place(from) => value_after(kind, earlier, cell(from, stack_pointer, byte))
    :widened(from) => {
      value = value_after(kind, earlier, cell(from.place, stack_pointer, min(byte, from.width - 1)))
      if byte < from.width { value } else { added_above(value, from.signedness) }
    }
    :constant(number) => :constant(byte_of(number, byte))
  }
}

// What a request asks for.

// Where one byte of a move goes.
pub spec fn destination(request: Request, move: Move, byte: Int) -> Cell {
  cell(move.to, request.old_stack - request.new_stack, byte)
}

// What should end up there.
pub spec fn wish(move: Move, byte: Int) -> Value {
  match move.from {
    :place(place) => :original(cell(place, 0, byte))
    :widened(from) if byte < from.width => :original(cell(from.place, 0, byte))
    :widened(from) => added_above(:original(cell(from.place, 0, from.width - 1)), from.signedness)
    :constant(number) => :constant(byte_of(number, byte))
  }
}

pub spec fn is_in_place(request: Request, move: Move) -> Bool {
  move.from is :place(from) and cell(from, 0, 0) == destination(request, move, 0)
}

pub spec fn is_destination(request: Request, at: Cell) -> Bool {
  any move in request.moves {
    any byte in 0..move.width { destination(request, move, byte) == at }
  }
}

pub spec fn is_destination_register(request: Request, register: Int) -> Bool {
  any move in request.moves {
    move.width > 0 and move.to is :register(lane) and lane.register == register
  }
}

pub spec fn is_source_register(request: Request, register: Int) -> Bool {
  any move in request.moves {
    move.width > 0 and source_of(move) is some(:register(lane)) and lane.register == register
  }
}

pub spec fn holds_argument_in_place(request: Request, register: Int) -> Bool {
  any move in request.moves {
    move.width > 0
      and move.from == :place(move.to)
      and move.to is :register(lane)
      and lane.register == register
  }
}

// Whether a cell is in a protected register or the caller's own stack.
pub spec fn is_protected(request: Request, at: Cell) -> Bool {
  match at {
    :register(number, _) => any register in request.protected { register == number }
    :stack(offset) => offset >= request.old_stack
  }
}

// The start of the larger argument area.
pub spec fn bottom(request: Request) -> Int { min(0, request.old_stack - request.new_stack) }

// When it may be refused.

// Whether two moves want different values in the same byte.
pub spec fn conflicts(request: Request, a: Move, b: Move) -> Bool {
  any i in 0..a.width {
    any j in 0..b.width {
      destination(request, a, i) == destination(request, b, j) and wish(a, i) != wish(b, j)
    }
  }
}

pub spec fn moved_bytes(request: Request, move: Move) -> Int {
  if is_in_place(request, move) { 0 } else { move.width }
}

// Whether a move can't be made without destroying an argument that's in place.
pub spec fn destroys_argument(machine: Machine, request: Request, move: Move) -> Bool {
  machine.kind == :whole_register
    and move.width > 0
    and move.from != :place(move.to)
    and move.to is :register(lane)
    and holds_argument_in_place(request, lane.register)
}

// Whether the request really has the fault that a refusal names.
pub spec fn has_fault(machine: Machine, request: Request, refusal: Refusal) -> Bool {
  moves = request.moves
  match refusal {
    :unknown_protected(register) =>
      request.protected.has(register) and register >= machine.widths.size
    :outside_register(at) => at < moves.size and not is_on_machine(machine, moves[at])
    :outside_stack(at) => at < moves.size and is_too_far(moves[at])
    :constant_too_wide(at) => at < moves.size and is_too_wide(moves[at])
    :bad_widening(at) => at < moves.size and is_bad_widening(moves[at])
    :writes_protected(at) =>
      at < moves.size and moves[at].to is :register(_) and not is_permitted(request, moves[at])
    :writes_callers_stack(at) =>
      at < moves.size and moves[at].to is :stack(_) and not is_permitted(request, moves[at])
    :destroys_argument(at) => at < moves.size and destroys_argument(machine, request, moves[at])
    :conflict(a, b) => a < b < moves.size and conflicts(request, moves[a], moves[b])
    :too_large => moves.sum(move => moved_bytes(request, move)) > request.max_moved_bytes
    :not_enough_scratch => false
    :misaligned_areas => not is_aligned(machine, request.old_stack - request.new_stack)
  }
}

pub spec fn widens(request: Request) -> Bool {
  any move in request.moves { move.from is :widened(_) }
}

// Whether a request is for copies and constants alone, on a byte-addressed machine.
pub spec fn is_plain(machine: Machine, request: Request) -> Bool {
  machine.kind == :byte_addressed and not widens(request)
}

// Whether all that has to move is copied from stack to stack.
pub spec fn only_copies_within_stack(request: Request) -> Bool {
  every move in request.moves {
    moved_bytes(request, move) == 0 or (move.from is :place(:stack(_)) and move.to is :stack(_))
  }
}

// Whether there's a register that isn't protected and holds no argument in place, and enough else.
// For a plain request, either that register has two bytes or more and no move uses it, or two bytes
// of spare stack are offered. For any other, it's as wide as every widening, and the spare stack is
// four times as wide as any register. Spare stack that's less than the alignment is of no use.
pub spec fn has_enough_scratch(machine: Machine, request: Request) -> Bool {
  any number, width in machine.widths {
    is_spare = width >= 2
      and not is_source_register(request, number)
      and not is_destination_register(request, number)
    not is_protected(request, :register(number, 0))
      and not holds_argument_in_place(request, number)
      and if is_plain(machine, request) {
        is_spare or request.spare_stack >= max(2, machine.stack_alignment)
      } else {
        (every move in request.moves { move.from is not :widened(_) or move.width <= width })
          and every other in machine.widths {
            request.spare_stack >= max(4 * other, machine.stack_alignment)
          }
      }
  }
}
