// More scratch space doesn't give a worse answer.

import ../machine { Machine, Register, Width, register }
import ../request { Move, Request, move, widen }
import ../shuffle { Plan, Scratch, plan }
import ./model { expect_right }

fn checked(machine: Machine, request: Request) -> Plan {
  made = plan(machine, request)
  expect_right(machine, request, made)
  made
}

fn trade(a: Register, b: Register, width: Size) -> List<Move> {
  [move(register(a), register(b), width), move(register(b), register(a), width)]
}

test "a free 8-byte register doesn't spoil a swap of two 16-byte ones" {
  machine = Machine.new([16, 16, 8], :whole_register, stack_alignment: 16)
  request = Request { moves: trade(0, 1, 16), protected: [], spare_stack: each(16, 32, 64) }
  made = checked(machine, request)
  expect made.instructions.size == 5 and made.scratch == Scratch { registers: [], stack_bytes: 16 }
  expect made == plan(machine, Request { ..request, protected: [2] })
  expect plan(machine, Request { ..request, spare_stack: 15 }) fails :not_enough_scratch
}

test "nor do the free general registers of a real machine" {
  widths = List.filled(16, Width(8)) + List.filled(16, Width(16))
  var protected = List<Register>(), moves = trade(16, 17, 16)
  for number in 0..32 {
    if number is 3..=7 | 12..=15 | 22..=31 { protected.push(number) }
    if number is 18..=21 { moves.push(move(register(number), register(number), 16)) }
  }

  machine = Machine.new(widths, :whole_register, stack_alignment: 16)
  made = checked(machine, Request { moves, protected, spare_stack: each(16, 64) })
  expect made.instructions.size == 5 and made.scratch.stack_bytes == 16
}

test "a free 1-byte register is only used for a wide swap where that saves stack" {
  request = Request { moves: trade(0, 1, 64), protected: [], spare_stack: 256 }
  by_byte = checked(Machine.new([64, 64, 1]), request)
  expect by_byte.instructions.size == 192 and by_byte.scratch.stack_bytes == 0
  whole = checked(Machine.new([64, 64, 1], :whole_register), request)
  expect whole.instructions.size == 5 and whole.scratch.stack_bytes == 64
}

test "a free 1-byte register doesn't cost a byte-addressed machine its plan" {
  moves = [
    move(register(0), register(0), 4),
    move(register(0, offset: 8), register(0, offset: 4), 4),
    widen(register(0, offset: 4), register(0, offset: 8), 1, 2, :signed),
  ]

  _ = checked(Machine.new([16, 1]), Request { moves, protected: each([1], []), spare_stack: 3 })
}
