// Plans for whole-register machines.

import ../machine { register, stack }
import ../request { Request, constant, move }
import ../shuffle { Scratch, plan }
import ../simulator { Simulator }
import ./helpers { checked, four_words, listing, swap_of }

test "nothing else can go in a register that holds an argument in place" {
  machine = four_words(:whole_register)
  kept = move(register(0), register(0), 4)
  added = move(register(1), register(0, offset: 4), 4)
  request = Request { moves: [kept, added], protected: [], spare_stack: each(0, 32) }
  expect plan(machine, request) fails :destroys_argument(1)
  expect listing(four_words(:byte_addressed), request) == ["move.4 r1 -> r0+4"]

  moves = [constant(0, register(0, offset: 7), 1), kept]
  expect plan(machine, Request { ..request, moves }) fails :destroys_argument(0)
}

test "a register can hold several arguments in place, and still be read" {
  machine = four_words(:whole_register)
  moves = [
    move(register(0), register(0), 2),
    move(register(0, offset: 4), register(0, offset: 4), 2),
    move(register(1), register(0), 0),
    move(register(0), register(1), 8),
  ]

  expect listing(machine, Request { moves, protected: [] }) == ["move.8 r0 -> r1"]
}

test "two values are packed into one register by way of the spare stack" {
  machine = four_words(:whole_register)
  moves = [move(register(0), register(2), 4), move(register(1), register(2, offset: 4), 4)]
  expect plan(machine, Request { moves, protected: [] }) fails :not_enough_scratch

  request = Request { moves, protected: [], spare_stack: 32 }
  made = checked(machine, request)
  var simulator = Simulator.new(machine, used: 0, room: 32)
  simulator.write(register(0), u32(0x1111_1111).le_bytes())
  simulator.write(register(1), u32(0x2222_2222).le_bytes())
  simulator.run(made.instructions)
  expect simulator.read(register(2), 8).le64(0) == 0x2222_2222_1111_1111
  expect simulator.stack_pointer == 32
}

test "three bytes are stored without touching the rest of the slot" {
  machine = four_words(:whole_register)
  moves = [move(register(0), stack(0), 3)]
  request = Request { moves, protected: [0], old_stack: 8, new_stack: 8, spare_stack: 32 }
  expect listing(machine, request) == [
    "sp -= 4",
    "store.2 r0 -> [sp+4]",
    "store.4 r0 -> [sp+0]",
    "load.1 [sp+2] -> r1",
    "store.1 r1 -> [sp+6]",
    "sp += 4",
  ]
}

test "six of the caller's bytes are loaded without reading the two after them" {
  machine = four_words(:whole_register)
  request = Request { moves: [move(stack(0), register(0), 6)], protected: [] }
  expect plan(machine, request) fails :not_enough_scratch
  expect listing(machine, Request { ..request, spare_stack: 32 }) == [
    "sp -= 8",
    "load.4 [sp+8] -> r0",
    "store.4 r0 -> [sp+0]",
    "load.2 [sp+12] -> r0",
    "store.2 r0 -> [sp+4]",
    "load.8 [sp+0] -> r0",
    "sp += 8",
  ]
}

test "one register's halves can't swap two slots, but the spare stack can" {
  machine = four_words(:whole_register)
  moves = swap_of(stack(0), stack(8), 8)
  request = Request { moves, protected: [1, 2, 3], old_stack: 16, new_stack: 16 }
  expect plan(machine, request) fails :not_enough_scratch
  expect listing(four_words(:byte_addressed), request).has("load.4 [sp+8] -> r0+4")

  roomy = Request { ..request, spare_stack: 32 }
  made = checked(machine, roomy)
  expect made.scratch.registers == [0]
}

test "three bytes go from one register to another in one move" {
  machine = four_words(:whole_register)
  request = Request { moves: [move(register(0), register(1), 3)], protected: [] }
  expect listing(machine, request) == ["move.4 r0 -> r1"]
  expect plan(machine, request).scratch == Scratch { registers: [], stack_bytes: 0 }
  expect listing(four_words(:byte_addressed), request) == ["move.2 r0 -> r1", "move.1 r0+2 -> r1+2"]
}

test "two values of odd sizes trade registers in three moves" {
  machine = four_words(:whole_register)
  moves = [move(register(0), register(1), 3), move(register(1), register(0), 7)]
  expect listing(machine, Request { moves, protected: [] }).size == 3
}

test "a load takes in the bytes after its source, as long as they're in an argument area" {
  machine = four_words(:whole_register)
  moves = [move(stack(0), register(0), 6)]
  expect listing(machine, Request { moves, protected: [], old_stack: 8, new_stack: 8 })
    == ["load.8 [sp+0] -> r0"]

  expect plan(machine, Request {
    moves,
    protected: [],
    old_stack: 7,
    new_stack: 8,
  }) fails :not_enough_scratch
}

test "a value isn't stretched past the end of the register that it comes from" {
  machine = four_words(:whole_register)
  moves = [move(register(0, offset: 5), register(1), 3)]
  expect listing(machine, Request { moves, protected: [], spare_stack: 32 }).size > 1
}

test "constants of odd sizes are set in one instruction" {
  machine = four_words(:whole_register)
  moves = each(
    [constant(0x03_0201, register(0), 3), constant(1, register(0), 1)],
    [constant(1, register(0), 1), constant(0x0302, register(0, offset: 1), 2)],
  )

  expect listing(machine, Request { moves, protected: [] }) == ["set.4 0x30201 -> r0"]
}
