// Plans for machines whose stack pointer has to stay aligned.

import ../machine { Alignment, Kind, register, stack }
import ../request { Refusal, Request, constant, move }
import ../shuffle { Scratch, plan }
import ../simulator { Simulator }
import ./helpers { four_words, listing, swap_of }

fn store(old_stack: Size, new_stack: Size) -> Request {
  moves = [move(register(0), stack(0), 8)]
  Request { moves, protected: [2, 3], old_stack, new_stack, spare_stack: 64 }
}

test "neither area's size has to be a multiple of the alignment" {
  expect listing(four_words(:whole_register, 16), store(old_stack: 8, new_stack: 24))
    == ["sp -= 16", "store.8 r0 -> [sp+0]"]
}

test "areas that differ by other than a multiple of the alignment are refused" {
  machine = four_words(:whole_register, 16)
  request = store(old_stack: 0, new_stack: 8)
  expect plan(machine, request) fails :misaligned_areas
  expect plan(machine, Request { ..request, moves: [] }) fails :misaligned_areas
  expect listing(four_words(:whole_register, 8), request) == ["sp -= 8", "store.8 r0 -> [sp+0]"]
  expect "{Refusal.misaligned_areas}"
    == "the argument areas differ in size by other than a multiple of the stack alignment"
}

// No register is free, so this has to go through the stack.
const tight_swap = Request {
  moves: swap_of(register(0), register(1), 8),
  protected: [2, 3],
  spare_stack: 64,
}

test "the scratch stack is rounded up, and its padding is reported but not written" {
  size: Alignment = each(16, 32, 64)
  machine = four_words(each(Kind.all), size)
  expect plan(machine, tight_swap).scratch == Scratch { registers: [], stack_bytes: size }
  expect listing(machine, tight_swap) == [
    "sp -= {size}",
    "store.8 r1 -> [sp+{size - 8}]",
    "move.8 r0 -> r1",
    "load.8 [sp+{size - 8}] -> r0",
    "sp += {size}",
  ]
}

test "scratch stack that's already a multiple of the alignment isn't padded" {
  expect listing(four_words(each(Kind.all), each(1, 8)), tight_swap)
    == ["sp -= 8", "store.8 r1 -> [sp+0]", "move.8 r0 -> r1", "load.8 [sp+0] -> r0", "sp += 8"]
}

test "a plan that needs no scratch stack takes none" {
  machine = four_words(:whole_register, 16)
  request = Request { ..tight_swap, protected: [] }
  expect listing(machine, request) == ["move.8 r1 -> r2", "move.8 r0 -> r1", "move.8 r2 -> r0"]
  expect plan(machine, request).scratch == Scratch { registers: [2], stack_bytes: 0 }
}

test "the scratch stack goes below an area that grows" {
  machine = four_words(:whole_register, 16)
  var request = Request { ..tight_swap, new_stack: 16 }
  request.moves.push(constant(7, stack(0), 8))
  lines = listing(machine, request)
  expect lines.first() == "sp -= 32" and lines.last() == "sp += 16"

  made = plan(machine, request)
  expect made.scratch.stack_bytes == 16
  var simulator = Simulator.new(machine, used: 0, room: 32)
  simulator.write(register(0), "first..!")
  simulator.write(register(1), "second.!")
  simulator.run(made.instructions)
  expect simulator.read(register(0), 8).utf8_lossy() == "second.!"
  expect simulator.read(register(1), 8).utf8_lossy() == "first..!"
  expect simulator.read(stack(0), 8).le64(0) == 7
}

test "the scratch stack is given up along with an area that shrinks" {
  machine = four_words(:whole_register, 16)
  request = Request { ..tight_swap, old_stack: 32 }
  lines = listing(machine, request)
  expect lines.first() == "sp -= 16" and lines.last() == "sp += 48"
  expect plan(machine, request).scratch.stack_bytes == 16
}

test "a swap with no spare stack is told to offer some" {
  _ = plan(four_words(:whole_register, 1), Request { ..tight_swap, spare_stack: 0 }) catch refusal {
    expect "{refusal}"
      == "the plan needs more scratch space, such as more spare stack or another free register"
    return
  }

  panic("the swap wasn't refused")
}

test "the padding has to fit in the spare stack" {
  machine = four_words(each(Kind.all), 16)
  expect plan(machine, Request { ..tight_swap, spare_stack: each(8, 15) }) fails :not_enough_scratch
  expect listing(machine, Request { ..tight_swap, spare_stack: 16 }).size == 5
}

test "spare stack that's too small to align is left alone, if a register will do" {
  moves = swap_of(stack(0), stack(8), 8)
  request = Request { moves, protected: [1, 2, 3], old_stack: 16, new_stack: 16, spare_stack: 15 }
  expect plan(four_words(:byte_addressed, 8), request).scratch.stack_bytes == 8
  expect listing(four_words(:byte_addressed, 16), request)
    == listing(four_words(:byte_addressed, 1), Request { ..request, spare_stack: 0 })
}
