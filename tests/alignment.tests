// Plans for machines whose stack pointer has to stay aligned.

import ../machine { Alignment, Kind, Machine, register, stack }
import ../request { Refusal, Request, constant, move }
import ../shuffle { Scratch, plan }
import ../simulator { Simulator }
import ./model { listing }

fn aligned_to(alignment: Alignment, kind: Kind = :whole_register) -> Machine {
  Machine.new([8, 8, 8, 8], kind, alignment)
}

fn store(old_stack: Size, new_stack: Size) -> Request {
  moves = [move(register(0), stack(0), 8)]
  Request { moves, protected: [2, 3], old_stack, new_stack, spare_stack: 64 }
}

test "neither area's size has to be a multiple of the alignment" {
  expect listing(aligned_to(16), store(old_stack: 8, new_stack: 24))
    == ["sp -= 16", "store.8 r0 -> [sp+0]"]
}

test "areas that differ by other than a multiple of the alignment are refused" {
  request = store(old_stack: 0, new_stack: 8)
  expect plan(aligned_to(16), request) fails :misaligned_areas
  expect plan(aligned_to(16), Request { ..request, moves: [] }) fails :misaligned_areas
  expect listing(aligned_to(8), request) == ["sp -= 8", "store.8 r0 -> [sp+0]"]
  expect "{Refusal.misaligned_areas}"
    == "the argument areas differ in size by other than a multiple of the stack alignment"
}

fn the_swap() -> Request {
  moves = [move(register(0), register(1), 8), move(register(1), register(0), 8)]
  Request { moves, protected: [2, 3], spare_stack: 64 }
}

test "the scratch stack is rounded up, and its padding is reported but not written" {
  size: Alignment = each(16, 32, 64)
  machine = aligned_to(size, each(Kind.all))
  expect plan(machine, the_swap()).scratch == Scratch { registers: [], stack_bytes: size }
  expect listing(machine, the_swap()) == [
    "sp -= {size}",
    "store.8 r1 -> [sp+{size - 8}]",
    "move.8 r0 -> r1",
    "load.8 [sp+{size - 8}] -> r0",
    "sp += {size}",
  ]
}

test "scratch stack that's already a multiple of the alignment isn't padded" {
  expect listing(aligned_to(each(1, 8), each(Kind.all)), the_swap())
    == ["sp -= 8", "store.8 r1 -> [sp+0]", "move.8 r0 -> r1", "load.8 [sp+0] -> r0", "sp += 8"]
}

test "a plan that needs no scratch stack takes none" {
  request = Request { ..the_swap(), protected: [] }
  expect listing(aligned_to(16), request)
    == ["move.8 r1 -> r2", "move.8 r0 -> r1", "move.8 r2 -> r0"]
  expect plan(aligned_to(16), request).scratch == Scratch { registers: [2], stack_bytes: 0 }
}

test "the scratch stack goes below an area that grows" {
  var request = Request { ..the_swap(), new_stack: 16 }
  request.moves.push(constant(7, stack(0), 8))
  lines = listing(aligned_to(16), request)
  expect lines.first() == "sp -= 32" and lines.last() == "sp += 16"

  made = plan(aligned_to(16), request)
  expect made.scratch.stack_bytes == 16
  var simulator = Simulator.new(aligned_to(16), used: 0, room: 32)
  simulator.write(register(0), "first..!")
  simulator.write(register(1), "second.!")
  simulator.run(made.instructions)
  expect simulator.read(register(0), 8).utf8_lossy() == "second.!"
  expect simulator.read(register(1), 8).utf8_lossy() == "first..!"
  expect simulator.read(stack(0), 8).le64(0) == 7
}

test "the scratch stack is given up along with an area that shrinks" {
  request = Request { ..the_swap(), old_stack: 32 }
  lines = listing(aligned_to(16), request)
  expect lines.first() == "sp -= 16" and lines.last() == "sp += 48"
  expect plan(aligned_to(16), request).scratch.stack_bytes == 16
}

test "a swap with no spare stack is told to offer some" {
  _ = plan(aligned_to(1), Request { ..the_swap(), spare_stack: 0 }) catch refusal {
    expect "{refusal}"
      == "the plan needs more scratch space, such as more spare stack or another free register"
    return
  }

  panic("the swap wasn't refused")
}

test "the padding has to fit in the spare stack" {
  machine = aligned_to(16, each(Kind.all))
  expect plan(machine, Request { ..the_swap(), spare_stack: each(8, 15) }) fails :not_enough_scratch
  expect listing(machine, Request { ..the_swap(), spare_stack: 16 }).size == 5
}

test "spare stack that's too small to align is left alone, if a register will do" {
  moves = [move(stack(0), stack(8), 8), move(stack(8), stack(0), 8)]
  request = Request { moves, protected: [1, 2, 3], old_stack: 16, new_stack: 16, spare_stack: 15 }
  expect plan(aligned_to(8, :byte_addressed), request).scratch.stack_bytes == 8
  expect listing(aligned_to(16, :byte_addressed), request)
    == listing(aligned_to(1, :byte_addressed), Request { ..request, spare_stack: 0 })
}
