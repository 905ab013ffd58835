import ./bench/blocks { swapped_blocks }
import ./machine { register, stack }
import ./request { Move, constant, move }
import ./tests/helpers { checked, listing, printed, swap_of }

// Four general registers, and a vector register.
const small = Machine.new([8, 8, 8, 8, 16])

fn same_size(moves: [Move], protected: [Register] = [], spare_stack: Size = 0) -> Request {
  Request { moves, protected, old_stack: 64, new_stack: 64, spare_stack }
}

test "a constant is inserted before the other arguments" {
  made = checked(small, same_size([
    constant(42, register(0), 8),
    move(register(0), register(1), 8),
    move(register(1), register(2), 8),
  ]))

  expect printed(made) == ["move.8 r1 -> r2", "move.8 r0 -> r1", "set.8 0x2a -> r0"]
  expect made.scratch == Scratch { registers: [], stack_bytes: 0 }
}

test "README.md's example gets the plan that it shows" {
  moves = swap_of(register(0), register(1), 8)
    + [move(stack(0), stack(0), 4), move(stack(4), stack(4), 4), constant(7, stack(8), 8)]
  spare_stack = each(0, 64)
  made = checked(small, Request { moves, protected: [3], old_stack: 8, new_stack: 16, spare_stack })
  expect made.scratch == Scratch { registers: [2], stack_bytes: 0 }
  expect printed(made) == [
    "sp -= 8",
    "load.8 [sp+8] -> r2",
    "store.8 r2 -> [sp+0]",
    "move.8 r1 -> r2",
    "move.8 r0 -> r1",
    "move.8 r2 -> r0",
    "set.8 0x7 -> [sp+8]",
  ]
}

test "arguments that are in place cost nothing, though the stack shrinks" {
  moves = [move(register(0), register(0), 8), move(stack(16), stack(0), 8)]
  expect listing(small, Request { moves, protected: [], old_stack: 24, new_stack: 8 })
    == ["sp += 16"]
}

test "an adapter copies adjacent arguments out of its caller's stack together" {
  moves = [move(stack(8), stack(0), 4), move(stack(12), stack(4), 4), move(stack(16), stack(8), 8)]
  made = checked(small, Request { moves, protected: [], new_stack: 16 })
  expect printed(made) == ["sp -= 16", "load.16 [sp+24] -> r4", "store.16 r4 -> [sp+0]"]
  expect made.scratch.registers == [4]
}

test "a block slides over itself, in either direction" {
  distance = each(1, 3, 8, 17)
  (from, to) = each((0, distance), (distance, 0))
  _ = checked(small, same_size([move(stack(from), stack(to), 47)], protected: each([], [4])))
}

test "a register carries a copy before it gets its own argument" {
  moves = [move(stack(32), register(0), 8), move(stack(8), stack(0), 8)]
  expect listing(small, same_size(moves, protected: [1, 2, 3, 4]))
    == ["load.8 [sp+8] -> r0", "store.8 r0 -> [sp+0]", "load.8 [sp+32] -> r0"]
}

test "a copy between stack slots is refused if no register may be written" {
  moves = [move(register(0), register(0), 8), move(stack(8), stack(0), 8)]
  expect checked(
    small,
    same_size(moves, protected: [1, 2, 3, 4], spare_stack: 64),
  ) fails :not_enough_scratch
}

test "two registers are swapped through a third" {
  made = checked(small, same_size(swap_of(register(0), register(1), 8), protected: [2]))
  expect printed(made) == ["move.8 r1 -> r3", "move.8 r0 -> r1", "move.8 r3 -> r0"]
  expect made.scratch == Scratch { registers: [3], stack_bytes: 0 }
}

test "a swap with no scratch space is refused" {
  expect checked(small, same_size(swap_of(register(0), register(1), 8), protected: [
    2, 3, 4,
  ])) fails :not_enough_scratch
  expect checked(small, same_size(swap_of(register(0), stack(0), 8), protected: [
    1, 2, 3, 4,
  ])) fails :not_enough_scratch
}

test "a register that's waiting for a constant breaks a cycle" {
  moves = swap_of(register(0), register(1), 8) + [constant(1, register(3), 8)]
  expect checked(small, same_size(moves)).scratch.registers == []
}

test "a cycle is broken at a copy between stack slots, which costs nothing more" {
  moves = [
    move(register(0), stack(0), 8),
    move(stack(0), stack(8), 8),
    move(stack(8), register(0), 8),
  ]

  made = checked(small, same_size(moves, protected: [2, 3, 4]))
  expect made.instructions.size == 4 and made.scratch.registers == [1]
}

test "two values in one register trade places" {
  made = checked(small, same_size(swap_of(register(0), register(0, offset: 4), 4)))
  expect printed(made) == ["move.4 r0+4 -> r1", "move.4 r0 -> r0+4", "move.4 r1 -> r0"]
}

test "two blocks of any sizes trade places, with two registers" {
  first = each(1..32)
  second = each(1..32)
  moves = swapped_blocks(first, second)
  _ = checked(small, same_size(moves, protected: each([0, 1, 2], [0, 1, 4])))
}

test "two stack slots are swapped through the halves of one register" {
  made = checked(small, same_size(swap_of(stack(0), stack(16), 8), protected: [0, 1, 2, 3]))
  expect printed(made) == [
    "load.8 [sp+16] -> r4+8",
    "load.8 [sp+0] -> r4",
    "store.8 r4 -> [sp+16]",
    "store.8 r4+8 -> [sp+0]",
  ]
}

test "with no free register, a cycle is broken on the spare stack" {
  made = checked(small, same_size(swap_of(register(0), register(1), 8), [2, 3, 4], spare_stack: 64))
  expect printed(made)
    == ["sp -= 8", "store.8 r1 -> [sp+0]", "move.8 r0 -> r1", "load.8 [sp+0] -> r0", "sp += 8"]
  expect made.scratch == Scratch { registers: [], stack_bytes: 8 }
}

test "a register that's in use is saved once for several copies, and restored" {
  // r0 can't wait for its argument, since the copies overwrite that.
  moves = [move(stack(0), register(0), 8), move(stack(8), stack(0), 16)]
  expect checked(small, same_size(moves, [1, 2, 3, 4])) fails :not_enough_scratch
  expect listing(small, same_size(moves, [1, 2, 3, 4], spare_stack: 8)) == [
    "sp -= 8",
    "load.8 [sp+8] -> r0",
    "store.8 r0 -> [sp+0]",
    "load.8 [sp+16] -> r0",
    "store.8 r0 -> [sp+8]",
    "load.8 [sp+24] -> r0",
    "store.8 r0 -> [sp+16]",
    "load.8 [sp+0] -> r0",
    "sp += 8",
  ]
}

test "a value that goes to two places breaks its own cycle" {
  moves = swap_of(register(0), register(1), 8) + [move(register(0), stack(0), 8)]
  expect listing(small, same_size(moves, protected: [2, 3, 4]))
    == ["store.8 r0 -> [sp+0]", "move.8 r1 -> r0", "load.8 [sp+0] -> r1"]
}
