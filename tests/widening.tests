// Moves that widen an integer, on both kinds of machine.

import ../machine { Kind, Machine, Signedness, register, stack }
import ../request { Move, Request, constant, move, widen }
import ../shuffle { plan }
import ../simulator { Simulator }
import ./helpers { checked, four_words, listing }

fn roomy(moves: [Move]) -> Request {
  Request { moves, protected: [], old_stack: 16, new_stack: 16, spare_stack: 32 }
}

test "only 1, 2 or 4 bytes can be widened, to a larger 2, 4 or 8" {
  (from, to) = each((3, 8), (4, 4), (4, 2), (0, 0), (0, 2), (1, 3), (4, 16), (8, 16))
  moves = [constant(0, register(0), 1), widen(stack(0), stack(0), from, to, each(Signedness.all))]
  expect plan(four_words(each(Kind.all)), roomy(moves)) fails :bad_widening(1)
}

test "an added zero agrees with a constant zero, and a sign doesn't" {
  machine = four_words(each(Kind.all))
  zero = constant(0, register(1, offset: 4), 4)
  _ = checked(machine, roomy([widen(register(0), register(1), 4, 8, :unsigned), zero]))
  expect plan(machine, roomy([
    widen(register(0), register(1), 4, 8, :signed),
    zero,
  ])) fails :conflict(0, 1)
}

test "a sign agrees only with the sign of the same source byte" {
  machine = four_words(each(Kind.all))
  first = widen(stack(8), stack(0), 2, 8, :signed)
  _ = checked(machine, roomy([first, widen(stack(9), stack(1), 1, 4, :signed)]))
  _ = checked(machine, roomy([first, widen(stack(8), stack(0), 2, 4, :signed)]))
  other = each(
    widen(stack(8), stack(0), 2, 4, :unsigned),
    widen(stack(8), stack(0), 1, 4, :signed),
    move(stack(9), stack(2), 1),
  )

  expect plan(machine, roomy([first, other])) fails :conflict(0, 1)
}

test "a widening's larger width has to exist and be writable, even at its own source" {
  machine = Machine.new([8, 4, 1], each(Kind.all))
  in_slot = [widen(stack(0), stack(0), 4, 8, :signed)]
  expect plan(machine, Request {
    ..roomy(in_slot),
    old_stack: 4,
    new_stack: 4,
  }) fails :writes_callers_stack(0)

  in_r0 = roomy([widen(register(0), register(0), 4, 8, :unsigned)])
  expect plan(machine, Request { ..in_r0, protected: [0] }) fails :writes_protected(0)
  expect plan(machine, Request { ..in_r0, max_moved_bytes: 7 }) fails :too_large
  _ = checked(machine, Request { ..in_r0, max_moved_bytes: 8 })

  expect plan(machine, roomy([
    widen(register(1), register(1), 4, 8, :signed),
  ])) fails :outside_register(0)
  expect plan(machine, roomy([
    widen(register(2), register(0), 2, 8, :signed),
  ])) fails :outside_register(0)
  _ = checked(machine, roomy([widen(register(2), register(0), 1, 8, :signed)]))
}

test "a widening doesn't write the bytes that another move keeps in place" {
  signedness = each(Signedness.all)
  in_slot = [widen(stack(0), stack(0), 4, 8, signedness), move(stack(2), stack(2), each(1, 2))]
  _ = checked(four_words(each(Kind.all)), roomy(in_slot))

  in_r0 =
    roomy([widen(register(0), register(0), 4, 8, signedness), move(register(0), register(0), 4)])
  _ = checked(four_words(:byte_addressed), in_r0)
  expect plan(four_words(:whole_register), in_r0) fails :destroys_argument(0)
}

test "a register that's widened where it is can be the only one to carry the rest" {
  moves = [
    widen(register(0), register(0), 1, 8, :signed),
    widen(stack(0), stack(8), 2, 8, :signed),
    widen(stack(8), stack(0), 4, 8, each(Signedness.all)),
  ]

  _ = checked(four_words(each(Kind.all)), Request { ..roomy(moves), protected: [1, 2, 3] })
}

test "two registers trade places and are both widened, in three instructions" {
  machine = four_words(each(Kind.all))
  request = Request {
    moves: [
      widen(register(0), register(1), 1, 8, :signed),
      widen(register(1), register(0), 2, 4, :unsigned),
    ],
    protected: [],
  }

  expect listing(machine, request) == ["move.2 r1 -> r2", "sext.1.8 r0 -> r1", "zext.2.4 r2 -> r0"]
  var simulator = Simulator.new(machine, used: 0, room: 0)
  simulator.write(register(0), [0x80])
  simulator.write(register(1), [0x01, 0x80])
  simulator.run(plan(machine, request).instructions)
  expect simulator.read(register(1), 8).le64(0) == 0xffff_ffff_ffff_ff80
  expect simulator.read(register(0), 4).le32(0) == 0x0000_8001
}

test "a slot is widened where it is in two instructions, and a register in one" {
  machine = four_words(each(Kind.all))
  moves = [widen(stack(0), stack(0), 4, 8, :signed)]
  request = Request { moves, protected: [], old_stack: 8, new_stack: 8 }
  expect listing(machine, request) == ["sext.4.8 [sp+0] -> r0", "store.8 r0 -> [sp+0]"]
  var simulator = Simulator.new(machine, used: 8, room: 0)
  simulator.write(stack(0), u32(0xffff_fffe).le_bytes())
  simulator.run(plan(machine, request).instructions)
  expect simulator.read(stack(0), 8).le64(0) == 0xffff_ffff_ffff_fffe

  in_r0 = Request { moves: [widen(register(0), register(0), 4, 8, :unsigned)], protected: [] }
  expect listing(machine, in_r0) == ["zext.4.8 r0 -> r0"]
}

test "a widening waits for a move that reads the bytes it adds" {
  moves = [widen(stack(0), stack(0), 4, 8, :signed), move(stack(4), stack(8), 4)]
  expect listing(four_words(each(Kind.all)), roomy(moves)) == [
    "load.4 [sp+4] -> r0",
    "store.4 r0 -> [sp+8]",
    "sext.4.8 [sp+0] -> r0",
    "store.8 r0 -> [sp+0]",
  ]
}
