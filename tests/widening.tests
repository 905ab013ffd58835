// Moves that widen an integer, on both kinds of machine.

import ../machine { Kind, Machine, Signedness, register, stack }
import ../request { Move, Request, constant, move, widen }
import ../shuffle { plan }
import ./model { listing }

fn four_words(kind: Kind) -> Machine { Machine.new([8, 8, 8, 8], kind) }

fn roomy(moves: [Move]) -> Request {
  Request { moves, protected: [], old_stack: 16, new_stack: 16, spare_stack: 32 }
}

test "only 1, 2 or 4 bytes can be widened, to a larger 2, 4 or 8" {
  (from, to) = each((3, 8), (4, 4), (4, 2), (0, 0), (0, 2), (1, 3), (4, 16), (8, 16))
  moves = [constant(0, register(0), 1), widen(stack(0), stack(0), from, to, each(Signedness.all))]
  expect plan(four_words(each(Kind.all)), roomy(moves)) fails :bad_widening(1)
}

test "an added zero agrees with a constant zero, and a sign doesn't" {
  machine = four_words(each(Kind.all))
  zero = constant(0, register(1, offset: 4), 4)
  _ = listing(machine, roomy([widen(register(0), register(1), 4, 8, :unsigned), zero]))
  expect plan(machine, roomy([
    widen(register(0), register(1), 4, 8, :signed),
    zero,
  ])) fails :conflict(0, 1)
}

test "a sign agrees only with the sign of the same source byte" {
  machine = four_words(each(Kind.all))
  whole = widen(stack(8), stack(0), 2, 8, :signed)
  _ = listing(machine, roomy([whole, widen(stack(9), stack(1), 1, 4, :signed)]))
  _ = listing(machine, roomy([whole, widen(stack(8), stack(0), 2, 4, :signed)]))
  other = each(
    widen(stack(8), stack(0), 2, 4, :unsigned),
    widen(stack(8), stack(0), 1, 4, :signed),
    move(stack(9), stack(2), 1),
  )

  expect plan(machine, roomy([whole, other])) fails :conflict(0, 1)
}

test "a widening's larger width has to exist and be writable, even at its own source" {
  machine = Machine.new([8, 4, 1], each(Kind.all))
  in_slot = [widen(stack(0), stack(0), 4, 8, :signed)]
  expect plan(machine, Request {
    ..roomy(in_slot),
    old_stack: 4,
    new_stack: 4,
  }) fails :writes_callers_stack(0)

  in_r0 = roomy([widen(register(0), register(0), 4, 8, :unsigned)])
  expect plan(machine, Request { ..in_r0, protected: [0] }) fails :writes_protected(0)
  expect plan(machine, Request { ..in_r0, max_moved_bytes: 7 }) fails :too_large
  _ = listing(machine, Request { ..in_r0, max_moved_bytes: 8 })

  expect plan(machine, roomy([
    widen(register(1), register(1), 4, 8, :signed),
  ])) fails :outside_register(0)
  expect plan(machine, roomy([
    widen(register(2), register(0), 2, 8, :signed),
  ])) fails :outside_register(0)
  _ = listing(machine, roomy([widen(register(2), register(0), 1, 8, :signed)]))
}

test "a widening doesn't write the bytes that another move keeps in place" {
  signedness = each(Signedness.all)
  in_slot = [widen(stack(0), stack(0), 4, 8, signedness), move(stack(2), stack(2), each(1, 2))]
  _ = listing(four_words(each(Kind.all)), roomy(in_slot))

  in_r0 =
    roomy([widen(register(0), register(0), 4, 8, signedness), move(register(0), register(0), 4)])
  _ = listing(four_words(:byte_addressed), in_r0)
  expect plan(four_words(:whole_register), in_r0) fails :destroys_argument(0)
}

test "a register that's widened where it is can be the only one to carry the rest" {
  moves = [
    widen(register(0), register(0), 1, 8, :signed),
    widen(stack(0), stack(8), 2, 8, :signed),
    widen(stack(8), stack(0), 4, 8, each(Signedness.all)),
  ]

  _ = listing(four_words(each(Kind.all)), Request { ..roomy(moves), protected: [1, 2, 3] })
}
