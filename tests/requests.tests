// Requests that may be wrong in any way, and requests at the limits.

import tasks
import ../machine { Kind, Machine, Place, Register, Signedness, Width, register, stack }
import ../request { Move, Refusal, Request, constant, move, widen }
import ../shuffle { plan }
import ./helpers { checked, four_words, printed, swap_of }
import ./model { Cell, Value, exists, is_widening, wishes }

// With so few places, moves often overlap.
type Few = Int where 0 <= it <= 3
type Spot = register(Few, Few) | stack(Few)

type Wish =
  | copy_of(Spot, Spot, Few)
  | number(u16, Spot, Few)
  | wider(Spot, Spot, Few, Few, Signedness)

fn Spot.place(self) -> Place {
  match self {
    :register(number, offset) => register(number, offset)
    :stack(offset) => stack(offset)
  }
}

fn Wish.move(self) -> Move {
  match self {
    :copy_of(from, to, width) => move(from.place(), to.place(), width)
    :number(value, to, width) => constant(value, to.place(), width)
    :wider(from, to, narrow, wide, signedness) =>
      widen(from.place(), to.place(), [1, 1, 2, 4][narrow], [2, 3, 4, 8][wide], signedness)
  }
}

fn is_settled(request: Request, number: Int) -> Bool {
  request.moves.any(kept => {
    kept.width > 0
      and kept.from == :place(kept.to)
      and kept.to is :register(lane)
      and lane.register == number
  })
}

// Everything that's wrong with a request, found one byte at a time.
fn faults(machine: Machine, request: Request) -> List<Refusal> {
  var found = List<Refusal>(), earlier = List<(Size, Cell, Value)>()
  for number in request.protected {
    if number >= machine.widths.size { found.push(:unknown_protected(number)) }
  }

  alignment = machine.stack_alignment
  if request.old_stack % alignment != request.new_stack % alignment {
    found.push(:misaligned_areas)
  }

  var moved_bytes = 0
  for index, wanted in request.moves {
    if not exists(machine, wanted.to, wanted.width) { found.push(:outside_register(index)) }
    match wanted.from {
      :place(from) => if not exists(machine, from, wanted.width) {
        found.push(:outside_register(index))
      }
      :widened(from) => {
        if not exists(machine, from.place, from.width) { found.push(:outside_register(index)) }
        if not is_widening(from.width, wanted.width) { found.push(:bad_widening(index)) }
      }
      :constant(value) => if value >= u64(256).pow(wanted.width) {
        found.push(:constant_too_wide(index))
      }
    }

    for wish in wishes(request, wanted) {
      (to, value) = wish
      for other in earlier {
        if other.1 == to and other.2 != value { found.push(:conflict(other.0, index)) }
      }

      earlier.push((index, to, value))
      if wanted.from is :place(_) and value == :original(to) { continue }
      moved_bytes += 1
      if machine.kind == :whole_register
          and to is :register(number, _)
          and is_settled(request, number) {
        found.push(:destroys_argument(index))
      }

      match to {
        :register(number, _) => if request.protected.any(protected => protected == number) {
          found.push(:writes_protected(index))
        }
        :stack(offset) => if offset >= request.old_stack {
          found.push(:writes_callers_stack(index))
        }
      }
    }
  }

  if moved_bytes > request.max_moved_bytes { found.push(:too_large) }
  found
}

test "a request is refused only for a fault that it has, and otherwise met" (
  wanted: List<Wish>,
  protected: Few?,
  old_stack: Few,
  new_stack: Few,
  limit: Few?,
  kind: Kind,
) {
  // No move can name the last register, so it's always spare.
  machine = Machine.new([4, 4, 8, 2, 2], kind)
  var request = Request { moves: [], protected: [], old_stack, new_stack: new_stack + 2 }
  if protected is some(number) { request.protected.push(number) }
  if limit is some(few) { request.max_moved_bytes = 3 * few }

  // A move that's refused is taken back, so that the request can go on growing.
  for wish in wanted {
    request.moves.push(wish.move())
    is_plain = kind == :byte_addressed and not request.moves.any(asked => asked.from is :widened(_))
    request.spare_stack = if is_plain { 0 } else { 32 }
    found = faults(machine, request)
    made = checked(machine, request) catch refusal {
      expect found.has(refusal)
      _ = request.moves.pop()
      continue
    }

    expect found == []
    expect plan(machine, Request { ..request, moves: request.moves.reversed() }) == made
  }
}

test "with no moves, a request is refused just if its areas would misalign the stack" {
  machine = Machine.new([8], each(Kind.all), stack_alignment: 1 << each(0..7))
  for old_stack in 0..70 {
    for new_stack in 0..70 {
      request = Request { moves: [], protected: [], old_stack, new_stack }
      if faults(machine, request) == [] {
        _ = checked(machine, request)
      } else {
        expect plan(machine, request) fails :misaligned_areas
      }
    }
  }
}

test "the largest machine rotates all of its bytes by one" {
  (kind, spare_stack) =
    each((Kind.byte_addressed, 1), (Kind.byte_addressed, 1000), (Kind.whole_register, 256))
  machine = Machine.new(List.filled(64, Width(64)), kind)
  var moves = List<Move>()
  for number in 0..64 {
    moves.push(move(register(number), register(number, offset: 1), 63))
    moves.push(move(register(number, offset: 63), register((number + 1) % 64), 1))
  }

  request = Request { moves, protected: [], spare_stack }
  _ = checked(machine, request)
}

test "the largest stack costs no more than a small one" {
  most = 1 << 56
  moves: List<Move> = [move(stack(most), stack(most - 8), 8), move(stack(0), stack(0), most - 8)]
  request = Request { moves, protected: [], old_stack: most, new_stack: most, spare_stack: most }
  expect printed(plan(Machine.new([8]), request))
    == ["load.8 [sp+{most}] -> r0", "store.8 r0 -> [sp+{most - 8}]"]

  too_far = Request { ..request, moves: [move(stack(0), stack(most), most)] }
  expect plan(Machine.new([8]), too_far) fails :writes_callers_stack(0)
}

test "an instruction can reach further than a move can" {
  most = 1 << 56
  request = each(
    Request { moves: [move(stack(most), register(0), 3)], protected: [] },
    Request { moves: [move(stack(8), register(0), 8)], protected: [], new_stack: most },
    Request {
      moves: swap_of(register(0), register(1), 8) + [constant(1, stack(most - 1), 1)],
      protected: [],
      new_stack: most,
      spare_stack: 8,
    },
  )

  machine = Machine.new([8, 8])
  _ = checked(machine, request)
}

test "a move whose offset is larger than any stack is refused" {
  far = stack(each((1 << 56) + 1, 1 << 58))
  moves = [constant(0, register(0), 1), each(move(far, register(1), 8), move(far, far, 8))]
  expect plan(Machine.new([8, 8]), Request { moves, protected: [] }) fails :outside_stack(1)

  widening = [widen(far, register(1), 4, 8, :signed)]
  expect plan(Machine.new([8, 8]), Request { moves: widening, protected: [] }) fails :outside_stack(
    0
  )
}

// Fails with a StopReport if planning takes more than a little memory.
fn is_refused_cheaply(request: Request) -> Bool {
  tasks.isolated(limits: tasks.Limits { memory: 16 << 20 }, () => {
    _ = plan(Machine.new([8]), request) catch _ { return true }
    false
  })
}

test "an enormous move is refused, and doesn't fill memory" {
  size = 1 << 40
  moves = [each(move(stack(8), stack(0), size), constant(0, stack(0), size))]
  expect is_refused_cheaply(Request { moves, protected: [], old_stack: size, new_stack: size })
}

test "the limit is on all of the moves together, apart from those in place" {
  moves = [move(stack(8), stack(0), 8), constant(1, stack(8), 4), move(stack(16), stack(16), 100)]
  request = Request { moves, protected: [], old_stack: 16, new_stack: 16 }
  expect request.max_moved_bytes == 8 << 20
  expect plan(Machine.new([8]), Request { ..request, max_moved_bytes: 12 }).instructions.size == 3
  expect plan(Machine.new([8]), Request { ..request, max_moved_bytes: 11 }) fails :too_large
}

test "nothing to do takes no instructions, and no registers" {
  expect plan(Machine.new([]), Request { moves: [], protected: [] }).instructions == []
}

test "a refusal for lack of scratch space asks for something that helps" {
  // This already has a register that isn't protected, and no more stack would help.
  moves = [move(register(0), register(0), 4), move(stack(8), stack(0), 8)]
  request = Request { moves, protected: [], old_stack: 16, new_stack: 16, spare_stack: 1 << 56 }
  expect plan(Machine.new([8]), request) fails :not_enough_scratch
  expect "{Refusal.not_enough_scratch}"
    == "the plan needs more scratch space, such as more spare stack or another free register"
  expect plan(Machine.new([8, 2]), request).scratch.registers == [1]
}

test "a refusal says which moves are at fault" {
  expect "{Refusal.conflict(0, 2)}" == "moves 0 and 2 put different values in the same place"
  expect "{Refusal.constant_too_wide(2)}" == "the constant of move 2 doesn't fit its width"
}

fn refusal_of(
  moves: [Move],
  protected: [Register] = [],
  new_stack: Size = 0,
  kind: Kind = :byte_addressed,
) -> Text {
  _ = plan(four_words(kind), Request { moves, protected, new_stack }) catch refusal {
    return "{refusal}"
  }

  panic("the request wasn't refused")
}

test "a refusal says what's wrong" {
  expect refusal_of([], protected: [4]) == "r4 is protected, but the machine doesn't have it"
  expect refusal_of([move(register(0), register(1, offset: 4), 8)])
    == "move 0 names register bytes that the machine doesn't have"
  expect refusal_of([move(stack((1 << 56) + 1), register(0), 8)])
    == "move 0 has an offset that's larger than any stack"
  expect refusal_of([widen(register(0), register(1), 3, 8, each(Signedness.all))])
    == "move 0 doesn't widen 1, 2 or 4 bytes to a larger 2, 4 or 8"
  expect refusal_of([move(register(0), register(1), 8)], protected: [1])
    == "move 0 would write a protected register"
  expect refusal_of([move(register(0), stack(0), 8)])
    == "move 0 would write past the new argument area"

  packed = [move(register(0), register(0), 4), move(register(1), register(0, offset: 4), 4)]
  expect refusal_of(packed, kind: :whole_register)
    == "move 1 would write a register that holds an argument in place"
  expect refusal_of([constant(0, stack(0), (8 << 20) + 1)], new_stack: 16 << 20)
    == "the moves add up to more bytes than `max_moved_bytes` allows"
}
