// What more scratch space can and can't do to an answer.

import random
import ../bench/blocks { swapped_blocks }
import ../machine { Kind, Machine, Place, Register, Width, register, stack }
import ../request { Request, constant, move, widen }
import ../shuffle { Plan, Scratch, plan }
import ./cases { Case, scarce_case }
import ./helpers { checked, swap_of }
import ./model { expect_right }

test "a free 8-byte register doesn't spoil a swap of two 16-byte ones" {
  machine = Machine.new([16, 16, 8], :whole_register, stack_alignment: 16)
  request = Request {
    moves: swap_of(register(0), register(1), 16),
    protected: [],
    spare_stack: each(16, 32, 64),
  }

  made = checked(machine, request)
  expect made.instructions.size == 5 and made.scratch == Scratch { registers: [], stack_bytes: 16 }
  expect made == plan(machine, Request { ..request, protected: [2] })
  expect plan(machine, Request { ..request, spare_stack: 15 }) fails :not_enough_scratch
}

test "nor do the free general registers of a real machine" {
  widths = List.filled(16, Width(8)) + List.filled(16, Width(16))
  var protected = List<Register>(), moves = swap_of(register(16), register(17), 16)
  for number in 0..32 {
    if number is 3..=7 | 12..=15 | 22..=31 { protected.push(number) }
    if number is 18..=21 { moves.push(move(register(number), register(number), 16)) }
  }

  machine = Machine.new(widths, :whole_register, stack_alignment: 16)
  made = checked(machine, Request { moves, protected, spare_stack: each(16, 64) })
  expect made.instructions.size == 5 and made.scratch.stack_bytes == 16
}

test "a free 1-byte register is only used for a wide swap where that saves stack" {
  request = Request {
    moves: swap_of(register(0), register(1), 64),
    protected: [],
    spare_stack: 256,
  }

  by_byte = checked(Machine.new([64, 64, 1]), request)
  expect by_byte.instructions.size == 192 and by_byte.scratch.stack_bytes == 0
  whole = checked(Machine.new([64, 64, 1], :whole_register), request)
  expect whole.instructions.size == 5 and whole.scratch.stack_bytes == 64
}

test "a longer plan stands if it takes less stack than the bare one" {
  machine = Machine.new([16, 1], :whole_register)
  moves = swap_of(register(0), register(0, offset: 8), 8)
  request = Request { moves, protected: [], spare_stack: 64 }
  made = checked(machine, request)
  expect made.instructions.size == 80
    and made.scratch == Scratch { registers: [1], stack_bytes: 24 }
  other = checked(machine, Request { ..request, protected: [1] })
  expect other.instructions.size == 13
    and other.scratch == Scratch { registers: [], stack_bytes: 40 }
}

test "a move of no bytes names no register, but its constant still has to fit" {
  machine = Machine.new([16, 16, 8], :whole_register, stack_alignment: 16)
  moves = swap_of(register(0), register(1), 16) + [move(register(0), register(2), 0)]
  var request = Request { moves, protected: each([], [2]), spare_stack: 16 }
  made = checked(machine, request)
  expect made.instructions.size == 5 and made.scratch == Scratch { registers: [], stack_bytes: 16 }

  request.moves[2] = constant(1, register(2), 0)
  expect plan(machine, request) fails :constant_too_wide(2)
}

test "a free 1-byte register doesn't cost a byte-addressed machine its plan" {
  moves = [
    move(register(0), register(0), 4),
    move(register(0, offset: 8), register(0, offset: 4), 4),
    widen(register(0, offset: 4), register(0, offset: 8), 1, 2, :signed),
  ]

  _ = checked(Machine.new([16, 1]), Request { moves, protected: each([1], []), spare_stack: 3 })
}

test "a register that's only read doesn't cost a swap its plan by being free" {
  machine = Machine.new([16, 16, 8], :whole_register, stack_alignment: 16)
  moves = swap_of(register(0), register(1), 16) + [move(register(2), stack(0), 8)]
  protected: List<Register> = each([2], [])
  request = Request { moves, protected, old_stack: 8, new_stack: 8, spare_stack: 16 }
  expect checked(machine, request).instructions.size == 6
}

test "a plan that needs two of its three source registers is found with all three free" {
  moves = [
    move(stack(4), register(1), 1),
    move(stack(6), stack(0), 2),
    move(stack(16), stack(2), 8),
    move(register(2), stack(10), 4),
    move(register(1), stack(14), 1),
    move(register(0), stack(15), 1),
    move(register(3), stack(16), 1),
    move(stack(8), stack(17), 7),
  ]

  request = Request { moves, protected: each([2], []), old_stack: 24, new_stack: 24 }
  expect checked(Machine.new([1, 1, 4, 1], :whole_register), request).scratch.registers == [0, 3]
}

test "a request that reads 63 free registers is refused without trying every set of them" {
  moves = List.filled_by(63, n => move(register(n), register(63, offset: n), 1))
  machine = Machine.new(List.filled(64, Width(64)), :whole_register)
  expect plan(machine, Request { moves, protected: [], spare_stack: 63 }) fails :not_enough_scratch
}

test "a copy that gets a plan with 4 spare bytes gets one with more" {
  machine = Machine.new([8], :whole_register)
  moves = [move(stack(0), stack(8), 12), move(register(0), stack(0), 4)]
  spare_stack = each(4..=32)
  request = Request { moves, protected: [], old_stack: 20, new_stack: 20, spare_stack }
  made = checked(machine, request)
  if spare_stack < 8 { expect made.instructions.size == 11 }
  if spare_stack >= 16 { expect made.instructions.size == 17 }
}

test "a smaller offer is only tried if it's a multiple of the alignment" {
  moves = [move(stack(0), stack(8), 12), move(register(0), stack(0), 4)]
  request = Request {
    moves,
    protected: [],
    old_stack: 20,
    new_stack: 20,
    spare_stack: each(8, 12, 15),
  }

  made = checked(Machine.new([8], :whole_register, stack_alignment: 4), request)
  expect made.instructions.size == 11 and made.scratch.stack_bytes == 4
  expect plan(
    Machine.new([8], :whole_register, stack_alignment: 8),
    request,
  ) fails :not_enough_scratch

  machine = Machine.new([8], :whole_register, stack_alignment: each(4, 8))
  roomy = checked(machine, Request { ..request, spare_stack: 16 })
  expect roomy.instructions.size == 17 and roomy.scratch.stack_bytes == 16
}

test "two blocks trade places in four registers at most, whatever their widths" {
  (widths, first, second): (List<Width>, Size, Size) =
    each(([8, 16, 16, 32, 32], 72, 144), ([1, 2, 4, 8, 16, 16], 23, 12))
  moves = swapped_blocks(first, second)
  request = Request { moves, protected: [], old_stack: first + second, new_stack: first + second }
  expect checked(Machine.new(widths), request).scratch.registers.size <= 4
}

test "the limit of four registers is only for copies on a byte-addressed machine" {
  widths: List<Width> = [8, 16, 16, 32, 32]
  copies = swapped_blocks(72, 144)
  request = Request { moves: copies, protected: [], old_stack: 224, new_stack: 224 }

  kept = checked(Machine.new(widths), Request {
    ..request,
    moves: copies + [move(stack(216), stack(216), 8)],
  })

  expect kept.instructions.size == 22 and kept.scratch.registers == [1, 2, 3, 4]

  set = checked(Machine.new(widths), Request {
    ..request,
    moves: copies + [constant(7, stack(216), 8)],
  })

  expect set.instructions.size == 23 and set.scratch.registers == [0, 1, 2, 3, 4]

  unlimited = checked(Machine.new(widths, :whole_register), Request {
    ..request,
    old_stack: 216,
    new_stack: 216,
  })

  expect unlimited.instructions.size == 22 and unlimited.scratch.registers == [0, 1, 2, 3, 4]
}

test "wide registers can lengthen a plan by being free" {
  kind = each(Kind.all)
  moves = [
    move(stack(0), stack(72), 44),
    move(stack(44), stack(4), 32),
    move(stack(76), stack(0), 4),
    move(stack(80), stack(36), 36),
  ]

  request = Request { moves, protected: [], old_stack: 116, new_stack: 116 }
  general = List.filled(16, Width(8))
  narrow = checked(Machine.new(general, kind), request)
  expect narrow.instructions.size == 32 and narrow.scratch.registers == [0, 1, 2]
  wide = checked(Machine.new(general + List.filled(32, Width(64)), kind), request)
  expect wide.instructions.size == 56 and wide.scratch.registers == [16, 17, 18, 19]
}

// A right plan for a request on the case's machine, or none if it lacks scratch space.
fn answer(case: Case, request: Request) -> Plan? {
  checked(case.machine(), request) catch :not_enough_scratch { return none }
}

fn is_in(place: Place, number: Register) -> Bool {
  place is :register(lane) and lane.register == number
}

fn is_named(request: Request, number: Register) -> Bool {
  request.moves.any(
    wanted => is_in(wanted.to, number) or match wanted.from {
      :place(from) => is_in(from, number)
      :widened(from) => is_in(from.place, number)
      :constant(_) => false
    }
  )
}

// The case's request, with every register that no move names protected.
fn bare(case: Case) -> Request {
  var request = copy case.request
  for number in 0..case.widths.size {
    if not is_named(request, number) { request.protected.push(number) }
  }

  request
}

// The padding is whatever is below the lowest byte that's loaded or stored.
fn unpadded_stack(made: Plan) -> Int {
  var padding = made.scratch.stack_bytes
  for instruction in made.instructions {
    if instruction is :load(offset, _, _) | :store(_, offset, _) { padding = min(padding, offset) }
  }

  made.scratch.stack_bytes - padding
}

const cases_per_seed = 50

test "a request does as well as it would bare" (seed: u64) {
  var rng = random.new(seed)
  for _ in 0..cases_per_seed {
    case = scarce_case(edit rng)
    other = answer(case, bare(case)) else continue
    made = answer(case, case.request) else panic("only the bare request has a plan: {case}")
    if case.kind == :whole_register and made.scratch.stack_bytes > 0 {
      expect made.instructions.size <= other.instructions.size
        or unpadded_stack(made) < unpadded_stack(other)
    }
  }
}

test "a request that gets a plan gets one with any larger offer of stack" (seed: u64) {
  var rng = random.new(seed)
  for _ in 0..cases_per_seed {
    case = scarce_case(edit rng)
    machine = case.machine()
    var last: Plan? = none
    for spare_stack in 0..=4 * machine.widest() {
      request = Request { ..case.request, spare_stack }
      made = plan(machine, request) catch :not_enough_scratch {
        expect last is none
        continue
      }

      if last != made { expect_right(machine, request, made) }
      last = made
    }
  }
}

fn is_destination(request: Request, number: Register) -> Bool {
  request.moves.any(wanted => is_in(wanted.to, number))
}

test "a bare request that gets a plan gets one with any of its registers freed" (seed: u64) {
  var rng = random.new(seed)
  for _ in 0..cases_per_seed {
    case = scarce_case(edit rng)
    var request = bare(case)
    for number in 0..case.widths.size {
      if not is_destination(request, number) and rng.chance(0.7) { request.protected.push(number) }
    }

    if answer(case, request) is none { continue }
    freed = request.protected.filter(_ => rng.chance(0.7))
    request.protected.retain(number => not freed.has(number))
    expect answer(case, request) is not none
  }
}
