// Crowded requests, whose pieces have any width and overlap in any way.

import random { Rng }
import ../machine { Alignment, Instruction, Machine, Place, Width, stack }
import ../request { Move, Request, move }
import ../shuffle { Plan, Scratch, plan }
import ./cases { Case, parts, pick, random_case, varied_case }
import ./helpers { checked }

const cases_per_seed = 20

test "with registers to spare, any request is met, and takes no stack" (seed: u64) {
  var rng = random.new(seed)
  for _ in 0..cases_per_seed {
    var case = random_case(edit rng)
    for _ in 0..rng.between(2, 9) { case.widths.push(1 << rng.below(7)) }
    expect case.simulated(edit rng).scratch.stack_bytes == 0
  }
}

test "one spare register of two bytes or more is enough for any request" (seed: u64) {
  var rng = random.new(seed)
  for _ in 0..cases_per_seed {
    var case = random_case(edit rng)
    case.widths.push(2 << rng.below(6))
    _ = case.simulated(edit rng)
  }
}

// Whether a register is neither protected nor holding an argument that's in place, and is as wide
// as every widening.
fn Case.has_usable_register(self) -> Bool {
  unusable = @registers_in_place().union(Set.of(@request.protected))
  needed = @request.moves
      .filter(wanted => wanted.from is :widened(_))
      .map(wanted => wanted.width)
      .max()
    else 1
  for number, width in @widths {
    if width >= needed and not unusable.has(number) { return true }
  }

  false
}

test "two bytes of stack are enough, if any register may be written" (seed: u64) {
  var rng = random.new(seed)
  for _ in 0..cases_per_seed {
    var case = random_case(edit rng)
    case.request.spare_stack = pick(edit rng, [0, 1, 2, 3, 8, 12, 16, 1 << 56])
    made = case.simulated(edit rng) catch :not_enough_scratch {
      expect case.request.spare_stack < 2 or not case.has_usable_register()
      continue
    }

    expect made.scratch.stack_bytes <= 2 * (case.widths.max() else 0)
  }
}

test "with free registers of any widths, a tangle on the stack takes at most four and no stack" (
  seed: u64,
) {
  var rng = random.new(seed)
  for _ in 0..cases_per_seed {
    var case = random_case(edit rng)
    case.request.moves.retain(wanted => {
      wanted.from == :place(wanted.to)
        or (wanted.to is :stack(_) and wanted.from is :place(:stack(_)))
    })

    case.request.spare_stack = pick(edit rng, [0, 256])
    few = List.filled_by(rng.between(2, 12), _ => Width(1 << rng.below(7)))
    many = List.filled_by(32, n => Width(1 << (2 * (n / 8))))
    for free in [few, many] {
      scratch = Case { ..case, widths: case.widths + free }.simulated(edit rng).scratch
      expect scratch.registers.size <= 4 and scratch.stack_bytes == 0
    }
  }
}

test "for whole registers, stack for four of the widest is enough, if any may be written" (
  seed: u64,
) {
  var rng = random.new(seed)
  for _ in 0..cases_per_seed {
    var case = random_case(edit rng)
    case.make_whole()
    for _ in 0..pick(edit rng, [0, 0, 1, 3]) { case.widths.push(1 << rng.below(7)) }
    enough = 4 * (case.widths.max() else 0)
    case.request.spare_stack = pick(edit rng, [0, rng.below(enough + 1), enough, enough, 1 << 56])
    _ = case.simulated(edit rng) catch :not_enough_scratch {
      expect case.request.spare_stack < enough or not case.has_usable_register()
    }
  }
}

test "to widen, stack for four registers is enough, if one that's wide enough may be written" (
  seed: u64,
) {
  var rng = random.new(seed)
  for _ in 0..cases_per_seed {
    var case = random_case(edit rng)
    case.add_widenings(edit rng)
    if rng.chance(0.5) { case.make_whole() }
    for _ in 0..pick(edit rng, [0, 0, 1, 3]) { case.widths.push(1 << rng.below(7)) }
    enough = 4 * (case.widths.max() else 0)
    case.request.spare_stack = pick(edit rng, [0, rng.below(enough + 1), enough, enough, 1 << 56])
    made = case.simulated(edit rng) catch :not_enough_scratch {
      expect case.request.spare_stack < enough or not case.has_usable_register()
      continue
    }

    rng.shuffle(edit case.request.moves)
    expect plan(case.machine(), case.request) == made
  }
}

fn Case.is_plain(self) -> Bool {
  @kind == :byte_addressed and not @request.moves.any(wanted => wanted.from is :widened(_))
}

test "with an alignment, the same stack is enough once it's rounded up" (seed: u64) {
  var rng = random.new(seed)
  for _ in 0..cases_per_seed {
    var case = varied_case(edit rng)
    case.align(edit rng)
    unpadded = if case.is_plain() { 2 } else { 4 * (case.widths.max() else 0) }
    enough = unpadded.round_up(case.alignment)
    case.request.spare_stack = pick(edit rng, [0, rng.below(2 * enough + 1), enough, 1 << 56])
    _ = case.simulated(edit rng) catch :not_enough_scratch {
      expect case.request.spare_stack < enough or not case.has_usable_register()
    }
  }
}

fn stack_offset(place: Place) -> Size {
  if place is :stack(offset) { offset } else { 0 }
}

fn raised(place: Place, bytes: Size) -> Place {
  if place is :stack(offset) { stack(offset + bytes) } else { place }
}

// Adds unused bytes to the start of each area: none, or about as many as a request can name.
fn with_far_offsets(edit rng: Rng, take request: Request, alignment: Alignment = 1) -> Request {
  most = 1 << 56
  var old_end = request.old_stack
  for wanted in request.moves {
    if wanted.from is :place(from) { old_end = max(old_end, stack_offset(from)) }
    if wanted.from is :widened(from) { old_end = max(old_end, stack_offset(from.place)) }
  }

  var old_gap = pick(edit rng, [0, most - old_end, most - old_end - rng.below(200)])
  var new_gap =
    pick(edit rng, [0, most - request.new_stack, most - request.new_stack - rng.below(200)])
  old_gap -= old_gap % alignment
  new_gap -= new_gap % alignment
  request.old_stack += old_gap
  request.new_stack += new_gap
  for edit wanted in request.moves {
    if wanted.from is :place(from) { wanted.from = :place(raised(from, old_gap)) }
    if edit wanted.from is :widened(from) { from.place = raised(from.place, old_gap) }
    wanted.to = raised(wanted.to, new_gap)
  }

  request
}

test "a request is met however far its bytes are from the stack pointers" (seed: u64) {
  var rng = random.new(seed)
  for _ in 0..cases_per_seed {
    var case = random_case(edit rng)
    case.request.spare_stack = pick(edit rng, [2, 1 << 56])
    if not case.has_usable_register() { case.widths.push(8) }
    _ = checked(case.machine(), with_far_offsets(edit rng, case.request))
  }
}

test "so is one that widens, on either kind of machine" (seed: u64) {
  var rng = random.new(seed)
  for _ in 0..cases_per_seed {
    var case = random_case(edit rng)
    case.add_widenings(edit rng)
    if rng.chance(0.5) { case.make_whole() }
    case.request.spare_stack = 1 << 56
    if not case.has_usable_register() { case.widths.push(8) }
    _ = checked(case.machine(), with_far_offsets(edit rng, case.request))
  }
}

// Patches a plan's adjustments and offsets, as its user would if the machine had no alignment.
fn patched(made: Plan, request: Request, alignment: Alignment) -> Plan {
  padding = (-made.scratch.stack_bytes).floor_mod(alignment)
  stack_bytes = made.scratch.stack_bytes + padding
  fall = stack_bytes + max(0, request.new_stack - request.old_stack)
  var instructions: List<Instruction> = [:adjust_stack(-fall)]
  for instruction in made.instructions {
    instructions.push(match instruction {
      :move(_, _, _) => instruction
      :load(from, to, width) => :load(from + padding, to, width)
      :store(from, to, width) => :store(from, to + padding, width)
      :set(value, to, width) => :set(value, raised(to, padding), width)
      :widen(from, to, narrow, width, signedness) =>
        :widen(raised(from, padding), to, narrow, width, signedness)
      :adjust_stack(_) => continue
    })
  }

  instructions.push(:adjust_stack(fall + request.old_stack - request.new_stack))
  instructions.retain(instruction => instruction != :adjust_stack(0))
  Plan { instructions, scratch: Scratch { ..made.scratch, stack_bytes } }
}

test "an alignment only pads a plan, however far its bytes are from the stack pointers" (
  seed: u64,
) {
  var rng = random.new(seed)
  for _ in 0..cases_per_seed {
    var case = varied_case(edit rng)
    case.align(edit rng)
    case.request.spare_stack = 1 << 56
    if not case.has_usable_register() { case.widths.push(8) }
    request = with_far_offsets(edit rng, case.request, case.alignment)
    unaligned = plan(Machine.new(case.widths, case.kind), request)
    expect checked(case.machine(), request) == patched(unaligned, request, case.alignment)
  }
}

// The random cases are small. In this one, cycles are thousands of pieces long.
test "a large area of odd sizes is shuffled" {
  var rng = random.new(1), moves = List<Move>(), size = 0
  for gap in parts(edit rng, [], stack_size: 50_000, grain: 1) {
    moves.push(move(gap.place, stack(size), gap.size))
    size += gap.size
  }

  request = Request { moves, protected: [], old_stack: size + 3, new_stack: size }
  _ = Case { widths: each([2], [8, 8, 16, 16, 16, 16]), request }.simulated(edit rng)
}
