// Ordinary calls on whole-register machines. Each argument is 1, 2, 4 or 8 bytes, and has the start
// of a register or of an aligned 8-byte slot to itself.

import random { Rng }
import ../machine { Machine, Place, Signedness, Width, register, stack }
import ../request { Move, Request, constant, move, widen }
import ./cases { Case, pick }
import ./helpers { checked }
import ./model { Cell, cell }

// The registers and slots of one layout, in a random order.
fn homes(edit rng: Rng, registers: Size, slots: Size) -> List<Place> {
  var places =
    List.filled_by(registers, n => register(n)) + List.filled_by(slots, n => stack(8 * n))
  rng.shuffle(edit places)
  places
}

fn room_at(widths: [Width], place: Place) -> Size {
  if place is :register(lane) { min(widths[lane.register], 8) } else { 8 }
}

// Its registers have the given widths, apart from two free ones of 8 bytes.
fn random_call(edit rng: Rng, choices: [Width]) -> Case {
  var widths = List<Width>()
  for _ in 0..rng.below(7) { widths.push(pick(edit rng, choices)) }
  old_slots = rng.below(9)
  new_slots = if rng.chance(0.5) { old_slots } else { rng.below(9) }
  sources = homes(edit rng, widths.size, old_slots + pick(edit rng, [0, 0, 2]))
  sizes: List<Size> = pick(edit rng, [[1, 2, 4, 8], [4, 8, 8, 8], [8]])
  widening_odds = pick(edit rng, [0.0, 0.3, 1.0])
  var moves = List<Move>()
  for index, to in homes(edit rng, widths.size, new_slots) {
    width = min(pick(edit rng, sizes), room_at(widths, to))
    from = sources.get(index) else continue
    match rng.below(16) {
      0 => {}
      1 => moves.push(constant(rng.next() >> (64 - 8 * width), to, width))
      else => {
        // Now and then, two arguments have one source.
        source = if rng.chance(0.05) { pick(edit rng, sources) } else { from }
        narrow = min(pick(edit rng, [1, 2, 4]), room_at(widths, source))
        if narrow < width and rng.chance(widening_odds) {
          moves.push(widen(source, to, narrow, width, pick(edit rng, Signedness.all)))
        } else {
          moves.push(move(source, to, min(width, room_at(widths, source))))
        }
      }
    }
  }

  widths.grow_by(2, 8)
  request = Request { moves, protected: [], old_stack: 8 * old_slots, new_stack: 8 * new_slots }
  Case {
    widths,
    request: Request { ..request, spare_stack: pick(edit rng, [0, 256]) },
    kind: :whole_register,
  }
}

// Whether following sources from a home leads back to it, through higher homes only. So this is
// true of one home in each cycle.
fn starts_a_cycle(sources: Map<Cell, Cell>, start: Cell) -> Bool {
  var at = start
  for length in 0..sources.size {
    at = sources.get(at) else return false
    if "{at}" <= "{start}" { return at == start and length > 0 }
  }

  false
}

// One instruction for each argument that moves, one more for each that reaches the stack from the
// stack or widened, and one more for each cycle.
fn allowance(request: Request) -> Int {
  var sources = Map<Cell, Cell>(), count = 0
  for wanted in request.moves {
    to = cell(wanted.to, request.old_stack - request.new_stack, 0)
    match wanted.from {
      :constant(_) => count += 1
      :widened(from) => {
        sources[to] = cell(from.place, 0, 0)
        count += if to is :stack(_) { 2 } else { 1 }
      }
      :place(from) => if cell(from, 0, 0) != to {
        sources[to] = cell(from, 0, 0)
        count += if from is :stack(_) and to is :stack(_) { 2 } else { 1 }
      }
    }
  }

  count + sources.count((to, _) => starts_a_cycle(sources, to))
}

const calls_per_seed = 100

test "an ordinary call takes no spare stack, and few instructions" (seed: u64) {
  var rng = random.new(seed)
  for _ in 0..calls_per_seed {
    choices: List<Width> = pick(edit rng, [[8], [1, 2, 4, 8]])
    call = random_call(edit rng, choices)
    made = checked(call.machine(), call.request)
    expect made.scratch.stack_bytes == 0
    expect made.instructions.count(step => step is not :adjust_stack(_)) <= allowance(call.request)
  }
}

test "with wider registers, an ordinary call still takes no spare stack" (seed: u64) {
  var rng = random.new(seed)
  for _ in 0..calls_per_seed {
    var call = random_call(edit rng, [4, 8, 8, 16, 64])
    for _ in 0..rng.below(4) { call.widths.push(pick(edit rng, [16, 32])) }
    expect checked(call.machine(), call.request).scratch.stack_bytes == 0
  }
}

test "adjacent slots still share a wide register, where that takes no spare stack" {
  moves = List.filled_by(4, n => move(stack(8 * n + 8), stack(8 * n), 8))
  request = Request { moves, protected: [], old_stack: 40, new_stack: 40, spare_stack: 64 }
  expect checked(Machine.new([8, 8, 16], :whole_register), request).instructions.size == 4
}
