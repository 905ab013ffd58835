// Times the planner, and shows how long its plans are and how much scratch space they take.

import random { Rng }
import ../machine { Kind, Machine, Place, Width, register, stack }
import ../request { Move, Request, constant, move, widen }
import ../shuffle

const general = 16
const argument_registers = 6

// Four of the widest register, which is enough for any request.
const spare_stack = 64

fn x86_64(kind: Kind) -> Machine {
  Machine.new(List.filled(general, Width(8)) + List.filled(16, Width(16)), kind)
}

fn request_for(take moves: List<Move>, old_stack: Size, new_stack: Size) -> Request {
  Request { moves, protected: [10, 11, 12, 13, 14, 15], old_stack, new_stack, spare_stack }
}

fn word(position: Size) -> Place {
  if position < argument_registers {
    register(position)
  } else {
    stack(8 * (position - argument_registers))
  }
}

fn stack_for(words: Size) -> Size { 8 * max(0, words - argument_registers) }

// An adapter that puts a constant before the other arguments.
fn inserted(count: Size) -> Request {
  moves = [constant(1, word(0), 8)] + List.filled_by(count, n => move(word(n), word(n + 1), 8))
  request_for(moves, stack_for(count), stack_for(count + 1))
}

fn random_order(edit rng: Rng, count: Size) -> List<Int> {
  var order = List.filled_by(count, n => n)
  rng.shuffle(edit order)
  order
}

fn shuffled_words(edit rng: Rng, count: Size) -> Request {
  order = random_order(edit rng, count)
  moves = List.filled_by(count, n => move(word(order[n]), word(n), 8))
  request_for(moves, stack_for(count), stack_for(count))
}

fn widened_words(edit rng: Rng, count: Size) -> Request {
  order = random_order(edit rng, count)
  moves = List.filled_by(count, n => widen(word(order[n]), word(n), 4, 8, :signed))
  request_for(moves, stack_for(count), stack_for(count))
}

// Packed records on the stack, each of up to 48 bytes and a multiple of `grain`, in a new order.
fn shuffled_records(edit rng: Rng, count: Size, grain: Size) -> Request {
  var starts: List<Size> = [0]
  for n in 0..count { starts.push(starts[n] + grain * (1 + rng.below(48 / grain))) }
  var moves = List<Move>(), end = 0
  for n in random_order(edit rng, count) {
    width = starts[n + 1] - starts[n]
    moves.push(move(stack(starts[n]), stack(end), width))
    end += width
  }

  request_for(moves, end, end)
}

fn swapped_blocks(first: Size, second: Size) -> Request {
  moves: List<Move> = [move(stack(0), stack(second), first), move(stack(first), stack(0), second)]
  request_for(moves, first + second, first + second)
}

fn report(name: Str, requests: [Request], kind: Kind = :byte_addressed) {
  machine = x86_64(kind)
  var plans = 0, instructions = 0, bytes = 0, most_scratch = 0
  start = Clock.monotonic()
  while Clock.monotonic() - start < 300ms {
    for request in requests {
      plan = shuffle.plan(machine, request)
      instructions += plan.instructions.size
      most_scratch = max(most_scratch, plan.scratch.registers.size)
    }

    plans += requests.size
  }

  micros = F64((Clock.monotonic() - start).micros()) / F64(plans)
  for request in requests { bytes += request.moves.sum(wanted => wanted.width) }
  length = F64(instructions) / F64(plans)
  print_row(name, [
    micros.to_fixed(2),
    length.to_fixed(1),
    "{bytes / requests.size}",
    "{most_scratch}",
  ])
}

fn print_row(name: Str, cells: [Text]) {
  Console.print(name.pad_end(32) + cells.map(cell => cell.pad_start(14)).join(""))
}

fn main() {
  var rng = random.new(1)
  print_row("", ["microseconds", "instructions", "bytes", "most scratch"])
  report("a constant before 8 words", List.filled(500, inserted(8)))
  for count in [6, 12] {
    report("{count} words shuffled", List.filled_by(500, _ => shuffled_words(edit rng, count)))
  }

  for grain in [8, 4, 1] {
    report(
      "8 records of {grain}-byte units",
      List.filled_by(500, _ => shuffled_records(edit rng, 8, grain)),
    )
  }

  report("1,000,000 words shuffled", [shuffled_words(edit rng, 1_000_000)])
  for grain in [8, 1] {
    report("100,000 records of {grain}-byte units", [shuffled_records(edit rng, 100_000, grain)])
  }

  report("3 bytes swapped with 1 MB", [swapped_blocks(3, 1_000_000)])
  report("1 MB swapped with a byte more", [swapped_blocks(1_000_000, 1_000_001)])

  Console.print("with whole registers:")
  whole = Kind.whole_register
  report("12 words shuffled", List.filled_by(500, _ => shuffled_words(edit rng, 12)), whole)
  report("12 shuffled and widened", List.filled_by(500, _ => widened_words(edit rng, 12)), whole)
  report(
    "8 records of 4-byte units",
    List.filled_by(500, _ => shuffled_records(edit rng, 8, 4)),
    whole,
  )
  report("1,000,000 shuffled and widened", [widened_words(edit rng, 1_000_000)], whole)
}
