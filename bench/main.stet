// Times the planner, and shows how long its plans are and how much scratch space they take.

import random { Rng }
import ../machine { Kind, Machine, Place, Width, register, stack }
import ../request { Move, Request, constant, move, widen }
import ../shuffle
import ./blocks { random_order, record_size, shuffled_records, swapped_blocks }

const general = 16
const argument_registers = 6

// Four of the widest register, which is enough for any request.
const spare_stack = 64

fn x86_64(kind: Kind) -> Machine {
  Machine.new(List.filled(general, Width(8)) + List.filled(16, Width(16)), kind)
}

fn request_for(take moves: List<Move>, old_stack: Size, new_stack: Size) -> Request {
  Request { moves, protected: [10, 11, 12, 13, 14, 15], old_stack, new_stack, spare_stack }
}

fn word(position: Size) -> Place {
  if position < argument_registers {
    register(position)
  } else {
    stack(8 * (position - argument_registers))
  }
}

fn stack_for(words: Size) -> Size { 8 * max(0, words - argument_registers) }

// An adapter that puts a constant before the other arguments.
fn inserted(count: Size) -> Request {
  moves = [constant(1, word(0), 8)] + List.filled_by(count, n => move(word(n), word(n + 1), 8))
  request_for(moves, stack_for(count), stack_for(count + 1))
}

fn shuffled_words(edit rng: Rng, count: Size) -> Request {
  order = random_order(edit rng, count)
  moves = List.filled_by(count, n => move(word(order[n]), word(n), 8))
  request_for(moves, stack_for(count), stack_for(count))
}

fn widened_words(edit rng: Rng, count: Size) -> Request {
  order = random_order(edit rng, count)
  moves = List.filled_by(count, n => widen(word(order[n]), word(n), 4, 8, :signed))
  request_for(moves, stack_for(count), stack_for(count))
}

// A request for moves that just fill the argument area.
fn filling(take moves: List<Move>) -> Request {
  size = moves.sum(wanted => wanted.width)
  request_for(moves, size, size)
}

fn packed_records(edit rng: Rng, count: Size, grain: Size) -> Request {
  sizes = List.filled_by(count, _ => record_size(edit rng, grain))
  filling(shuffled_records(edit rng, sizes))
}

fn report(name: Str, requests: [Request], kind: Kind = :byte_addressed) {
  machine = x86_64(kind)
  var plans = 0, instructions = 0, bytes = 0, most_scratch = 0
  start = Clock.monotonic()
  while Clock.monotonic() - start < 300ms {
    for request in requests {
      plan = shuffle.plan(machine, request)
      instructions += plan.instructions.size
      most_scratch = max(most_scratch, plan.scratch.registers.size)
    }

    plans += requests.size
  }

  micros = F64((Clock.monotonic() - start).micros()) / F64(plans)
  for request in requests { bytes += request.moves.sum(wanted => wanted.width) }
  length = F64(instructions) / F64(plans)
  print_row(name, [
    micros.to_fixed(2),
    length.to_fixed(1),
    "{bytes / requests.size}",
    "{most_scratch}",
  ])
}

fn print_row(name: Str, cells: [Text]) {
  Console.print(name.pad_end(32) + cells.map(cell => cell.pad_start(14)).join(""))
}

fn main() {
  var rng = random.new(1)
  print_row("", ["microseconds", "instructions", "bytes", "most scratch"])
  report("a constant before 8 words", List.filled(500, inserted(8)))
  for count in [6, 12] {
    report("{count} words shuffled", List.filled_by(500, _ => shuffled_words(edit rng, count)))
  }

  for grain in [8, 4, 1] {
    report(
      "8 records of {grain}-byte units",
      List.filled_by(500, _ => packed_records(edit rng, 8, grain)),
    )
  }

  report("1,000,000 words shuffled", [shuffled_words(edit rng, 1_000_000)])
  for grain in [8, 1] {
    report("100,000 records of {grain}-byte units", [packed_records(edit rng, 100_000, grain)])
  }

  report("3 bytes swapped with 1 MB", [filling(swapped_blocks(3, 1_000_000))])
  report("1 MB swapped with a byte more", [filling(swapped_blocks(1_000_000, 1_000_001))])

  Console.print("with whole registers:")
  whole = Kind.whole_register
  report("12 words shuffled", List.filled_by(500, _ => shuffled_words(edit rng, 12)), whole)
  report("12 shuffled and widened", List.filled_by(500, _ => widened_words(edit rng, 12)), whole)
  report(
    "8 records of 4-byte units",
    List.filled_by(500, _ => packed_records(edit rng, 8, 4)),
    whole,
  )
  report("1,000,000 shuffled and widened", [widened_words(edit rng, 1_000_000)], whole)
}
