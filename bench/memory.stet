// Makes one large plan and does nothing else, so that slow/memory.py can measure its peak memory.
//
// Usage: memory KIND WIDTHS SHAPE BYTES [busy], as in `memory whole_register 8,16 pairs 4096`.
// With `busy`, r0 also gets an argument, and has to be saved whenever it carries a copy.

import random
import ../machine { Kind, Machine, Width, register, stack }
import ../request { Move, Request, move, widen }
import ../shuffle

type Shape = equal_blocks | odd_blocks | records | pairs | widened_pairs | shared_bytes

fn swapped_blocks(first: Size, second: Size) -> List<Move> {
  [move(stack(0), stack(second), first), move(stack(first), stack(0), second)]
}

// Records of up to 48 bytes, in a random order.
fn shuffled_records(size: Size) -> List<Move> {
  var rng = random.new(1), records = List<(Size, Size)>(), end = 0
  while end < size {
    width = min(size - end, 1 + rng.below(48))
    records.push((end, width))
    end += width
  }

  rng.shuffle(edit records)
  var moves = List<Move>()
  for (start, width) in records {
    end -= width
    moves.push(move(stack(start), stack(end), width))
  }

  moves
}

// Moves that add up to at most `size` bytes, in an area of that size.
fn moves_for(shape: Shape, size: Size) -> List<Move> {
  odd = (size * 3_204_163 / (8 << 20)) | 1
  match shape {
    :equal_blocks => swapped_blocks(size / 2, size / 2)
    :odd_blocks => swapped_blocks(odd, size - odd)
    :records => shuffled_records(size)
    :pairs => List.filled_by(size, n => move(stack(n ^ 1), stack(n), 1))
    :widened_pairs =>
      List.filled_by(size / 2, n => widen(stack(2 * (n ^ 1) + 1), stack(2 * n), 1, 2, :signed))
    :shared_bytes => List.filled_by(size, n => move(stack((n ^ 2) & ~1), stack(n), 1))
  }
}

fn number(text: Str) -> Int { text.to_int() else panic("{text} isn't a number") }

fn main() {
  args = Env.args().map(arg => "{arg}")
  [kind_name, widths, shape_name, bytes, ..] = args else panic("too few arguments")
  kind = Kind.from_name(kind_name) else panic("no such kind of machine")
  shape = Shape.from_name(shape_name) else panic("no such shape")
  size = number(bytes)
  machine = Machine.new(widths.split(',').map(width => Width(number(width))), kind, 16)
  is_busy = args.has("busy")
  var moves = moves_for(shape, if is_busy { size - 4 } else { size })
  if is_busy { moves.push(widen(stack(0), register(0), 1, 2, :signed)) }
  request = Request { moves, protected: [], old_stack: size, new_stack: size, spare_stack: 256 }
  Console.print("{shuffle.plan(machine, request).instructions.size}")
}
