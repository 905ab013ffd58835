// Makes one large plan and does nothing else, so that slow/memory.py can measure its peak memory.
//
// Usage: memory KIND WIDTHS SHAPE BYTES [busy], as in `memory whole_register 8,16 pairs 4096`.
// With `busy`, r0 also gets an argument, and has to be saved whenever it carries a copy.

import random
import ../machine { Kind, Machine, Width, register, stack }
import ../request { Move, Request, move, widen }
import ../shuffle
import ./blocks { record_size, shuffled_records, swapped_blocks }

type Shape = equal_blocks | odd_blocks | records | pairs | widened_pairs | shared_bytes

fn records_filling(size: Size) -> List<Move> {
  var rng = random.new(1), sizes = List<Size>(), left = size
  while left > 0 {
    width = min(left, record_size(edit rng, grain: 1))
    sizes.push(width)
    left -= width
  }

  shuffled_records(edit rng, sizes)
}

// Moves that add up to at most `size` bytes, in an area of that size.
fn moves_for(shape: Shape, size: Size) -> List<Move> {
  odd = (size * 3_204_163 / (8 << 20)) | 1
  match shape {
    :equal_blocks => swapped_blocks(size / 2, size / 2)
    :odd_blocks => swapped_blocks(odd, size - odd)
    :records => records_filling(size)
    :pairs => List.filled_by(size, n => move(stack(n ^ 1), stack(n), 1))
    :widened_pairs =>
      List.filled_by(size / 2, n => widen(stack(2 * (n ^ 1) + 1), stack(2 * n), 1, 2, :signed))
    :shared_bytes => List.filled_by(size, n => move(stack((n ^ 2) & ~1), stack(n), 1))
  }
}

fn number(text: Str) -> Int { text.to_int() else panic("{text} isn't a number") }

fn main() {
  args = Env.args().map(arg => "{arg}")
  [kind_name, widths, shape_name, bytes, ..] = args else panic("too few arguments")
  kind = Kind.from_name(kind_name) else panic("no such kind of machine")
  shape = Shape.from_name(shape_name) else panic("no such shape")
  size = number(bytes)
  machine = Machine.new(widths.split(',').map(width => Width(number(width))), kind, 16)
  is_busy = args.has("busy")
  var moves = moves_for(shape, if is_busy { size - 4 } else { size })
  if is_busy { moves.push(widen(stack(0), register(0), 1, 2, :signed)) }
  request = Request { moves, protected: [], old_stack: size, new_stack: size, spare_stack: 256 }
  Console.print("{shuffle.plan(machine, request).instructions.size}")
}
