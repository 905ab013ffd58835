// Makes one large plan and does nothing else, so that slow/memory.py can measure its peak memory.
//
// Usage: memory KIND WIDTHS SHAPE BYTES, as in `memory whole_register 8,8,16 odd_blocks 8388608`.

import ../machine { Kind, Machine, Width, stack }
import ../request { Move, Request, move }
import ../shuffle

type Shape = equal_blocks | odd_blocks

fn swapped_blocks(first: Size, second: Size) -> List<Move> {
  [move(stack(0), stack(second), first), move(stack(first), stack(0), second)]
}

// Moves that add up to at most `size` bytes, in an area of that size.
fn moves_for(shape: Shape, size: Size) -> List<Move> {
  odd = (size * 3_204_163 / (8 << 20)) | 1
  match shape {
    :equal_blocks => swapped_blocks(size / 2, size / 2)
    :odd_blocks => swapped_blocks(odd, size - odd)
  }
}

fn number(text: Str) -> Int { text.to_int() else panic("{text} isn't a number") }

fn main() {
  args = Env.args().map(arg => "{arg}")
  [kind_name, widths, shape_name, bytes] = args else panic("usage: memory KIND WIDTHS SHAPE BYTES")
  kind = Kind.from_name(kind_name) else panic("no such kind of machine")
  shape = Shape.from_name(shape_name) else panic("no such shape")
  size = number(bytes)
  machine = Machine.new(widths.split(',').map(width => Width(number(width))), kind, 16)
  moves = moves_for(shape, size)
  request = Request { moves, protected: [], old_stack: size, new_stack: size, spare_stack: 256 }
  Console.print("{shuffle.plan(machine, request).instructions.size}")
}
