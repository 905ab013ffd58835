// Moves that rearrange adjacent blocks on the stack, for the benchmarks and the tests.

import random { Rng }
import ../machine { stack }
import ../request { Move, move }

// Puts blocks of these sizes in a new order, which lists their old positions.
fn reordered(sizes: [Size], order: [Int]) -> List<Move> {
  var starts: List<Size> = [0]
  for n, size in sizes { starts.push(starts[n] + size) }
  var moves = List<Move>(), end = 0
  for n in order {
    moves.push(move(stack(starts[n]), stack(end), sizes[n]))
    end += sizes[n]
  }

  moves
}

pub fn swapped_blocks(first: Size, second: Size) -> List<Move> {
  reordered([first, second], [1, 0])
}

pub fn shuffled_records(edit rng: Rng, sizes: [Size]) -> List<Move> {
  reordered(sizes, random_order(edit rng, sizes.size))
}

// Up to 48 bytes, and a multiple of `grain`.
pub fn record_size(edit rng: Rng, grain: Size) -> Size { grain * (1 + rng.below(48 / grain)) }

pub fn random_order(edit rng: Rng, count: Size) -> List<Int> {
  var order = List.filled_by(count, n => n)
  rng.shuffle(edit order)
  order
}
