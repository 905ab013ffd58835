// Plans stay short when their pieces don't line up. The best lengths aren't known, so the limits
// here are what the planner achieves. Lower them if it gets better.

import random
import ../machine { Machine, Width, stack }
import ../request { Move, Request, move }
import ./helpers { checked }

// Puts adjacent blocks on the stack in a new order, with eight free registers of 8 bytes and eight
// of 16. Returns how many instructions that takes.
fn planned_length(sizes: [Size], order: [Int]) -> Int {
  var moves = List<Move>(), end = 0
  for block in order {
    moves.push(move(stack(sizes[..block].sum()), stack(end), sizes[block]))
    end += sizes[block]
  }

  machine = Machine.new(List.filled(8, Width(8)) + List.filled(8, Width(16)))
  request = Request { moves, protected: [], old_stack: end, new_stack: end }
  checked(machine, request).instructions.size
}

test "two blocks whose sizes differ by two bytes trade places in whole registers" {
  // Copying them to somewhere else would take 40 and 264.
  expect planned_length([129, 127], [1, 0]) <= 46
  expect planned_length([1025, 1023], [1, 0]) <= 270
}

test "a long block slides past a short one in whole registers" {
  expect planned_length(each([3, 1000], [1000, 3]), [1, 0]) <= 130
}

test "eight records of up to 48 bytes are shuffled in few instructions" {
  // The unit of their sizes, and the limit on a plan's average length.
  (grain, limit) = each((8, 31), (4, 42), (1, 104))
  rounds = 300
  var rng = random.new(1), total = 0
  for _ in 0..rounds {
    sizes = List.filled_by(8, _ => Size(grain * (1 + rng.below(48 / grain))))
    var order = List.filled_by(8, block => block)
    rng.shuffle(edit order)
    total += planned_length(sizes, order)
  }

  expect total <= limit * rounds
}
