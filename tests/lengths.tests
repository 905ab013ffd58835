// Plans stay short when their pieces don't line up. The best lengths aren't known, so the limits
// here are what the planner achieves. Lower them if it gets better.

import random
import ../bench/blocks { record_size, shuffled_records, swapped_blocks }
import ../machine { Machine, Width }
import ../request { Move, Request }
import ./helpers { checked }

// Plans moves that just fill the argument area, with eight free registers of 8 bytes and eight
// of 16.
fn planned_length(moves: [Move]) -> Int {
  size = moves.sum(wanted => wanted.width)
  machine = Machine.new(List.filled(8, Width(8)) + List.filled(8, Width(16)))
  request = Request { moves, protected: [], old_stack: size, new_stack: size }
  checked(machine, request).instructions.size
}

test "two blocks whose sizes differ by two bytes trade places, a register at a time" {
  // Copying them to somewhere else would take 40 and 264.
  expect planned_length(swapped_blocks(129, 127)) <= 46
  expect planned_length(swapped_blocks(1025, 1023)) <= 270
}

test "a long block slides past a short one, a register at a time" {
  expect planned_length(each(swapped_blocks(3, 1000), swapped_blocks(1000, 3))) <= 130
}

test "eight records of up to 48 bytes are shuffled in few instructions" {
  // The unit of their sizes, and the limit on a plan's average length.
  (grain, limit) = each((8, 31), (4, 42), (1, 104))
  rounds = 300
  var rng = random.new(1), total = 0
  for _ in 0..rounds {
    sizes = List.filled_by(8, _ => record_size(edit rng, grain))
    total += planned_length(shuffled_records(edit rng, sizes))
  }

  expect total <= limit * rounds
}
