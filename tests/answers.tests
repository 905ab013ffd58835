// Guards against changing the planner's answers by accident. Each test draws the same requests
// every time, and has a checksum of their plans and refusals.
//
// If one fails and you meant to change no answer, print `answer` below before and after your
// change, and compare the two to find the requests. If you did mean to, check in that way that only
// the answers you expected have changed. Then put the new checksum here, and say why in the commit.
//
// Changing how cases are drawn changes the checksums too. Do that in a commit that leaves the
// planner alone.

import crc
import random { Rng }
import ../request { Move }
import ./cases { Case, pick, random_case, scarce_case, varied_case }

fn checksum(seed: u64, draw: fn(edit Rng) -> Case) -> u32 {
  // The simulator's bytes have their own source, so that an answer can't affect the later cases.
  var rng = random.new(seed), bytes = random.new(0), sum: u32 = 0
  for _ in 0..3000 {
    case = draw(edit rng)
    answer = "{case.simulated(edit bytes)}" catch refusal { "{refusal}" }
    sum = crc.crc32(sum, "{answer}\n")
  }

  sum
}

fn plain_case(edit rng: Rng) -> Case {
  var case = random_case(edit rng)
  case.request.spare_stack = pick(edit rng, [0, 1, 2, 8, 200])
  for _ in 0..rng.below(3) { case.widths.push(1 << rng.below(7)) }

  // One more move may agree with the rest, or have a fault.
  if rng.chance(0.3) and rng.choice(case.request.moves) is some(other) {
    from = pick(edit rng, case.request.moves).from
    case.request.moves.push(Move { from, to: other.to, width: rng.below(other.width + 2) })
  }

  case
}

fn unaligned_case(edit rng: Rng) -> Case {
  var case = varied_case(edit rng)
  case.request.spare_stack = pick(edit rng, [0, 1, 3, 8, 12, 31, 32, 300])
  case
}

fn aligned_case(edit rng: Rng) -> Case {
  var case = unaligned_case(edit rng)
  case.align(edit rng)
  case
}

test "copies and constants on a byte-addressed machine get the same answers" {
  expect checksum(seed: 1, draw: plain_case) == 4_165_072_824
}

test "widenings and whole registers get the same answers" {
  expect checksum(seed: 2, draw: unaligned_case) == 3_885_805_554
}

test "requests with a stack alignment get the same answers" {
  expect checksum(seed: 3, draw: aligned_case) == 123_442_343
}

test "requests that are short of scratch space get the same answers" {
  expect checksum(seed: 4, draw: scarce_case) == 13_843_284
}
