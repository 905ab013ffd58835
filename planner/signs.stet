// Writes the sign bytes that widenings add, once the copies are done.
//
// By then their sources may have been overwritten. But the byte just below a sign byte's
// destination is either a copy of its source or another such sign, so it has the same top bit.

import ../machine { Width }
import ./address { Address, floor, is_register, register_at }
import ./bits { Bits, has, widest_within }
import ./code { Code, Step }
import ./mover { NoRoom }
import ./pool { Pool, Slot }
import ./runs { Run }

// The most bytes that one instruction can widen to.
const widest = 8

pub fn write_signs(edit code: Code, runs: [Run], pool: Pool) fails NoRoom {
  for index, run in runs {
    if run.from is not :sign(_) { continue }
    if is_register(run.to) and has(pool.usable, register_at(run.to)) {
      spread(edit code, run.to, run.end(), none)
    } else {
      spread_by_carrier(edit code, run, index > 0 and runs[index - 1].end() == run.to, pool)
    }
  }
}

// Takes a register for the purpose, and saves and restores it if it has an argument. Unless
// `follows_run`, the byte below the run belongs to an argument in place, and can't be written
// again.
fn spread_by_carrier(edit code: Code, run: Run, follows_run: Bool, pool: Pool) fails NoRoom {
  width = widest_within(min(run.width + 1, widest))
  carrier = choose(pool, pool.usable & ~pool.destinations, width)
    else choose(pool, pool.usable, width)
    else fail NoRoom {}

  is_borrowed = has(pool.destinations, register_at(carrier.at))
  saved_at = floor - carrier.width
  if is_borrowed {
    if saved_at < code.lowest_allowed { fail NoRoom {} }
    code.extend_stack(saved_at)
    code.transfer(carrier.at, saved_at, carrier.width)
  }

  var start = run.to
  if not follows_run {
    code.add(sign_extension(start - 1, carrier.at, 2))
    code.transfer(carrier.at + 1, start, 1)
    start += 1
  }

  spread(edit code, start, run.end(), carrier)
  if is_borrowed { code.transfer(saved_at, carrier.at, carrier.width) }
}

// A carrier has to have room for a byte and its sign.
fn choose(pool: Pool, candidates: Bits, width: Width) -> Slot? {
  slot = try pool.choose(candidates, width)
  if slot.width > 1 { slot } else { none }
}

// Widens the byte below `start` over and over, until its sign reaches `end`. Each step writes the
// byte that it reads, and in a register it needs no carrier.
fn spread(edit code: Code, start: Address, end: Address, carrier: Slot?) {
  var top = start - 1
  while top + 1 < end {
    width = widest_within(min(end - top, carrier?.width else widest))
    code.add(sign_extension(top, carrier?.at else top, width))
    if carrier is some(slot) { code.transfer(slot.at, top, width) }
    top += width - 1
  }
}

fn sign_extension(from: Address, to: Address, width: Width) -> Step {
  Step { from: :widened(from, 1, :signed), to, width }
}
