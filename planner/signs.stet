// Writes the sign bytes that widenings add, once the copies are done.
//
// By then their sources may have been overwritten. But the byte just below a sign byte's
// destination is either a copy of its source or another such sign, so it has the same top bit.

part proofs/signs

import ../machine { Machine, Width }
import ./address {
  Address, address_limit, bytes_are_together, content_above, floor, in_register, is_real,
  is_register, number_at, register_at,
}
import ./bits { Bits, has, widest_within }
import ./code { Code, Step, only_writes_change_bytes }
import ./mover { NoRoom }
import ./pool { Pool, Slot }
import ./runs {
  Job, Run, are_apart, goal, goal_of_each_run, is_in_bounds, runs_start_in_their_registers,
}

// The most bytes that one instruction can widen to.
const max_widened = 8

// `runs` are some of the job's, and include all whose bytes have yet to be written.
pub fn write_signs(edit code: Code, job: ProofOnly<Job>, runs: [Run], pool: Pool) fails NoRoom {
  spec machine = pool.machine
  proved require job.is_proper(machine) and pool.is_for(machine, job) and are_among(runs, job)
  proved require has_signs_below(code, machine, job, runs, 0)
  claim if succeeds { has_signs_below(code, machine, job, runs, address_limit) }
  claim if job.has_enough_scratch(machine) { succeeds }

  proof goal_of_each_run(runs)
  for index, run in runs {
    invariant has_signs_below(code, machine, job, runs, runs.get(index)?.to else address_limit)

    if run.from is not :sign(_) { continue }
    spec before = code
    proof facts_of_sign(code, machine, job, runs, index, pool)
    if is_register(run.to) and has(pool.usable, register_at(run.to)) {
      spread(edit code, run.to, run.end(), none)
    } else {
      spread_by_carrier(edit code, run, index > 0 and runs[index - 1].end() == run.to, pool)
    }

    proof one_more_sign(before, code, machine, job, runs, index, pool)
  }
}

// Takes a register for the purpose, and saves and restores it if it has an argument. Unless
// `follows_run`, the byte below the run belongs to an argument in place, and can't be written
// again.
fn spread_by_carrier(edit code: Code, run: Run, follows_run: Bool, pool: Pool) fails NoRoom {
  proved require code.kind == :byte_addressed
    and run.is_proper()
    and is_in_one_place(run.to - 1, run.end())
  proved require not (in_register(run.to) and has_bit(pool.usable, number_at(run.to)))
  claim if succeeds { has_carried(code, old code, run, follows_run, pool) }
  claim if can_carry_signs(old code, pool) { succeeds }

  width = widest_within(min(run.width + 1, max_widened))
  carrier = choose(pool, pool.usable & ~pool.destinations, width)
    else choose(pool, pool.usable, width)
    else fail NoRoom {}

  is_borrowed = has(pool.destinations, register_at(carrier.at))
  saved_at = floor - carrier.width
  if is_borrowed {
    if saved_at < code.lowest_allowed { fail NoRoom {} }
    code.extend_stack(saved_at)
    code.transfer(carrier.at, saved_at, carrier.width)
  }

  var start = run.to
  if not follows_run {
    code.add(sign_extension(start - 1, carrier.at, 2))
    code.transfer(carrier.at + 1, start, 1)
    start += 1
  }

  spread(edit code, start, run.end(), carrier)
  if is_borrowed { code.transfer(saved_at, carrier.at, carrier.width) }
}

// A carrier has to have room for a byte and its sign.
fn choose(pool: Pool, candidates: Bits, width: Width) -> Slot? {
  proved require width >= 2
  claim if result is some(slot) {
    slot.starts_a_register(pool.machine)
      and has_bit(candidates, number_at(slot.at))
      and 2 <= slot.width <= width
  } else {
    every number, size in pool.machine.widths { size == 1 or not has_bit(candidates, number) }
  }

  slot = try pool.choose(candidates, width)
  if slot.width > 1 { slot } else { none }
}

// Widens the byte below `start` over and over, until its sign reaches `end`. Each step writes the
// byte that it reads, and in a register it needs no carrier.
fn spread(edit code: Code, start: Address, end: Address, carrier: Slot?) {
  proved require code.kind == :byte_addressed and 0 < start <= end < address_limit
  proved require if carrier is some(slot) {
    2 <= slot.width <= max_widened and (slot.at + slot.width < start or end <= slot.at)
  }

  claim has_spread(code, old code, start, end, carrier)

  var top = start - 1
  while top + 1 < end {
    invariant start - 1 <= top < end and has_spread(code, old code, start, top + 1, carrier)

    width = widest_within(min(end - top, carrier?.width else max_widened))
    code.add(sign_extension(top, carrier?.at else top, width))
    if carrier is some(slot) { code.transfer(slot.at, top, width) }
    top += width - 1
  }
}

fn sign_extension(from: Address, to: Address, width: Width) -> Step {
  Step { from: :widened(from, 1, :signed), to, width }
}
