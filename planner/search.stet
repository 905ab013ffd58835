// Decides which attempts to make at a job, and which of their plans wins.
//
// The scheduler uses whatever scratch space it's given, and can do worse with more. A narrow free
// register splits a wide value, for instance, and the parts of a whole register then take more
// stack than the value would have. Or a draft spends all of a larger offer of stack, and leaves
// none for getting at those parts. So a job is also tried with less than it has:
//
// - `plan` chooses among sets of registers.
// - For each set, `with_any_offer` takes the largest offer of stack that gets a plan.
// - For each offer, `with_either_relay_width` chooses between wide relays and words.
//
// A job is bare if it may only write registers that its moves name.

part proofs/search

import ../machine { Machine, Register, max_width }
import ../request { Refusal }
import ../shuffle { Plan }
import ./address { is_register, number_at, register_at }
import ./attempt { Attempt, carries_out, code_for, finished }
import ./bits { Bits, are_rising, only, smallest_subsets }
import ./code { Code }
import ./mover { NoRoom }
import ./pool { Pool }
import ./runs { Job, goal_of_each_run, runs_start_in_their_registers }
import ./schedule { can_start }

// What README.md promises for copies within the stack, on a byte-addressed machine.
const max_relay_registers = 4

// Each source register doubles the sets of them that could be tried. This is enough for every set
// of six, and for each one alone however many there are.
const max_source_sets = 64

// The width of a stack slot in an ordinary call.
const word = 8

pub fn plan(machine: Machine, job: Job) -> Plan fails Refusal {
  proved require can_try(machine, job)
  claim if succeeds { carries_out(machine, job, result) }
  claim if succeeds and machine.kind == :byte_addressed and only_relays(job) {
    result.scratch.registers.size <= max_relay_registers
  }

  claim if fails refusal {
    refusal == :not_enough_scratch and not job.has_enough_scratch(machine)
  }

  // First, it gets every register that it may use.
  var best = with_any_offer(machine, job)

  // If that fails or could be improved on, it gets fewer. Only the first plan found is a rival.
  if best is not some(own) or may_do_better_bare(machine, job, own) {
    rival = as_bare(machine, job) else with_fewer_sources(machine, job)
    if is_better(rival, best) { best = rival }
  }

  // Last, a plan that breaks the limit on registers is replaced, even by a longer one.
  if best is some(made) and takes_too_many_registers(machine, job, made.plan) {
    best = with_widest_registers(machine, job)
  }

  var winner = best else fail :not_enough_scratch
  take winner.plan
}

// Only a plan that takes stack for whole registers has to do as well as the bare job's.
fn may_do_better_bare(machine: Machine, job: Job, own: Attempt) -> Bool {
  proved require job.is_proper(machine)

  if machine.kind == :byte_addressed or own.unpadded_stack == 0 { return false }

  // A bare plan takes a store for each register's worth of what goes from stack to stack. If the
  // named registers are narrow, making it would take many times as long as the job's own plan did.
  pool = Pool.new(machine, job)
  named = pool.usable & (pool.destinations | source_registers(job))
  widest = pool.choose(named, max_width)?.width else 0
  relayed = job.runs.sum(run => if run.is_relay() { run.width } else { 0 })
  named != pool.usable and relayed <= own.plan.instructions.size * widest
}

// A rival is better than no plan, or than one that's longer and takes no less stack.
fn is_better(rival: Attempt?, best: Attempt?) -> Bool {
  new = rival else return false
  held = best else return true
  new.plan.instructions.size < held.plan.instructions.size
    and new.unpadded_stack <= held.unpadded_stack
}

fn takes_too_many_registers(machine: Machine, job: Job, made: Plan) -> Bool {
  machine.kind == :byte_addressed
    and made.scratch.registers.size > max_relay_registers
    and job.runs.all(run => run.is_relay())
}

// Tries a job without the registers that no move names, if it has any.
fn as_bare(machine: Machine, job: Job) -> Attempt? {
  proved require can_try(machine, job)
  claim is_right(machine, job, result)

  unnamed = optional_registers(machine, job) & ~source_registers(job)
  if unnamed == 0 { none } else { without(machine, job, unnamed) }
}

// Tries a job bare, and with only some of the registers that it just reads, fewest first.
fn with_fewer_sources(machine: Machine, job: Job) -> Attempt? {
  proved require can_try(machine, job)
  claim is_right(machine, job, result)

  if job.budget.is_ample { return none }
  optional = optional_registers(machine, job)
  sources = optional & source_registers(job)
  for kept in smallest_subsets(sources, max_source_sets) {
    if kept == sources { break }
    found = without(machine, job, optional & ~kept)
    if found is not none { return found }
  }

  none
}

// Tries a job of relays with just four of its widest registers. Otherwise a piece takes a new
// register if none that has been overwritten fits it, so the job can take a few of each width.
fn with_widest_registers(machine: Machine, job: Job) -> Attempt? {
  proved require can_try(machine, job) and only_relays(job) and machine.kind == :byte_addressed
  claim is_right(machine, job, result)
  claim if result is some(made) { made.plan.scratch.registers.size <= max_relay_registers }
  claim if job.has_enough_scratch(machine) { result is not none }

  pool = Pool.new(machine, job)
  var widest: Bits = 0
  spec var chosen: List<Int> = []
  for count in 0..max_relay_registers {
    invariant chosen.size == count
      and every number in 0..64 { has_bit(widest, number) == chosen.has(number) }

    invariant count == 0 or keeps_the_best(machine, job, widest)

    slot = pool.choose(pool.usable & ~widest, max_width) else break
    widest |= only(register_at(slot.at))
    spec chosen = chosen + [number_at(slot.at)]
  }

  others = pool.usable & ~widest
  proof relays_keep_enough(machine, job, widest, others)
  found = without(machine, job, others)
  proof if found is some(made) { four_at_most(made.plan.scratch.registers, chosen) }
  found
}

// Tries a job as if some registers were protected.
fn without(machine: Machine, job: Job, registers: Bits) -> Attempt? {
  proved require can_try(machine, job) and are_optional(job, registers)
  claim is_right(machine, job, result)
  claim if result is some(made) {
    every number in made.plan.scratch.registers { not has_bit(registers, number) }
  }

  claim if protecting(job, registers).has_enough_scratch(machine) { result is not none }

  less = Job { ..job, writable: job.writable & ~registers }
  proof less_can_be_tried(machine, job, less)
  with_any_offer(machine, less)
}

// Tries a job with its own offer of stack, and then with each smaller one that could end otherwise.
inline fn with_any_offer(machine: Machine, job: Job) -> Attempt? {
  proved require can_try(machine, job)
  claim is_right(machine, job, result)
  claim if job.has_enough_scratch(machine) { result is not none }

  var found = as_given(machine, job), budget = job.budget
  while found is none and budget.next_smaller(machine) is some(smaller) {
    invariant budget.total() <= job.budget.total() and is_right(machine, job, found)

    budget = smaller
    less = Job { ..copy job, budget }
    proof less_can_be_tried(machine, job, less)
    found = as_given(machine, less)
  }

  found
}

// Tries a job with just the registers and the budget that it has.
fn as_given(machine: Machine, job: Job) -> Attempt? {
  proved require can_try(machine, job)
  claim is_right(machine, job, result)
  claim if job.has_enough_scratch(machine) { result is not none }

  pool = Pool.new(machine, job)
  code = with_either_relay_width(machine, job, pool) catch _ { return none }
  finished(machine, job, pool, code)
}

// Relays as wide as the widest register make for fewer instructions, but can tie whole words into a
// tangle. The parts of whole registers then go through the stack, so it may take less room to move
// a word at a time. That wins if it does.
fn with_either_relay_width(machine: Machine, job: Job, pool: Pool) -> Code fails NoRoom {
  proved require can_start(machine, job, pool)
  claim if succeeds { result.kind == machine.kind and result.does(machine, job) }
  claim if job.has_enough_scratch(machine) { succeeds }

  widest = pool.choose(pool.usable, max_width)?.width else max_width
  if machine.kind == :byte_addressed or widest <= word {
    return code_for(machine, job, pool, widest)
  }

  wide = code_for(machine, job, pool, widest) catch _ { return code_for(machine, job, pool, word) }
  if wide.scratch_bytes() == 0 { return wide }
  narrow = code_for(machine, job, pool, word) catch _ { return wide }
  if narrow.scratch_bytes() < wide.scratch_bytes() { narrow } else { wide }
}

// The registers that a job may use as scratch space, and doesn't have to write.
fn optional_registers(machine: Machine, job: Job) -> Bits {
  proved require job.is_proper(machine)
  claim are_optional(job, result)

  pool = Pool.new(machine, job)
  pool.usable & ~pool.destinations
}

fn source_registers(job: Job) -> Bits {
  var sources: Bits = 0
  for run in job.runs {
    if run.from is :address(from) and is_register(from) { sources |= only(register_at(from)) }
  }

  sources
}
