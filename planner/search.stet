// The scheduler uses whatever scratch space it's given, and can do worse with more. A narrow free
// register splits a wide value, for instance, and the parts of a whole register then take more
// stack than the value would have. Or a draft spends all of a larger offer of stack, and leaves
// none for getting at those parts. So a job is also tried with less than it has.
//
// A job is bare if it may only write registers that its moves name.

part proofs/search

import ../machine { Machine }
import ../request { Refusal }
import ../shuffle { Plan }
import ./address { is_register, register_at }
import ./bits { Bits, only }
import ./mover { least_equivalent_offer }
import ./runs { Job }
import ./schedule { Attempt, attempt, carries_out }

pub fn plan(machine: Machine, job: Job) -> Plan fails Refusal {
  proved require can_try(machine, job)
  claim if succeeds { carries_out(machine, job, result) }
  claim if fails refusal {
    refusal == :not_enough_scratch and not job.has_enough_scratch(machine)
  }

  var best = best_attempt(machine, job) else fail :not_enough_scratch
  take best.plan
}

fn best_attempt(machine: Machine, job: Job) -> Attempt? {
  proved require can_try(machine, job)
  claim is_right(machine, job, result)
  claim if job.has_enough_scratch(machine) { result is not none }

  own = with_any_offer(machine, job) else return without_unnamed(machine, job)
  if machine.kind == :byte_addressed or own.unpadded_stack == 0 { return own }
  bare = without_unnamed(machine, job) else return own
  is_shorter = bare.plan.instructions.size < own.plan.instructions.size
  if is_shorter and bare.unpadded_stack <= own.unpadded_stack { bare } else { own }
}

// Tries a job bare, unless it already is.
fn without_unnamed(machine: Machine, job: Job) -> Attempt? {
  proved require can_try(machine, job)
  claim is_right(machine, job, result)

  unnamed = unnamed_registers(job)
  if unnamed == 0 { return none }
  with_any_offer(machine, Job { ..job, writable: job.writable & ~unnamed })
}

// Tries a job with its own offer of stack, and then with each smaller one that could end otherwise.
fn with_any_offer(machine: Machine, job: Job) -> Attempt? {
  proved require can_try(machine, job)
  claim is_right(machine, job, result)
  claim if job.has_enough_scratch(machine) { result is not none }

  var found = attempt(machine, job), offer = job.spare_stack
  if has_ample_stack(machine, job) { return found }
  while found is none and offer > 0 {
    offer = least_equivalent_offer(offer) - 1
    offer -= offer % machine.stack_alignment
    found = attempt(machine, Job { ..job, spare_stack: offer, staging_stack: 0 })
  }

  found
}

// Whether a job can only fail for want of a register, so that trying with less would be no use.
fn has_ample_stack(machine: Machine, job: Job) -> Bool {
  machine.kind == :whole_register and job.staging_stack == 2 * machine.widest()
}

// The registers that a job may write, and that none of its moves names.
fn unnamed_registers(job: Job) -> Bits {
  var named = job.in_place
  for run in job.runs {
    if is_register(run.to) { named |= only(register_at(run.to)) }
    if run.from is :address(from) and is_register(from) { named |= only(register_at(from)) }
  }

  job.writable & ~named
}
