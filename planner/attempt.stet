// Makes one attempt at a job, with just the scratch space that it's given. search.stet decides
// which attempts to make.

part proofs/attempt

import ../effect { Cell, can_run, is_written, moves_stack_pointer, value_after }
import ../machine { Machine, Width, max_registers }
import ../shuffle { Plan, Scratch }
import ./address {
  address_limit, address_of_cell, cell_at, floor, in_register, is_real, number_at, value_of,
}
import ./bits { are_rising, members }
import ./code {
  Code, finished_code_matches, keeps_aligned, only_writes_change_bytes, where_it_writes,
}
import ./mover { NoRoom }
import ./pool { Pool }
import ./runs { Job, goal, runs_start_in_their_registers }
import ./schedule { can_start, draft }
import ./whole

// A plan, and how much of its scratch stack isn't padding.
pub data Attempt { plan: Plan, unpadded_stack: Size }

// Writes a job's code for either kind of machine.
pub fn code_for(machine: Machine, job: Job, pool: Pool, relay_width: Width) -> Code fails NoRoom {
  proved require can_start(machine, job, pool)
  claim if succeeds { result.kind == machine.kind and result.does(machine, job) }
  claim if job.has_enough_scratch(machine) { succeeds }

  match machine.kind {
    :byte_addressed => draft(machine, job, pool, relay_width)
    :whole_register => whole.rewrite(
      machine,
      job,
      pool,
      draft(machine, whole.stretched(machine, job), pool, relay_width),
    )
  }
}

// Aligns the code's stack, moves the stack pointer to cover it, and reports the scratch space.
pub fn finished(machine: Machine, job: Job, pool: Pool, take code: Code) -> Attempt {
  proved require job.is_proper(machine)
    and job.is_aligned_for(machine)
    and pool.is_for(machine, job)
  proved require code.kind == machine.kind and code.does(machine, job)
  claim carries_out(machine, job, result.plan) and are_rising(result.plan.scratch.registers)

  spec unpadded = code
  unpadded_stack = code.scratch_bytes()
  code.pad_stack(machine.stack_alignment)
  scratch = Scratch {
    registers: members(code.registers_written & ~pool.destinations),
    stack_bytes: code.scratch_bytes(),
  }

  spec done = code
  made = Plan { instructions: code.finish(job), scratch }
  proof plan_carries_out(machine, job, pool, unpadded, done, made)
  Attempt { plan: made, unpadded_stack }
}
