// Code that does a job is a plan that carries it out, once it's finished.

part of attempt

// The rules that `shuffle.plan` claims, in terms of a job's addresses.
pub spec fn carries_out(machine: Machine, job: Job, plan: Plan) -> Bool {
  base = job.old_stack_pointer
  lowest = floor - plan.scratch.stack_bytes
  (every instruction in plan.instructions { can_run(machine, instruction) })
    and moves_stack_pointer(plan.instructions, lowest - base, job.new_stack_pointer - base)
    and keeps_aligned(machine, plan.instructions)
    and job.allows_stack(machine, plan.scratch.stack_bytes)
    and (every number in plan.scratch.registers {
      job.may_use(number)
        and not (any run in job.runs { number_at(run.to) == number })
        and any at in 0..address_limit {
          number_at(at) == number
            and is_real(machine, at)
            and is_written(plan.instructions, cell_at(at, base))
        }
    })
    and (every at in 0..address_limit {
      value = value_after(machine.kind, plan.instructions, cell_at(at, base))
      if in_register(at) or at >= job.new_stack_pointer {
        if goal(job.runs, at) != :unmoved {
          value == value_of(goal(job.runs, at), base)
        } else {
          job.may_write(at) or value == value_of(:original(at), base)
        }
      }
    })
    and every cell: Cell {
      at = address_of_cell(cell, base)
      if is_written(plan.instructions, cell) {
        0 <= at < address_limit
          and cell == cell_at(at, base)
          and (goal(job.runs, at) != :unmoved or is_scratch(job, plan, at))
      }
    }
}

pub spec fn is_scratch(job: Job, plan: Plan, at: Int) -> Bool {
  if not in_register(at) { return floor - plan.scratch.stack_bytes <= at < floor }
  number = number_at(at)
  job.may_use(number)
    and (plan.scratch.lists(number) or any run in job.runs { number_at(run.to) == number })
}

proof fn plan_carries_out(
  machine: Machine,
  job: Job,
  pool: Pool,
  unpadded: Code,
  code: Code,
  plan: Plan,
) {
  require job.is_proper(machine), job.is_aligned_for(machine), pool.is_for(machine, job)
  require unpadded.kind == machine.kind,
    unpadded.does(machine, job),
    code.pads(unpadded, machine.stack_alignment),
    code.is_finished_as(job, plan.instructions)
  require plan.scratch.stack_bytes == floor - code.stack_pointer
  require every number in 0..max_registers {
    plan.scratch.lists(number)
      == (has_bit(code.registers_written, number) and not has_bit(pool.destinations, number))
  }

  claim carries_out(machine, job, plan)

  only_writes_change_bytes(code)
  where_it_writes(machine, code)
  runs_start_in_their_registers(machine, job)
  finished_code_matches(machine, job, code, plan.instructions)
  prove every at in 0..address_limit {
    if code.has_written(at) { goal(job.runs, at) != :unmoved or is_scratch(job, plan, at) }
  }

  prove every at in 0..address_limit {
    is_written(plan.instructions, cell_at(at, job.old_stack_pointer)) == code.has_written(at)
  }

  prove every at in 0..address_limit { job.may_write(at) or code.content(at) == :original(at) }
}
