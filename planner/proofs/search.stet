// A plan that makes do with less scratch space than a job has still carries out that job.

part of search

spec fn can_try(machine: Machine, job: Job) -> Bool {
  job.is_proper(machine) and job.is_aligned_for(machine)
}

spec fn is_right(machine: Machine, job: Job, found: Attempt?) -> Bool {
  if found is some(made) {
    carries_out(machine, job, made.plan) and are_rising(made.plan.scratch.registers)
  }
}

// Whether none of the registers is a destination.
spec fn are_optional(job: Job, registers: Bits) -> Bool {
  every run in job.runs { not has_bit(registers, number_at(run.to)) }
}

spec fn protecting(job: Job, registers: Bits) -> Job {
  Job { ..job, writable: job.writable & ~registers }
}

// Whether a job is another one, with no more scratch space.
spec fn has_less(less: Job, job: Job) -> Bool {
  identical(less, Job { ..job, writable: less.writable, budget: less.budget })
    and less.budget.total() <= job.budget.total()
    and (every number in 0..64 {
      if has_bit(less.writable, number) { has_bit(job.writable, number) }
    })
    and every run in job.runs {
      has_bit(less.writable, number_at(run.to)) == has_bit(job.writable, number_at(run.to))
    }
}

proof fn less_can_be_tried(machine: Machine, job: Job, less: Job) {
  require can_try(machine, job), has_less(less, job)
  claim can_try(machine, less)

  runs_start_in_their_registers(machine, job)
}

pub spec fn only_relays(job: Job) -> Bool {
  every run in job.runs { run.is_relay() }
}

// Whether a set has a register that the job may use, and one of two bytes or more, if there's any.
spec fn keeps_the_best(machine: Machine, job: Job, kept: Bits) -> Bool {
  every number, size in machine.widths {
    if job.may_use(number) {
      any other, width in machine.widths {
        job.may_use(other) and has_bit(kept, other) and width >= min(size, 2)
      }
    }
  }
}

// Relays name no register, so one does as well as another of its width.
proof fn relays_keep_enough(machine: Machine, job: Job, kept: Bits, others: Bits) {
  require job.is_proper(machine), only_relays(job), keeps_the_best(machine, job, kept)
  require kept & others == 0
  claim if job.has_enough_scratch(machine) { protecting(job, others).has_enough_scratch(machine) }

  goal_of_each_run(job.runs)
  prove every number in 0..64 { protecting(job, others).leaves_alone(number) }
}

proof fn four_at_most(registers: [Register], chosen: [Int]) {
  require are_rising(registers), chosen.size <= 4
  require every number in registers { chosen.has(number) }
  claim registers.size <= 4
}
