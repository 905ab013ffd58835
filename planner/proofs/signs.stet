// Each sign byte gets the sign of its source, and nothing else that matters changes.

part of signs

pub spec fn are_among(runs: [Run], job: Job) -> Bool {
  are_apart(runs) and every run in runs { job.runs.has(run) }
}

// Whether every destination has its value, but for these runs' constants and their signs from `end`
// on.
pub spec fn has_signs_below(code: Code, machine: Machine, job: Job, runs: [Run], end: Int) -> Bool {
  code.kind == :byte_addressed and code.keeps_to(machine, job) and every at: Int {
    goal(job.runs, at) == :unmoved
      or goal(runs, at) is :constant(_)
      or (goal(runs, at) is :sign(_) and at >= end)
      or code.content(at) == goal(job.runs, at)
  }
}

// Whether some bytes are all in one register, or all in the argument areas or above them.
spec fn is_in_one_place(start: Int, end: Int) -> Bool {
  0 <= start and (start >= floor or (in_register(start) and number_at(start) == number_at(end - 1)))
}

spec fn is_in(carrier: Slot?, at: Int) -> Bool { carrier is some(slot) and slot.covers(at) }

// Whether the sign of the byte below `start` has been spread as far as `end`.
spec fn has_spread(code: Code, earlier: Code, start: Int, end: Int, carrier: Slot?) -> Bool {
  sign = content_above(earlier.content(start - 1), :signed)
  code.has_limits_of(earlier)
    and (every at: Int {
      is_in(carrier, at)
        or code.content(at) == if start <= at < end { sign } else { earlier.content(at) }
    })
    and every at: Int {
      is_touched = is_in(carrier, at) or start - 1 <= at < end
      (if code.has_written(at) { earlier.has_written(at) or is_touched })
        and if code.has_read(at) { earlier.has_read(at) or is_touched }
    }
}

spec fn is_usable(pool: Pool, at: Int) -> Bool {
  is_real(pool.machine, at) and in_register(at) and has_bit(pool.usable, number_at(at))
}

// Whether a run has been filled with the sign of the byte below it, by way of a usable register.
spec fn has_carried(code: Code, earlier: Code, run: Run, follows_run: Bool, pool: Pool) -> Bool {
  sign = content_above(earlier.content(run.to - 1), :signed)
  code.has_limits_of(earlier)
    and (every at: Int {
      if at >= floor or (in_register(at) and has_bit(pool.destinations, number_at(at))) {
        code.content(at) == if run.covers(at) { sign } else { earlier.content(at) }
      }
    })
    and every at: Int {
      is_ours = run.covers(at) or is_usable(pool, at) or floor - max_widened <= at < floor
      (if code.has_written(at) {
        earlier.has_written(at) or is_ours or (follows_run and at == run.to - 1)
      }) and if code.has_read(at) { earlier.has_read(at) or is_ours or at == run.to - 1 }
    }
}

spec fn can_carry_signs(code: Code, pool: Pool) -> Bool {
  code.lowest_allowed <= floor - pool.machine.widest()
    and any number, size in pool.machine.widths { size >= 2 and has_bit(pool.usable, number) }
}

// What's known when it's a run of signs' turn.
proof fn facts_of_sign(
  code: Code,
  machine: Machine,
  job: Job,
  runs: [Run],
  index: Int,
  pool: Pool,
) {
  spec run = runs[index]

  require job.is_proper(machine), pool.is_for(machine, job), are_among(runs, job)
  require 0 <= index < runs.size,
    run.from is :sign(_),
    has_signs_below(code, machine, job, runs, run.to)

  claim every at in run.to..run.to + run.width {
    goal(job.runs, at) == content_above(code.content(run.to - 1), :signed)
      and goal(runs, at) == goal(job.runs, at)
  }

  claim every at in run.to - 1..run.to + run.width { is_real(machine, at) }
  claim is_in_one_place(run.to - 1, run.to + run.width)
  claim if index > 0 and runs[index - 1].end() == run.to { job.may_write(run.to - 1) }
  claim if job.has_enough_scratch(machine) { can_carry_signs(code, pool) }

  goal_of_each_run(job.runs)
  goal_of_each_run(runs)
  only_writes_change_bytes(code)
  prove goal(job.runs, run.to) == run.content_at(run.to)
  prove goal(runs, run.to - 1) == :unmoved or goal(runs, run.to - 1) == goal(job.runs, run.to - 1)
  prove every at in run.to..run.to + run.width {
    goal(job.runs, at) != :unmoved and is_real(machine, at) and is_in_bounds(at)
  }

  bytes_are_together(machine, run.to - 1, run.to + run.width)
}

proof fn one_more_sign(
  before: Code,
  after: Code,
  machine: Machine,
  job: Job,
  runs: [Run],
  index: Int,
  pool: Pool,
) {
  spec run = runs[index]
  spec follows_run = index > 0 and runs[index - 1].end() == run.to

  require job.is_proper(machine), pool.is_for(machine, job), are_among(runs, job)
  require 0 <= index < runs.size,
    run.from is :sign(_),
    has_signs_below(before, machine, job, runs, run.to)
  require if in_register(run.to) and has_bit(pool.usable, number_at(run.to)) {
    has_spread(after, before, run.to, run.to + run.width, none)
  } else {
    has_carried(after, before, run, follows_run, pool)
  }

  claim has_signs_below(after, machine, job, runs, run.to + run.width)

  facts_of_sign(before, machine, job, runs, index, pool)
  runs_start_in_their_registers(machine, job)
}
