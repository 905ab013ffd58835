// A plan that carries out a job meets the request that the job stands for.

part of shuffle

// One byte of a move, as a cell and as an address.
proof fn byte_matches(machine: Machine, request: Request, job: Job, move: Move, byte: Int) {
  spec at = target(request, move, byte)
  spec base = job.old_stack_pointer

  require job.stands_for(machine, request), request.moves.has(move), 0 <= byte < move.width

  claim 0 <= at < address_limit and (in_register(at) or at >= job.new_stack_pointer)
  claim cell_at(at, base) == destination(request, move, byte)
    and address_of_cell(destination(request, move, byte), base) == at
  claim if goal(job.runs, at) == :unmoved {
    value_of(:original(at), base) == wish(move, byte) and not job.may_write(at)
  } else {
    value_of(goal(job.runs, at), base) == wish(move, byte)
      and not (move.from is :place(_) and wish(move, byte) == :original(cell_at(at, base)))
  }

  claim if goal(job.runs, at) != :unmoved { not is_protected(request, cell_at(at, base)) }

  prove is_acceptable(machine, request, move) and meets(goal(job.runs, at), request, move, byte)
}

// An address that a run writes is a destination, and isn't protected.
proof fn goal_is_allowed(machine: Machine, request: Request, job: Job, at: Int) {
  spec cell = cell_at(at, job.old_stack_pointer)

  require job.stands_for(machine, request), 0 <= at < address_limit

  claim if goal(job.runs, at) != :unmoved {
    is_destination(request, cell) and not is_protected(request, cell)
  }

  claim if goal(job.runs, at) != :unmoved and in_register(at) {
    is_destination_register(request, number_at(at))
  }

  if request.moves.first_where(
    move => target(request, move, 0) <= at < target(request, move, move.width)
  ) is some(move) {
    byte_matches(machine, request, job, move, at - target(request, move, 0))
  }
}

proof fn writes_are_allowed(machine: Machine, request: Request, job: Job, made: Plan) {
  require job.stands_for(machine, request), carries_out(machine, job, made)
  claim every at: Cell {
    if is_written(made.instructions, at) {
      not is_protected(request, at)
        and (is_destination(request, at) or made.scratch.includes(request, at))
    }
  }

  goal_of_each_run(job.runs)

  prove every at in 0..address_limit {
    cell = cell_at(at, job.old_stack_pointer)
    if goal(job.runs, at) != :unmoved {
      is_destination(request, cell) and not is_protected(request, cell)
    }
  } by {
    goal_is_allowed(machine, request, job, at)
  }

  prove every at in 0..address_limit {
    cell = cell_at(at, job.old_stack_pointer)
    if is_scratch(job, made, at) {
      made.scratch.includes(request, cell) and not is_protected(request, cell)
    }
  }
}

proof fn destinations_are_right(machine: Machine, request: Request, job: Job, made: Plan) {
  require job.stands_for(machine, request), carries_out(machine, job, made)
  claim every move in request.moves {
    every byte in 0..move.width {
      at = destination(request, move, byte)
      value_after(machine.kind, made.instructions, at) == wish(move, byte)
        and if move.from is :place(_) and wish(move, byte) == :original(at) {
          not is_written(made.instructions, at)
        }
    }
  } by {
    destination_is_right(machine, request, job, made, move, byte)
  }
}

proof fn destination_is_right(
  machine: Machine,
  request: Request,
  job: Job,
  made: Plan,
  move: Move,
  byte: Int,
) {
  spec at = destination(request, move, byte)

  require job.stands_for(machine, request), carries_out(machine, job, made)
  require request.moves.has(move), 0 <= byte < move.width

  claim if move.from is :place(_) and wish(move, byte) == :original(at) {
    not is_written(made.instructions, at)
  }

  claim value_after(machine.kind, made.instructions, at) == wish(move, byte)

  byte_matches(machine, request, job, move, byte)
}

proof fn listed_registers_are_scratch(machine: Machine, request: Request, job: Job, made: Plan) {
  require job.stands_for(machine, request), carries_out(machine, job, made)
  claim every register in made.scratch.registers {
    writes_register(made.instructions, register) and not is_destination_register(request, register)
  }

  job_is_proper(machine, request, job)
  runs_start_in_their_registers(machine, job)
  prove every move in request.moves {
    if move.width > 0 and move.to is :register(lane) and job.may_use(lane.register) {
      any run in job.runs { number_at(run.to) == lane.register }
    }
  } by {
    if move.width > 0 { byte_matches(machine, request, job, move, 0) }
  }
}

proof fn whole_arguments_are_kept(machine: Machine, request: Request, job: Job, made: Plan) {
  require job.stands_for(machine, request), carries_out(machine, job, made)
  claim if machine.kind == :whole_register {
    every register in 0..max_registers {
      not (holds_argument_in_place(request, register)
        and writes_register(made.instructions, register))
    }
  }

  job_is_proper(machine, request, job)
}

proof fn scratch_is_enough(machine: Machine, request: Request, job: Job) {
  require job.stands_for(machine, request)
  claim if has_enough_scratch(machine, request) { job.has_enough_scratch(machine) }

  rounding_leaves_enough(request.spare_stack, machine.stack_alignment, 2)
  if machine.widest() > 0 {
    rounding_leaves_enough(request.spare_stack, machine.stack_alignment, 4 * machine.widest())
  }

  prove every number in 0..machine.widths.size {
    if not is_source_register(request, number) and not is_destination_register(request, number) {
      job.leaves_alone(number)
    }
  } by {
    prove every move in request.moves {
      every at in target(request, move, 0)..target(request, move, move.width) {
        (if in_register(at) { is_destination_register(request, number_at(at)) })
          and if goal(job.runs, at) is :original(from) and in_register(from) {
            is_source_register(request, number_at(from))
          }
      }
    } by {
      byte_names_its_registers(machine, request, job, move, at - target(request, move, 0))
    }
  }
}

// Of two powers of two, the larger is a multiple of the smaller.
proof fn rounding_leaves_enough(offered: Size, alignment: Alignment, needed: Int) {
  require needed is 2 | 4 | 8 | 16 | 32 | 64 | 128 | 256
  claim if offered >= max(needed, alignment) { offered - offered % alignment >= needed }
}

proof fn byte_names_its_registers(
  machine: Machine,
  request: Request,
  job: Job,
  move: Move,
  byte: Int,
) {
  spec at = target(request, move, byte)

  require job.stands_for(machine, request), request.moves.has(move), 0 <= byte < move.width

  claim if in_register(at) { is_destination_register(request, number_at(at)) }
  claim if goal(job.runs, at) is :original(from) and in_register(from) {
    is_source_register(request, number_at(from))
  }

  prove is_acceptable(machine, request, move) and meets(goal(job.runs, at), request, move, byte)
}

proof fn copies_are_relays(machine: Machine, request: Request, job: Job) {
  require job.stands_for(machine, request)
  claim if only_copies_within_stack(request) { only_relays(job) }

  goal_of_each_run(job.runs)
  prove every run in job.runs {
    if only_copies_within_stack(request) { run.is_relay() }
  } by {
    prove goal(job.runs, run.to) == run.content_at(run.to)
    if request.moves.first_where(
      move => target(request, move, 0) <= run.to < target(request, move, move.width)
    ) is some(move) {
      prove meets(goal(job.runs, run.to), request, move, run.to - target(request, move, 0))
    }
  }
}

proof fn areas_are_aligned(machine: Machine, request: Request, job: Job) {
  require job.has_limits_of(machine, request), not has_fault(machine, request, :misaligned_areas)
  claim job.is_aligned_for(machine)
}

// Each limit is a multiple of the alignment, so rounding up can't pass it.
proof fn padding_is_within_limits(machine: Machine, request: Request, job: Job, bytes: Size) {
  require job.has_stack_of(machine, request), job.allows_stack(machine, bytes)
  claim bytes <= request.spare_stack by { cases machine.stack_alignment }
  claim if machine.kind == :whole_register or job.widens {
    bytes == 0
      or (machine.widest() > 0 and bytes <= max(4 * machine.widest(), machine.stack_alignment))
  } by {
    cases machine.stack_alignment
  }
}
