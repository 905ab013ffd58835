// How a job stands for its request.

part of runs

pub spec fn Run.covers(self, at: Int) -> Bool { @to <= at < @to + @width }

pub spec fn Run.content_at(self, at: Int) -> Content {
  match @from {
    :address(from) => :original(from + (at - @to))
    :constant(value) => :constant(byte_of(value, at - @to))
    :sign(from) => :sign(from)
    :in_place => :unmoved
  }
}

// What a byte holds once the runs have all been made.
pub spec fn goal(runs: [Run], at: Int) -> Content {
  last = runs.last() else return :unmoved
  if last.covers(at) { last.content_at(at) } else { goal(runs[..runs.size - 1], at) }
}

pub spec fn Run.is_proper(self) -> Bool {
  @width > 0 and 0 <= @to and @to + @width < address_limit and match @from {
    :address(from) => 0 <= from and from + @width < address_limit
    :constant(value) => fits(value, @width)
    :sign(_) | :in_place => true
  }
}

// Whether the runs are in order and don't overlap, and none is in place.
pub spec fn are_apart(runs: [Run]) -> Bool {
  (every run in runs { run.is_proper() and run.from != :in_place }) and every j in 0..runs.size {
    every i in 0..j { runs[i].to + runs[i].width <= runs[j].to }
  }
}

pub spec fn old_pointer(request: Request) -> Int {
  floor + max(0, request.new_stack - request.old_stack)
}

pub spec fn new_pointer(request: Request) -> Int {
  floor + max(0, request.old_stack - request.new_stack)
}

pub spec fn is_acceptable(machine: Machine, request: Request, move: Move) -> Bool {
  is_permitted(request, move)
    and is_on_machine(machine, move)
    and not is_too_far(move)
    and not is_too_wide(move)
}

// Whether a run is just what a move asks for.
spec fn Run.stands_for(self, request: Request, move: Move) -> Bool {
  @to == location(move.to, new_pointer(request)) and @width == move.width and match move.from {
    :place(place) => @from is :address(from) and from == location(place, old_pointer(request))
    :constant(value) => @from == :constant(value)
    :widened(_) => false
  }
}

spec fn Run.is_from(self, machine: Machine, request: Request) -> Bool {
  @move < request.moves.size
    and @stands_for(request, request.moves[@move])
    and is_on_machine(machine, request.moves[@move])
    and @is_proper()
}

spec fn disagree(a: Run, b: Run) -> Bool {
  any at in a.to..a.to + a.width { b.covers(at) and a.content_at(at) != b.content_at(at) }
}

pub spec fn Job.has_limits_of(self, machine: Machine, request: Request) -> Bool {
  @old_stack_pointer == old_pointer(request)
    and @new_stack_pointer == new_pointer(request)
    and @callers_stack == old_pointer(request) + request.old_stack
    and @spare_stack == request.spare_stack
    and every register in 0..64 {
      has(@writable, register)
        == (register < machine.widths.size and not request.protected.has(register))
    }
}

// The address that one byte of a move goes to, and what should end up there.
pub spec fn target(request: Request, move: Move, byte: Int) -> Int {
  location(move.to, new_pointer(request)) + byte
}

pub spec fn wanted(request: Request, move: Move, byte: Int) -> Content {
  match move.from {
    :place(place) => :original(location(place, old_pointer(request)) + byte)
    :constant(value) => :constant(byte_of(value, byte))
    :widened(_) => :constant(0)
  }
}

pub spec fn is_target(request: Request, at: Int) -> Bool {
  any move in request.moves {
    target(request, move, 0) <= at < target(request, move, move.width)
  }
}

// The runs do all that the moves ask for, and nothing else.
pub spec fn Job.has_runs_of(self, request: Request) -> Bool {
  are_apart(@runs)
    and (every move in request.moves {
      every byte in 0..move.width {
        goal(@runs, target(request, move, byte)) == wanted(request, move, byte)
      }
    })
    and every at: Int { goal(@runs, at) == :original(at) or is_target(request, at) }
}

// Whether an address is in a register, or else in the argument areas or above them.
pub spec fn is_in_bounds(at: Int) -> Bool { in_register(at) or at >= floor }

pub spec fn Job.is_in_bounds(self) -> Bool {
  every at: Int {
    goal(@runs, at) == :original(at)
      or (is_in_bounds(at) and if goal(@runs, at) is :original(from) { is_in_bounds(from) })
  }
}

pub spec fn Job.is_on(self, machine: Machine) -> Bool {
  every at: Int {
    goal(@runs, at) == :original(at)
      or (is_real(machine, at) and if goal(@runs, at) is :original(from) { is_real(machine, from) })
  }
}

pub spec fn Job.may_use(self, register: Int) -> Bool {
  has_bit(@writable, register) and not has_bit(@in_place, register)
}

pub spec fn Job.has_enough_scratch(self, machine: Machine) -> Bool {
  any number, size in machine.widths {
    @may_use(number) and (@spare_stack >= 2 or (size >= 2 and @leaves_alone(number)))
  }
}

// Whether no run reads or writes a register.
pub spec fn Job.leaves_alone(self, register: Int) -> Bool {
  every at in 0..address_limit {
    goal(@runs, at) == :original(at)
      or (number_at(at) != register
        and if goal(@runs, at) is :original(from) { number_at(from) != register })
  }
}

// What the scheduler needs to know of a job.
pub spec fn Job.is_proper(self, machine: Machine) -> Bool {
  are_apart(@runs)
    and @is_in_bounds()
    and @is_on(machine)
    and (every number in machine.widths.size..64 { not has_bit(@writable, number) })
    and floor <= @old_stack_pointer
    and floor <= @new_stack_pointer
    and @callers_stack < address_limit
}

pub spec fn Job.stands_for(self, machine: Machine, request: Request) -> Bool {
  @has_limits_of(machine, request)
    and @has_runs_of(request)
    and @keeps_arguments_of(request)
    and every move in request.moves {
      is_acceptable(machine, request, move) and not destroys_argument(machine, request, move)
    }
}

pub spec fn Job.keeps_arguments_of(self, request: Request) -> Bool {
  every register in 0..64 {
    has(@in_place, register) == holds_argument_in_place(request, register)
  }
}

spec fn stays_in(move: Move, register: Int) -> Bool {
  move.width > 0
    and move.from == :place(move.to)
    and move.to is :register(lane)
    and lane.register == register
}

// A byte has only one goal, so moves that all reach theirs can't conflict.
proof fn no_conflicts(machine: Machine, request: Request, job: Job) {
  require job.has_runs_of(request), every move in request.moves { is_on_machine(machine, move) }
  claim every a in request.moves {
    every b in request.moves { not conflicts(request, a, b) }
  }

  prove every a in request.moves {
    every b in request.moves {
      every i in 0..a.width {
        every j in 0..b.width {
          if destination(request, a, i) == destination(request, b, j) {
            target(request, a, i) == target(request, b, j)
              and wanted(request, a, i) == wanted(request, b, j)
              and wish(a, i) == wish(b, j)
          }
        }
      }
    }
  }
}

proof fn conflicts_are_real(machine: Machine, request: Request, runs: [Run]) {
  require every run in runs { run.is_from(machine, request) }
  claim every a in runs {
    every b in runs {
      if disagree(a, b) {
        a.move != b.move and conflicts(request, request.moves[a.move], request.moves[b.move])
      }
    }
  }

  prove every a in runs {
    every b in runs {
      every at in a.to..a.to + a.width {
        if b.covers(at) and a.content_at(at) != b.content_at(at) {
          destination(request, request.moves[a.move], at - a.to)
              == destination(request, request.moves[b.move], at - b.to)
            and wish(request.moves[a.move], at - a.to) != wish(request.moves[b.move], at - b.to)
        }
      }
    }
  }
}

// Where two constants first differ.
proof fn first_difference(a: u64, b: u64) {
  spec first = (a ^ b).trailing_zeros() / 8
  claim every byte in 0..8 {
    if byte < first { byte_of(a, byte) == byte_of(b, byte) }
  }

  claim first == 8 or byte_of(a, first) != byte_of(b, first)
}

pub proof fn goal_of_each_run(runs: [Run]) {
  require are_apart(runs)
  claim every run in runs {
    every at in run.to..run.to + run.width { goal(runs, at) == run.content_at(at) }
  }

  claim every at: Int {
    goal(runs, at) == :original(at) or any run in runs { run.covers(at) }
  }

  if runs.size > 0 { goal_of_each_run(runs[..runs.size - 1]) }
}

pub proof fn job_is_proper(machine: Machine, request: Request, job: Job) {
  require job.stands_for(machine, request)
  claim job.is_proper(machine)

  prove every move in request.moves {
    every at in target(request, move, 0)..target(request, move, move.width) {
      goal(job.runs, at) == wanted(request, move, at - target(request, move, 0))
        and is_real(machine, at)
        and is_in_bounds(at)
        and if goal(job.runs, at) is :original(from) {
          is_real(machine, from) and is_in_bounds(from)
        }
    }
  }
}
