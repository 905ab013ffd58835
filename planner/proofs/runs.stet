// How a job stands for its request.

part of runs

pub spec fn Run.covers(self, at: Int) -> Bool { @to <= at < @to + @width }

pub spec fn Run.content_at(self, at: Int) -> Content {
  match @from {
    :address(from) => :original(from + (at - @to))
    :constant(value) => :constant(byte_of(value, at - @to))
    :sign(from) => :sign(from)
    :in_place => :unmoved
  }
}

// What a byte holds once the runs have all been made.
pub spec fn goal(runs: [Run], at: Int) -> Content {
  claim result != :lost

  last = runs.last() else return :unmoved
  if last.covers(at) { last.content_at(at) } else { goal(runs[..runs.size - 1], at) }
}

pub spec fn Run.is_proper(self) -> Bool {
  @width > 0 and 0 <= @to and @to + @width < address_limit and match @from {
    :address(from) => 0 <= from and from + @width < address_limit
    :constant(value) => fits(value, @width)
    :sign(_) | :in_place => true
  }
}

// Whether the runs are in order and don't overlap, and none is in place.
pub spec fn are_apart(runs: [Run]) -> Bool {
  (every run in runs { run.is_proper() and run.from != :in_place }) and every j in 0..runs.size {
    every i in 0..j { runs[i].to + runs[i].width <= runs[j].to }
  }
}

pub spec fn old_pointer(request: Request) -> Int {
  floor + max(0, request.new_stack - request.old_stack)
}

pub spec fn new_pointer(request: Request) -> Int {
  floor + max(0, request.old_stack - request.new_stack)
}

pub spec fn is_acceptable(machine: Machine, request: Request, move: Move) -> Bool {
  is_permitted(request, move)
    and is_on_machine(machine, move)
    and not is_too_far(move)
    and not is_too_wide(move)
    and not is_bad_widening(move)
}

// Whether a run is just what a move asks for, apart from any bytes that it adds.
spec fn Run.starts(self, request: Request, move: Move) -> Bool {
  @to == target(request, move, 0) and @width == source_width(move) and match move.from {
    :place(_) if is_in_place(request, move) => @from == :in_place
    :place(place) =>
      @from is :address(from) and from == location(place, old_pointer(request)) and from != @to
    :constant(value) => @from == :constant(value)
    :widened(narrow) => {
      from = location(narrow.place, old_pointer(request))
      (@from is :address(address) and address == from) or (@from == :in_place and from == @to)
    }
  }
}

// Whether it's the bytes that a move adds.
spec fn Run.ends(self, request: Request, move: Move) -> Bool {
  :widened(narrow) = move.from else return false
  @to == target(request, move, narrow.width)
    and @width == move.width - narrow.width
    and if narrow.signedness == :signed {
      @from is :sign(top) and top == location(narrow.place, old_pointer(request)) + narrow.width - 1
    } else {
      @from == :constant(0)
    }
}

spec fn Run.is_from(self, machine: Machine, request: Request) -> Bool {
  request.moves.get(@move) is some(move)
    and (@starts(request, move) or @ends(request, move))
    and is_acceptable(machine, request, move)
    and @is_proper()
}

// Whether there are runs for all of the bytes of the first `count` moves.
spec fn cover_moves(runs: [Run], request: Request, count: Int) -> Bool {
  every index, move in request.moves {
    if index < count and move.width > 0 {
      (any run in runs { run.move == index and run.to == target(request, move, 0) })
        and any run in runs {
          run.move == index and run.to + run.width == target(request, move, move.width)
        }
    }
  }
}

spec fn are_sorted(runs: [Run]) -> Bool {
  every j in 0..runs.size {
    every i in 0..j { runs[i].to <= runs[j].to }
  }
}

// Whether a run's register is known to hold an argument in place, if the run leaves it alone.
spec fn Run.is_noted_in(self, in_place: Bits) -> Bool {
  if @from == :in_place and in_register(@to) { has_bit(in_place, number_at(@to)) }
}

spec fn Run.stays_in_its_register(self) -> Bool {
  if in_register(@to) { number_at(@to + @width - 1) == number_at(@to) }
}

// Whether it's a given run, which may now leave its bytes alone if they were already there.
spec fn Run.is_or_spares(self, given: Run, in_place: Bits) -> Bool {
  @is_noted_in(in_place)
    and (self == given
      or (given.from == :address(given.to) and self == Run { ..given, from: :in_place }))
}

// Whether each of the runs is one of the given ones in that way, and none of those is left out.
spec fn match_up(runs: [Run], given: [Run], in_place: Bits) -> Bool {
  (every run in runs {
    any other in given { run.is_or_spares(other, in_place) }
  })
    and every other in given {
      any run in runs { run.is_or_spares(other, in_place) }
    }
}

// Whether it writes a register that holds an argument in place.
spec fn Run.disturbs(self, in_place: Bits) -> Bool {
  @from != :in_place and in_register(@to) and has_bit(in_place, number_at(@to))
}

// Whether a run is in a register that holds no argument in place, or overlaps no other run.
spec fn is_apart_from_arguments(runs: [Run], index: Int, in_place: Bits) -> Bool {
  run = runs.get(index) else return false
  if in_register(run.to) { return not has_bit(in_place, number_at(run.to)) }
  every at, other in runs {
    at == index or other.to + other.width <= run.to or run.to + run.width <= other.to
  }
}

// Whether no byte is both left alone by one run and written again by another.
spec fn rewrite_nothing_in_place(runs: [Run]) -> Bool {
  every a in runs {
    every b in runs {
      if a.from == :in_place and b.from == :address(b.to) {
        a.to + a.width <= b.to or b.to + b.width <= a.to
      }
    }
  }
}

spec fn disagree(a: Run, b: Run) -> Bool {
  any at in a.to..a.to + a.width { b.covers(at) and a.content_at(at) != b.content_at(at) }
}

pub spec fn Job.has_limits_of(self, machine: Machine, request: Request) -> Bool {
  @old_stack_pointer == old_pointer(request)
    and @new_stack_pointer == new_pointer(request)
    and @callers_stack == old_pointer(request) + request.old_stack
    and every register in 0..64 {
      has(@writable, register)
        == (register < machine.widths.size and not request.protected.has(register))
    }
}

// The address that one byte of a move goes to, and what should end up there.
pub spec fn target(request: Request, move: Move, byte: Int) -> Int {
  location(move.to, new_pointer(request)) + byte
}

pub spec fn wanted(request: Request, move: Move, byte: Int) -> Content {
  match move.from {
    :place(place) => :original(location(place, old_pointer(request)) + byte)
    :constant(value) => :constant(byte_of(value, byte))
    :widened(from) => {
      content: Content =
        :original(location(from.place, old_pointer(request)) + min(byte, from.width - 1))
      if byte < from.width { content } else { content_above(content, from.signedness) }
    }
  }
}

pub spec fn is_target(request: Request, at: Int) -> Bool {
  any move in request.moves {
    target(request, move, 0) <= at < target(request, move, move.width)
  }
}

// Whether a goal gives one byte of a move what it wants. An argument in place is left alone, and
// nothing else is, in a register that doesn't hold one.
pub spec fn meets(goal: Content, request: Request, move: Move, byte: Int) -> Bool {
  at = target(request, move, byte)
  if goal == :unmoved {
    wanted(request, move, byte) == :original(at)
      and if in_register(at) { holds_argument_in_place(request, number_at(at)) }
  } else {
    wanted(request, move, byte) == goal and not is_in_place(request, move)
  }
}

// The runs do all that the moves ask for, and nothing else.
pub spec fn Job.has_runs_of(self, request: Request) -> Bool {
  are_apart(@runs)
    and (every move in request.moves {
      every byte in 0..move.width {
        meets(goal(@runs, target(request, move, byte)), request, move, byte)
      }
    })
    and every at: Int { goal(@runs, at) == :unmoved or is_target(request, at) }
}

// A request that may need more than plain copies on a byte-addressed machine gets no more stack
// than is enough for it.
pub spec fn Job.has_stack_of(self, machine: Machine, request: Request) -> Bool {
  usable = request.spare_stack - request.spare_stack % machine.stack_alignment
  if machine.kind == :whole_register {
    @budget.for_draft == min(usable, 2 * machine.widest())
      and @budget.total() == min(usable, 4 * machine.widest())
  } else {
    @budget.for_draft == (if @widens { min(usable, 2 * machine.widest()) } else { usable })
      and @budget.for_staging == 0
  }
}

// Whether a number of scratch bytes is one that the job may use, rounded up to the alignment.
pub spec fn Job.allows_stack(self, machine: Machine, bytes: Int) -> Bool {
  is_aligned(machine, bytes) and bytes < @budget.total() + machine.stack_alignment
}

pub spec fn Job.is_aligned_for(self, machine: Machine) -> Bool {
  is_aligned(machine, @old_stack_pointer - floor)
    and is_aligned(machine, @new_stack_pointer - floor)
}

// Whether an address is in a register, or else in the argument areas or above them.
pub spec fn is_in_bounds(at: Int) -> Bool { in_register(at) or at >= floor }

pub spec fn Job.is_in_bounds(self) -> Bool {
  every at: Int {
    goal(@runs, at) == :unmoved
      or (is_in_bounds(at) and if goal(@runs, at) is :original(from) { is_in_bounds(from) })
  }
}

pub spec fn Job.is_on(self, machine: Machine) -> Bool {
  every at: Int {
    goal(@runs, at) == :unmoved
      or (is_real(machine, at) and if goal(@runs, at) is :original(from) { is_real(machine, from) })
  }
}

pub spec fn Job.may_use(self, register: Int) -> Bool {
  has_bit(@writable, register) and not has_bit(@in_place, register)
}

// Whether a byte is in a run's destination, or may be used as scratch space.
pub spec fn Job.may_write(self, at: Int) -> Bool {
  goal(@runs, at) != :unmoved or if in_register(at) { @may_use(number_at(at)) } else { at < floor }
}

pub spec fn Job.has_enough_scratch(self, machine: Machine) -> Bool {
  if machine.kind == :byte_addressed and not @widens { return @has_room_for_copies(machine) }
  @budget.for_draft >= 2 * machine.widest()
    and (machine.kind == :byte_addressed or @budget.for_staging >= 2 * machine.widest())
    and any number, size in machine.widths { @may_use(number) and (size >= 2 or not @widens) }
}

pub spec fn Job.has_room_for_copies(self, machine: Machine) -> Bool {
  any number, size in machine.widths {
    @may_use(number) and (@budget.for_draft >= 2 or (size >= 2 and @leaves_alone(number)))
  }
}

// Whether no run reads or writes a register.
pub spec fn Job.leaves_alone(self, register: Int) -> Bool {
  every at in 0..address_limit {
    goal(@runs, at) == :unmoved
      or (number_at(at) != register
        and if goal(@runs, at) is :original(from) { number_at(from) != register })
  }
}

// Whether the byte below each sign will have the same top bit. If no run writes that byte, it isn't
// scratch space either.
pub spec fn Job.has_signs_in_order(self, machine: Machine) -> Bool {
  every at: Int {
    if goal(@runs, at) is :sign(top) {
      below = goal(@runs, at - 1)
      @widens
        and is_real(machine, at - 1)
        and (below == :original(top)
          or below == :sign(top)
          or (top == at - 1 and not @may_write(top)))
    }
  }
}

// On a whole-register machine, whether every destination register can be overwritten.
pub spec fn Job.suits(self, kind: Kind) -> Bool {
  kind == :byte_addressed
    or (@budget.total() <= 4 * max_width and every at: Int {
      if in_register(at) and goal(@runs, at) != :unmoved { @may_use(number_at(at)) }
    })
}

// What the scheduler needs to know of a job.
pub spec fn Job.is_proper(self, machine: Machine) -> Bool {
  are_apart(@runs)
    and @is_in_bounds()
    and @is_on(machine)
    and @has_signs_in_order(machine)
    and @suits(machine.kind)
    and (every number in machine.widths.size..64 { not has_bit(@writable, number) })
    and floor <= @old_stack_pointer
    and floor <= @new_stack_pointer
    and @callers_stack < address_limit
}

pub spec fn Job.stands_for(self, machine: Machine, request: Request) -> Bool {
  @has_limits_of(machine, request)
    and @has_stack_of(machine, request)
    and @widens == widens(request)
    and @has_runs_of(request)
    and @keeps_arguments_of(request)
    and every move in request.moves {
      is_acceptable(machine, request, move) and not destroys_argument(machine, request, move)
    }
}

pub spec fn Job.keeps_arguments_of(self, request: Request) -> Bool {
  every register in 0..64 {
    has(@in_place, register) == holds_argument_in_place(request, register)
  }
}

proof fn no_argument_is_destroyed(machine: Machine, request: Request, job: Job) {
  require job.keeps_arguments_of(request), cover_moves(job.runs, request, request.moves.size)
  require every run in job.runs {
    run.is_from(machine, request)
      and (run.from != :in_place or is_in_place(request, request.moves[run.move]))
      and not (machine.kind == :whole_register and run.disturbs(job.in_place))
  }

  claim every move in request.moves { not destroys_argument(machine, request, move) }
}

proof fn sorting_keeps_moves(
  machine: Machine,
  request: Request,
  before: [Run],
  after: [Run],
  in_place: Bits,
) {
  require match_up(after, before, in_place), cover_moves(before, request, request.moves.size)
  require every run in before { run.is_from(machine, request) }
  claim cover_moves(after, request, request.moves.size)
  claim every run in after { run.is_from(machine, request) and run.is_noted_in(in_place) }
}

// A byte has only one goal, so moves that all reach theirs can't conflict.
proof fn no_conflicts(machine: Machine, request: Request, job: Job) {
  require job.has_runs_of(request),
    every move in request.moves { is_acceptable(machine, request, move) }
  claim every a in request.moves {
    every b in request.moves { not conflicts(request, a, b) }
  }

  prove every a in request.moves {
    every b in request.moves {
      every i in 0..a.width {
        every j in 0..b.width {
          if destination(request, a, i) == destination(request, b, j) { wish(a, i) == wish(b, j) }
        }
      }
    }
  } by {
    bytes_compare_alike(machine, request, a, i, b, j)
  }
}

// Two bytes of moves compare in the same way as cells and as addresses.
proof fn bytes_compare_alike(machine: Machine, request: Request, a: Move, i: Int, b: Move, j: Int) {
  require is_acceptable(machine, request, a), is_acceptable(machine, request, b)
  require 0 <= i < a.width, 0 <= j < b.width
  claim (destination(request, a, i) == destination(request, b, j))
    == (target(request, a, i) == target(request, b, j))
  claim (wish(a, i) == wish(b, j)) == (wanted(request, a, i) == wanted(request, b, j))
}

// Each byte of a run is a byte of its move.
proof fn run_meets_its_move(machine: Machine, request: Request, run: Run, at: Int) {
  spec move = request.moves[run.move]
  spec byte = at - target(request, move, 0)

  require run.is_from(machine, request), run.covers(at)

  claim 0 <= byte < move.width and run.stays_in_its_register()
  claim wanted(request, move, byte)
    == if run.from == :in_place { :original(at) } else { run.content_at(at) }
}

proof fn conflicts_are_real(machine: Machine, request: Request, runs: [Run]) {
  require every run in runs { run.is_from(machine, request) }
  require rewrite_nothing_in_place(runs)
  claim every a in runs {
    every b in runs {
      if disagree(a, b) {
        a.move != b.move and conflicts(request, request.moves[a.move], request.moves[b.move])
      }
    }
  }

  prove every a in runs {
    every b in runs {
      every at in a.to..a.to + a.width {
        if b.covers(at) and a.content_at(at) != b.content_at(at) {
          a.move != b.move and conflicts(request, request.moves[a.move], request.moves[b.move])
        }
      }
    }
  } by {
    if b.covers(at) {
      run_meets_its_move(machine, request, a, at)
      first = request.moves[a.move]
      second = request.moves[b.move]
      bytes_compare_alike(
        machine,
        request,
        first,
        at - target(request, first, 0),
        second,
        at - target(request, second, 0),
      )
    }
  }
}

// Runs that are joined from those of all the moves stand for those moves.
proof fn joined_runs_match(machine: Machine, request: Request, given: [Run], job: Job) {
  require every run in given {
    run.is_from(machine, request) and run.is_noted_in(job.in_place)
  }

  require cover_moves(given, request, request.moves.size),
    job.keeps_arguments_of(request),
    are_apart(job.runs)
  require every run in given {
    every at in run.to..run.to + run.width { goal(job.runs, at) == run.content_at(at) }
  }

  require every at: Int {
    goal(job.runs, at) == :unmoved or any run in given { run.covers(at) }
  }

  claim job.has_runs_of(request)

  prove every run in given {
    every at in run.to..run.to + run.width {
      move = request.moves[run.move]
      is_target(request, at)
        and meets(goal(job.runs, at), request, move, at - target(request, move, 0))
    }
  } by {
    run_meets_its_move(machine, request, run, at)
  }
}

// Where two constants first differ.
proof fn first_difference(a: u64, b: u64) {
  spec first = (a ^ b).trailing_zeros() / 8
  claim every byte in 0..8 {
    if byte < first { byte_of(a, byte) == byte_of(b, byte) }
  }

  claim first == 8 or byte_of(a, first) != byte_of(b, first)
}

pub proof fn goal_of_each_run(runs: [Run]) {
  require are_apart(runs)
  claim every run in runs {
    every at in run.to..run.to + run.width { goal(runs, at) == run.content_at(at) }
  }

  claim every at: Int {
    goal(runs, at) == :unmoved or any run in runs { run.covers(at) }
  }

  if runs.size > 0 { goal_of_each_run(runs[..runs.size - 1]) }
}

pub proof fn job_is_proper(machine: Machine, request: Request, job: Job) {
  require job.stands_for(machine, request)
  claim job.is_proper(machine)

  prove every move in request.moves {
    every at in target(request, move, 0)..target(request, move, move.width) {
      job.is_proper_at(machine, at)
    }
  } by {
    byte_is_proper(machine, request, job, move, at - target(request, move, 0))
  }
}

// What `is_proper` says of one address.
pub spec fn Job.is_proper_at(self, machine: Machine, at: Int) -> Bool {
  below = goal(@runs, at - 1)
  goal(@runs, at) == :unmoved
    or (is_real(machine, at)
      and is_in_bounds(at)
      and (if machine.kind == :whole_register and in_register(at) { @may_use(number_at(at)) })
      and (if goal(@runs, at) is :original(from) { is_real(machine, from) and is_in_bounds(from) })
      and if goal(@runs, at) is :sign(top) {
        @widens
          and is_real(machine, at - 1)
          and (below == :original(top)
            or below == :sign(top)
            or (top == at - 1 and not @may_write(top)))
      })
}

proof fn byte_is_proper(machine: Machine, request: Request, job: Job, move: Move, byte: Int) {
  spec at = target(request, move, byte)

  require job.stands_for(machine, request), request.moves.has(move), 0 <= byte < move.width

  claim job.is_proper_at(machine, at)

  prove is_acceptable(machine, request, move) and not destroys_argument(machine, request, move)
  prove meets(goal(job.runs, at), request, move, byte)
  prove if byte > 0 {
    meets(goal(job.runs, target(request, move, byte - 1)), request, move, byte - 1)
  }
}

// A run that writes a register starts in it.
pub proof fn runs_start_in_their_registers(machine: Machine, job: Job) {
  require are_apart(job.runs), job.is_on(machine)
  claim every at: Int {
    if in_register(at) and goal(job.runs, at) != :unmoved {
      any run in job.runs { number_at(run.to) == number_at(at) }
    }
  } by {
    goal_of_each_run(job.runs)
    if job.runs.first_where(run => run.covers(at)) is some(run) {
      // The byte before a register's first isn't real, so no run covers it.
      before = address_of_cell(:register(number_at(at), -1), 0)
      prove if in_register(at) and before >= 0 {
        not is_real(machine, before)
          and goal(job.runs, before) == :unmoved
          and not run.covers(before)
      }
    }
  }
}
