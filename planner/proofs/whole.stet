// The rewritten code agrees with its draft on every byte that's still needed.

part of whole

// Whether a job does all that another does, and otherwise writes only that one's scratch registers.
pub spec fn stretches(job: Job, original: Job, machine: Machine) -> Bool {
  job.is_proper(machine)
    and identical(job, Job { ..original, runs: job.runs })
    and job.runs.size == original.runs.size
    and (every index, run in job.runs { run.to == original.runs[index].to })
    and every at: Int {
      goal(job.runs, at) == goal(original.runs, at)
        or (goal(original.runs, at) == :unmoved
          and in_register(at)
          and original.may_use(number_at(at)))
    }
}

// A register's width is a power of two, so it has room for the narrowest one that holds its value.
proof fn stretch_fits(machine: Machine, job: Job, index: Int, start: Int, width: Size) {
  spec run = job.runs[index]
  spec total = run.to + width - start

  require job.is_proper(machine), 0 <= index < job.runs.size, in_register(run.to)
  require 0 <= start <= run.to, offset_at(start) == 0
  require total is 1 | 2 | 4 | 8 | 16 | 32 | 64,
    total < 2 * (run.to + run.width - start),
    width >= run.width

  claim machine.has(lane_at(run.to), width)

  goal_of_each_run(job.runs)
  last = run.to + run.width - 1
  prove goal(job.runs, last) == run.content_at(last) and is_real(machine, last)
  prove number_at(last) == number_at(start) and number_at(run.to) == number_at(start)
}

proof fn stretch_is_sound(machine: Machine, before: Job, after: Job, index: Int, width: Size) {
  spec run = before.runs[index]

  require before.is_proper(machine), machine.kind == :whole_register, 0 <= index < before.runs.size
  require identical(after, Job { ..before, runs: after.runs })
  require after.runs == before.runs.with_item_at(index, Run { ..run, width })
  require in_register(run.to), width >= run.width, machine.has(lane_at(run.to), width)
  require can_stretch(machine, before, run, width)
  require if before.runs.get(index + 1) is some(next) { not same_register(next.to, run.to) }

  claim stretches(after, before, machine)

  stretched = after.runs[index]
  goal_of_each_run(before.runs)
  prove goal(before.runs, run.to) == run.content_at(run.to)
  prove are_apart(after.runs)
  goal_of_each_run(after.runs)
  prove every at: Int {
    if stretched.covers(at) and not run.covers(at) { goal(before.runs, at) == :unmoved }
  }

  prove every at: Int {
    goal(after.runs, at)
      == if stretched.covers(at) { stretched.content_at(at) } else { goal(before.runs, at) }
  }
}

// Whether the steps from `index` on read an address before they write it, or leave it as a
// destination.
spec fn is_live(job: Job, steps: [Step], index: Int, at: Int) -> Bool {
  decreases steps.size - index

  step = steps.get(index) else return goal(job.runs, at) != :unmoved
  step.reads(at) or (not step.writes(at) and is_live(job, steps, index + 1, at))
}

spec fn Live.has(self, at: Int) -> Bool {
  0 <= at
    and in_register(at)
    and has_bit(@registers, number_at(at))
    and has_bit(@bytes[number_at(at)], offset_at(at))
}

// Whether a byte of a register has to survive a step.
spec fn Needs.include(self, step: Step, at: Int) -> Bool {
  has_bit(@busy, number_at(at))
    and (number_at(at) != number_at(step.to) or has_bit(@kept, offset_at(at)))
}

spec fn Needs.are_enough(self, job: Job, steps: [Step], index: Int) -> Bool {
  steps.get(index) is some(step) and every at: Int {
    if 0 <= at and in_register(at) and not step.writes(at) and is_live(job, steps, index + 1, at) {
      @include(step, at)
    }
  }
}

spec fn Rewriter.is_sound(self) -> Bool {
  @code.kind == :whole_register
    and @code.keeps_to(@machine, @job)
    and @code.lowest_allowed >= floor - 4 * max_width
    and identical(@pool.machine, @machine)
    and every number in 0..max_registers { has_bit(@pool.usable, number) == @job.may_use(number) }
}

spec fn Rewriter.follows(self, earlier: Rewriter) -> Bool {
  @is_sound() and identical(@machine, earlier.machine) and identical(@job, earlier.job)
}

spec fn Rewriter.may_write(self, at: Int) -> Bool { is_real(@machine, at) and @job.may_write(at) }

spec fn has_named_source(step: Step) -> Bool {
  not (step.source() is some(from) and is_inside_register(from))
}

// Whether a step touches only what it may, and none of the free stack under `top`.
spec fn Rewriter.can_make(self, step: Step, top: Int) -> Bool {
  @is_sound()
    and @code.lowest_allowed <= top <= floor
    and step.has_valid_input()
    and step.stays_above(top)
    and (every at in step.to..step.to + step.width { @may_write(at) })
    and (if in_register(step.to) {
      @job.may_use(number_at(step.to)) and @machine.has(lane_at(step.to), step.width)
    })
    and if step.source() is some(from) and in_register(from) {
      @machine.has(lane_at(from), step.source_width())
    }
}

spec fn Rewriter.has_made(self, earlier: Rewriter, step: Step, needs: Needs, top: Int) -> Bool {
  @follows(earlier) and has_effect_of(@machine, @code, earlier.code, step, needs, top)
}

// Whether code has done what a step would, to all that's needed.
spec fn has_effect_of(
  machine: Machine,
  code: Code,
  earlier: Code,
  step: Step,
  needs: Needs,
  top: Int,
) -> Bool {
  every at: Int {
    if step.writes(at) {
      code.content(at) == earlier.result_of(step, at)
    } else if at >= top or (is_real(machine, at) and in_register(at) and needs.include(step, at)) {
      code.content(at) == earlier.content(at)
    }
  }
}

spec fn Rewriter.has_carried(
  self,
  earlier: Rewriter,
  from: Int,
  to: Int,
  count: Int,
  carrier: Slot,
) -> Bool {
  @follows(earlier) and every at: Int {
    number_at(at) == number_at(carrier.at)
      or @code.content(at)
        == earlier.code.content(if to <= at < to + count { from + (at - to) } else { at })
  }
}

// Whether some bytes have been copied from a register to the free stack under `top`.
spec fn has_saved(code: Code, earlier: Code, from: Int, to: Int, count: Int, top: Int) -> Bool {
  (every at: Int {
    if in_register(at) or at >= top { code.content(at) == earlier.content(at) }
  }) and every at in to..to + count { code.content(at) == earlier.content(from + (at - to)) }
}

// Whether a step's result has been put at `to`, at the cost of the step's own register.
spec fn has_stored(code: Code, earlier: Code, step: Step, to: Int) -> Bool {
  (every at in to..to + step.width {
    code.content(at) == earlier.result_of(step, step.to + (at - to))
  })
    and every at: Int {
      to <= at < to + step.width
        or number_at(at) == number_at(step.to)
        or code.content(at) == earlier.content(at)
    }
}

// Whether some bytes have been copied to a register, at the cost of the rest of it.
spec fn has_restored(code: Code, earlier: Code, from: Int, to: Int, count: Int) -> Bool {
  (every at in to..to + count { code.content(at) == earlier.content(from + (at - to)) })
    and every at: Int {
      number_at(at) == number_at(to) or code.content(at) == earlier.content(at)
    }
}

// Whether there's a register to use, and room under `top` to save `count` of them.
spec fn Rewriter.has_room(self, top: Int, count: Int) -> Bool {
  top - count * @machine.widest() >= @code.lowest_allowed
    and any number in 0..@machine.widths.size { @job.may_use(number) }
}

// Whether it agrees with a draft's first `count` steps, on all that the rest of them need.
spec fn Rewriter.has_caught_up(self, draft: Code, count: Int) -> Bool {
  0 <= count <= draft.steps().size and every at: Int {
    if at >= draft.stack_pointer
        or (in_register(at) and is_real(@machine, at) and is_live(@job, draft.steps(), count, at)) {
      @code.content(at) == content_after(:byte_addressed, draft.steps()[..count], at)
    }
  }
}

proof fn step_can_be_made(rewriter: Rewriter, draft: Code, index: Int) {
  spec step = draft.steps()[index]

  require rewriter.is_sound(), rewriter.job.suits(:whole_register)
  require draft.kind == :byte_addressed, draft.keeps_to(rewriter.machine, rewriter.job)
  require 0 <= index < draft.steps().size, step.is_one_instruction(draft.stack_pointer)

  claim rewriter.can_make(step, draft.stack_pointer)

  facts_of_step(draft, index)
  prove draft.has_written(step.to) and draft.has_written(step.to + step.width - 1)
  if step.source() is some(from) {
    prove draft.has_read(from) and draft.has_read(from + step.source_width() - 1)
  }
}

proof fn patch_makes_step(
  machine: Machine,
  before: Code,
  saved: Code,
  patched: Code,
  after: Code,
  step: Step,
  kept: Bits,
  image: Int,
  top: Int,
) {
  spec lane = lane_at(step.to)
  spec width = top - image

  require in_register(step.to),
    step.stays_above(top),
    step.has_valid_input(),
    not in_register(image)
  require kept.bit_width() <= width,
    lane.offset + step.width <= width,
    width <= max_width,
    top <= floor
  require has_saved(saved, before, start_of(lane.register), image, kept.bit_width(), top)
  require has_stored(patched, saved, step, image + lane.offset)
  require has_restored(after, patched, image, start_of(lane.register), width)
  require if step.source() is some(from) and in_register(from) {
    in_register(from + step.source_width() - 1)
  }

  claim has_effect_of(machine, after, before, step, Needs { kept, busy: u64.max_value() }, top)

  prove every byte in 0..128 {
    if has_bit(kept, byte) { byte < kept.bit_width() }
  }

  prove every at in step.to..step.to + step.width {
    saved.result_of(step, at) == before.result_of(step, at)
  }
}

proof fn one_more_step(before: Rewriter, after: Rewriter, draft: Code, index: Int, needs: Needs) {
  spec steps = draft.steps()

  require 0 <= index < steps.size, before.can_make(steps[index], draft.stack_pointer)
  require before.has_caught_up(draft, index), needs.are_enough(before.job, steps, index)
  require after.has_made(before, steps[index], needs, draft.stack_pointer)

  claim after.has_caught_up(draft, index + 1)

  step = steps[index]
  prove every at: Int {
    if step.reads(at) {
      before.code.content(at) == content_after(:byte_addressed, steps[..index], at)
    }
  }
}

proof fn all_steps_are_made(rewriter: Rewriter, draft: Code) {
  spec job = rewriter.job

  require job.is_proper(rewriter.machine),
    draft.kind == :byte_addressed,
    draft.does(rewriter.machine, job)
  require rewriter.has_caught_up(draft, draft.steps().size)

  claim every at: Int {
    goal(job.runs, at) == :unmoved or rewriter.code.content(at) == goal(job.runs, at)
  }

  prove draft.steps()[..draft.steps().size] == draft.steps()
}

proof fn parts_fit(total: Width, part: Width, done: Int) {
  require part <= total, 0 <= done < total, done % part == 0
  claim done + part <= total and (done + part) % part == 0
}
