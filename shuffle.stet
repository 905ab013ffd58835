// Rearranges arguments that are already in registers and stack slots into another function's
// layout, as a tail call or a callback adapter has to.

pub module

part proofs/shuffle

import ./effect {
  Cell, bottom, can_run, destination, has_enough_scratch, has_fault, holds_argument_in_place,
  is_destination, is_destination_register, is_plain, is_protected, is_source_register, is_written,
  moves_stack_pointer, only_copies_within_stack, stack_pointer_after, value_after, wish,
  writes_register,
}
import ./machine { Alignment, Instruction, Machine, Register, max_registers }
import ./planner/address {
  address_limit, address_of_cell, cell_at, in_register, number_at, value_of,
}
import ./planner/attempt { carries_out, is_scratch }
import ./planner/runs {
  Job, goal, goal_of_each_run, is_acceptable, job_is_proper, meets, runs_start_in_their_registers,
  target,
}
import ./planner/search { only_relays }
import ./request { Move, Refusal, Request }

// What a plan overwrites, apart from its destinations.
pub data Scratch {
  registers: List<Register>,

  // These bytes are below both argument areas. The plan moves the stack pointer to cover them, so
  // they include any padding that keeps it aligned.
  stack_bytes: Size,
}

pub spec fn Scratch.lists(self, register: Int) -> Bool {
  any listed in @registers { listed == register }
}

// Whether a plan with this report may use a cell as scratch space. A destination register isn't
// listed, though it may be used before it gets its argument.
pub spec fn Scratch.includes(self, request: Request, at: Cell) -> Bool {
  match at {
    :register(number, _) => (@lists(number) or is_destination_register(request, number))
      and not holds_argument_in_place(request, number)
    :stack(offset) => bottom(request) - @stack_bytes <= offset < bottom(request)
  }
}

pub data Plan { instructions: List<Instruction>, scratch: Scratch }

// Returns instructions that make all of the request's moves as if at once, and that leave the stack
// pointer at the start of the new argument area.
pub fn plan(machine: Machine, request: Request) -> Plan fails Refusal {
  // What a plan achieves.

  // Every destination ends up with its source's original value, or its constant, and with the bytes
  // that a widening adds. That's so whatever a write leaves in the rest of a whole register.
  claim if succeeds {
    every move in request.moves {
      every byte in 0..move.width {
        value_after(machine.kind, result.instructions, destination(request, move, byte))
          == wish(move, byte)
      }
    }
  }

  // Each instruction names only register bytes that the machine has, and only first bytes if its
  // registers are whole. Its constant fits, it widens only between the widths that it may, and it
  // adjusts the stack pointer only by a multiple of the alignment.
  claim if succeeds {
    every instruction in result.instructions { can_run(machine, instruction) }
  }

  // What it leaves alone.

  // A protected register is never written, and nor is the caller's stack.
  claim if succeeds {
    every at: Cell {
      not (is_protected(request, at) and is_written(result.instructions, at))
    }
  }

  // An argument that's in place is never written.
  claim if succeeds {
    every move in request.moves {
      every byte in 0..move.width {
        at = destination(request, move, byte)
        if move.from is :place(_) and wish(move, byte) == :original(at) {
          not is_written(result.instructions, at)
        }
      }
    }
  }

  // Nor is any byte of its register, if a write would destroy the rest.
  claim if succeeds and machine.kind == :whole_register {
    every register in 0..max_registers {
      not (holds_argument_in_place(request, register)
        and writes_register(result.instructions, register))
    }
  }

  // Its scratch space.

  // It only writes destinations and the scratch space that it reports.
  claim if succeeds {
    every at: Cell {
      if is_written(result.instructions, at) {
        is_destination(request, at) or result.scratch.includes(request, at)
      }
    }
  }

  // Each register that it reports is one that it writes, and isn't a destination.
  claim if succeeds {
    every register in result.scratch.registers {
      writes_register(result.instructions, register)
        and not is_destination_register(request, register)
    }
  }

  // On a byte-addressed machine, copies within the stack take four registers at most.
  claim if succeeds and machine.kind == :byte_addressed and only_copies_within_stack(request) {
    result.scratch.registers.size <= 4
  }

  // It takes no more stack than was offered, padding included.
  claim if succeeds { result.scratch.stack_bytes <= request.spare_stack }

  // If it widens or is for whole registers, it takes no more stack than four times the widest
  // register, rounded up to the alignment.
  claim if succeeds and not is_plain(machine, request) {
    result.scratch.stack_bytes == 0 or any width in machine.widths {
      result.scratch.stack_bytes <= max(4 * width, machine.stack_alignment)
    }
  }

  // The stack that it reports is a multiple of the alignment.
  claim if succeeds { result.scratch.stack_bytes % machine.stack_alignment == 0 }

  // The stack pointer.

  // It covers just the stack that's reported, and ends at the start of the new argument area.
  claim if succeeds {
    moves_stack_pointer(
      result.instructions,
      lowest: bottom(request) - result.scratch.stack_bytes,
      last: request.old_stack - request.new_stack,
    )
  }

  // After every instruction, it's a multiple of the alignment away from where it began.
  claim if succeeds {
    every count in 0..=result.instructions.size {
      stack_pointer_after(result.instructions[..count]) % machine.stack_alignment == 0
    }
  }

  // Refusals.

  // A request that has a fault never gets a plan.
  claim if succeeds {
    every refusal: Refusal { not has_fault(machine, request, refusal) }
  }

  // A request is never blamed for a fault that it doesn't have.
  claim if fails refusal {
    refusal == :not_enough_scratch or has_fault(machine, request, refusal)
  }

  // So with enough scratch space, a request that has no fault is never refused.
  claim if has_enough_scratch(machine, request) { never fails :not_enough_scratch }

  job = runs.prepare(machine, request)
  proof job_is_proper(machine, request, job)
  proof scratch_is_enough(machine, request, job)
  proof areas_are_aligned(machine, request, job)
  proof copies_are_relays(machine, request, job)
  made = search.plan(machine, job)
  proof padding_is_within_limits(machine, request, job, made.scratch.stack_bytes)
  proof writes_are_allowed(machine, request, job, made)
  proof destinations_are_right(machine, request, job, made)
  proof whole_arguments_are_kept(machine, request, job, made)
  proof listed_registers_are_scratch(machine, request, job, made)
  made
}
