// Rearranges arguments that are already in registers and stack slots into another function's
// layout, as a tail call or a callback adapter has to.

pub module

import ./effect { has_fault }
import ./machine { Instruction, Machine, Register }
import ./planner/runs
import ./planner/schedule
import ./request { Refusal, Request, is_permitted }

// What a plan overwrites, apart from its destinations.
pub data Scratch {
  registers: List<Register>,

  // These bytes are below both argument areas. The plan moves the stack pointer to cover them.
  stack_bytes: Size,
}

pub data Plan { instructions: List<Instruction>, scratch: Scratch }

// Returns instructions that make all of the request's moves as if at once, and that leave the stack
// pointer at the start of the new argument area.
pub fn plan(machine: Machine, request: Request) -> Plan fails Refusal {
  claim if succeeds {
    every move in request.moves { is_permitted(request, move) }
  }

  // A request is refused if it has a fault, and is never blamed for one that it doesn't have.
  claim if succeeds {
    every refusal: Refusal { not has_fault(machine, request, refusal) }
  }

  claim if fails refusal {
    refusal == :not_enough_scratch or has_fault(machine, request, refusal)
  }

  schedule.plan(machine, runs.prepare(machine, request))
}
