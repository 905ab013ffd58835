// What the tests share for planning a request and checking its plan.

import ../machine { Alignment, Kind, Machine, Place }
import ../request { Move, Request, move }
import ../shuffle { Plan, plan }
import ./model { expect_right }

// Plans a request, and checks the plan against the model.
pub fn checked(machine: Machine, request: Request) -> Plan {
  made = plan(machine, request)
  expect_right(machine, request, made)
  made
}

pub fn printed(made: Plan) -> List<Text> { made.instructions.map(instruction => "{instruction}") }

pub fn listing(machine: Machine, request: Request) -> List<Text> {
  printed(checked(machine, request))
}

pub fn four_words(kind: Kind, alignment: Alignment = 1) -> Machine {
  Machine.new([8, 8, 8, 8], kind, alignment)
}

pub fn swap_of(a: Place, b: Place, width: Size) -> List<Move> {
  [move(a, b, width), move(b, a, width)]
}
