// A program that uses the package. A callback is called as on_event(a, b, point), and jumps to
// handle(b, a, point, 7, context). The point is three 32-bit numbers on the stack.

import ../machine { Machine, Register, register, stack }
import ../request { Request, constant, move }
import ../shuffle
import ../simulator { Simulator }

fn tail_call(protected: [Register]) -> Request {
  Request {
    moves: [
      move(register(0), register(1), 8),  // a
      move(register(1), register(0), 8),  // b
      move(stack(0), stack(0), 8),        // the return address
      move(stack(8), stack(8), 4),        // point.x
      move(stack(12), stack(12), 4),      // point.y
      move(stack(16), stack(16), 4),      // point.z
      constant(7, stack(20), 4),
      constant(0xc0ffee, stack(24), 8),  // context
    ],
    protected,
    old_stack: 24,
    new_stack: 32,
  }
}

fn main() {
  // Four general registers, and a vector register.
  target = Machine.new([8, 8, 8, 8, 16])
  plan = shuffle.plan(target, tail_call(protected: [3]))
  for instruction in plan.instructions { Console.print("{instruction}") }
  Console.print(
    "scratch: registers {plan.scratch.registers}, {plan.scratch.stack_bytes} stack bytes"
  )

  var simulator = Simulator.new(target, used: 24, room: 8)
  simulator.write(register(0), "first..!")
  simulator.write(register(1), "second.!")
  simulator.write(stack(0), "return.!xxxxyyyyzzzz")
  simulator.run(plan.instructions)
  Console.print("r0: {simulator.read(register(0), 8).utf8_lossy()}")
  Console.print("r1: {simulator.read(register(1), 8).utf8_lossy()}")
  Console.print("stack: {simulator.read(stack(0), 20).utf8_lossy()}")

  _ = shuffle.plan(target, tail_call(protected: [2, 3, 4])) catch refusal {
    Console.print("with r2 to r4 protected: {refusal}")
  }
}
