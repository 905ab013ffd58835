import sim
import tasks
import ../machine { Machine, register, stack }
import ../request { Move, Request, constant }
import ./address { start_of }
import ./runs { prepare }

fn listing(moves: [Move], old_stack: Size = 32) -> List<Text> {
  job = prepare(Machine.new([8]), Request { moves, protected: [], old_stack, new_stack: 32 })
  var code = Code.new(job)
  code.set_constants(job.runs)
  code.finish(job).map(instruction => "{instruction}")
}

test "adjacent constants share an instruction" {
  expect listing([constant(2, register(0, offset: 4), 4), constant(1, register(0), 4)])
    == ["set.8 0x200000001 -> r0"]
  expect listing([constant(1, stack(0), 1), constant(2, stack(2), 1)])
    == ["set.1 0x1 -> [sp+0]", "set.1 0x2 -> [sp+2]"]
}

test "constants are cut to the machine's widths, and filled out with zeros" {
  expect listing([constant(0xaa, stack(0), 1), constant(0x0807_0605_0403_0201, stack(1), 10)])
    == ["set.8 0x7060504030201aa -> [sp+0]", "set.2 0x8 -> [sp+8]", "set.1 0x0 -> [sp+10]"]
}

test "the stack grows first, and shrinks last" {
  moves = [constant(1, stack(0), 8)]
  expect listing(moves, old_stack: 8) == ["sp -= 24", "set.8 0x1 -> [sp+0]"]
  expect listing(moves, old_stack: 40) == ["set.8 0x1 -> [sp+8]", "sp += 8"]
}

// Whether a step panics, in a job that protects r1 and offers 8 spare bytes below 16 of arguments.
fn is_stopped(step: concurrent fn(edit Code)) -> Bool {
  sim.allow_panics(1)
  request = Request { moves: [], protected: [1], old_stack: 16, new_stack: 16, spare_stack: 8 }
  job = prepare(Machine.new([8, 8]), request)
  tasks.isolated(() => {
    var code = Code.new(job)
    step(edit code)
  }) catch _ {
    return true
  }

  false
}

test "a write to a protected register is stopped" {
  expect not is_stopped((edit code) => code.transfer(start_of(1), start_of(0), 8))
  expect is_stopped((edit code) => code.transfer(start_of(0), start_of(1), 8))
  expect not is_stopped((edit code) => code.set(1, start_of(0) + 7, 1))
  expect is_stopped((edit code) => code.set(1, start_of(1) + 7, 1))
}

test "a write to the caller's stack is stopped" {
  expect not is_stopped((edit code) => code.transfer(start_of(0), floor + 8, 8))
  expect is_stopped((edit code) => code.transfer(start_of(0), floor + 9, 8))
  expect not is_stopped((edit code) => code.set(1, floor + 13, 3))
  expect is_stopped((edit code) => code.set(1, floor + 14, 3))
}

test "taking more stack than was offered is stopped" {
  expect not is_stopped((edit code) => code.extend_stack(floor - 8))
  expect is_stopped((edit code) => code.extend_stack(floor - 9))
}
