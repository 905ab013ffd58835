import ../machine { Machine, register, stack }
import ../request { Move, Request, constant }
import ./runs { prepare }

fn listing(moves: [Move], old_stack: Size = 32) -> List<Text> {
  job = prepare(Machine.new([8]), Request { moves, protected: [], old_stack, new_stack: 32 })
  var code = Code.new(job)
  code.set_constants(job)
  code.finish(job).map(instruction => "{instruction}")
}

test "adjacent constants share an instruction" {
  expect listing([constant(2, register(0, offset: 4), 4), constant(1, register(0), 4)])
    == ["set.8 0x200000001 -> r0"]
  expect listing([constant(1, stack(0), 1), constant(2, stack(2), 1)])
    == ["set.1 0x1 -> [sp+0]", "set.1 0x2 -> [sp+2]"]
}

test "constants are cut to the machine's widths, and padded with zeros" {
  expect listing([constant(0xaa, stack(0), 1), constant(0x0807_0605_0403_0201, stack(1), 10)])
    == ["set.8 0x7060504030201aa -> [sp+0]", "set.2 0x8 -> [sp+8]", "set.1 0x0 -> [sp+10]"]
}

test "the stack grows first, and shrinks last" {
  moves = [constant(1, stack(0), 8)]
  expect listing(moves, old_stack: 8) == ["sp -= 24", "set.8 0x1 -> [sp+0]"]
  expect listing(moves, old_stack: 40) == ["set.8 0x1 -> [sp+8]", "sp += 8"]
}
