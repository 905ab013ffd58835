import ../machine { register, stack }
import ../request { constant, move }

// r2 is protected, and the argument area grows by eight bytes.
fn job_for(moves: [Move]) -> Job {
  prepare(Machine.new([8, 8, 8, 64, 64]), Request {
    moves,
    protected: [2],
    old_stack: 24,
    new_stack: 32,
  })
}

fn widths(moves: [Move]) -> List<Size> { job_for(moves).runs.map(run => run.width) }

test "copies are joined only if they're adjacent at both ends" {
  expect widths([move(stack(4), stack(4), 8), move(stack(0), stack(0), 4)]) == [12]
  expect widths([move(stack(5), stack(4), 8), move(stack(0), stack(0), 4)]) == [4, 8]
  expect widths([move(stack(4), stack(5), 8), move(stack(0), stack(0), 4)]) == [4, 8]
  expect widths([move(stack(0), register(3), 64), move(stack(64), register(4), 64)]) == [64, 64]
}

test "what's in place or empty is left out, even where nothing may be written" {
  expect widths([move(stack(0), stack(8), 1 << 50)]) == []
  expect widths([move(register(2), register(2), 8), move(register(0), register(2), 0)]) == []
  expect job_for([move(register(1), register(1), 4)]).in_place == 0b10
}

test "destinations may overlap where they agree" {
  expect widths([move(stack(0), stack(0), 8), move(stack(4), stack(4), 8)]) == [12]
  expect widths([constant(0x0302_01, stack(0), 3), constant(0x0403, stack(2), 2)]) == [3, 1]
  expect widths([constant(7, stack(0), 20), constant(0, stack(9), 2)]) == [20]
}

test "two values for one place are refused" {
  long = move(stack(0), stack(0), 16)
  expect job_for([long, move(stack(2), stack(2), 2), move(stack(9), stack(15), 2)]) fails :conflict(
    0,
    2,
  )
  expect job_for([constant(0, stack(15), 1), long]) fails :conflict(0, 1)
  expect job_for([constant(0x0302_01, stack(0), 3), constant(4, stack(2), 1)]) fails :conflict(0, 1)
  expect job_for([
    move(register(0), register(0), 8),
    move(register(1), register(0, offset: 7), 1),
  ]) fails :conflict(0, 1)
}

test "a move that can't be made is refused" {
  fine = move(register(2), stack(24), 8)
  expect job_for([fine, move(register(5), stack(0), 1)]) fails :outside_register(1)
  expect job_for([fine, move(register(0), stack(0), 9)]) fails :outside_register(1)
  expect job_for([fine, move(stack(0), register(0, offset: 5), 4)]) fails :outside_register(1)
  expect job_for([fine, constant(256, stack(0), 1)]) fails :constant_too_wide(1)
  expect job_for([fine, constant(0, register(2, offset: 7), 1)]) fails :writes_protected(1)
  expect job_for([move(register(0), stack(25), 8)]) fails :writes_callers_stack(0)
  expect prepare(Machine.new([8]), Request { moves: [], protected: [1] }) fails :unknown_protected(
    1
  )
}
