// Plans for machines whose stack pointer has to stay aligned.

import ../machine { Alignment, Kind, Machine, register, stack }
import ../request { Refusal, Request, move }
import ../shuffle { plan }
import ./model { listing }

fn aligned_to(alignment: Alignment, kind: Kind = :whole_register) -> Machine {
  Machine.new([8, 8, 8, 8], kind, alignment)
}

fn store(old_stack: Size, new_stack: Size) -> Request {
  moves = [move(register(0), stack(0), 8)]
  Request { moves, protected: [2, 3], old_stack, new_stack, spare_stack: 64 }
}

test "neither area's size has to be a multiple of the alignment" {
  expect listing(aligned_to(16), store(old_stack: 8, new_stack: 24))
    == ["sp -= 16", "store.8 r0 -> [sp+0]"]
}

test "areas that differ by other than a multiple of the alignment are refused" {
  request = store(old_stack: 0, new_stack: 8)
  expect plan(aligned_to(16), request) fails :misaligned_areas
  expect plan(aligned_to(16), Request { ..request, moves: [] }) fails :misaligned_areas
  expect listing(aligned_to(8), request) == ["sp -= 8", "store.8 r0 -> [sp+0]"]
  expect "{Refusal.misaligned_areas}"
    == "the argument areas differ in size by other than a multiple of the stack alignment"
}
