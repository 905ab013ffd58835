import sim
import tasks
import ../machine { Machine, register, stack }
import ../request { Move, Request, move }
import ./runs { prepare }

fn graph_for(moves: [Move]) -> Graph {
  request = Request { moves, protected: [], old_stack: 64, new_stack: 64 }
  Graph.new(prepare(Machine.new([8, 8]), request), relay_width: 8)
}

test "a run is cut into the widest pieces that fit" {
  expect graph_for([move(stack(32), stack(0), 23)]).pieces.map(piece => piece.width)
    == [8, 8, 4, 2, 1]
}

test "a piece is ready once the last reader of its destination is done" {
  var graph = graph_for([
    move(register(0), stack(0), 8),
    move(stack(2), stack(16), 4),
    move(stack(4), stack(24), 8),
  ])

  expect graph.pieces[0].needed == 0b1111_1100
  expect graph.pop_ready(:relay) == 1 and graph.pop_ready(:relay) == 2
  graph.mark_read(1, 0b1111)
  expect graph.pieces[0].needed == 0b1111_0000 and graph.pop_ready(:store) is none
  graph.mark_read(2, 0xff)
  expect graph.pop_ready(:store) == 0
}

test "a fill is late unless another piece waits for it" {
  graph = graph_for([move(stack(0), register(0), 8), move(register(0), register(1), 8)])
  expect graph.pieces.map(piece => piece.is_late()) == [true, false]
}

// Whether reading these bytes of a piece's source would get past the check.
fn Graph.may_read(self, index: Int, bytes: Bits) -> Bool {
  sim.allow_panics(1)
  tasks.isolated(() => {
    var graph = copy self
    graph.mark_read(index, bytes)
  }) catch _ {
    return false
  }

  true
}

test "a source can be read until a piece overwrites those very bytes" {
  // The first piece goes out of turn, since the second has yet to read its destination.
  var graph = graph_for([move(register(0), stack(0), 8), move(stack(4), stack(16), 8)])
  graph.mark_held(0, 0b1100_0000, floor - 8)
  graph.mark_read(0, 0b0001_1111)
  expect graph.may_read(1, 0b1111_1110) and not graph.may_read(1, 0b0000_0001)
  graph.mark_delivered(0, 0b1000_0000)
  expect graph.may_read(1, 0b1111_0110) and not graph.may_read(1, 0b0000_1000)
}

test "a piece can't read what it has overwritten itself" {
  var graph = graph_for([move(stack(0), stack(2), 8)])
  graph.mark_read(0, 0b0000_0001)
  expect graph.may_read(0, 0b1111_1010) and not graph.may_read(0, 0b0000_0100)
}
