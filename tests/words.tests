// Arguments that each fill a register or a slot of one word, for which the best length is known.

import ../machine { Machine, Place, register, stack }
import ../request { Request, move }
import ../shuffle
import ./helpers { checked }

// The first `registers` locations are registers, and the rest are stack slots.
data Shuffle { sources: List<Int>, registers: Int }

fn Shuffle.place(self, location: Int) -> Place {
  if location < @registers { register(location) } else { stack(8 * (location - @registers)) }
}

fn Shuffle.is_relay(self, to: Int) -> Bool { to >= @registers and @sources[to] >= @registers }

// The locations of the cycle whose lowest is `start`, if there is one.
fn Shuffle.cycle_from(self, start: Int) -> List<Int>? {
  var cycle: List<Int> = [start], at = @sources[start]
  while at > start and not cycle.has(at) {
    cycle.push(at)
    at = @sources[at]
  }

  if at == start and cycle.size > 1 { cycle } else { none }
}

// Each move takes an instruction, or two if it's from stack to stack. A cycle takes one more,
// unless one of its values has to be loaded anyway.
fn Shuffle.textbook_length(self) -> Int {
  var length = 0
  for to, from in @sources {
    if to != from {
      length += if @is_relay(to) { 2 } else { 1 }
    }

    if @cycle_from(to) is some(cycle) and not cycle.any(at => @is_relay(at)) { length += 1 }
  }

  length
}

// Whether one of a cycle's values also goes somewhere outside it.
fn Shuffle.branches(self, cycle: [Int]) -> Bool { @sources.count(at => cycle.has(at)) > cycle.size }

fn Shuffle.has_branching_cycle(self) -> Bool {
  @sources.any(at => @cycle_from(at) is some(cycle) and @branches(cycle))
}

// Among registers, a cycle that branches needs nothing extra.
fn Shuffle.best_length_in_registers(self) -> Int {
  var length = 0
  for to, from in @sources {
    if to != from { length += 1 }
    if @cycle_from(to) is some(cycle) and not @branches(cycle) { length += 1 }
  }

  length
}

// Plans it with two spare registers.
fn Shuffle.planned_length(self) -> Int {
  machine = Machine.new(List.filled(@registers + 2, 8))
  size = 8 * (@sources.size - @registers)
  moves = List.filled_by(@sources.size, to => move(@place(@sources[to]), @place(to), 8))
  request = Request { moves, protected: [], old_stack: size, new_stack: size }
  checked(machine, request).instructions.size
}

test "every shuffle of five words is as short as the textbook's" {
  registers = each(0..=5)
  for number in 0..5.pow(5) {
    shuffle = Shuffle { sources: List.filled_by(5, at => number / 5.pow(at) % 5), registers }
    length = shuffle.planned_length()
    expect length <= shuffle.textbook_length()
    expect length == shuffle.textbook_length() or shuffle.has_branching_cycle()
    if registers == 5 { expect length == shuffle.best_length_in_registers() }
  }
}
