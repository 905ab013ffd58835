import ./machine { Lane, Signedness, register, stack }

const r0 = Lane { register: 0 }
const r1 = Lane { register: 1 }

fn small() -> Simulator { Simulator.new(Machine.new([4, 16]), used: 8, room: 4) }

test "a value goes through both registers and the stack" {
  var simulator = small()
  simulator.run([
    :set(0x0403_0201, register(0), 4),
    :store(r0, 3, 4),
    :load(4, r1, 2),
    :move(r1, Lane { register: 1, offset: 14 }, 2),
  ])

  expect simulator.read(stack(0), 8) == [0, 0, 0, 1, 2, 3, 4, 0]
  expect simulator.read(register(1, offset: 13), 3) == [0, 2, 3]
}

test "a move within a register reads before it writes, and keeps the other bytes" {
  var simulator = small()
  simulator.write(register(0), [1, 2, 3, 4])
  simulator.step(:move(r0, Lane { register: 0, offset: 1 }, 2))
  expect simulator.read(register(0), 4) == [1, 1, 2, 4]
}

test "what's left below the stack pointer is lost" {
  var simulator = small()
  simulator.write(stack(0), [1, 2, 3])
  simulator.run([:adjust_stack(2), :adjust_stack(-2)])
  expect simulator.read(stack(0), 3) == [junk, junk, 3]
}

test "an instruction that the machine can't run is a fault" {
  var simulator = small()
  expect simulator.step(:move(r1, r0, 8)) fails :no_such_place(:register(_))
  expect simulator.step(:move(r0, r1, 8)) fails :no_such_place(:register(_))
  expect simulator.step(:set(0, register(2), 1)) fails :no_such_place(:register(_))
  expect simulator.step(:load(5, r0, 4)) fails :no_such_place(:stack(5))
  expect simulator.step(:store(r0, 5, 4)) fails :no_such_place(:stack(5))
  expect simulator.step(each(:load(1 << 58, r0, 4), :store(r0, 1 << 58, 4))) fails :no_such_place(_)
  expect simulator.step(:set(256, register(0), 1)) fails :bad_constant
  expect simulator.step(:set(0, register(1), 16)) fails :bad_constant
  expect simulator.step(:adjust_stack(each(-5, 9, Int.min_value()))) fails :stack_exhausted
  expect simulator == small()
}

fn whole() -> Simulator {
  Simulator.new(Machine.new([4, 16], :whole_register), used: 8, room: 4)
}

test "on a whole-register machine, a write leaves junk in the rest of its register" {
  var simulator = whole()
  simulator.write(register(0), [1, 2, 3, 4])
  simulator.write(register(1), [1, 2, 3, 4])
  simulator.step(:store(r1, 0, 2))
  simulator.step(
    each(:move(r1, r0, 2), :move(r0, r0, 2), :load(0, r0, 2), :set(0x0201, register(0), 2))
  )
  expect simulator.read(register(0), 4) == [1, 2, junk, junk]
  expect simulator.read(register(1), 4) == [1, 2, 3, 4]
  expect simulator.read(stack(0), 4) == [1, 2, 0, 0]
}

test "a whole-register machine can't name the middle of a register" {
  var simulator = whole()
  middle = Lane { register: 1, offset: each(1, 8) }
  expect simulator.step(
    each(
      :move(middle, r0, 1),
      :move(r0, middle, 1),
      :load(0, middle, 1),
      :store(middle, 0, 1),
      :set(0, :register(middle), 1),
    )
  ) fails :inside_register(_)
  expect simulator == whole()
}

test "a widening adds zeros, or 0xff if it's signed and its top bit is set" {
  var simulator = each(small(), whole())
  from = each(register(0), register(1), stack(3))
  (top, signedness, added) = each(
    (u8(0x7f), Signedness.signed, u8(0)),
    (u8(0x80), Signedness.signed, u8(0xff)),
    (u8(0x80), Signedness.unsigned, u8(0)),
  )

  simulator.write(from, [0x81, top, 0x99])
  simulator.step(:widen(from, r1, 2, 4, signedness))
  rest = if simulator.kind == :whole_register { junk } else { 0 }
  expect simulator.read(register(1), 5) == [0x81, top, added, added, rest]
}

test "a widening that the machine can't run is a fault" {
  var simulator = whole()
  (from, to): (u8, u8) = each((0, 2), (3, 8), (4, 4), (4, 2), (4, 16), (8, 16))
  expect simulator.step(:widen(register(1), r1, from, to, :signed)) fails :bad_widening
  expect simulator.step(:widen(register(1), r0, 1, 8, :signed)) fails :no_such_place(_)
  expect simulator.step(:widen(stack(7), r0, 2, 4, :signed)) fails :no_such_place(_)
  middle = register(1, offset: 1)
  expect simulator.step(:widen(middle, r0, 1, 4, :signed)) fails :inside_register(_)
  expect simulator == whole()
}

test "an adjustment that isn't a multiple of the alignment is a fault, and changes nothing" {
  machine = Machine.new([8, 8, 8, 8], each(Kind.all), stack_alignment: 16)
  start = Simulator.new(machine, used: 0, room: each(64, 67))
  var simulator = copy start
  expect simulator.step(:adjust_stack(-8)) fails :misaligned_stack
  expect simulator == start

  simulator.step(:adjust_stack(-16))
  simulator.write(stack(0), [1, 2, 3, 4])
  expect simulator.step(:adjust_stack(4)) fails :misaligned_stack
  expect simulator.stack_pointer == start.stack_pointer - 16
  expect simulator.read(stack(0), 4) == [1, 2, 3, 4]

  expect simulator.step(:adjust_stack(each(17, Int.max_value()))) fails :misaligned_stack
  expect simulator.step(:adjust_stack(each(32, Int.min_value()))) fails :stack_exhausted
}

test "a machine's alignment is 1 unless it's given, and then any adjustment runs" {
  machine = Machine.new([8, 8, 8, 8], each(Kind.all))
  expect machine.stack_alignment == 1
  var simulator = Simulator.new(machine, used: 0, room: 64)
  simulator.run([:adjust_stack(-8), :adjust_stack(-16), :adjust_stack(4)])
  expect simulator.stack_pointer == 44
}

fn fault_of(instruction: Instruction) -> Text {
  machine = Machine.new([8], :whole_register, stack_alignment: 16)
  var simulator = Simulator.new(machine, used: 8, room: 16)
  simulator.step(instruction) catch fault { return "{fault}" }
  panic("{instruction} had no fault")
}

test "a fault says what's wrong" {
  expect fault_of(:load(4, r0, 8)) == "the value at [sp+4] isn't inside a register or the stack"
  expect fault_of(:set(0, register(0, offset: 4), 4))
    == "this machine can't name r0+4, which is inside a register"
  expect fault_of(:set(0x100, register(0), 1)) == "the constant doesn't fit its instruction"
  expect fault_of(:widen(register(0), r0, 4, 4, :signed))
    == "the instruction doesn't widen 1, 2 or 4 bytes to a larger 2, 4 or 8"
  expect fault_of(:adjust_stack(-8))
    == "the adjustment isn't a multiple of the machine's stack alignment"
  expect fault_of(:adjust_stack(-32)) == "the stack pointer would leave the stack"
}

test "instructions print as a listing" {
  instructions: List<Instruction> = [
    :adjust_stack(-16),
    :move(r0, Lane { register: 1, offset: 4 }, 4),
    :load(8, r1, 16),
    :store(r0, 0, 2),
    :set(255, stack(2), 1),
    :widen(register(0), r1, 1, 8, :signed),
    :widen(stack(8), r0, 4, 8, :unsigned),
    :adjust_stack(8),
  ]

  expect instructions.map(instruction => "{instruction}") == [
    "sp -= 16",
    "move.4 r0 -> r1+4",
    "load.16 [sp+8] -> r1",
    "store.2 r0 -> [sp+0]",
    "set.1 0xff -> [sp+2]",
    "sext.1.8 r0 -> r1",
    "zext.4.8 [sp+8] -> r0",
    "sp += 8",
  ]
}
